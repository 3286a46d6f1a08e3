// The tests of saves that have to look inside a planner. The rest are in tests/formats.tests and
// tests/saves.tests.
import ./tests/drawn { Diner, Dish }
import ./tests/formats { first_format }
import ./tests/helpers { planner_with, reopened }

test "a save from the first release is still read" {
  var planner = Planner()
  planner.add_option("soup", min_rest: 1, full_rest: 3)
  planner.add_option("stew", min_rest: 2, full_rest: 12)
  planner.record("ann", "soup", 2.0)
  planner.record("ann", "stew", 3.0)

  // All that differs is where the spread of the rewards is kept.
  for reward in [2.0, 3.0] { planner.old_spread.add(reward) }
  for name in planner.options.keys() { planner.options[name].spread = Spread() }
  restored = json.decode<Planner>(first_format)
  expect restored == planner and restored.options.keys() == ["soup", "stew"]
}

fn Planner.explores_by(self, rewards: [F64]) -> Bool {
  var spread = Spread()
  for reward in rewards { spread.add(reward) }
  Doubt(@spreads(), 1.0) == Doubt([spread], 1.0)
}

test "the first format's rewards count toward exploration until an option that had some is removed" {
  var planner = json.decode<Planner>(first_format)
  expect planner.explores_by([2.0, 3.0])

  planner.add_option("cake")
  planner.record("bob", "cake", 1e6)
  planner.record("ann", "soup", 2.5)
  planner.remove_option("cake")
  expect planner.explores_by([2.0, 3.0, 2.5])

  planner.remove_option("stew")
  expect planner.explores_by([2.5])

  // New responses don't stand in for the old one that's gone.
  planner.add_option("stew")
  planner.record("ann", "stew", 4.5)
  expect reopened(planner).explores_by([2.5, 4.5])
}

test "any planner that a save can hold has a plan" (planner: Planner) {
  restored = reopened(planner)
  for audience in planner.audiences.keys() + ["someone new"] {
    expect restored.plan(audience) == planner.plan(audience)
  }
}

// The test above is seldom given an option that has responses.
test "an option with responses has a plan, whatever a save says it's waiting for" (
  reports: List<(Diner, Dish, Reward)>,
  unanswered: Size,
  waiting_for: Wait?,
) {
  var planner = planner_with(Dish.all.map(dish => (dish.name, 0)))
  for (diner, dish, reward) in reports { planner.record(diner.name, dish.name, reward) }
  planner.options["soup"].unanswered = unanswered
  planner.options["soup"].trial = waiting_for
  restored = reopened(planner)
  for diner in Diner.all { expect restored.plan(diner.name) == planner.plan(diner.name) }
}
