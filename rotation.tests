fn planner_with(options: [(Str, Int)]) -> Planner {
  var planner = Planner()
  for (name, min_rest) in options { planner.add_option(name, min_rest) }
  planner
}

fn Planner.first_rewards(self, option: Str, count: Size) -> List<F64> {
  fitted = @curve(option) else panic("the option has had responses")
  List.filled_by(count, rest => fitted.reward_at(rest))
}

test "each audience has its own rest counts" {
  var planner = planner_with([("soup", 0), ("stew", 0)])
  planner.record("ann", "soup", 1.0)
  planner.record("bob", "stew", 1.0)
  planner.record("bob", "soup", 1.0)
  planner.skip_turn("bob")
  expect planner.rest("ann", "soup") == 0 and planner.rest("ann", "stew") is none
  expect planner.rest("bob", "soup") == 1 and planner.rest("bob", "stew") == 2
  expect planner.rest("cy", "soup") is none
}

test "all audiences teach one curve, each at its own rest" {
  var planner = planner_with([("soup", 0)])
  expect planner.curve("soup") is none

  planner.record("ann", "soup", 9.0)
  planner.record("bob", "soup", 7.0)
  planner.skip_turn("bob")
  planner.record("ann", "soup", 1.0)
  planner.record("bob", "soup", 4.0)
  expect planner.first_rewards("soup", 3) == [1.0, 4.0, 8.0]
}

test "a first use and any rest past the full one count as the full rest" {
  var planner = Planner()
  planner.add_option("soup", full_rest: 2)
  planner.record("ann", "soup", 2.0)
  for _ in 0..5 { planner.skip_turn("ann") }
  planner.record("ann", "soup", 4.0)
  expect planner.curve("soup")?.steps == [Step { rest: 2, reward: 3.0, responses: 2 }]
}

test "a choice that came too early is still recorded" {
  var planner = planner_with([("soup", 3)])
  planner.record("ann", "soup", 1.0)
  planner.skip_turn("ann")
  planner.record("ann", "soup", 0.0)
  expect planner.rest("ann", "soup") == 0
}

test "a refused call changes nothing" {
  var planner = planner_with([("soup", 1)])
  planner.record("ann", "soup", 1.0)
  before = planner

  bad = each(F64.infinity(), -F64.infinity(), 0.0 / 0.0, 1e101)
  expect planner.record("ann", "soup", bad) fails :bad_reward(_)
  expect planner.record("bob", "pie", 1.0) fails :unknown_option("pie")
  expect planner.add_option("soup", 5) fails :duplicate_option("soup")
  expect planner.curve("pie") fails :unknown_option("pie")
  expect planner == before
}
