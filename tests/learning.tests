// Runs the planner against audiences whose true curves are known.
import random
import rotation { Choice, Planner }
import ./crowd { Crowd, follow_plan, mean_worth, number_of, truthfully }

// The true rewards of options "0", "1" and so on, at rests of 0 to 2. The favorite is the best at
// every turn, but always using it earns 0.5 a turn, and "0 1 2" earns 0.6.
const truth: List<List<F64>> = [[0.5, 0.55, 1.0], [0.1, 0.3, 0.4], [0.1, 0.2, 0.4], [0.0, 0.1, 0.1]]

fn worth(option: Int, rest: Size?) -> F64 { truth[option][min(rest else 2, 2)] }

fn new_crowd(exploration: F64 = 0.5) -> Crowd {
  var planner = Planner(exploration: exploration)
  for index in 0..truth.size { planner.add_option("{index}", full_rest: 2) }
  Crowd { planner }
}

test "it learns to rest the favorite, and drops the poor option" {
  var crowd = new_crowd()
  turns = crowd.serve(300, worth, truthfully).last_items(100)
  expect turns.all(turn => turn.option != 3)

  // It never quite stops exploring, so a few turns are off the best rotation.
  expect mean_worth(turns) > 0.59
}

test "it learns through noise" {
  var crowd = new_crowd(), rng = random.new(each(0..5))
  turns = crowd.serve(600, worth, reward => reward + 0.15 * rng.normal())
  expect mean_worth(turns.last_items(200)) > 0.58

  favorite = crowd.planner.curve("0") else panic("it has had responses")
  expect (favorite.reward_at(2) - 1.0).abs() < 0.05 and favorite.reward_at(0) < 0.7
}

test "exploration gives an unlucky favorite another chance" {
  exploration = each(0.0, 0.5)
  var crowd = new_crowd(exploration)
  for option, reward in [-0.1, 0.4, 0.4, 0.1] { crowd.planner.record("bob", "{option}", reward) }
  turns = crowd.serve(300, worth, truthfully)
  expect turns.any(turn => turn.option == 0) == (exploration > 0.0)
}

test "the unit of reward makes no difference" {
  var plain = new_crowd(), scaled = new_crowd()
  expect plain.serve(100, worth, truthfully) == scaled.serve(100, worth, reward => reward * 1024.0)
}

test "while all responses are the same, the options take turns" {
  same = each(0.0, 0.1, -7.0)
  var crowd = new_crowd()
  for at, turn in crowd.serve(40, worth, _ => same) { expect turn.option == at % 4 }
}

test "a first miss doesn't shut out the option that's clicked most" {
  var planner = Planner(), rng = random.new(each(0..5)), late_uses_of_best = 0
  for name in ["best", "fair"] { planner.add_option(name, full_rest: 0) }
  planner.record("ann", "best", 0.0)
  var crowd = Crowd { planner }
  for turn in 0..500 {
    served = crowd.serve_next((name, _) => {
      if rng.chance(if name == "best" { 0.95 } else { 0.7 }) { 1.0 } else { 0.0 }
    })

    if turn >= 400 and served == "best" { late_uses_of_best += 1 }
  }

  expect late_uses_of_best > 90
}

// Settles into a rotation of random options, adds one more, and returns the next choice.
fn choice_after_newcomer(seed: u32) -> Choice {
  var rng = random.new(seed), planner = Planner(lookahead: rng.between(1, 5))
  tops = List.filled_by(rng.between(1, 5), _ => rng.float())
  for option in 0..tops.size {
    planner.add_option("{option}", rng.below(3), full_rest: rng.below(6))
  }

  for _ in 0..30 {
    follow_plan(edit planner, "ann", (name, rest) => {
      tops[number_of(name)] * F64(1 + min(rest else 5, 5))
    })
  }

  planner.add_option("new")
  planner.plan("ann").next
}

test "a settled rotation doesn't put off a newcomer" (seed: u32) {
  expect choice_after_newcomer(seed) == :use("new")
}

// Here every plan once had the newcomer in its second turn.
expect choice_after_newcomer(3728270653) == :use("new")

test "a newcomer that's saved to fill an empty turn is still tried within the lookahead" (
  seed: u32,
) {
  var rng = random.new(seed)
  lookahead = rng.between(1, 8)
  var planner = Planner(lookahead)
  for option in 0..rng.between(1, 3) {
    planner.add_option("{option}", min_rest: rng.below(6))
    planner.record(if rng.chance(0.5) { "ann" } else { "bob" }, "{option}", rng.float())
  }

  planner.add_option("new", min_rest: 99)
  for _ in 0..lookahead { follow_plan(edit planner, "ann", (_, _) => rng.float()) }
  expect planner.rest("ann", "new") is not none
}
