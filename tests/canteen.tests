// A small planner whose plans are easy to work out by hand, for any test to start from.
import rotation { Planner }

// What an audience gets if it has had nothing.
pub const usual = "fish pasta soup fish pasta"

pub fn canteen() -> Planner {
  var planner = Planner(lookahead: 5, exploration: 0.0)
  for (dish, min_rest, reward) in [("fish", 2, 9.0), ("pasta", 1, 6.0), ("soup", 0, 3.0)] {
    planner.add_option(dish, min_rest)
    planner.record("tom", dish, reward)
  }

  planner
}
