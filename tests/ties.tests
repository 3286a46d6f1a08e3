// Gives two options the same ratings in different orders.
import random
import rotation { Planner, Receipt }
import ./drawn { TinyRest }
import ./helpers { menu, reopened }

// Each rating is from a new audience, so it's for a first use.
fn cafe(tea: [F64], coffee: [F64], exploration: F64 = 0.5) -> Planner {
  var planner = Planner(exploration: exploration)
  for (drink, ratings) in [("tea", tea), ("coffee", coffee)] {
    planner.add_option(drink)
    for guest, rating in ratings { planner.record("{drink} {guest}", drink, rating) }
  }

  planner
}

const taking_turns = "tea coffee tea coffee tea"

const orders: List<List<F64>> = [
  [1.0, 2.0, 4.0],
  [1.0, 4.0, 2.0],
  [2.0, 1.0, 4.0],
  [2.0, 4.0, 1.0],
  [4.0, 1.0, 2.0],
  [4.0, 2.0, 1.0],
]

test "ratings of 1, 2 and 4 tie in any order" {
  expect menu(cafe(each(orders), each(orders), exploration: each(0.5, 0.0)), "ann") == taking_turns
}

expect menu(cafe([0.0, 0.0, 1.0], [1.0, 0.0, 0.0], exploration: 0.0), "ann") == taking_turns

test "a real difference wins, however small" {
  expect menu(cafe([1_000_000_001.0], [1_000_000_002.0], exploration: 0.0), "ann")
    == "coffee coffee coffee coffee coffee"
}

type Halves = Int where -20 <= it <= 20

test "the same whole or half ratings at the same rests tie in any order" (
  ratings: List<(TinyRest, Halves)>,
  seed: u32,
) {
  var rng = random.new(seed)
  var planner = Planner(exploration: [0.0, 0.5][rng.below(2)])
  offset = [0.0, 1e9][rng.below(2)]
  for drink in ["tea", "coffee"] {
    planner.add_option(drink)
    var shuffled = copy ratings
    rng.shuffle(edit shuffled)
    for (rest, halves) in shuffled {
      planner.record_response(Receipt { option: drink, rest }, offset + F64(halves) / 2.0)
      if rng.chance(0.1) { planner = reopened(planner) }
    }
  }

  expect planner.curve("tea")?.steps == planner.curve("coffee")?.steps
  expect planner.plan("ann").next == :use("tea")
}
