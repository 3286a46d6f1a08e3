// Gives two options the same ratings in different orders.
import rotation { Planner }
import ./canteen { menu }

// Each rating is from a new audience, so it's for a first use.
fn cafe(tea: [F64], coffee: [F64], exploration: F64 = 0.5) -> Planner {
  var planner = Planner(exploration: exploration)
  for (drink, ratings) in [("tea", tea), ("coffee", coffee)] {
    planner.add_option(drink)
    for guest, rating in ratings { planner.record("{drink} {guest}", drink, rating) }
  }

  planner
}

const taking_turns = "tea coffee tea coffee tea"

const orders: List<List<F64>> = [
  [1.0, 2.0, 4.0],
  [1.0, 4.0, 2.0],
  [2.0, 1.0, 4.0],
  [2.0, 4.0, 1.0],
  [4.0, 1.0, 2.0],
  [4.0, 2.0, 1.0],
]

test "ratings of 1, 2 and 4 tie in any order" {
  expect menu(cafe(each(orders), each(orders), exploration: each(0.5, 0.0)), "ann") == taking_turns
}

expect menu(cafe([0.0, 0.0, 1.0], [1.0, 0.0, 0.0], exploration: 0.0), "ann") == taking_turns

test "a real difference wins, however small" {
  expect menu(cafe([1_000_000_001.0], [1_000_000_002.0], exploration: 0.0), "ann")
    == "coffee coffee coffee coffee coffee"
}
