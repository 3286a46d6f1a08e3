// Follows the plans after one option has had a poor rating.
import rotation { Planner }
import ./canteen { reopened }

fn three_dishes(exploration: F64 = 0.5) -> Planner {
  var planner = Planner(exploration: exploration)
  for dish in ["pizza", "pasta", "curry"] { planner.add_option(dish, min_rest: 1) }
  planner
}

// Ann gives pizza and pasta `usual`, her first curry `first`, and every other one `later`.
data Taste { usual: F64 = 4.0, first: F64, later: F64 }

fn Taste.serve_next(self, edit planner: Planner) -> Text {
  :use(dish) = planner.plan("ann").next else panic("a dish is always ready")
  for_curry = if planner.rest("ann", "curry") is none { @first } else { @later }
  planner.record("ann", dish, if dish == "curry" { for_curry } else { @usual })
  dish
}

fn Taste.dinners(self, take planner: Planner) -> List<Text> {
  var dinners = List<Text>()
  for _ in 0..2000 { dinners.push(@serve_next(edit planner)) }
  dinners
}

fn curries(dinners: [Text]) -> Size { dinners.count(dish => dish == "curry") }

test "an unlucky curry gets another try, and then takes every other turn" {
  scale = each(1.0, 1024.0)
  taste = Taste { usual: 4.0 * scale, first: each(3.0, 1.0) * scale, later: 5.0 * scale }
  dinners = taste.dinners(three_dishes())
  expect curries(dinners[..200]) >= 2 and curries(dinners.last_items(100)) >= 45
}

const dislikes_curry = Taste { first: 1.0, later: 1.0 }

test "a curry that really is poor is retried only rarely" {
  expect 2 <= curries(dislikes_curry.dinners(three_dishes())) <= 40
}

test "nothing is retried at an exploration of 0" {
  expect curries(dislikes_curry.dinners(three_dishes(exploration: 0.0))) == 1
}

test "a barred curry isn't retried" {
  var planner = three_dishes()
  while planner.rest("ann", "curry") is none { _ = dislikes_curry.serve_next(edit planner) }
  planner.bar("ann", "curry")
  expect curries(dislikes_curry.dinners(planner)) == 0
}

test "saving after every turn changes no retry" {
  taste = Taste { first: each(3.0, 1.0), later: 5.0 }
  var planner = three_dishes()
  for dish in taste.dinners(planner) {
    expect taste.serve_next(edit planner) == dish
    planner = reopened(planner)
  }
}
