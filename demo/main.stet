// A canteen picks one dish a day. Its diners like pizza best, but tire of it quickly.
import random
import rotation { Planner }

// The diners' true taste, which the planner has to learn: a dish's rating climbs from `tired` to
// `fresh` over `recovery` days of rest.
data Dish { name: Text, min_rest: Size, tired: F64, fresh: F64, recovery: Size }

const menu: List<Dish> = [
  Dish { name: "pizza", min_rest: 0, tired: 5.0, fresh: 10.0, recovery: 3 },
  Dish { name: "curry", min_rest: 1, tired: 3.0, fresh: 7.0, recovery: 3 },
  Dish { name: "salad", min_rest: 0, tired: 4.0, fresh: 6.0, recovery: 1 },
  Dish { name: "liver", min_rest: 0, tired: 1.0, fresh: 2.0, recovery: 4 },
]

const days = 365
const full_rest = 4

fn Dish.true_rating(self, rest: Size?) -> F64 {
  @tired + (@fresh - @tired) * F64(min(rest else @recovery, @recovery)) / F64(@recovery)
}

// Follows the planner for a year, and returns the mean rating.
fn serve_lunches(edit planner: Planner) -> F64 {
  var rng = random.new(1), total = 0.0
  for _ in 0..days {
    match planner.plan("canteen").next {
      :use(name) => {
        dish = menu.first_where(dish => dish.name == name) else panic("it's on the menu")
        rating = dish.true_rating(planner.rest("canteen", name)) + 0.5 * rng.normal()
        planner.record("canteen", name, rating)
        total += rating
      }
      :none_ready => planner.skip_turn("canteen")
    }
  }

  total / F64(days)
}

fn main() {
  var planner = Planner()
  for dish in menu { planner.add_option(dish.name, dish.min_rest, full_rest) }
  mean = serve_lunches(edit planner)

  Console.print("Fitted ratings after 0 to {full_rest} days of rest:")
  for dish in menu {
    curve = planner.curve(dish.name) else continue
    ratings = List.filled_by(full_rest + 1, rest => if rest < dish.min_rest {
      "-"
    } else {
      curve.reward_at(rest).to_fixed(1)
    })

    Console.print("  {dish.name}{ratings.map(rating => rating.pad_start(6)).join("")}")
  }

  coming = planner.plan("canteen").rotation
    .map(choice => if choice is :use(name) { name } else { "nothing" })
  Console.print("Coming up: {coming.join(", ")}")
  Console.print(
    "Mean rating: {mean.to_fixed(1)}, where pizza every day would get {menu[0].tired.to_fixed(1)}"
  )
}
