// The planner that the tests of bars, bookings and changed minimum rests start from.
import json
import rotation { Planner }

// What an audience gets if it has had nothing.
pub const usual = "fish pasta soup fish pasta"

pub fn canteen() -> Planner {
  var planner = Planner(lookahead: 5, exploration: 0.0)
  for (dish, min_rest, reward) in [("fish", 2, 9.0), ("pasta", 1, 6.0), ("soup", 0, 3.0)] {
    planner.add_option(dish, min_rest)
    planner.record("tom", dish, reward)
  }

  planner
}

// Returns an audience's rotation, with "-" for a turn that has none ready.
pub fn menu(planner: Planner, audience: Str) -> Text {
  planner.plan(audience).rotation
    .map(choice => if choice is :use(name) { name } else { "-" })
    .join(" ")
}

// A booking that can't be kept is in parentheses.
pub fn listed(planner: Planner, audience: Str) -> Text {
  planner.bookings(audience)
    .map(booking => {
      if booking.can_be_kept {
        "{booking.option} {booking.turn}"
      } else {
        "({booking.option} {booking.turn})"
      }
    })
    .join(", ")
}

pub fn reopened(planner: Planner) -> Planner { json.decode<Planner>(json.encode(planner)) }
