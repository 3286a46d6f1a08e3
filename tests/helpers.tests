// Short ways for any test to make a planner, and to read one.
import json
import rotation { Planner }

// Each option is a name and a minimum rest.
pub fn planner_with(options: [(Str, Int)]) -> Planner {
  var planner = Planner()
  for (name, min_rest) in options { planner.add_option(name, min_rest) }
  planner
}

// Returns the names in an audience's rotation, with "-" for a turn that has none ready.
pub fn planned_names(planner: Planner, audience: Str) -> List<Text> {
  planner.plan(audience).rotation.map(choice => if choice is :use(name) { name } else { "-" })
}

pub fn menu(planner: Planner, audience: Str) -> Text { planned_names(planner, audience).join(" ") }

// A booking that can't be kept is in parentheses.
pub fn listed(planner: Planner, audience: Str) -> Text {
  planner.bookings(audience)
    .map(booking => {
      if booking.can_be_kept {
        "{booking.option} {booking.turn}"
      } else {
        "({booking.option} {booking.turn})"
      }
    })
    .join(", ")
}

pub fn reopened(planner: Planner) -> Planner { json.decode<Planner>(json.encode(planner)) }
