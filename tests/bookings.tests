import json
import rotation { Planner, Problem }
import ./canteen { canteen, reopened }

// A booking that can't be kept is in parentheses.
fn listed(planner: Planner, audience: Str) -> Text {
  planner.bookings(audience)
    .map(booking => {
      if booking.can_be_kept {
        "{booking.option} {booking.turn}"
      } else {
        "({booking.option} {booking.turn})"
      }
    })
    .join(", ")
}

test "a booking is refused for a booked turn, a bar, a minimum rest or an unknown option" {
  var planner = canteen()
  planner.record_choice("ann", "fish")
  for turn in [1, 2, 4, 8, 6, 5] {
    if turn is 1 | 4 | 6 {
      expect planner.book("ann", "fish", turn) fails :too_little_rest("fish")
    } else {
      planner.book("ann", "fish", turn)
    }
  }

  expect listed(planner, "ann") == "fish 2, fish 5, fish 8"
  expect planner.book("ann", "soup", 5) fails :already_booked(5)

  planner.bar_turns("ann", "soup", first: 3, last: 3)
  expect planner.book("ann", "soup", 3) fails :barred("soup")
  planner.book("ann", "soup", 4)
  expect planner.book("ann", "cake", 9) fails :unknown_option("cake")
}

test "the first reason is given, even for a booking that can't be kept, and nothing changes" {
  var planner = canteen()
  planner.book("ann", "fish", 2)
  planner.bar_turns("ann", "fish", first: 2, last: 3)
  planner.bar_for_everyone("soup")
  before = planner

  expect planner.book("ann", "cake", 2) fails :unknown_option("cake")
  expect planner.book("ann", each("fish", "pasta", "soup"), 2) fails :already_booked(2)
  expect planner.book("ann", "fish", 3) fails :barred("fish")
  expect planner.book("ann", "fish", each(0, 1, 4)) fails :too_little_rest("fish")
  expect planner.book("bob", "soup", 0) fails :barred("soup")
  expect planner == before
}

expect "{Problem.already_booked(5)}" == "turn 5 is already booked"
expect "{Problem.barred("soup")}" == `"soup" is barred in that turn`
expect "{Problem.too_little_rest("fish")}" == `that turn wouldn't leave "fish" its minimum rest`

test "cancelling an unbooked turn does nothing" {
  var planner = canteen()
  planner.book("ann", "fish", 2)
  planner.cancel_booking("ann", 1)
  planner.cancel_booking("bob", 2)
  expect listed(planner, "ann") == "fish 2"
  planner.cancel_booking("ann", 2)
  expect planner == canteen()
}

test "a booking takes no room in a save once its turn has passed, whatever was reported" {
  var booked = canteen(), never_booked = canteen()
  booked.book("ann", "fish", 1)
  for turn, dish in ["soup", each("fish", "pasta")] {
    expect listed(booked, "ann") == "fish {1 - turn}"
    booked.record("ann", dish, 5.0)
    never_booked.record("ann", dish, 5.0)
  }

  expect json.encode(booked) == json.encode(never_booked)
}

test "removing an option cancels everyone's bookings of it" {
  var planner = canteen()
  for audience in ["ann", "bob"] { planner.book(audience, "fish", 2) }
  planner.book("bob", "soup", 3)
  planner.remove_option("fish")
  planner.add_option("fish", min_rest: 2)
  expect listed(planner, "ann") == "" and listed(reopened(planner), "bob") == "soup 3"
}

test "the furthest turn can be booked, however many have passed" {
  var planner = canteen()
  planner.bar("ann", "soup")
  planner.skip_turn("ann")
  planner.book("ann", "fish", 1 << 56)
  expect planner.book("ann", "fish", (1 << 56) - 2) fails :too_little_rest("fish")
  expect listed(reopened(planner), "ann") == "fish {1 << 56}"
}

test "a save whose bars or bookings couldn't have been made is refused" {
  var planner = canteen()
  planner.bar_turns("ann", "soup", first: 1, last: 2)
  for turn in [2, 5] { planner.book("ann", "fish", turn) }
  (good, bad) = each(
    (`[5,"fish"]`, `[4,"fish"]`),
    (`[5,"fish"]`, `[5,"cake"]`),
    (`[2,"fish"]`, `[-1,"fish"]`),
    (`[5,"fish"]`, "[{Int.max_value()},\"fish\"]"),
    (`"first":1`, `"first":3`),
    (`"barred":[],`, ""),
  )

  expect json.try_decode<Planner>(json.encode(planner).replace(good, bad)) is none
}
