import json
import rotation { Planner, Problem }
import ./canteen { canteen, usual }
import ./crowd { follow_plan }
import ./drawn { Diner, Dish }
import ./helpers { listed, menu, reopened }

test "a booking is planned for its turn as that draws near, until it's cancelled" {
  var planner = canteen()
  planner.book("ann", "fish", 2)
  expect menu(planner, "ann") == "pasta soup fish pasta soup" and menu(planner, "bob") == usual

  planner.record_choice("ann", "pasta")
  expect listed(planner, "ann") == "fish 1" and menu(planner, "ann") == "soup fish pasta soup fish"

  planner.cancel_booking("ann", 1)
  expect listed(planner, "ann") == "" and menu(planner, "ann") == usual
}

test "an option is held back for a booking beyond the lookahead, or if that leaves turns empty" {
  var planner = canteen()
  planner.book("ann", "fish", 5)
  expect menu(planner, "ann") == "pasta fish pasta soup pasta"

  for dish in ["pasta", "soup"] { planner.bar("bob", dish) }
  planner.book("bob", "fish", 2)
  expect menu(planner, "bob") == "- - fish - -"
}

test "an option is held back for just as long as its minimum rest, however far off its booking is" {
  min_rest = each(5, 1000, 1 << 55)
  var planner = Planner()
  planner.add_option("feast", min_rest)
  planner.book("ann", "feast", min_rest)
  planner.book("bob", "feast", min_rest + 1)
  expect menu(planner, "ann") == "- - - - -" and menu(planner, "bob") == "feast - - - -"
}

test "plans ignore a booking for as long as it can't be kept" {
  var planner = canteen()
  planner.book("ann", "fish", 2)
  planner.bar_for_everyone("fish")
  expect listed(planner, "ann") == "(fish 2)"
    and menu(planner, "ann") == "pasta soup pasta soup pasta"

  planner.lift_bar_for_everyone("fish")
  expect listed(planner, "ann") == "fish 2" and menu(planner, "ann") == "pasta soup fish pasta soup"

  planner.record_choice("ann", "fish")
  expect listed(planner, "ann") == "(fish 1)"
    and menu(planner, "ann") == "pasta soup pasta fish pasta"
}

test "a booked turn counts in the total, at the rest that its option would have" {
  var planner = Planner(lookahead: 2, exploration: 0.0)
  planner.add_option("pizza", full_rest: 1)
  planner.add_option("salad")
  for (dish, reward) in [("pizza", 10.0), ("pizza", 2.0), ("salad", 6.0)] {
    planner.record("tom", dish, reward)
  }

  expect menu(planner, "ann") == "pizza salad"
  planner.book("ann", "pizza", 1)
  expect menu(planner, "ann") == "salad pizza"
}

test "a save keeps bars and bookings, and a booking comes ahead of a newcomer" {
  var planner = canteen()
  planner.bar("ann", "fish")
  planner.book("bob", "soup", 0)
  planner.book("bob", "fish", 2)
  planner = reopened(planner)
  expect menu(planner, "ann") == "pasta soup pasta soup pasta"
  expect menu(planner, "bob") == "soup pasta fish pasta soup"

  planner.remove_option("fish")
  planner.add_option("fish", min_rest: 2)
  expect listed(planner, "bob") == "soup 0" and planner.plan("bob").next == :use("soup")
  expect menu(planner, "ann") == "pasta soup pasta soup pasta"
}

test "a booking is refused for a booked turn, a bar, a minimum rest or an unknown option" {
  var planner = canteen()
  planner.record_choice("ann", "fish")
  for turn in [1, 2, 4, 8, 6, 5] {
    if turn is 1 | 4 | 6 {
      expect planner.book("ann", "fish", turn) fails :too_little_rest("fish")
    } else {
      planner.book("ann", "fish", turn)
    }
  }

  expect listed(planner, "ann") == "fish 2, fish 5, fish 8"
  expect planner.book("ann", "soup", 5) fails :already_booked(5)

  planner.bar_turns("ann", "soup", first: 3, last: 3)
  expect planner.book("ann", "soup", 3) fails :barred("soup")
  planner.book("ann", "soup", 4)
  expect planner.book("ann", "cake", 9) fails :unknown_option("cake")
}

test "the first reason is given, even for a booking that can't be kept, and nothing changes" {
  var planner = canteen()
  planner.book("ann", "fish", 2)
  planner.bar_turns("ann", "fish", first: 2, last: 3)
  planner.bar_for_everyone("soup")
  before = planner

  expect planner.book("ann", "cake", 2) fails :unknown_option("cake")
  expect planner.book("ann", each("fish", "pasta", "soup"), 2) fails :already_booked(2)
  expect planner.book("ann", "fish", 3) fails :barred("fish")
  expect planner.book("ann", "fish", each(0, 1, 4)) fails :too_little_rest("fish")
  expect planner.book("bob", "soup", 0) fails :barred("soup")
  expect planner == before
}

expect "{Problem.already_booked(5)}" == "turn 5 is already booked"
expect "{Problem.barred("soup")}" == `"soup" is barred in that turn`
expect "{Problem.too_little_rest("fish")}" == `that turn wouldn't leave "fish" its minimum rest`

test "cancelling an unbooked turn does nothing" {
  var planner = canteen()
  planner.book("ann", "fish", 2)
  planner.cancel_booking("ann", 1)
  planner.cancel_booking("bob", 2)
  expect listed(planner, "ann") == "fish 2"
  planner.cancel_booking("ann", 2)
  expect planner == canteen()
}

test "a booking takes no room in a save once its turn has passed, whatever was reported" {
  var booked = canteen(), never_booked = canteen()
  booked.book("ann", "fish", 1)
  for turn, dish in ["soup", each("fish", "pasta")] {
    expect listed(booked, "ann") == "fish {1 - turn}"
    booked.record("ann", dish, 5.0)
    never_booked.record("ann", dish, 5.0)
  }

  expect json.encode(booked) == json.encode(never_booked)
}

test "removing an option cancels everyone's bookings of it" {
  var planner = canteen()
  for audience in ["ann", "bob"] { planner.book(audience, "fish", 2) }
  planner.book("bob", "soup", 3)
  planner.remove_option("fish")
  planner.add_option("fish", min_rest: 2)
  expect listed(planner, "ann") == "" and listed(reopened(planner), "bob") == "soup 3"
}

test "the furthest turn can be booked, however many have passed" {
  var planner = canteen()
  planner.bar("ann", "soup")
  planner.skip_turn("ann")
  planner.book("ann", "fish", 1 << 56)
  expect planner.book("ann", "fish", (1 << 56) - 2) fails :too_little_rest("fish")
  expect listed(reopened(planner), "ann") == "fish {1 << 56}"
}

type Turn = Int where 0 <= it <= 9
type Event = book(Diner, Dish, Turn) | set_min_rest(Dish, Turn) | follow_plan(Diner, i8)

test "whoever follows the plans is served every booking that was accepted" (events: List<Event>) {
  var planner = canteen(), promised = Map<(Diner, Int), Dish>(), turns = [0, 0]
  last_turns = List.filled(10, [Event.follow_plan(:ann, 5), Event.follow_plan(:bob, 5)])
    .flat_map(both => copy both)
  for event in events + last_turns {
    match event {
      :book(diner, dish, turn) => {
        planner.book(diner.name, dish.name, turn) catch _ { continue }
        expect promised.put((diner, turns[Int(diner)] + turn), dish) is none
      }
      :set_min_rest(dish, min_rest) => planner.set_min_rest(dish.name, min_rest) catch _ {}
      :follow_plan(diner, reward) => {
        if promised.swap_remove((diner, turns[Int(diner)])) is some(dish) {
          expect planner.plan(diner.name).next == :use(dish.name)
        }

        follow_plan(edit planner, diner.name, (_, _) => F64(reward))
        turns[Int(diner)] += 1
      }
    }
  }

  expect promised.is_empty()
}

test "one audience's bars and bookings change no curve, no rest and no other audience's plans" (
  steps: List<(Dish, Turn, Turn, i8)>,
) {
  var plain = canteen()
  plain.book("bob", "fish", 7)
  var restricted = copy plain
  for (dish, first, last, reward) in steps {
    restricted.book("ann", dish.name, last) catch _ {}
    restricted.bar_turns("ann", dish.name, first, last) catch _ {
      restricted.cancel_booking("ann", first)
    }

    diner = if reward % 2 == 0 { "ann" } else { "bob" }
    plain.record(diner, dish.name, F64(reward))
    restricted.record(diner, dish.name, F64(reward))

    expect restricted.curve(dish.name)?.steps == plain.curve(dish.name)?.steps
    expect restricted.rest("ann", "fish") == plain.rest("ann", "fish")
    for other in ["bob", "cy"] { expect restricted.plan(other) == plain.plan(other) }
  }
}

test "the canteen in README.md" {
  var planner = Planner()
  for (dish, min_rest, rating) in [
    ("fish", 2, 9.0),
    ("beef", 1, 8.0),
    ("pasta", 1, 6.0),
    ("soup", 1, 3.0),
  ] {
    planner.add_option(dish, min_rest)
    planner.record("tom", dish, rating)
  }

  for dish in ["beef", "fish"] { planner.bar("ann", dish) }
  planner.bar_turns("bob", "beef", first: 0, last: 1)
  expect menu(planner, "ann") == "pasta soup pasta soup pasta"
  expect menu(planner, "bob") == "fish pasta beef fish beef"

  planner.book("bob", "fish", turn: 4)
  expect menu(planner, "bob") == "fish pasta beef pasta fish"

  planner.bar_for_everyone("pasta")
  expect menu(planner, "ann") == "soup - soup - soup"
}
