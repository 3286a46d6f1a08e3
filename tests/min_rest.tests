// Changes an option's minimum rest.
import json
import rotation { Planner, Problem, Step }
import sim
import tasks
import ./canteen { canteen, usual }
import ./drawn { Diner, Dish, ShortRest }
import ./helpers { listed, menu, reopened }

test "a minimum rest can be made longer or shorter, and the curve is kept" {
  var planner = canteen()
  planner.set_min_rest("fish", 4)
  expect planner.min_rest("fish") == 4
  expect planner.curve("fish")?.steps == [Step { rest: 102, reward: 9.0, responses: 1 }]
  expect menu(planner, "ann") == "pasta fish pasta soup pasta"

  planner.set_min_rest("fish", 0)
  expect menu(planner, "ann") == "fish fish fish fish fish"
}

test "a longer minimum counts from a use that's already reported" {
  var planner = canteen()
  for dish in ["fish", "pasta", "soup"] { planner.record_choice("ann", dish) }
  expect planner.plan("ann").next == :use("fish")

  planner.set_min_rest("fish", 4)
  expect planner.rest("ann", "fish") == 2 and menu(planner, "ann") == "pasta soup pasta fish pasta"
}

test "a shorter minimum counts from a use that's already reported" {
  var planner = canteen()
  planner.record_choice("ann", "fish")
  planner.set_min_rest("fish", 1)
  expect menu(planner, "ann") == "pasta fish pasta fish pasta"
}

test "new minimums apply to every audience, and a save keeps them" {
  var planner = canteen()
  dishes = ["fish", "pasta", "soup"]
  for dish in dishes { planner.set_min_rest(dish, 5) }
  if each(false, true) { planner = reopened(planner) }
  expect dishes.all(dish => planner.min_rest(dish) == 5)
  expect menu(planner, "ann") == "fish pasta soup - -"
    and menu(planner, "tom") == "- - - fish pasta"
}

test "the same minimum changes nothing, and an unknown or removed option is refused" {
  var planner = canteen()
  save = json.encode(planner)
  planner.set_min_rest("fish", 2)
  expect json.encode(planner) == save
  expect planner.set_min_rest("cake", 1) fails :unknown_option("cake")
  expect json.encode(planner) == save

  planner.remove_option("soup")
  expect planner.set_min_rest("soup", 1) fails :unknown_option("soup")
}

test "an option keeps its bars and bookings, and is held back for as long as its new minimum" {
  var planner = canteen()
  planner.bar("ann", "fish")
  planner.book("bob", "fish", 3)
  expect menu(planner, "bob") == usual

  planner.set_min_rest("fish", 3)
  expect menu(planner, "ann") == "pasta soup pasta soup pasta"
  expect menu(planner, "bob") == "pasta soup pasta fish pasta"
    and listed(planner, "bob") == "fish 3"
}

test "the full rest stays as it is, even if it's now shorter than the minimum" {
  var planner = canteen()
  receipt = planner.record_choice("bob", "fish")
  planner.set_min_rest("fish", 200)
  planner.record_response(receipt, 7.0)
  planner.record("ann", "fish", 8.0)
  expect planner.curve("fish")?.steps == [Step { rest: 102, reward: 8.0, responses: 3 }]
}

test "a receipt from before the change counts at its own rest, even one below the new minimum" {
  var planner = canteen()
  receipt = planner.record_choice("tom", "fish")
  planner.set_min_rest("fish", 4)
  planner.record_response(receipt, 5.0)
  expect planner.curve("fish")?.steps.first() == Step { rest: 2, reward: 5.0, responses: 1 }
}

test "an option keeps its place in the order that settles ties" {
  var planner = Planner(lookahead: 1, exploration: 0.0)
  for drink in ["tea", "coffee"] { planner.add_option(drink) }
  for drink in ["tea", "coffee"] { planner.record("tom", drink, 5.0) }
  expect menu(planner, "ann") == "tea"

  planner.set_min_rest("tea", 1)
  expect menu(planner, "ann") == "tea"
}

test "the longest minimum rest can be set" {
  var planner = canteen()
  planner.set_min_rest("fish", 1 << 56)
  expect menu(reopened(planner), "tom") == "pasta soup pasta soup pasta"
}

test "a minimum that's out of range panics, as it does when an option is added" {
  sim.allow_panics(1)
  min_rest = each(-1, (1 << 56) + 1)
  is_added = each(false, true)
  expect tasks.isolated(() => {
    var planner = canteen()
    if is_added {
      planner.add_option("cake", min_rest)
    } else {
      planner.set_min_rest("fish", min_rest)
    }
  }) fails tasks.StopReport { .. }
}

test "a minimum that would spoil a booking is refused, until that booking is cancelled" {
  var planner = canteen()
  planner.book("ann", "fish", 0)
  planner.book("bob", "fish", 4)
  planner.record_choice("bob", "fish")
  planner.skip_turn("bob")
  before = planner
  expect planner.set_min_rest("fish", 4) fails :booking_in_the_way("bob", 2)
  expect planner == before

  planner.set_min_rest("fish", 3)
  expect listed(planner, "bob") == "fish 2" and planner.plan("bob").rotation[2] == :use("fish")

  planner.cancel_booking("bob", 2)
  planner.set_min_rest("fish", 4)
  expect listed(planner, "ann") == "fish 0"
}

test "a minimum that wouldn't fit between two bookings is refused, even if one is barred" {
  var planner = canteen()
  for turn in [20, 5, 1, 16] { planner.book("ann", "fish", turn) }
  barred = each(0, 1, 5)
  planner.bar_turns("ann", "fish", first: barred, last: barred)
  before = planner
  expect planner.set_min_rest("fish", each(4, 1 << 56)) fails :booking_in_the_way("ann", 5)
  expect planner == before

  planner.set_min_rest("fish", 3)
  planner.lift_bars("ann", "fish")
  expect listed(reopened(planner), "ann") == "fish 1, fish 5, fish 16, fish 20"
}

test "bookings of other options, or for different audiences, aren't too close together" {
  var planner = canteen()
  planner.book("ann", "fish", 1)
  planner.book("bob", "fish", 2)
  for turn in [0, 2, 3] { planner.book("ann", "soup", turn) }
  planner.set_min_rest("fish", 1 << 56)
  expect menu(planner, "ann") == "soup fish soup soup pasta"
}

test "a barred booking doesn't stop a longer minimum, and isn't served short of it" {
  var planner = canteen()
  planner.record_choice("ann", "fish")
  planner.book("ann", "fish", 2)
  planner.bar_for_everyone("fish")
  planner.set_min_rest("fish", 3)
  planner.lift_bar_for_everyone("fish")
  expect listed(planner, "ann") == "(fish 2)"
  expect menu(planner, "ann") == "pasta soup pasta fish pasta"
}

test "a booking that's already spoiled doesn't stop a longer minimum, and a shorter one mends it" {
  var planner = canteen()
  planner.book("ann", "fish", 2)
  planner.record_choice("ann", "fish")
  planner.set_min_rest("fish", 9)
  expect listed(planner, "ann") == "(fish 1)"

  planner.set_min_rest("fish", 1)
  expect listed(planner, "ann") == "fish 1" and planner.plan("ann").rotation[1] == :use("fish")
}

expect "{Problem.booking_in_the_way("ann", 5)}"
  == `the booking for "ann" in turn 5 would be short of that minimum rest`

type Event = serve(Diner, Dish, i8?) | skip(Diner)

fn dishes_with(min_rests: [ShortRest], full_rests: [ShortRest]) -> Planner {
  var planner = Planner()
  for at, dish in Dish.all {
    planner.add_option(dish.name, min_rests[at], Size(full_rests[at]))
  }

  planner
}

fn apply(edit planner: Planner, event: Event) {
  match event {
    :serve(diner, dish, some(reward)) => planner.record(diner.name, dish.name, F64(reward))
    :serve(diner, dish, none) => planner.record_choice(diner.name, dish.name)
    :skip(diner) => planner.skip_turn(diner.name)
  }
}

test "plans are those of a planner that had the new minimums from the start" (
  first_guesses: [ShortRest; 3],
  min_rests: [ShortRest; 3],
  full_rests: [ShortRest; 3],
  events: List<Event>,
) {
  var guessed = dishes_with(first_guesses, full_rests), known = dishes_with(min_rests, full_rests)
  for event in events {
    apply(edit guessed, event)
    apply(edit known, event)

    var changed = copy guessed
    for at, dish in Dish.all { changed.set_min_rest(dish.name, min_rests[at]) }
    for diner in Diner.all { expect changed.plan(diner.name) == known.plan(diner.name) }
    expect json.encode(changed) == json.encode(known)
  }
}
