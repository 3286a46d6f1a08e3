import json
import rotation { Planner, Problem }
import ./canteen { canteen, usual }
import ./helpers { menu, reopened }

test "an audience's bars and the bars for everyone add up, and are lifted apart" {
  var planner = canteen()
  planner.bar("ann", "fish")
  expect menu(planner, "ann") == "pasta soup pasta soup pasta" and menu(planner, "bob") == usual

  planner.bar_for_everyone("pasta")
  expect menu(planner, "ann") == "soup soup soup soup soup"
  expect menu(planner, "bob") == "fish soup soup fish soup"

  planner.bar("ann", "soup")
  planner.lift_bars("ann", "pasta")
  expect menu(planner, "ann") == "- - - - -"

  for dish in ["pasta", "fish"] { planner.lift_bar_for_everyone(dish) }
  expect menu(planner, "ann") == "pasta - pasta - pasta"
  for (dish, reward) in [("fish", 9.0), ("pasta", 6.0), ("soup", 3.0)] {
    expect planner.curve(dish)?.steps.map(step => step.reward) == [reward]
  }
}

test "a bar stays with its turns as they draw near" {
  var planner = canteen()
  planner.bar_turns("ann", "fish", first: 1, last: 3)
  expect menu(planner, "ann") == "fish pasta soup pasta fish"

  planner.skip_turn("ann")
  expect menu(planner, "ann") == "pasta soup pasta fish pasta"

  for _ in 0..3 { planner.skip_turn("ann") }
  expect menu(planner, "ann") == usual
}

test "a bar whose last turn is before its first is refused" {
  var planner = canteen()
  expect planner.bar_turns("ann", "fish", first: 3, last: 1) fails :backward_turns(3, 1)
  expect planner == canteen()
}

expect "{Problem.backward_turns(3, 1)}" == "a bar can't end at turn 1, before it starts at 3"

test "bars on turns add up, and one lift takes them all" {
  var planner = canteen()
  for (first, last) in [(0, 0), (3, 1 << 56), (0, 1), (0, 0)] {
    planner.bar_turns("ann", "fish", first, last)
  }

  expect menu(reopened(planner), "ann") == "pasta soup fish pasta soup"
  planner.bar("ann", "fish")
  expect menu(planner, "ann") == "pasta soup pasta soup pasta"
  planner.lift_bars("ann", "fish")
  expect planner == canteen()
}

test "a bar takes no room in a save once its turns have passed, whatever was reported" {
  var barred = canteen(), never_barred = canteen()
  barred.bar_turns("ann", "fish", first: 1, last: 2)
  for dish in ["soup", "fish", each("fish", "pasta")] {
    expect json.encode(barred).size > json.encode(never_barred).size
    barred.record("ann", dish, 5.0)
    never_barred.record("ann", dish, 5.0)
  }

  expect json.encode(barred) == json.encode(never_barred)
}

test "barring twice takes one lift, and lifting what isn't there does nothing" {
  var planner = canteen()
  for _ in 0..2 {
    planner.bar("ann", "fish")
    planner.bar_for_everyone("soup")
  }

  for _ in 0..2 {
    planner.lift_bars("ann", "fish")
    planner.lift_bar_for_everyone("soup")
    expect planner == canteen()
  }
}

test "a barred option can be reported, and goes on resting" {
  var planner = canteen()
  planner.bar("ann", "fish")
  planner.bar_for_everyone("fish")
  planner.record("ann", "fish", 5.0)
  planner.skip_turn("ann")
  expect planner.rest("ann", "fish") == 1 and planner.curve("fish")?.reward_at(0) == 7.0
}

test "a bar outlasts its option's removal, and a save" {
  var planner = canteen()
  if each(false, true) { planner.bar("ann", "fish") } else { planner.bar_for_everyone("fish") }
  planner.remove_option("fish")
  planner = reopened(planner)
  planner.add_option("fish", min_rest: 2)
  expect menu(planner, "ann") == "pasta soup pasta soup pasta"
}

test "an unknown option can't be barred, or have its bars lifted" {
  var planner = canteen()
  planner.bar("ann", "fish")
  planner.bar_for_everyone("fish")
  planner.remove_option("fish")
  before = planner

  dish = each("cake", "fish")
  expect planner.bar("bob", dish) fails :unknown_option(_)
  expect planner.bar_turns("bob", dish, 1, each(0, 1)) fails :unknown_option(_)
  expect planner.lift_bars("ann", dish) fails :unknown_option(_)
  expect planner.bar_for_everyone(dish) fails :unknown_option(_)
  expect planner.lift_bar_for_everyone(dish) fails :unknown_option(_)
  expect planner == before
}
