// Removes an option whose rewards were wrong, and carries on.
import json
import rotation { Plan, Planner, Problem, Reward, Step }
import ./crowd { Crowd }
import ./drawn { Diner, Dish, TinyRest }
import ./formats { first_format_wild_reward }
import ./helpers { menu, reopened }

// Bob has cake, which is then removed. His response may never come.
fn planner_after_cake(response: F64?, reopens_first: Bool = false) -> Planner {
  var planner = Planner()
  for dish in ["pizza", "salad", "soup", "cake"] { planner.add_option(dish) }
  if response is some(reward) {
    planner.record("bob", "cake", reward)
  } else {
    planner.record_choice("bob", "cake")
  }

  if reopens_first { planner = reopened(planner) }
  planner.remove_option("cake")
  planner
}

const ratings: Map<Text, F64> = Map.of_pairs([("pizza", 9.0), ("salad", 5.0), ("soup", 2.0)])

// Returns the plans that Ann follows for 1,000 turns.
fn anns_plans(take planner: Planner) -> List<Plan> {
  var crowd = Crowd { planner }, plans = List<Plan>()
  for _ in 0..1000 {
    plans.push(crowd.planner.plan("ann"))
    _ = crowd.serve_next((dish, _) => ratings[dish])
  }

  plans
}

test "the favorite is served once a dish with a wild reward has been removed" {
  expect anns_plans(planner_after_cake(1e6)).count(plan => plan.next == :use("pizza")) >= 990
}

test "the plans are the same whatever the removed dish's reward was, and after a save" {
  responses: List<F64?> = [1e100, -1e100, none]
  planner = planner_after_cake(each(responses), reopens_first: each(false, true))
  expect anns_plans(planner) == anns_plans(planner_after_cake(1e6))
}

test "a save in the first format is cured too, whether the dish is removed before it or after" {
  var save = json.parse(first_format_wild_reward).tree()
  was_removed = each(false, true)
  if was_removed { _ = save.remove_at(["options", "cake"]) }
  var planner = json.decode<Planner>(save.json())
  if not was_removed { planner.remove_option("cake") }
  expect anns_plans(planner).count(plan => plan.next == :use("pizza")) >= 990
}

test "a dish that's removed and added again has no curve, but still has to rest" {
  var planner = Planner()
  planner.add_option("pizza")
  planner.add_option("cake", min_rest: 3)
  planner.record("bob", "cake", 1e6)
  planner.record("bob", "pizza", 9.0)
  planner.remove_option("cake")
  planner.add_option("cake", min_rest: 3)

  expect planner.curve("cake") is none and planner.rest("bob", "cake") == 1
  expect planner.curve("pizza")?.steps.map(step => step.reward) == [9.0]
  expect planner.plan("bob").rotation[..2].all(choice => choice == :use("pizza"))
}

test "the cure for a wild reward cancels bookings, and keeps rests, bars and receipts" {
  var planner = Planner()
  planner.add_option("fish", min_rest: 2)
  planner.record("tom", "fish", 1e6)
  receipt = planner.record_choice("ann", "fish")
  planner.book("bob", "fish", 3)
  planner.bar("cy", "fish")
  planner.remove_option("fish")
  planner.skip_turn("ann")
  planner = reopened(planner)
  expect planner.rest("ann", "fish") == 1

  planner.add_option("fish", min_rest: 2)
  expect planner.curve("fish") is none and planner.bookings("bob") == []
  expect menu(planner, "cy") == "- - - - -" and menu(planner, "ann") == "- fish - - fish"

  planner.record_response(receipt, 7.0)
  expect planner.curve("fish")?.steps == [Step { rest: 102, reward: 7.0, responses: 1 }]
}

type Event =
  | add(Dish, TinyRest, TinyRest)
  | set_min_rest(Dish, TinyRest)
  | remove(Dish)
  | serve(Diner, Dish, Reward)
  | skip(Diner)
  | bar(Diner, Dish, TinyRest, TinyRest)
  | book(Diner, Dish, TinyRest)
  | save

// An event that the planner refuses is passed over. `unheard` is a dish whose responses never come.
fn apply(edit planner: Planner, event: Event, unheard: Dish? = none) {
  {
    match event {
      :add(dish, min_rest, full_rest) => planner.add_option(dish.name, min_rest, Size(full_rest))
      :set_min_rest(dish, min_rest) => planner.set_min_rest(dish.name, min_rest)
      :remove(dish) => planner.remove_option(dish.name)
      :serve(diner, dish, _) if dish == unheard => _ = planner.record_choice(diner.name, dish.name)
      :serve(diner, dish, reward) => planner.record(diner.name, dish.name, reward)
      :skip(diner) => planner.skip_turn(diner.name)
      :bar(diner, dish, first, last) => planner.bar_turns(diner.name, dish.name, first, last)
      :book(diner, dish, turn) => planner.book(diner.name, dish.name, turn)
      :save => planner = reopened(planner)
    }
  } catch Problem(_) {}
}

test "after a removal, every plan is as if that option had had no responses" (
  removed: Dish,
  before: List<Event>,
  after: List<Event>,
) {
  var told = Planner()
  for dish in Dish.all { told.add_option(dish.name) }
  var untold = copy told
  for event in before + [:remove(removed)] {
    apply(edit told, event)
    apply(edit untold, event, unheard: removed)
  }

  for event in after {
    for diner in Diner.all { expect told.plan(diner.name) == untold.plan(diner.name) }
    apply(edit told, event)
    apply(edit untold, event)
  }

  expect json.encode(told) == json.encode(untold)
}
