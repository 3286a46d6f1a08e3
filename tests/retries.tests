// Follows the plans after one option has had a poor rating.
import random
import rotation { Planner, Receipt }
import ./crowd { Crowd, strangers }
import ./helpers { reopened }

fn three_dishes(exploration: F64 = 0.5) -> Crowd {
  var planner = Planner(exploration: exploration)
  for dish in ["pizza", "pasta", "curry"] { planner.add_option(dish, min_rest: 1) }
  Crowd { planner }
}

// A diner gives pizza and pasta `usual`, their first curry `first`, and every other one `later`.
data Taste { usual: F64 = 4.0, first: F64, later: F64 }

fn Taste.dinners(self, edit crowd: Crowd, turns: Size = 2000) -> List<Text> {
  var dinners = List<Text>()
  for _ in 0..turns {
    dinners.push(crowd.serve_next((dish, rest) => {
      if dish != "curry" { @usual } else if rest is none { @first } else { @later }
    }))
  }

  dinners
}

fn turns_with_curry(dinners: [Text]) -> List<Int> {
  List.filled_by(dinners.size, turn => turn).filter(turn => dinners[turn] == "curry")
}

fn curries(dinners: [Text]) -> Size { dinners.count(dish => dish == "curry") }

test "an unlucky curry gets another try, and then takes every other turn" {
  scale = each(1.0, 1024.0)
  taste = Taste { usual: 4.0 * scale, first: each(3.0, 1.0) * scale, later: 5.0 * scale }
  var crowd = three_dishes()
  dinners = taste.dinners(edit crowd)
  expect curries(dinners[..200]) >= 2 and curries(dinners.last_items(100)) >= 45
}

const dislikes_curry = Taste { first: 1.0, later: 1.0 }

test "a curry that really is poor is retried only rarely" {
  var crowd = three_dishes()
  expect 2 <= curries(dislikes_curry.dinners(edit crowd)) <= 40
}

test "a retry waits 40 turns for each option, times the tries that it has had" {
  var crowd = three_dishes(exploration: 1e-9)
  turns = turns_with_curry(dislikes_curry.dinners(edit crowd))
  expect List.filled_by(turns.size - 1, at => turns[at + 1] - turns[at] - 1)
    == [120, 240, 360, 480, 600]
}

test "nothing is retried at an exploration of 0" {
  var crowd = three_dishes(exploration: 0.0)
  expect curries(dislikes_curry.dinners(edit crowd)) == 1
}

test "a barred curry isn't retried" {
  var crowd = three_dishes()
  while crowd.planner.rest("ann", "curry") is none { _ = dislikes_curry.dinners(edit crowd, 1) }
  crowd.planner.bar("ann", "curry")
  expect curries(dislikes_curry.dinners(edit crowd)) == 0
}

test "a retry gives way to a booking, and comes in the turn after" {
  var crowd = three_dishes()
  expect turns_with_curry(dislikes_curry.dinners(edit crowd, 123)) == [2]
  edit planner = crowd.planner
  expect planner.rest("ann", "curry") == 120 and planner.plan("ann").next == :use("curry")

  planner.book("ann", "pizza", 0)
  expect planner.plan("ann").next == :use("pizza")
  planner.record("ann", "pizza", 4.0)
  expect planner.plan("ann").next == :use("curry")
}

test "a stream of new audiences retries the curry by the mean gap between its tries" {
  var crowd = Crowd { ..three_dishes(), audiences: strangers }
  guests = turns_with_curry(dislikes_curry.dinners(edit crowd, 1100)).map(turn => turn + 1)
  expect guests == [3, 121, 481, 1081]
}

test "saving after every turn changes no retry" {
  taste = Taste { first: each(3.0, 1.0), later: 5.0 }
  var steady = three_dishes(), restarted = three_dishes()
  for dish in taste.dinners(edit steady) {
    expect taste.dinners(edit restarted, 1) == [dish]
    restarted.planner = reopened(restarted.planner)
  }
}

fn random_crowd(edit rng: random.Rng, options: Size, exploration: F64) -> Crowd {
  var planner = Planner(rng.between(1, 3), exploration)
  for option in 0..options { planner.add_option("{option}", rng.below(2), rng.below(200)) }
  Crowd { planner, audiences: [1, 3, strangers][rng.below(3)], delay: rng.below(2) * rng.below(20) }
}

test "no option is given up for good because of one rating" (seed: u32) {
  var rng = random.new(seed)
  options = rng.between(2, 6)
  var crowd = random_crowd(edit rng, options, exploration: [1e-9, 0.5, 3.0][rng.below(3)])
  unlucky = "{rng.below(options)}"
  noise = [0.0, 1e-6, 0.5][rng.below(3)]
  for _ in 0..rng.below(2) * rng.below(10) { crowd.planner.record("tom", unlucky, 4.0) }
  for option in List.filled_by(options, number => "{number}") {
    crowd.planner.record("tom", option, if option == unlucky { -rng.float() } else { 4.0 })
  }

  // It mustn't depend on hearing any more, of this option or of the others.
  (hears_unlucky, hears_others) = (rng.chance(0.7), rng.chance(0.7))
  var tries = 0
  while tries < 3 {
    expect crowd.turn < 50_000
    rating = 4.0 + noise * rng.float()
    served = crowd.serve_next((option, _) => {
      if (if option == unlucky { hears_unlucky } else { hears_others }) { rating } else { none }
    })

    if served == unlucky { tries += 1 }
  }
}

test "a poor option takes few turns, even if its retries are never answered" (seed: u32) {
  var rng = random.new(seed)
  options = rng.between(3, 6)
  var crowd = random_crowd(edit rng, options, exploration: [1e-9, 0.5][rng.below(2)])
  for option in 0..options {
    for rest in 0..options {
      crowd.planner.record_response(
        Receipt { option: "{option}", rest },
        if option == 0 { 1.0 } else { 4.0 },
      )
    }
  }

  for_poor: F64? = if rng.chance(0.5) { 1.0 } else { none }
  var tries = 0
  for _ in 0..2000 {
    served = crowd.serve_next((option, _) => if option == "0" { for_poor } else { 4.0 })
    if served == "0" { tries += 1 }
  }

  expect tries <= 20
}
