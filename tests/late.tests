// Follows the plans while the responses come late, or never.
import json
import random
import rotation { Planner, Receipt }
import ./crowd { Crowd, Served, mean_worth, number_of, truthfully }
import ./helpers { menu, reopened }

fn three_reminders(delay: Size, exploration: F64 = 0.5) -> Crowd {
  var planner = Planner(exploration: exploration)
  for reminder in 0..3 { planner.add_option("{reminder}") }
  Crowd { planner, delay }
}

// The reminders are worth 9, 8 and 7 once they've recovered, and regain that evenly with rest.
fn worth(reminder: Int, rest: Size?, recovery: Size) -> F64 {
  top = F64(9 - reminder)
  if rest is some(turns) and turns < recovery { top * F64(turns) / F64(recovery) } else { top }
}

fn send(edit crowd: Crowd, turns: Size, recovery: Size) -> List<Served> {
  crowd.serve(turns, (reminder, rest) => worth(reminder, rest, recovery), truthfully)
}

fn longest_run(sent: [Served]) -> Size {
  sent.chunks_by(one => one.option).map(run => run.size).max() else 0
}

test "late responses don't wear out the favorite" {
  var crowd = three_reminders(delay: each(7, 14, 30))
  sent = send(edit crowd, 100, recovery: 2)
  expect longest_run(sent) <= 4 and mean_worth(sent) >= 7.0
}

test "the reminders earn what README.md says" {
  (delay, expected) = each((0, "7.7"), (7, "7.7"), (14, "7.7"), (30, "7.8"))
  var crowd = three_reminders(delay)
  expect mean_worth(send(edit crowd, 100, recovery: 2)).to_fixed(1) == expected
}

test "a favorite that doesn't tire is repeated once late responses show it" {
  var crowd = three_reminders(delay: 14)
  expect send(edit crowd, 500, recovery: 0).last_items(100).count(one => one.option == 0) >= 90
}

test "a try whose response never comes is made again after 50 turns" {
  var crowd = three_reminders(delay: 0), tries = List<Size>()
  for turn in 0..200 {
    _ = crowd.serve_next((reminder, rest) => {
      if reminder != "0" or rest != 0 { return worth(number_of(reminder), rest, recovery: 2) }
      tries.push(turn)
      none
    })
  }

  expect tries.size == 4
  for at in 1..tries.size { expect 50 < tries[at] - tries[at - 1] <= 55 }
}

test "a wait is shared by all audiences, and anyone's response at that rest ends it" {
  var planner = Planner()
  for option in ["a", "b", "c"] { planner.add_option(option) }
  for (option, reward) in [("a", 9.0), ("b", 5.0), ("c", 1.0)] {
    planner.record("tom", option, reward)
  }

  expect menu(planner, "ann") == "a a a a a"

  planner.record("bob", "a", 9.0)
  planner.record_choice("bob", "a")
  expect menu(planner, "ann") == "a b b b b"

  for _ in 0..2 { planner.record("cy", "a", 9.0) }
  expect menu(planner, "ann") == "a a a a a"
}

test "nothing waits for a response at an exploration of 0" {
  var crowd = three_reminders(delay: 14, exploration: 0.0)
  expect longest_run(send(edit crowd, 100, recovery: 2)) == 16
}

test "saving the planner and its receipts after every turn changes no choice" {
  var steady = three_reminders(delay: each(7, 14, 30))
  var restarted = copy steady
  for expected in send(edit steady, 100, recovery: 2) {
    expect send(edit restarted, 1, recovery: 2) == [expected]
    restarted.planner = reopened(restarted.planner)
    for at in 0..restarted.mail.size {
      restarted.mail[at].0 = json.decode<Receipt>(json.encode(restarted.mail[at].0))
    }
  }
}

test "a short rest isn't tried again before any response has shown how it goes" (seed: u32) {
  var rng = random.new(seed)
  delay = rng.below(30)
  var crowd = Crowd {
    planner: Planner(rng.between(1, 5), exploration: [1e-9, 0.5, 3.0][rng.below(3)]),
    audiences: rng.between(1, 2),
    delay,
  }

  // Some options are there from the start, and the others join a rotation that has settled.
  tops = List.filled_by(rng.between(3, 8), _ => 5.0 + 5.0 * rng.float())
  recovery = rng.between(2, 8)
  var options = 0, first_tries = Map<(Int, Size), Size>()
  for turn in 0..200 {
    while options < 3 or (options < tops.size and rng.chance(0.03)) {
      crowd.planner.add_option("{options}")
      options += 1
    }

    _ = crowd.serve_next((name, rest) => {
      option = number_of(name)

      // With three options or more, taking them in order never needs a rest under 2.
      if rest is some(turns) and turns < 2 {
        first = first_tries.get_or_insert((option, turns), turn)

        // Once a response has come, it speaks for the longer rests too, since a curve never falls.
        earliest = min(first, first_tries.get((option, 0)) else first)
        expect turn == first or turn > earliest + delay
      }

      tops[option] * F64(min(rest else recovery, recovery)) / F64(recovery)
    })
  }
}
