// Plans and saves the largest calendar that README.md speaks of, at the longest lookahead.
import json
import rotation { Choice, Planner }
import tasks

const songs = 100_000
const lookahead = 8

// Each song is better than the one before. They're all booked, worst first, from just past the
// lookahead, and all are barred in turn 3. The better half are barred in the other turns too.
fn full_planner() -> Planner {
  var planner = Planner(lookahead)
  for song in 0..songs {
    planner.add_option("{song}", min_rest: 100)
    planner.record("bob", "{song}", F64(song))
    planner.book("ann", "{song}", lookahead + song)
    planner.bar_turns("ann", "{song}", first: 3, last: 3)
    if song >= songs / 2 {
      planner.bar_turns("ann", "{song}", first: 0, last: lookahead - 1)
    }
  }

  json.decode<Planner>(json.encode(planner))
}

fn main() {
  // The limit leaves room for a slow machine.
  (plan, bookings) = tasks.isolated(limits: tasks.Limits { cpu: :total(20s) }, () => {
    planner = full_planner()
    (planner.plan("ann"), planner.bookings("ann"))
  })

  var best = songs / 2
  for turn, choice in plan.rotation {
    if turn != 3 { best -= 1 }
    expected = if turn == 3 { Choice.none_ready } else { Choice.use("{best}") }
    if choice != expected { panic("turn {turn} is wrong") }
  }

  if bookings.count(booking => booking.can_be_kept) != songs { panic("a booking was lost") }
}
