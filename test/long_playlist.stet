// Plans the largest playlist that README.md speaks of, at the longest lookahead, however many of
// its songs are resting.
import rotation { Choice, Planner }
import tasks

const songs = 100_000
const lookahead = 8

// Each song is better than the one that was played before it, so the favorites are resting.
fn check_plan(min_rest: Size) {
  var planner = Planner(lookahead)
  for song in 0..songs {
    planner.add_option("{song}", min_rest)
    planner.record("ann", "{song}", F64(song))
  }

  // The limit leaves room for a slow machine.
  plan = tasks.isolated(limits: tasks.Limits { cpu: :total(10s) }, () => planner.plan("ann"))

  for turn, choice in plan.rotation {
    // Each turn, one more song is ready, and it's better than those that already were.
    best = min(songs - 1 - min_rest + turn, songs - 1)
    expected = if best < 0 { Choice.none_ready } else { Choice.use("{best}") }
    if choice != expected {
      panic("turn {turn} is wrong for a minimum rest of {min_rest}")
    }
  }
}

fn main() {
  for min_rest in [0, 1000, 50_000, 90_000, songs - lookahead, songs, 2 * songs] {
    check_plan(min_rest)
  }
}
