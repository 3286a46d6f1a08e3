// Plans the largest playlist that README.md speaks of, at the longest lookahead, while most of its
// favorites are resting.
import rotation { Choice, Planner }
import tasks

const songs = 100_000
const min_rest = 90_000

fn main() {
  var planner = Planner(lookahead: 8)
  for song in 0..songs {
    planner.add_option("{song}", min_rest)
    planner.record("ann", "{song}", F64(song))
  }

  // The limit leaves room for a slow machine.
  plan = tasks.isolated(limits: tasks.Limits { cpu: :total(10s) }, () => planner.plan("ann"))

  // Each turn, one more song is ready, and it's better than those that already were.
  best_ready = songs - min_rest - 1
  if plan.rotation != List.filled_by(8, turn => Choice.use("{best_ready + turn}")) {
    panic("the plan isn't the best one")
  }
}
