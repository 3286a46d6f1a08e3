// Follows the plans for playlists whose songs were added with no full rest.
import rotation { Planner }

// Song i's top reward is 5 + i / 10. A play earns a share of that, which grows evenly with its
// rest until the song has recovered.
fn reward_of(song: Int, rest: Size?, recovery: Size) -> F64 {
  (5.0 + F64(song) / 10.0) * F64(min(rest else recovery, recovery)) / F64(recovery)
}

fn mean_reward(songs: Size, recovery: Size, turns: Size) -> F64 {
  var planner = Planner(), total = 0.0
  for song in 0..songs { planner.add_option("{song}") }
  for _ in 0..turns {
    :use(name) = planner.plan("ann").next else panic("no song has a minimum rest")
    song = name.to_int() else panic("songs are numbered")
    reward = reward_of(song, planner.rest("ann", name), recovery)
    planner.record("ann", name, reward)
    total += reward
  }

  total / F64(turns)
}

test "50 songs that need 30 turns to recover earn more than they would in order" {
  expect mean_reward(songs: 50, recovery: 30, turns: 3000) > 7.45
}
