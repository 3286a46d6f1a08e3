// Follows the plans for playlists whose songs were added with no full rest.
import random
import rotation { Planner }
import ./crowd { Crowd, mean_worth, truthfully }

fn listener(songs: Size, min_rest: Size = 0) -> Crowd {
  var planner = Planner()
  for song in 0..songs { planner.add_option("{song}", min_rest) }
  Crowd { planner }
}

// Song i's top reward is 5 + i / 10. A play earns a share of that, which grows evenly with its
// rest until the song has recovered.
fn reward_of(song: Int, rest: Size?, recovery: Size) -> F64 {
  (5.0 + F64(song) / 10.0) * F64(min(rest else recovery, recovery)) / F64(recovery)
}

fn mean_reward(songs: Size, recovery: Size, turns: Size) -> F64 {
  var crowd = listener(songs)
  mean_worth(crowd.serve(turns, (song, rest) => reward_of(song, rest, recovery), truthfully))
}

test "50 songs that need 30 turns to recover earn more than they would in order" {
  mean = mean_reward(songs: 50, recovery: 30, turns: 3000)
  expect mean > 7.45
  expect mean.to_fixed(2) == "7.67"  // README.md gives this figure.
}

fn mean_reward_in_order(songs: Size, recovery: Size, turns: Size) -> F64 {
  rewards = List.filled_by(turns, turn => {
    reward_of(turn % songs, if turn < songs { none } else { songs - 1 }, recovery)
  })

  rewards.sum() / F64(turns)
}

test "a playlist with songs to spare earns more than it would in order" {
  (songs, recovery) = each((10, 5), (25, 12), (40, 20), (90, 45), (150, 60))
  expect mean_reward(songs, recovery, turns: 1500)
    > mean_reward_in_order(songs, recovery, turns: 1500)
}

// Song i of 500 is worth 5 + i / 100 after a rest of 90, and nothing before.
fn slow_reward_of(song: Int, rest: Size?) -> F64 {
  if (rest else 90) >= 90 { 5.0 + F64(song) / 100.0 } else { 0.0 }
}

// The ratings have noise of up to 2 either way.
fn mean_reward_of_slow_songs(min_rest: Size) -> F64 {
  var crowd = listener(500, min_rest), rng = random.new(1)
  mean_worth(crowd.serve(4000, slow_reward_of, worth => worth + 2.0 * (2.0 * rng.float() - 1.0)))
}

test "a long, slow playlist earns about half of the 7.5 that it would in order" {
  set_time_limit(120s)

  // README.md gives this figure.
  expect mean_reward_of_slow_songs(min_rest: 0).to_fixed(1) == "3.9"
}

test "a minimum rest cures a long, slow playlist" {
  set_time_limit(120s)
  mean = mean_reward_of_slow_songs(min_rest: 90)
  expect mean >= 8.5
  expect mean.to_fixed(1) == "9.1"  // README.md gives this figure.
}

type ExtraRest = Int where 0 <= it <= 100

test "any recovery within 100 turns of the minimum rest is learned" (
  min_rest: u8,
  extras: List<ExtraRest>,
) {
  var planner = Planner()
  planner.add_option("song", min_rest)
  rests = extras.map(extra => Int(min_rest) + extra)
  planner.record_choice("ann", "song")
  for rest in rests {
    for _ in 0..rest { planner.skip_turn("ann") }
    planner.record("ann", "song", F64(rest))
  }

  for rest in rests { expect planner.curve("song")?.reward_at(rest) == F64(rest) }
}
