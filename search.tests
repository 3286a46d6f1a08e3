import random

// An option whose score by rest is `scores`, and stays at the last of them after that.
data Sample {
  min_rest: Size = 0,
  rest: Size? = none,
  closed_turns: List<Size> = [],
  is_newcomer: Bool = false,
  needs_retry: Bool = false,
  scores: List<F64>,
}

fn Sample.score(self, rest: Size?) -> F64 { @scores[min(rest else 99, @scores.size - 1)] }

fn best_of(samples: [Sample], lookahead: Lookahead) -> List<Pick> {
  candidates = samples.map(sample => Candidate {
    min_rest: sample.min_rest,
    rest: sample.rest,
    closed_turns: sample.closed_turns,
    is_newcomer: sample.is_newcomer,
    needs_retry: sample.needs_retry,
    first_scores: List.filled_by(
      lookahead,
      turn => sample.score(sample.rest.map(rest => rest + turn)),
    ),
    repeat_scores: List.filled_by(lookahead, rest => sample.score(rest)),
  })

  best_rotation(candidates, lookahead)
}

expect best_of([], 2) == [none, none]

test "the favorite is saved when it will soon be worth much more" {
  samples = [Sample { rest: 0, scores: [5.0, 20.0] }, Sample { scores: [4.0] }]
  expect best_of(samples, 1) == [some(0)]
  expect best_of(samples, 4) == [some(1), some(0), some(1), some(0)]
}

test "a turn is empty while nothing has had its minimum rest" {
  expect best_of([Sample { min_rest: 2, rest: 1, scores: [1.0] }], 5)
    == [none, some(0), none, none, some(0)]
}

test "a turn isn't left empty to avoid a negative score" {
  samples = [Sample { min_rest: 2, scores: [-1.0] }, Sample { min_rest: 1, scores: [-9.0] }]
  expect best_of(samples, 3) == [some(1), some(0), some(1)]
}

test "a candidate isn't used in a turn that's closed to it, even if that leaves the turn empty" {
  samples = [
    Sample { closed_turns: [0, 2], is_newcomer: true, scores: [9.0] },
    Sample { closed_turns: [2], scores: [1.0] },
  ]
  expect best_of(samples, 4) == [some(1), some(0), none, some(0)]
}

test "the only candidate that a turn is open to is saved for it" {
  samples = [Sample { min_rest: 1, scores: [9.0] }, Sample { closed_turns: [1], scores: [1.0] }]
  expect best_of(samples, 2) == [some(1), some(0)]
}

test "a newcomer goes first, however many others score more" {
  samples = List.filled(3, Sample { scores: [5.0] }) + [Sample { is_newcomer: true, scores: [1.0] }]
  expect best_of(samples, 2) == [some(3), some(0)]
}

test "a retry goes before any score, and after a newcomer" {
  samples = List.filled(3, Sample { scores: [5.0] }) + [Sample { needs_retry: true, scores: [2.0] }]
  expect best_of(samples, 2) == [some(3), some(0)]
  expect best_of(samples + [Sample { is_newcomer: true, scores: [1.0] }], 2) == [some(4), some(0)]
}

test "equal options take turns, starting with the longest rested" {
  samples = [
    Sample { rest: 0, scores: [1.0] },
    Sample { rest: 4, scores: [1.0] },
    Sample { scores: [1.0] },
  ]
  expect best_of(samples, 6) == [some(2), some(1), some(0), some(2), some(1), some(0)]
}

test "the longer rest wins a tie, however long both are" {
  rest = each(5, 1000, (1 << 56) - 1)
  samples = [Sample { rest, scores: [1.0] }, Sample { rest: rest + 1, scores: [1.0] }]
  expect best_of(samples, 1) == [some(1)]
}

test "of two rotations with the same total, the one that scores more now wins" {
  // 9 + 0.9 * 0 and 0 + 0.9 * 10 are both 9. The first option has rested longer.
  samples = [
    Sample { min_rest: 1, rest: 5, scores: [0.0] },
    Sample { min_rest: 1, rest: 1, scores: [0.0, 9.0, 10.0] },
  ]
  expect best_of(samples, 2) == [some(1), some(0)]
}

test "the worst move is found when every better one should be saved" {
  lookahead = each(1..=8)

  // Each can be used once. Option 0 is worth nothing, and option n is worth far more from turn n
  // on.
  samples = List.filled_by(lookahead, index => Sample {
    min_rest: 20,
    rest: 20,
    scores: List.filled(20 + index, F64(index)) + [1000.0 * F64(min(index, 1))],
  })

  for turn, pick in best_of(samples, lookahead) { expect pick == turn }
}

// The fewest empty turns that the coming turns can have, the best score with that many, and the
// picks that get it. It tries every ready option at every turn. If `picks` is given, it follows
// those instead.
fn exhaustive(samples: [Sample], turns: Int, picks: [Pick]) -> (Int, F64, List<Pick>) {
  if turns == 0 { return (0, 0.0, []) }
  var ways = List<Pick>()
  for index, sample in samples {
    if (sample.rest else 99) >= sample.min_rest and not sample.closed_turns.has(0) {
      ways.push(index)
    }
  }

  // Of equal outcomes the first wins, so this is the order for ties.
  ways.sort_by(way => {
    sample = samples[way else panic("it's an index")]
    (-sample.score(sample.rest), -(sample.rest else 99))
  })

  if ways.is_empty() { ways.push(none) }
  if not picks.is_empty() {
    expect ways.has(picks[0])
    ways = [picks[0]]
  }

  outcomes = ways.map(way => {
    var next = copy samples
    for index, edit sample in next {
      sample.rest = if way == index { 0 } else { sample.rest.map(rest => rest + 1) }
      sample.closed_turns = sample.closed_turns.filter_map(turn => Size.of(turn - 1))
    }

    (empty, score, later) = exhaustive(next, turns - 1, picks.last_items(turns - 1))
    now = if way is some(index) { samples[index].score(samples[index].rest) } else { 0.0 }
    (empty + Int(way is none), now + 0.9 * score, [way] + later)
  })

  outcomes.min_by(((empty, score, _)) => (empty, -score)) else panic("there's always a way")
}

fn random_sample(edit rng: random.Rng) -> Sample {
  Sample {
    min_rest: rng.below(2) * rng.below(7),
    rest: if rng.chance(0.2) { none } else { rng.below(5) },
    scores: List
      .filled_by(rng.between(1, 7), _ => rng.between(-3, 12))
      .sorted()
      .map(score => F64(score)),
  }
}

test "no rotation beats the one that's found, or wins a tie with it" (seed: u32) {
  var rng = random.new(seed)
  samples = List.filled_by(rng.between(1, 7), _ => random_sample(edit rng))
  lookahead = rng.between(1, if samples.size <= 2 { 8 } else { 4 })
  picks = best_of(samples, lookahead)
  expect picks.size == lookahead
  expect exhaustive(samples, lookahead, picks) == exhaustive(samples, lookahead, [])
}

test "no rotation beats the one that's found when turns are closed" (seed: u32) {
  var rng = random.new(seed)
  for _ in 0..20 {
    var samples = List.filled_by(rng.between(1, 8), _ => random_sample(edit rng))
    lookahead = rng.between(2, if samples.size <= 3 { 6 } else { 4 })
    for turn in 0..lookahead {
      share = [0.0, 0.3, 0.8][rng.below(3)]
      for edit sample in samples {
        if rng.chance(share) { sample.closed_turns.push(turn) }
      }
    }

    picks = best_of(samples, lookahead)
    expect exhaustive(samples, lookahead, picks) == exhaustive(samples, lookahead, [])
  }
}

test "a poor move is found if it keeps a later turn from using up the favorite" {
  // If the poor one isn't used at once, it has to take turn 1. It's then resting in turn 2, so the
  // favorite has to take that, and is resting in turn 4, where it would be worth 100.
  good = Sample { closed_turns: [1, 2, 3, 4], scores: [2.0] }
  poor = Sample { min_rest: 1, closed_turns: [3, 4], scores: [1.0] }
  favorite = Sample { min_rest: 2, rest: 0, closed_turns: [3], scores: [1.0, 1.0, 1.0, 1.0, 100.0] }
  expect best_of([poor, favorite] + List.filled(each(1, 5, 50), good), 5)
    == [some(0), none, some(0), none, some(1)]
}

test "no rotation beats the one that's found when few candidates can fill the later turns" (
  seed: u32,
) {
  var rng = random.new(seed)
  for _ in 0..20 {
    lookahead = rng.between(3, 6)
    last_full_turn = rng.below(2)
    var samples = List.filled_by(rng.between(5, 9), _ => Sample {
      min_rest: rng.below(4),
      rest: rng.below(6),
      // Using a turn is a loss, so it pays to be resting until later.
      scores: List.filled_by(8, _ => F64(rng.between(-104, -100))).sorted(),
    })

    for turn in last_full_turn + 1..lookahead {
      for index, edit sample in samples {
        if index > 2 or rng.chance(0.5) { sample.closed_turns.push(turn) }
      }
    }

    rng.shuffle(edit samples)
    picks = best_of(samples, lookahead)
    expect exhaustive(samples, lookahead, picks) == exhaustive(samples, lookahead, [])
  }
}
