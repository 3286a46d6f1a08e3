import random
import ./tests/drawn { ShortRest }

fn fitted(responses: [(Int, F64)]) -> Curve {
  var kept = Responses()
  for (rest, reward) in responses { kept.add(rest, reward) }
  kept.fit() else panic("there are responses")
}

fn first_rewards(curve: Curve, count: Size) -> List<F64> {
  List.filled_by(count, rest => curve.reward_at(rest))
}

expect Responses().fit() is none

test "means that rise are kept, in whatever order they came" {
  curve = fitted([(2, 9.0), (0, 1.0), (1, 4.0), (0, 3.0)])
  expect first_rewards(curve, 3) == [2.0, 4.0, 9.0]
}

test "a dip is pooled with the rests before it, by their numbers of responses" {
  curve = fitted([(0, 1.0), (1, 6.0), (1, 6.0), (2, 7.0), (3, 1.0), (4, 8.0)])
  expect first_rewards(curve, 5) == [1.0, 5.0, 5.0, 5.0, 8.0]
}

test "a rest with no responses takes the next longer one's reward, or the longest's" {
  expect first_rewards(fitted([(1, 2.0), (4, 5.0)]), 7) == [2.0, 2.0, 5.0, 5.0, 5.0, 5.0, 5.0]
}

test "equal rewards give exactly that reward" {
  expect fitted(List.filled_by(100, i => (i % 7, 0.1))).steps.map(step => step.reward) == [0.1]
}

test "the largest rewards don't overflow" {
  expect fitted([(0, 1e100), (0, 1e100), (1, -1e100), (1, -1e100)]).reward_at(0) == 0.0
}

// The textbook formula for the best fit that never falls: the greatest, over spans that start at or
// before the rest, of the least mean of a span that ends at or after it.
fn textbook_fit(responses: [(ShortRest, i8)], rest: Int) -> F64 {
  var greatest = -F64.infinity()
  for start in 0..=rest {
    var least = F64.infinity()
    for end in rest..=6 {
      span = responses.filter(response => start <= response.0 <= end)
      least = min(least, F64(span.sum(response => Int(response.1))) / F64(span.size))
    }

    greatest = max(greatest, least)
  }

  greatest
}

test "the fit agrees with the textbook formula" (responses: List<(ShortRest, i8)>) {
  if responses.is_empty() { return }
  curve = fitted(responses.map(((rest, reward)) => (Int(rest), F64(reward))))
  expect curve.steps.sum(step => step.responses) == responses.size
  for (rest, _) in responses {
    expect (curve.reward_at(rest) - textbook_fit(responses, rest)).abs() < 1e-9
  }
}

test "the curve never falls, whatever the rewards" (responses: List<(ShortRest, Reward)>) {
  if responses.is_empty() { return }
  rewards = first_rewards(fitted(responses.map(((rest, reward)) => (Int(rest), F64(reward)))), 9)
  for rest in 1..rewards.size { expect rewards[rest - 1] <= rewards[rest] }
}

// Division rounds once, so this is the nearest float to the true mean, however they were pooled.
test "each step of whole or half rewards is exactly their total over their number" (
  responses: List<(ShortRest, i32)>,
) {
  if responses.is_empty() { return }
  var shortest = 0
  for step in fitted(responses.map(((rest, halves)) => (Int(rest), F64(halves) / 2.0))).steps {
    own = responses.filter(response => shortest <= response.0 <= step.rest)
    expect step.reward == F64(own.sum(response => Int(response.1))) / F64(2 * own.size)
    shortest = step.rest + 1
  }
}

test "the mean stays exact over 100,000 responses" {
  offset = each(0.0, 1e9)
  var responses = Responses(), rng = random.new(1), total = 0.0
  for count in 1..=100_000 {
    reward = offset + F64(rng.below(11)) / 2.0
    responses.add(0, reward)
    total += reward
    expect responses.by_rest[0].reward == total / F64(count)
  }
}
