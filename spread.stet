// Measures how widely rewards vary, so that exploration suits them whatever their unit.

import json { Json }
import ./curve { Reward }

// `squares` is the sum of the rewards' squared distances from their mean.
pub type Spread { pub readonly count: Size, mean: Reward, squares: F64 }
  where 0.0 <= squares <= 1e250
  claim @count > 0 or (@mean == 0.0 and @squares == 0.0)

pub Spread is Json

pub fn Spread.new() -> Spread { Spread { count: 0, mean: 0.0, squares: 0.0 } }

// This is Welford's method, which stays accurate when the rewards are large and close together.
pub fn Spread.add(edit self, reward: Reward) {
  count = @count + 1
  mean = @mean + (reward - @mean) / F64(count)
  self = Spread { count, mean, squares: @squares + (reward - @mean) * (reward - mean) }
}

// How much benefit of the doubt an estimate gets. It's as if `typical_weight` more responses of the
// `typical` reward had come in, if that helps, and then a share of `margin` is added.
pub data Doubt { typical: F64, typical_weight: F64, margin: F64 }

// Returns the doubt for the rewards of several spreads together. It grows slowly with their number,
// but steady rewards shrink it, so it isn't enough to bring an unlucky option back.
pub fn Doubt.new(spreads: [Spread], exploration: F64) -> Doubt {
  // This is Chan's method, which does for whole spreads what Welford's does for one reward.
  var count = 0.0, mean = 0.0, squares = 0.0
  for spread in spreads {
    if spread.count == 0 { continue }
    share = F64(spread.count) / (count + F64(spread.count))
    gap = spread.mean - mean
    squares += spread.squares + gap * gap * share * count
    mean += gap * share
    count += F64(spread.count)
  }

  if count == 0.0 {
    return Doubt { typical: 0.0, typical_weight: 0.0, margin: 0.0 }
  }

  growth = count.ln()
  Doubt {
    typical: mean,
    typical_weight: exploration * growth,
    margin: exploration * (squares / count * growth).sqrt(),
  }
}

// Returns the most that a reward could plausibly be, given its estimate from some responses.
pub fn Doubt.upper_bound(self, estimate: F64, responses: Size) -> F64 {
  evidence = F64(1 + responses)
  lift = max(@typical - estimate, 0.0) * (@typical_weight / (@typical_weight + evidence))
  estimate + lift + @margin / evidence.sqrt()
}
