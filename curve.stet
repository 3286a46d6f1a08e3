// Keeps one option's responses, and fits its recovery curve to them.

import json { Json }

// Far beyond any real reward, and small enough that a sum of squares can't overflow.
pub type Reward = F64 where -1e100 <= it <= 1e100

// The responses to uses at one rest. In a curve it also stands for the shorter rests, back to the
// step before.
pub data Step { rest: Size, reward: Reward, responses: Size } where responses > 0

// The mean response at each rest that has had one, from the shortest rest to the longest.
pub type Responses { pub readonly by_rest: List<Step>, pub readonly count: Size }
  claim every at in 1..@by_rest.size { @by_rest[at - 1].rest < @by_rest[at].rest }
  claim @count == @by_rest.sum(step => step.responses)

pub Responses is Json

// Reward against rest, as a staircase from the shortest rest to the longest.
pub type Curve { pub readonly steps: List<Step> }
  claim @steps.size > 0
  claim rises(@steps)

spec fn rises(steps: [Step]) -> Bool {
  every later in 0..steps.size {
    every earlier in 0..later {
      steps[earlier].rest < steps[later].rest and steps[earlier].reward <= steps[later].reward
    }
  }
}

// A flat line would never fall either. So the steps have to count every response, and if the means
// already rise, they have to be just those means.
pub spec fn follows(steps: [Step], means: [Step]) -> Bool {
  steps.sum(step => step.responses) == means.sum(step => step.responses)
    and if rises_strictly(means) { identical(steps, means) }
}

spec fn rises_strictly(steps: [Step]) -> Bool {
  every at in 1..steps.size { steps[at - 1].reward < steps[at].reward }
}

// A curve is flat from its option's full rest on, so longer rests and first uses count as that one.
pub fn counted_rest(rest: Size?, full_rest: Size) -> Size { min(rest else full_rest, full_rest) }

pub fn Responses.new() -> Responses { Responses { by_rest: [], count: 0 } }

// Returns the longest rest that has had a response, of this one and those that are shorter.
pub fn Responses.longest_rest_up_to(self, rest: Size) -> Size? {
  @by_rest[..@by_rest.partition_point(step => step.rest <= rest)].last()?.rest
}

pub spec fn Responses.count_at(self, rest: Int) -> Int {
  @by_rest.sum(step => if step.rest == rest { step.responses } else { 0 })
}

// One response was counted at this rest, and none at any other. The other rests keep their means,
// and if it's the first at its rest, that rest's mean is its reward.
pub spec fn gained_response(before: Responses, after: Responses, rest: Int, reward: F64) -> Bool {
  (every other: Size {
    after.count_at(other) == before.count_at(other) + Int(other == rest)
  })
    and every step in after.by_rest {
      if step.rest == rest {
        step.responses > 1 or step.reward == reward
      } else {
        any kept in before.by_rest { identical(kept, step) }
      }
    }
}

pub fn Responses.add(edit self, rest: Size, reward: Reward) {
  claim gained_response(old self, self, rest, reward)

  @count += 1
  response = Step { rest, reward, responses: 1 }
  at = @by_rest.partition_point(step => step.rest < rest)
  if at < @by_rest.size and @by_rest[at].rest == rest {
    @by_rest[at] = pooled(@by_rest[at], response)
  } else {
    @by_rest.insert(at, response)
  }
}

// Returns the curve with the least squared error of all that never fall, or none if there are no
// responses. This is isotonic regression: wherever the means fall, neighboring rests are pooled.
pub fn Responses.fit(self) -> Curve? {
  claim (result is none) == @by_rest.is_empty()
  claim if result is some(fitted) { follows(fitted.steps, @by_rest) }

  if @by_rest.is_empty() { return none }
  var steps = List<Step>()
  for at, seen in @by_rest {
    invariant rises(steps)
    invariant at == 0 or every done in steps { done.rest <= @by_rest[at - 1].rest }
    invariant steps.sum(done => done.responses) == @by_rest[..at].sum(done => done.responses)

    var step = seen
    while steps.last() is some(shorter) and shorter.reward >= step.reward {
      invariant rises(steps)
      invariant step.rest == seen.rest and every done in steps { done.rest < seen.rest }
      invariant steps.sum(done => done.responses) + step.responses
        == @by_rest[..at + 1].sum(done => done.responses)
      invariant if rises_strictly(@by_rest) {
        identical(steps, @by_rest[..at]) and identical(step, seen)
      }

      step = pooled(shorter, step)
      _ = steps.pop()
    }

    steps.push(step)
  }

  Curve { steps }
}

// Returns the reward to expect after a rest. A rest that has had no responses gets the reward of
// the next longer one that has, or of the longest.
pub fn Curve.reward_at(self, rest: Size) -> F64 {
  claim every index, step in @steps {
    is_past_earlier = every earlier in 0..index { @steps[earlier].rest < rest }
    if is_past_earlier and (rest <= step.rest or index == @steps.size - 1) { result == step.reward }
  }

  at = @steps.find_where(step => rest <= step.rest) else (@steps.size - 1)
  @steps[at].reward
}

pub proof fn never_falls(curve: Curve, shorter: Size, longer: Size) {
  require shorter <= longer

  claim curve.reward_at(shorter) <= curve.reward_at(longer)
}

// Reading the steps and calling `reward_at` give the same curve.
pub proof fn agrees_with_steps(curve: Curve) {
  claim every step in curve.steps { curve.reward_at(step.rest) == step.reward }
}

// A mean is worked out afresh from the totals, so that the order of its rewards doesn't matter.
fn pooled(shorter: Step, longer: Step) -> Step {
  responses = shorter.responses + longer.responses
  mean = (shorter.total() + longer.total()) / F64(responses)

  // A total that isn't exact could put the mean just outside the two, even if they're equal.
  (low, high) = (min(shorter.reward, longer.reward), max(shorter.reward, longer.reward))
  Step { rest: longer.rest, reward: mean.clamp(low, high), responses }
}

// Returns the sum of a step's rewards. Multiplying the mean back only spoils the last two of its 53
// bits, so rounding off four restores any sum that fits in 49, as one of whole or half rewards does
// up to 2^48. If the result doesn't give the same mean, the sum wasn't one of those.
fn Step.total(self) -> F64 {
  product = @reward * F64(@responses)
  rounded = F64.from_bits((product.bits() + 8) & ~15)
  if rounded / F64(@responses) == @reward { rounded } else { product }
}
