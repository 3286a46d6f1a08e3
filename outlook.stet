// Says what an option is worth to the planner after any rest.

import ./curve { Responses }
import ./spread { Doubt }

// The worst and the best score of the options that have had responses.
pub data Range { worst: F64, best: F64 }

// What it costs to repeat an option at once while it's waiting, in ranges of the scores. That's
// more than a whole rotation of the longest lookahead could gain by it.
const waiting_repeat_cost = 8.0

// An option `is_waiting` while the first response at some rest is on its way (waiting.stet).
pub type Outlook {
  responses: read Responses,
  curve: curve.Curve?,
  full_rest: Size,
  doubt: Doubt,
  is_waiting: Bool,
}

pub fn Outlook.new(
  responses: Responses,
  full_rest: Size,
  doubt: Doubt,
  is_waiting: Bool = false,
) -> Outlook {
  Outlook { responses, curve: responses.fit(), full_rest, doubt, is_waiting }
}

pub fn range_of(outlooks: [Outlook]) -> Range {
  Range {
    worst: outlooks.filter_map(outlook => outlook.learned_score(0)).min() else 0.0,
    best: outlooks.filter_map(outlook => outlook.learned_score(outlook.full_rest)).max() else 0.0,
  }
}

pub fn Outlook.has_responses(self) -> Bool { @curve is not none }

// Returns what it's worth to use an option in a turn of the rotation, given its rest now.
pub fn Outlook.first_score(self, rest: Size?, turn: Size, others: Range) -> F64 {
  // Resting past the full rest adds nothing, and might not fit in a Size.
  @score(rest.map(now => min(now + turn, @full_rest)), others)
}

// Returns what a use is worth after a rest, which is none for a first use. More rest never scores
// less, which the search relies on.
pub fn Outlook.score(self, rest: Size?, others: Range) -> F64 {
  counted = curve.counted_rest(rest, @full_rest)
  if @is_waiting { return @waiting_score(counted, others) }
  @learned_score(counted) else @assumed_score(counted, others)
}

// While an option is waiting, a rest with no responses scores as the next shorter one that has
// some. With none shorter, the option is assumed to be tired. The cost falls steeply with rest, so
// options that are all waiting take turns, and none is worn out to rest the others.
fn Outlook.waiting_score(self, rest: Size, others: Range) -> F64 {
  if @responses.longest_rest_up_to(rest) is some(known) {
    return @learned_score(known) else panic("it has responses")
  }

  if rest == @full_rest { return others.best }
  cost = waiting_repeat_cost * (others.best - others.worst) / F64(1 + rest).powi(2)
  @assumed_score(rest, others) - cost
}

// Returns the most that the reward could plausibly be, which nears the fitted reward as responses
// come in. The true curve never falls, so responses after longer rests limit it too.
fn Outlook.learned_score(self, rest: Size) -> F64? {
  fitted = try @curve
  var score = @doubt.upper_bound(fitted.reward_at(rest), 0)
  var responses_up_to_step = 0
  seen = @responses.by_rest
  too_short = seen[..seen.partition_point(step => step.rest < rest)].sum(step => step.responses)
  for step in fitted.steps {
    responses_up_to_step += step.responses
    if step.rest < rest { continue }
    score = min(score, @doubt.upper_bound(step.reward, responses_up_to_step - too_short))
  }

  score
}

// Short of its first responses, an option is assumed to recover from the worst score to theirs, or
// to the best if it has none. So it isn't dropped if a response never comes.
fn Outlook.assumed_score(self, rest: Size, others: Range) -> F64 {
  recovery = @responses.by_rest.first()?.rest else @full_rest
  top = @learned_score(recovery) else others.best
  recovered = if rest == recovery { 1.0 } else { (F64(rest) / F64(recovery)).sqrt() }
  top - (top - others.worst) * (1.0 - recovered)
}
