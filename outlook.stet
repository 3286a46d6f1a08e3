// Says what an option is worth to the planner after any rest.

import ./curve { Responses, Step }
import ./spread { Doubt }

// The worst and the best score of the options that have had responses.
pub data Range { worst: F64, best: F64 }

pub type Outlook { seen: [Step], curve: curve.Curve?, full_rest: Size, doubt: Doubt }

pub fn Outlook.new(responses: Responses, full_rest: Size, doubt: Doubt) -> Outlook {
  Outlook { seen: responses.by_rest, curve: responses.fit(), full_rest, doubt }
}

pub fn range_of(outlooks: [Outlook]) -> Range {
  Range {
    worst: outlooks.filter_map(outlook => outlook.learned_score(0)).min() else 0.0,
    best: outlooks.filter_map(outlook => outlook.learned_score(outlook.full_rest)).max() else 0.0,
  }
}

pub fn Outlook.has_responses(self) -> Bool { @curve is not none }

// Returns what it's worth to wait some turns and then use an option, given its rest now.
pub fn Outlook.first_score(self, rest: Size?, wait: Size, others: Range) -> F64 {
  // Waiting past the full rest adds nothing, and might not fit in a Size.
  @score(rest.map(now => min(now + wait, @full_rest)), others)
}

// Returns what a use is worth after a rest, which is none for a first use. More rest never scores
// less, which the search relies on.
pub fn Outlook.score(self, rest: Size?, others: Range) -> F64 {
  counted = curve.counted_rest(rest, @full_rest)
  @learned_score(counted) else @assumed_score(counted, others)
}

// Returns the most that the reward could plausibly be, which nears the fitted reward as responses
// come in. The true curve never falls, so responses after longer rests limit it too.
fn Outlook.learned_score(self, rest: Size) -> F64? {
  fitted = try @curve
  var score = @doubt.upper_bound(fitted.reward_at(rest), 0)
  var responses_up_to_step = 0
  too_short = @seen[..@seen.partition_point(step => step.rest < rest)].sum(step => step.responses)
  for step in fitted.steps {
    responses_up_to_step += step.responses
    if step.rest < rest { continue }
    score = min(score, @doubt.upper_bound(step.reward, responses_up_to_step - too_short))
  }

  score
}

// An option with no responses is assumed to recover from the worst of the others to the best. So
// it isn't repeated while its first response is on its way, or dropped if that never comes.
fn Outlook.assumed_score(self, rest: Size, others: Range) -> F64 {
  recovered = if rest == @full_rest { 1.0 } else { (F64(rest) / F64(@full_rest)).sqrt() }
  others.best - (others.best - others.worst) * (1.0 - recovered)
}
