// Says what an option is worth to the planner after any rest.

import ./curve { Responses }

// The worst and the best score of the options that have had responses.
pub data Range { worst: F64, best: F64 }

pub type Outlook { curve: curve.Curve?, full_rest: Size }

pub fn Outlook.new(responses: Responses, full_rest: Size) -> Outlook {
  Outlook { curve: responses.fit(), full_rest }
}

pub fn range_of(outlooks: [Outlook]) -> Range {
  Range {
    worst: outlooks.filter_map(outlook => outlook.learned_score(0)).min() else 0.0,
    best: outlooks.filter_map(outlook => outlook.learned_score(outlook.full_rest)).max() else 0.0,
  }
}

// Returns what a use is worth after a rest, which is none for a first use. More rest never scores
// less, which the search relies on.
pub fn Outlook.score(self, rest: Size?, others: Range) -> F64 {
  counted = curve.counted_rest(rest, @full_rest)
  @learned_score(counted) else @assumed_score(counted, others)
}

fn Outlook.learned_score(self, rest: Size) -> F64? { (try @curve).reward_at(rest) }

// An option with no responses is assumed to recover from the worst of the others to the best. So
// it's tried soon, but not over and over while its first response is on its way.
fn Outlook.assumed_score(self, rest: Size, others: Range) -> F64 {
  recovered = if rest == @full_rest { 1.0 } else { (F64(rest) / F64(@full_rest)).sqrt() }
  others.best - (others.best - others.worst) * (1.0 - recovered)
}
