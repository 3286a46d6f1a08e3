// Decides when an option is retried whatever its score, so that one unlucky rating can't shut it
// out for good. The search then puts it in a plan's first turn, if it's ready and no newcomer is.

part of rotation

// How long an option rests before a retry, for each option that there is and each try that this one
// has had. Counting the options keeps retries to 1 turn in this many, however long the playlist.
const retry_rest = 40.0

// Whether an option needs a retry, given its rest for an audience. One that has never had it goes
// by the mean gap between its tries, or a stream of new audiences would never retry it.
fn Planner.needs_retry(self, option: Option, rest: Size?, all_tries: F64) -> Bool {
  // A retry is a way to explore.
  if @exploration == 0.0 { return false }

  tries = max(option.tries(), 1.0)
  rested = if rest is some(turns) { F64(turns) } else { all_tries / tries }
  rested >= retry_rest * F64(@options.size) * tries
}

// A choice counts before its response comes, so that a retry isn't made again in the meantime.
fn Option.tries(self) -> F64 { F64(@responses.count + @unanswered) }

fn Planner.all_tries(self) -> F64 {
  var tries = 0.0
  for _, option in @options { tries += option.tries() }
  tries
}
