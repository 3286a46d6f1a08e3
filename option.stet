// Keeps what a planner knows of one option, and reads it from each format of save. README.md lists
// the formats, and tests/formats.tests has a text in each.

part of rotation

// `responses` has no default, since a save that lacked them would then lose a curve without a word.
type Option {
  min_rest: Size,
  full_rest: Size,
  responses: Responses,
  // Each option has its own, because a removed one's rewards couldn't be taken out of a total
  // exactly. It leaves out those that came in a first-format save. The default lets one of those
  // be read inside a caller's plain record, where `upgrade` doesn't run.
  spread: Spread = Spread(),
  // How often it has been chosen since its latest response. Each counts as a try (retry.stet).
  unanswered: Size = 0,
  // Its wait for a response (waiting.stet), under the name that saves use. Renaming a saved field,
  // even with `as`, stops a caller's build until they vouch for `Planner:same`.
  trial: Wait? = none,
}
  claim every step in @responses.by_rest { step.rest <= @full_rest }
  claim @spread.count <= @responses.count

pub Option is Json {
  version = 2
  omits_defaults = true

  fn upgrade(take saved: UnversionedOption) -> Option {
    Option {
      min_rest: saved.min_rest,
      full_rest: saved.full_rest,
      responses: saved.responses,
      spread: saved.spread,
      unanswered: saved.unanswered,
      trial: saved.trial,
    }
  }
}

// An option that was saved with no `stet_version`. The earliest releases wrote those, but so does
// this one inside a caller's plain record, so this needs every field that Option has.
type UnversionedOption {
  min_rest: Size,
  full_rest: Size,
  responses: Responses = Responses(),
  spread: Spread = Spread(),
  unanswered: Size = 0,
  trial: Wait? = none,
}
  claim every step in @responses.by_rest { step.rest <= @full_rest }
  claim @spread.count <= @responses.count

pub UnversionedOption is Json

fn Option.note_choice(edit self, rest: Size?) {
  @unanswered += 1
  @trial = waiting.after_choice(@trial, rest, @responses, @full_rest)
}

fn Option.learn(edit self, rest: Size?, reward: Reward) {
  counted = curve.counted_rest(rest, @full_rest)
  @responses.add(counted, reward)
  @spread.add(reward)
  @unanswered = 0
  if @trial is some(wait) and wait.is_ended_by(counted) { @trial = none }
}
