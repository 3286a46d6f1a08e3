// Decides when an option waits for a response. A wait begins when the option is chosen at a rest
// that has had no responses, and ends with a response at that rest, or after `longest_wait` turns.
// All that it does is lower the option's scores meanwhile, in `Outlook.waiting_score`.

import json { Json }
import ./curve { Responses }

// A response may never come, so the wait ends after this many turns.
const longest_wait = 50

// `turns_waited` runs up to the option's latest choice. The audience that began the wait may never
// come back, so each choice of the option adds the turns that its own audience has had since the
// last. It's a byte to keep an option small, since a removal moves all the later ones.
pub data Wait { rest: Size, turns_waited: u8 }

pub Wait is Json

// Returns the wait that plans go by. With no exploration the curves are taken at their word, so a
// wait is still counted and saved, but has no effect.
pub fn heeded(wait: Wait?, exploration: F64) -> Wait? {
  if exploration > 0.0 { wait } else { none }
}

// Whether a wait lasts into an audience's coming turn, given the option's rest for that audience.
pub fn Wait.lasts(self, rest: Size?) -> Bool { @after(rest) is not none }

// Returns an option's wait once it has been chosen after a rest. It only has one at a time.
pub fn after_choice(wait: Wait?, rest: Size?, responses: Responses, full_rest: Size) -> Wait? {
  if wait?.after(rest) is some(unfinished) { return unfinished }
  counted = curve.counted_rest(rest, full_rest)
  if responses.longest_rest_up_to(counted) == counted { return none }
  Wait { rest: counted, turns_waited: 0 }
}

// Only a response that's counted at the wait's own rest ends it.
pub fn Wait.is_ended_by(self, counted_rest: Size) -> Bool { counted_rest == @rest }

// Returns the wait as of an audience's coming turn, given the option's rest for that audience, or
// none if it's over by then.
fn Wait.after(self, rest: Size?) -> Wait? {
  turns_waited = Int(@turns_waited) + (rest else 0) + 1
  if turns_waited <= longest_wait { Wait { ..self, turns_waited: u8(turns_waited) } } else { none }
}
