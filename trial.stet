// Times the wait for a response, after an option is tried at a rest that has had none.

import json { Json }
import ./curve { Responses }

// A response may never come, so the wait ends after this many turns.
const patience = 50

// `turns_waited` runs up to the option's latest choice. The audience that tried it may never come
// back, so each choice of the option adds the turns that its own audience has had since the last.
// It's a byte to keep an option small, since a removal moves all the later ones.
pub data Trial { rest: Size, turns_waited: u8 }

pub Trial is Json

// Returns the trial as of an audience's coming turn, given the option's rest for that audience, or
// none if the wait is over by then.
pub fn Trial.after(self, rest: Size?) -> Trial? {
  turns_waited = Int(@turns_waited) + (rest else 0) + 1
  if turns_waited <= patience { Trial { ..self, turns_waited: u8(turns_waited) } } else { none }
}

// Returns an option's trial once it has been chosen after a rest. It only has one at a time.
pub fn after_choice(trial: Trial?, rest: Size?, responses: Responses, full_rest: Size) -> Trial? {
  if trial?.after(rest) is some(unfinished) { return unfinished }
  counted = curve.counted_rest(rest, full_rest)
  if responses.longest_rest_up_to(counted) == counted { return none }
  Trial { rest: counted, turns_waited: 0 }
}
