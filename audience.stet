// Counts one audience's turns, and how long each option has rested for it.

import json { Json }

// `turns` is how many have passed, so it's also the number of the coming one.
pub type Audience { turns: Size, last_used: Map<Text, Size> }
  claim every _, turn in @last_used { turn < @turns }

pub Audience is Json

pub fn Audience.new() -> Audience { Audience { turns: 0, last_used: Map() } }

// Returns how many turns have passed since the option's last use, so 0 straight after one. It's
// none if this audience has never had the option.
pub fn Audience.rest(self, option: Str) -> Size? {
  last = try @last_used.get(option)
  @turns - last - 1
}

pub fn Audience.use(edit self, option: Str) {
  claim @rest(option) == 0
  claim every other: Text {
    other == option or is_one_turn_later((old self).rest(other), @rest(other))
  }

  @last_used[option] = @turns
  @turns += 1
}

pub fn Audience.skip_turn(edit self) {
  claim every option: Text { is_one_turn_later((old self).rest(option), @rest(option)) }

  @turns += 1
}

pub spec fn is_one_turn_later(before: Size?, after: Size?) -> Bool {
  if before is some(rest) { after is some(later) and later == rest + 1 } else { after is none }
}
