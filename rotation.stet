// Learns how each option's reward fades with repetition and recovers with rest, and plans a short
// rotation that doesn't wear out the favorites.
//
// Time is counted in turns, and each audience has its own. An option's rest is the number of that
// audience's turns since its last use. All audiences' responses teach the same curves.

pub module

part option, planning, retry, bars, bookings, restrictions
part laws/calls, laws/following, laws/forgetting, laws/hindsight

import json { Json }
import ./audience { Audience, is_one_turn_later }
import ./calendar { Calendar, has_booking_near }
import ./curve { Responses }
import ./outlook { Outlook }
import ./search { Candidate }
import ./spread { Doubt, Spread }
import ./waiting { Wait }

pub type Reward = curve.Reward

pub type Curve = curve.Curve
pub type Step = curve.Step

pub type Lookahead = search.Lookahead
pub type Exploration = F64 where 0.0 <= it <= 1e100

// What to do in one turn. After `:none_ready`, call `skip_turn` to let the options rest.
pub type Choice = use(Text) | none_ready

// `rotation` has a choice for each turn of the lookahead, and begins with `next`.
pub data Plan { next: Choice, rotation: List<Choice> }

// What a late response is about: the option, and its rest when it was used (none for a first use).
pub data Receipt { option: Text, rest: Size? }

pub Receipt is Json { is_saved = true }

pub type Problem =
  | unknown_option(Text)
  | duplicate_option(Text)
  | bad_reward(F64)
  | backward_turns(Size, Size)
  | already_booked(Size)
  | barred(Text)
  | too_little_rest(Text)
  | booking_in_the_way(Text, Size)

Problem is Shown {
  fn text(self) -> Text {
    match self {
      :unknown_option(name) => "there's no option named \"{name}\""
      :duplicate_option(name) => "there's already an option named \"{name}\""
      :bad_reward(reward) => "a reward must be from -1e100 to 1e100, but this one is {reward}"
      :backward_turns(first, last) => "a bar can't end at turn {last}, before it starts at {first}"
      :already_booked(turn) => "turn {turn} is already booked"
      :barred(name) => "\"{name}\" is barred in that turn"
      :too_little_rest(name) => "that turn wouldn't leave \"{name}\" its minimum rest"
      :booking_in_the_way(audience, turn) =>
        "the booking for \"{audience}\" in turn {turn} would be short of that minimum rest"
    }
  }
}

// How many turns past its minimum rest an option keeps recovering, unless the caller says.
const default_recovery = 100

pub type Planner {
  options: Map<Text, Option>,
  audiences: Map<Text, Audience>,
  // The rewards that came in a first-format save, which had one spread for all its options, even
  // those that had been removed.
  old_spread: Spread,
  lookahead: Lookahead,
  exploration: Exploration,
  // The options that are barred for everyone. This and `calendars` have defaults, since the first
  // two formats of save have neither.
  barred: Set<Text> = Set(),
  // An audience only has a calendar while there's something in it.
  calendars: Map<Text, Calendar> = Map(),
}
  claim @options.values().sum(option => option.responses.count - option.spread.count)
    <= @old_spread.count
  claim every _, calendar in @calendars { not calendar.is_empty() }
  // Each booking is of an option that exists, and is a minimum rest from its other bookings.
  claim every _, calendar in @calendars {
    every turn, name in calendar.bookings {
      @options.get(name) is some(option)
        and not has_booking_near(calendar.bookings, name, turn, option.min_rest)
    }
  }
  claim every pub method except [record, record_choice, skip_turn] { keeps_rests(old self, self) }
  claim every pub method except [bar_for_everyone, lift_bar_for_everyone] {
    identical(@barred, old @barred)
  }
  claim every pub method except [
    bar,
    bar_turns,
    lift_bars,
    book,
    cancel_booking,
    remove_option,
    record,
    record_choice,
    skip_turn,
  ] { identical(@calendars, old @calendars) }
  claim every pub method {
    @lookahead == old @lookahead and @exploration == old @exploration
  }

pub Planner is Json {
  is_saved = true
  omits_defaults = true
  old_spread as "spread"
}

// `lookahead` is how many turns each plan covers. `exploration` is how keen the planner is to try
// options and rests that it knows little about. At 0 it takes the fitted curves at their word.
pub fn Planner.new(lookahead: Lookahead = 5, exploration: Exploration = 0.5) -> Planner {
  claim result.lookahead == lookahead and result.exploration == exploration
  claim every option: Text { result.min_rest(option) is none }
  claim every audience: Text {
    every option: Text { result.rest(audience, option) is none }
  }

  claim result.barred.is_empty() and result.calendars.is_empty()

  Planner { options: Map(), audiences: Map(), old_spread: Spread(), lookahead, exploration }
}

// Adds an option for all audiences. It's never chosen until `min_rest` turns have passed since its
// last use. After `full_rest` turns it counts as fully recovered, as it does before its first use.
pub fn Planner.add_option(edit self, name: Str, min_rest: Size = 0, full_rest: Size? = none)
    fails Problem {
  claim fails == (old @options).has(name)
  claim if succeeds { @min_rest(name) == min_rest } else { identical(self, old self) }
  claim if succeeds {
    @options[name].responses.by_rest.is_empty()
      and @options[name].full_rest
        == (full_rest else if min_rest + 100 <= (1 << 56) { min_rest + 100 } else { min_rest })
  }

  claim every other: Text {
    other == name or @min_rest(other) == (old self).min_rest(other)
  }

  claim identical(@audiences, old @audiences) and keeps_other_options(old self, self, name)

  if @options.has(name) { fail :duplicate_option(name) }

  // No rest can be longer than a Size holds, so a minimum that's near that is already a full rest.
  default_full_rest = Size.of(min_rest + default_recovery) else min_rest
  @options[name] = Option {
    min_rest,
    full_rest: full_rest else default_full_rest,
    responses: Responses(),
  }
}

// Changes an option's minimum rest, at once and for all audiences, counting from the uses that are
// already reported. Its full rest stays as it is. A minimum that a booking leaves no room for is
// refused, with that booking's audience and turn.
pub fn Planner.set_min_rest(edit self, option: Str, min_rest: Size) fails Problem {
  claim if not (old @options).has(option) {
    fails :unknown_option(_)
  } else if any audience: Text {
    any turn: Size { (old self).is_in_the_way(audience, option, turn, min_rest) }
  } {
    fails :booking_in_the_way(who, when) and (old self).is_in_the_way(who, option, when, min_rest)
  } else {
    succeeds
  }

  claim if (old self).min_rest(option) is some(was) and min_rest <= was { succeeds }
  claim if fails { identical(self, old self) }
  claim if succeeds {
    identical(@options[option], Option { ..old @options[option], min_rest })
  }

  claim identical(self, Planner { ..old self, options: @options })
  claim @options.keys() == (old @options).keys() and keeps_other_options(old self, self, option)

  // Nobody loses a booking that could be kept.
  claim every audience: Text {
    every name: Text {
      every turn: Size {
        if (old self).is_due(audience, name, turn) { @is_due(audience, name, turn) }
      }
    }
  }

  current = @min_rest(option) else fail :unknown_option(option)
  if min_rest > current {
    for audience, _ in @calendars {
      if @first_in_the_way(audience, option, min_rest) is some(turn) {
        fail :booking_in_the_way(audience, turn)
      }
    }
  }

  // No booking is in the way, so this option's are still a minimum rest apart.
  prove every audience, calendar in @calendars {
    every stored, name in calendar.bookings {
      @booked(audience, stored - calendar.now) == name
        and if min_rest > current {
          not @is_in_the_way(audience, option, stored - calendar.now, min_rest)
        }
    }
  }

  prove every _, calendar in @calendars {
    every stored, name in calendar.bookings {
      if name == option {
        not has_booking_near(calendar.bookings, name, stored, min_rest)
      }
    }
  }

  @options[option].min_rest = min_rest
}

// Removes an option, forgets its rewards and cancels its bookings. Its rests are still counted and
// its bars stay, so if it's added again, it isn't chosen too soon or where it's barred.
pub fn Planner.remove_option(edit self, name: Str) fails Problem {
  claim fails == not (old @options).has(name)
  claim if succeeds { @min_rest(name) is none } else { identical(self, old self) }
  claim every other: Text {
    other == name or @min_rest(other) == (old self).min_rest(other)
  }

  claim identical(@audiences, old @audiences) and keeps_other_options(old self, self, name)
  claim every audience: Text { keeps_own_bars(old self, self, audience) }
  claim every audience: Text {
    every turn: Size {
      was = (old self).booked(audience, turn)
      @booked(audience, turn) == if was == name { none } else { was }
    }
  }

  if not @options.has(name) { fail :unknown_option(name) }
  cancel_everywhere(edit @calendars, name)
  drop_option(edit @options, name)
}

// Reports that an audience was given an option, which takes one of its turns, and how well that
// went. A higher reward is better. The option needn't be the planned one, or even be ready.
pub fn Planner.record(edit self, audience: Str, option: Str, reward: F64) fails Problem {
  claim fails == (not (old @options).has(option) or not (-1e100 <= reward <= 1e100))
  claim if succeeds {
    took_turn(old self, self, audience, option)
  } else {
    identical(self, old self)
  }

  claim keeps_min_rests(old self, self)
  claim if succeeds {
    learned(old self, self, option, (old self).rest(audience, option), reward)
  }

  // The reward is checked first, so that a bad one doesn't leave the turn taken.
  if Reward.of(reward) is none { fail :bad_reward(reward) }
  @record_response(@record_choice(audience, option), reward)
}

// Reports a choice whose response isn't known yet. Keep the receipt for `record_response`.
pub fn Planner.record_choice(edit self, audience: Str, option: Str) -> ignorable Receipt
    fails Problem {
  claim fails == not (old @options).has(option)
  claim if succeeds {
    took_turn(old self, self, audience, option)
  } else {
    identical(self, old self)
  }

  claim if succeeds {
    result.option == option and result.rest == (old self).rest(audience, option)
  }

  // Of the options, only what this one is waiting to hear changes.
  claim @options.keys() == (old @options).keys() and keeps_other_options(old self, self, option)
  claim if succeeds {
    now = @options[option]
    identical(now, Option { ..old @options[option], unanswered: now.unanswered, trial: now.trial })
  }

  if not @options.has(option) { fail :unknown_option(option) }
  receipt = Receipt { option, rest: @rest(audience, option) }
  @audiences.get_or_insert(audience, Audience()).use(option)
  advance_calendar(edit @calendars, audience)
  edit chosen = @options.get(option) else panic("it has just been found")
  chosen.note_choice(receipt.rest)
  receipt
}

// Reports the response to an earlier choice. It takes no turn, and may come late or out of order.
// Each call counts as one response, so report each receipt once.
pub fn Planner.record_response(edit self, receipt: Receipt, reward: F64) fails Problem {
  claim fails == (not (old @options).has(receipt.option) or not (-1e100 <= reward <= 1e100))
  claim if fails { identical(self, old self) }
  claim if succeeds {
    learned(old self, self, receipt.option, receipt.rest, reward)
  }

  claim identical(@audiences, old @audiences) and keeps_min_rests(old self, self)

  checked = Reward.of(reward) else fail :bad_reward(reward)
  edit option = @options.get(receipt.option) else fail :unknown_option(receipt.option)
  option.learn(receipt.rest, checked)
}

// Lets one of an audience's turns pass with nothing chosen, so that every option rests.
pub fn Planner.skip_turn(edit self, audience: Str) {
  claim every option: Text {
    is_one_turn_later((old self).rest(audience, option), @rest(audience, option))
  }

  claim keeps_other_audiences(old self, self, audience) and identical(@options, old @options)
  claim calendar_advanced(old self, self, audience)

  @audiences.get_or_insert(audience, Audience()).skip_turn()
  advance_calendar(edit @calendars, audience)
}

// Returns how many of an audience's turns have passed since it had an option, or none if it never
// has.
pub fn Planner.rest(self, audience: Str, option: Str) -> Size? {
  (try @audiences.get(audience)).rest(option)
}

// Returns an option's minimum rest, or none if there's no such option.
pub fn Planner.min_rest(self, option: Str) -> Size? { @options.get(option)?.min_rest }

// Returns an option's fitted recovery curve, or none if it has had no responses.
pub fn Planner.curve(self, option: Str) -> Curve? fails Problem {
  claim fails == not @options.has(option)
  claim if succeeds {
    means = @options[option].responses.by_rest
    if result is some(fitted) { curve.follows(fitted.steps, means) } else { means.is_empty() }
  }

  found = @options.get(option) else fail :unknown_option(option)
  found.responses.fit()
}

// A save loses nothing, not even the order of the options, which settles ties.
pub proof fn saves_read_back(planner: Planner, receipt: Receipt) {
  claim json.is_copy(json.try_decode<Planner>(json.encode(planner)), planner)
  claim json.try_decode<Receipt>(json.encode(receipt)) == receipt
}

// This is apart from `remove_option` for the sake of its claims. They're easy to prove of the
// options alone, and give that method what it needs to show that the planner's own still hold.
fn drop_option(edit options: Map<Text, Option>, name: Str) {
  claim every other: Text {
    other == name or identical(options.get(other), (old options).get(other))
  }

  claim options.values().sum(option => option.responses.count - option.spread.count)
    <= (old options).values().sum(option => option.responses.count - option.spread.count)

  options.retain((other, _) => other != name)
}

// The option's rest starts again, the audience's other options rest a turn longer, and no other
// audience is touched.
spec fn took_turn(before: Planner, after: Planner, audience: Str, option: Str) -> Bool {
  after.rest(audience, option) == 0
    and (every other: Text {
      other == option
        or is_one_turn_later(before.rest(audience, other), after.rest(audience, other))
    })
    and keeps_other_audiences(before, after, audience)
    and calendar_advanced(before, after, audience)
}

spec fn keeps_other_audiences(before: Planner, after: Planner, audience: Str) -> Bool {
  every other: Text {
    every option: Text {
      other == audience or after.rest(other, option) == before.rest(other, option)
    }
  }
}

spec fn keeps_rests(before: Planner, after: Planner) -> Bool {
  every audience: Text {
    every option: Text {
      after.rest(audience, option) == before.rest(audience, option)
    }
  }
}

spec fn keeps_min_rests(before: Planner, after: Planner) -> Bool {
  every option: Text { after.min_rest(option) == before.min_rest(option) }
}

// The response counts once, for its own option, at the rest that its choice had. A first use, or
// one after more than the full rest, counts at the full rest.
spec fn learned(before: Planner, after: Planner, option: Str, rest: Size?, reward: F64) -> Bool {
  was = before.options.get(option) else return false
  now = after.options.get(option) else return false
  counted = if rest is some(turns) and turns < was.full_rest { turns } else { was.full_rest }
  now.full_rest == was.full_rest
    and curve.gained_response(was.responses, now.responses, counted, reward)
    and keeps_other_options(before, after, option)
}

spec fn keeps_other_options(before: Planner, after: Planner, option: Str) -> Bool {
  every other: Text {
    other == option or identical(after.options.get(other), before.options.get(other))
  }
}
