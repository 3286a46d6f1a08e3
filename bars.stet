// Keeps an option out of plans, for one audience or for everyone. A barred option keeps its curve,
// goes on resting, and can still be reported. Its bars outlast its removal.

part of rotation

// Bars an option for one audience, until `lift_bars`.
pub fn Planner.bar(edit self, audience: Str, option: Str) fails Problem {
  claim fails == not (old @options).has(option)
  claim if fails { identical(self, old self) }
  claim if succeeds {
    every name: Text {
      every turn: Size {
        @has_own_bar(audience, name, turn)
          == ((old self).has_own_bar(audience, name, turn) or name == option)
      }
    }
  }

  claim keeps_bookings(old self, self, audience) and changes_only_calendar(old self, self, audience)

  if not @options.has(option) { fail :unknown_option(option) }
  @calendars.get_or_insert(audience, Calendar()).bar(option)
}

// Bars an option for one audience from a first turn to a last, both included. The audience's coming
// turn is 0, and the bar stays with its turns as they draw near.
pub fn Planner.bar_turns(edit self, audience: Str, option: Str, first: Size, last: Size)
    fails Problem {
  claim fails == (not (old @options).has(option) or last < first)
  claim if fails { identical(self, old self) }
  claim if succeeds {
    every name: Text {
      every turn: Size {
        @has_own_bar(audience, name, turn)
          == ((old self).has_own_bar(audience, name, turn)
            or (name == option and first <= turn <= last))
      }
    }
  }

  claim keeps_bookings(old self, self, audience) and changes_only_calendar(old self, self, audience)

  if not @options.has(option) { fail :unknown_option(option) }
  if last < first { fail :backward_turns(first, last) }
  @calendars.get_or_insert(audience, Calendar()).bar_turns(option, first, last)
}

// Lifts all of an audience's own bars on an option. A bar for everyone still applies.
pub fn Planner.lift_bars(edit self, audience: Str, option: Str) fails Problem {
  claim fails == not (old @options).has(option)
  claim if fails { identical(self, old self) }
  claim if succeeds {
    every name: Text {
      every turn: Size {
        @has_own_bar(audience, name, turn)
          == ((old self).has_own_bar(audience, name, turn) and name != option)
      }
    }
  }

  claim keeps_bookings(old self, self, audience) and changes_only_calendar(old self, self, audience)

  if not @options.has(option) { fail :unknown_option(option) }
  edit calendar = @calendars.get(audience) else return
  calendar.lift_bars(option)
  if calendar.is_empty() { @calendars.swap_remove(audience) }
}

// Bars an option for all audiences, future ones included, until `lift_bar_for_everyone`.
pub fn Planner.bar_for_everyone(edit self, option: Str) fails Problem {
  claim fails == not (old @options).has(option)
  claim if fails { identical(self, old self) }
  claim if succeeds {
    every name: Text {
      @barred.has(name) == ((old @barred).has(name) or name == option)
    }
  }

  claim identical(self, Planner { ..old self, barred: @barred })

  if not @options.has(option) { fail :unknown_option(option) }
  @barred.add(option)
}

// Lifts an option's bar for everyone. Each audience's own bars still apply.
pub fn Planner.lift_bar_for_everyone(edit self, option: Str) fails Problem {
  claim fails == not (old @options).has(option)
  claim if fails { identical(self, old self) }
  claim if succeeds {
    every name: Text {
      @barred.has(name) == ((old @barred).has(name) and name != option)
    }
  }

  claim identical(self, Planner { ..old self, barred: @barred })

  if not @options.has(option) { fail :unknown_option(option) }
  @barred.swap_remove(option)
}

fn Planner.is_barred(self, audience: Str, option: Str, turn: Size) -> Bool {
  @barred.has(option) or @has_own_bar(audience, option, turn)
}

fn Planner.has_own_bar(self, audience: Str, option: Str, turn: Size) -> Bool {
  @calendars.get(audience) is some(calendar) and calendar.is_barred(option, turn)
}

spec fn keeps_own_bars(before: Planner, after: Planner, audience: Str) -> Bool {
  every option: Text {
    every turn: Size {
      after.has_own_bar(audience, option, turn) == before.has_own_bar(audience, option, turn)
    }
  }
}
