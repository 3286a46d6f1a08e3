// Books an option for one of an audience's turns. The coming turn is 0, and a booking stays with
// its turn as that draws near.

part of rotation

// A later bar, or a use that was off the plan, can stop a booking from being kept. Plans ignore it
// for as long as that's so.
pub data Booking { turn: Size, option: Text, can_be_kept: Bool }

// Books an option for a turn. The other bookings all count against it, even if they can't be kept.
pub fn Planner.book(edit self, audience: Str, option: Str, turn: Size) fails Problem {
  claim if not (old @options).has(option) {
    fails :unknown_option(_)
  } else if (old self).booked(audience, turn) is not none {
    fails :already_booked(_)
  } else if (old self).is_barred(audience, option, turn) {
    fails :barred(_)
  } else if not (old self).has_room(audience, option, turn) {
    fails :too_little_rest(_)
  } else {
    succeeds and @is_due(audience, option, turn)
  }

  claim if fails { identical(self, old self) }
  claim every other: Size {
    other == turn or @booked(audience, other) == (old self).booked(audience, other)
  }

  claim keeps_own_bars(old self, self, audience) and changes_only_calendar(old self, self, audience)

  min_rest = @min_rest(option) else fail :unknown_option(option)
  if @booked(audience, turn) is not none { fail :already_booked(turn) }
  if @is_barred(audience, option, turn) { fail :barred(option) }
  is_crowded = @calendars.get(audience) is some(others)
    and has_booking_near(others.bookings, option, others.now + turn, min_rest)
  prove if @calendars.get(audience) is some(others) {
    every stored, name in others.bookings { @booked(audience, stored - others.now) == name }
  }

  prove @has_room(audience, option, turn)
    == (not is_crowded and @has_rested_by(audience, option, turn))
  if is_crowded or not @has_rested_by(audience, option, turn) { fail :too_little_rest(option) }
  @calendars.get_or_insert(audience, Calendar()).book(option, turn)
}

// Cancels the booking for a turn, if there is one.
pub fn Planner.cancel_booking(edit self, audience: Str, turn: Size) {
  claim @booked(audience, turn) is none
  claim every other: Size {
    other == turn or @booked(audience, other) == (old self).booked(audience, other)
  }

  claim keeps_own_bars(old self, self, audience) and changes_only_calendar(old self, self, audience)

  edit calendar = @calendars.get(audience) else return
  calendar.cancel(turn)
  if calendar.is_empty() { @calendars.swap_remove(audience) }
}

// Returns an audience's bookings, soonest first.
pub fn Planner.bookings(self, audience: Str) -> List<Booking> {
  claim every at in 1..result.size { result[at - 1].turn < result[at].turn }
  claim every booking in result {
    @booked(audience, booking.turn) == booking.option
      and booking.can_be_kept == @is_due(audience, booking.option, booking.turn)
  }

  claim every turn: Size {
    @booked(audience, turn) is none or any booking in result { booking.turn == turn }
  }

  calendar = @calendars.get(audience) else return []
  calendar.bookings.keys().sorted().map(stored => {
    turn = stored - calendar.now
    option = calendar.bookings[stored]
    Booking { turn, option, can_be_kept: @can_keep(audience, option, turn) }
  })
}

fn cancel_everywhere(edit calendars: Map<Text, Calendar>, option: Str) {
  claim every _, calendar in calendars { not calendar.is_empty() }
  claim every audience: Text {
    every turn: Size {
      was = (old calendars).get(audience)?.booked(turn)
      calendars.get(audience)?.booked(turn) == if was == option { none } else { was }
    }
  }

  claim every audience: Text {
    every name: Text {
      every turn: Size {
        (calendars.get(audience) is some(calendar) and calendar.is_barred(name, turn))
          == ((old calendars).get(audience) is some(was) and was.is_barred(name, turn))
      }
    }
  }

  claim every audience, calendar in calendars {
    (old calendars).get(audience) is some(was) and every turn, name in calendar.bookings {
      name != option and was.bookings.get(turn) == name
    }
  }

  for _, edit calendar in calendars { calendar.cancel_all(option) }
  calendars.retain((_, calendar) => not calendar.is_empty())
}

fn Planner.booked(self, audience: Str, turn: Size) -> Str? {
  (try @calendars.get(audience)).booked(turn)
}

fn Planner.can_keep(self, audience: Str, option: Str, turn: Size) -> Bool {
  @has_rested_by(audience, option, turn) and not @is_barred(audience, option, turn)
}

// Whether an option exists, and its minimum rest fits between the audience's last use and a turn.
fn Planner.has_rested_by(self, audience: Str, option: Str, turn: Size) -> Bool {
  min_rest = @min_rest(option) else return false
  if @rest(audience, option) is some(rest) { rest + turn >= min_rest } else { true }
}

// Returns the turn of an audience's soonest booking that stands in the way of a new minimum rest.
// One that can't be kept has nothing to lose. But it still has to be a rest apart from the others,
// or lifting a bar could leave two that can't both be served.
fn Planner.first_in_the_way(self, audience: Str, option: Str, min_rest: Size) -> Size? {
  claim if result is some(found) { @is_in_the_way(audience, option, found, min_rest) }
  claim if result is none {
    every turn: Size { not @is_in_the_way(audience, option, turn, min_rest) }
  }

  turns = (try @calendars.get(audience)).booked_turns(option)
  for at, turn in turns {
    is_crowded = at > 0 and turn - turns[at - 1] - 1 < min_rest
    is_too_soon = @rest(audience, option) is some(rest) and rest + turn < min_rest
    if is_crowded or (is_too_soon and @can_keep(audience, option, turn)) { return turn }
  }

  none
}

// Returns the option that's booked for a turn, if that booking can be kept.
fn Planner.due(self, audience: Str, turn: Size) -> Str? {
  claim every option: Text { (result == option) == @is_due(audience, option, turn) }

  option = try @booked(audience, turn)
  if @can_keep(audience, option, turn) { option } else { none }
}

// Returns the turns in which each option is due, of those that are near enough to bear on a plan.
fn Planner.due_turns(self, audience: Str) -> Map<Text, List<Size>> {
  claim @are_due_turns(audience, result)

  var turns = Map<Text, List<Size>>()
  calendar = @calendars.get(audience) else return turns
  for stored, option in calendar.bookings {
    invariant every name: Text {
      every turn: Size {
        (turns.get(name) is some(listed) and listed.has(turn))
          == (not _rest.has(calendar.now + turn)
            and @is_due(audience, name, turn)
            and turn < @lookahead + @options[name].min_rest)
      }
    }

    turn = stored - calendar.now
    if turn < @lookahead + @options[option].min_rest and @can_keep(audience, option, turn) {
      turns.get_or_insert(option, []).push(turn)
    }
  }

  turns
}

// An option is due in a turn if it's booked for it, isn't barred in it, and will have rested by
// then since the audience last had it.
spec fn Planner.is_due(self, audience: Str, option: Str, turn: Size) -> Bool {
  @booked(audience, turn) == option
    and not @is_barred(audience, option, turn)
    and @is_rested(audience, option, [], turn)
}

// An option is held back in a turn if using it then would leave it short of its minimum rest when
// it's due.
spec fn Planner.is_held_back(self, audience: Str, option: Str, turn: Size) -> Bool {
  min_rest = @min_rest(option) else return false
  any later: Size {
    turn < later and later - turn - 1 < min_rest and @is_due(audience, option, later)
  }
}

// Whether an option's minimum rest fits after the audience's last use, and between a turn and each
// of the option's bookings.
spec fn Planner.has_room(self, audience: Str, option: Str, turn: Size) -> Bool {
  min_rest = @min_rest(option) else return false
  @is_rested(audience, option, [], turn) and every other: Size {
    if @booked(audience, other) == option { max(other - turn, turn - other) - 1 >= min_rest }
  }
}

// Whether a minimum rest wouldn't fit between a booking and an earlier one of its option, or, if it
// can be kept, between it and the audience's last use.
spec fn Planner.is_in_the_way(
  self,
  audience: Str,
  option: Str,
  turn: Size,
  min_rest: Size,
) -> Bool {
  (@is_due(audience, option, turn)
      and @rest(audience, option) is some(rest)
      and rest + turn < min_rest)
    or (@booked(audience, turn) == option and any earlier: Size {
      earlier < turn and turn - earlier - 1 < min_rest and @booked(audience, earlier) == option
    })
}

spec fn keeps_bookings(before: Planner, after: Planner, audience: Str) -> Bool {
  every turn: Size {
    after.booked(audience, turn) == before.booked(audience, turn)
  }
}

spec fn Planner.are_due_turns(self, audience: Str, turns: Map<Text, List<Size>>) -> Bool {
  every option: Text {
    every turn: Size {
      (turns.get(option) is some(listed) and listed.has(turn))
        == (@is_due(audience, option, turn) and turn < @lookahead + @options[option].min_rest)
    }
  }
}

// Nothing else has a call on a turn in which an option is due, since bookings are a rest apart.
proof fn due_is_open(planner: Planner, audience: Str, turn: Size) {
  claim every option: Text {
    if planner.is_due(audience, option, turn) { not planner.is_closed(audience, option, turn) }
  }
}
