// What bars and bookings share. Both are kept in an audience's calendar, draw nearer as its turns
// pass, and close some of a plan's turns to an option.

part of rotation

// This takes just the calendars, and not the planner, so that the prover can see that two planners
// with the same calendars still have the same ones afterward. The laws that compare two need that.
fn advance_calendar(edit calendars: Map<Text, Calendar>, audience: Str) {
  claim every who, calendar in calendars {
    (old calendars).get(who) is some(was)
      and every turn, name in calendar.bookings { was.bookings.get(turn) == name }
  }

  edit calendar = calendars.get(audience) else return
  calendar.pass_turn()
  if calendar.is_empty() { calendars.swap_remove(audience) }
}

// Returns the turns of the lookahead in which an option can't be used, however long it has rested.
// A booked turn is closed to all the other options, so the search has to pick the one that's due.
fn Planner.closed_turns(
  self,
  audience: Str,
  option: Str,
  due: [Str?],
  due_turns: Map<Text, List<Size>>,
) -> List<Size> {
  proved require @options.has(option) and @are_due_turns(audience, due_turns)
  proved require due.size == @lookahead and every turn, name in due {
    every other: Text { (name == other) == @is_due(audience, other, turn) }
  }

  claim every turn in 0..@lookahead { result.has(turn) == @is_closed(audience, option, turn) }

  var closed = List<Size>()
  if not @barred.has(option) and not @calendars.has(audience) { return closed }
  for turn in 0..@lookahead {
    invariant every done in closed { done < turn }
    invariant every done in 0..turn { closed.has(done) == @is_closed(audience, option, done) }

    is_taken = due[turn] is some(other) and other != option
    is_held_back = due_turns.get(option) is some(booked)
      and booked.any(later => turn < later <= turn + @options[option].min_rest)
    prove is_held_back == @is_held_back(audience, option, turn)
    prove if due[turn] is some(other) { @is_due(audience, other, turn) }
    prove is_taken == any other: Text { other != option and @is_due(audience, other, turn) }
    if is_taken or is_held_back or @is_barred(audience, option, turn) { closed.push(turn) }
  }

  closed
}

spec fn Planner.is_closed(self, audience: Str, option: Str, turn: Size) -> Bool {
  @is_barred(audience, option, turn)
    or @is_held_back(audience, option, turn)
    or any other: Text { other != option and @is_due(audience, other, turn) }
}

// The audience's bars and bookings are each a turn nearer, and nobody else's have moved.
spec fn calendar_advanced(before: Planner, after: Planner, audience: Str) -> Bool {
  keeps_other_calendars(before, after, audience)
    and after.booked(audience, 1 << 56) is none
    and every turn: Size {
      if turn < (1 << 56) {
        after.booked(audience, turn) == before.booked(audience, turn + 1) and every option: Text {
          after.has_own_bar(audience, option, turn)
            == before.has_own_bar(audience, option, turn + 1)
        }
      }
    }
}

// No curve, rest or bar for everyone changes, and nor does another audience's calendar.
spec fn changes_only_calendar(before: Planner, after: Planner, audience: Str) -> Bool {
  identical(after, Planner { ..before, calendars: after.calendars })
    and keeps_other_calendars(before, after, audience)
}

spec fn keeps_other_calendars(before: Planner, after: Planner, audience: Str) -> Bool {
  every other: Text {
    other == audience or identical(after.calendars.get(other), before.calendars.get(other))
  }
}
