// Keeps one audience's bars and bookings, as their turns draw near. Its methods number turns from
// the coming one, which is 0.

import json { Json }

// Some turns in a row, with both ends included.
data Span { first: Int, last: Int } where first <= last

// `now` is how many turns have passed since the calendar was made. The turns that it stores are
// numbered from then, so that they needn't change as they draw near.
pub type Calendar {
  pub readonly now: Size,
  // The options that are barred until their bars are lifted.
  barred: Set<Text>,
  barred_spans: Map<Text, List<Span>>,
  pub readonly bookings: Map<Int, Text>,
}
  // Nothing is kept once it has passed.
  claim every _, spans in @barred_spans {
    not spans.is_empty() and every span in spans { span.last >= @now }
  }
  claim every turn, _ in @bookings { @now <= turn <= @now + (1 << 56) }

pub Calendar is Json

pub fn Calendar.new() -> Calendar {
  Calendar { now: 0, barred: Set(), barred_spans: Map(), bookings: Map() }
}

pub fn Calendar.is_empty(self) -> Bool {
  @barred.is_empty() and @barred_spans.is_empty() and @bookings.is_empty()
}

pub fn Calendar.is_barred(self, option: Str, turn: Size) -> Bool {
  @barred.has(option) or (@barred_spans.get(option) is some(spans) and covers(spans, @now + turn))
}

pub fn Calendar.bar(edit self, option: Str) { @barred.add(option) }

pub fn Calendar.bar_turns(edit self, option: Str, first: Size, last: Size) {
  proved require first <= last

  span = Span { first: @now + first, last: @now + last }
  @barred_spans.get_or_insert(option, []).push_unique(span)
}

pub fn Calendar.lift_bars(edit self, option: Str) {
  @barred.swap_remove(option)
  @barred_spans.swap_remove(option)
}

pub fn Calendar.booked(self, turn: Size) -> Str? { @bookings.get(@now + turn) }

// Returns the turns that an option is booked for, soonest first.
pub fn Calendar.booked_turns(self, option: Str) -> List<Size> {
  claim every at in 1..result.size { result[at - 1] < result[at] }
  claim every turn: Size { result.has(turn) == (@booked(turn) == option) }

  @bookings.keys()
    .filter(stored => @bookings[stored] == option)
    .sorted()
    .map(stored => stored - @now)
}

pub fn Calendar.book(edit self, option: Str, turn: Size) { @bookings[@now + turn] = option }

pub fn Calendar.cancel(edit self, turn: Size) { @bookings.swap_remove(@now + turn) }

pub fn Calendar.cancel_all(edit self, option: Str) { @bookings.retain((_, name) => name != option) }

pub fn Calendar.pass_turn(edit self) {
  claim every option: Text {
    every turn: Size {
      if turn < (1 << 56) {
        @is_barred(option, turn) == (old self).is_barred(option, turn + 1)
      }
    }
  }

  @bookings.swap_remove(@now)
  now = @now + 1
  drop_passed(edit @barred_spans, now)
  @now = now
}

fn drop_passed(edit barred: Map<Text, List<Span>>, now: Int) {
  claim every _, spans in barred {
    not spans.is_empty() and every span in spans { span.last >= now }
  }

  claim every option: Text {
    every turn: Int {
      if turn >= now {
        (barred.get(option) is some(spans) and covers(spans, turn))
          == ((old barred).get(option) is some(was) and covers(was, turn))
      }
    }
  }

  for _, edit spans in barred { keep_from(edit spans, now) }
  barred.retain((_, spans) => not spans.is_empty())
}

fn keep_from(edit spans: List<Span>, now: Int) {
  claim every span in spans { span.last >= now }
  claim every turn: Int {
    if turn >= now { covers(spans, turn) == covers(old spans, turn) }
  }

  spans.retain(span => span.last >= now)
}

fn covers(spans: [Span], turn: Int) -> Bool { spans.any(span => span.first <= turn <= span.last) }

// Whether an option is booked for another turn that's no further than `reach` from a stored one.
pub fn has_booking_near(bookings: Map<Int, Text>, option: Str, turn: Int, reach: Size) -> Bool {
  require 0 <= turn <= (1 << 57)

  claim never panics
  claim result == any other, name in bookings {
    other != turn and turn - reach <= other <= turn + reach and name == option
  }

  // It looks through the bookings or the turns, whichever are fewer, since a save that's read asks
  // this of every booking.
  if bookings.size <= 2 * reach {
    return bookings.any(
      (other, name) => other != turn and turn - reach <= other <= turn + reach and name == option
    )
  }

  for other in turn - reach..turn + reach + 1 {
    invariant every done, name in bookings {
      if done != turn and turn - reach <= done < other { name != option }
    }

    if other != turn and bookings.get(other) == option { return true }
  }

  false
}
