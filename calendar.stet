// Keeps one audience's bars, as their turns draw near. Its functions number turns from the coming
// one, which is 0.

import json { Json }

// Some turns in a row, with both ends included.
data Span { first: Int, last: Int } where first <= last

// `now` is how many turns have passed since the calendar was made. The turns that it stores are
// numbered from then, so that they needn't change as they draw near.
pub type Calendar {
  now: Size,
  // The options that are barred until their bars are lifted.
  barred: Set<Text>,
  barred_spans: Map<Text, List<Span>>,
}
  // Nothing is kept once it has passed.
  claim every _, spans in @barred_spans {
    not spans.is_empty() and every span in spans { span.last >= @now }
  }

pub Calendar is Json

pub fn Calendar.new() -> Calendar { Calendar { now: 0, barred: Set(), barred_spans: Map() } }

pub fn Calendar.is_empty(self) -> Bool { @barred.is_empty() and @barred_spans.is_empty() }

pub fn Calendar.is_barred(self, option: Str, turn: Size) -> Bool {
  @barred.has(option)
    or (@barred_spans.get(option) is some(spans)
      and spans.any(span => span.first <= @now + turn <= span.last))
}

pub fn Calendar.bar(edit self, option: Str) { @barred.add(option) }

pub fn Calendar.bar_turns(edit self, option: Str, first: Size, last: Size) {
  proved require first <= last

  span = Span { first: @now + first, last: @now + last }
  @barred_spans.get_or_insert(option, []).push_unique(span)
}

pub fn Calendar.lift_bars(edit self, option: Str) {
  @barred.swap_remove(option)
  @barred_spans.swap_remove(option)
}

pub fn Calendar.pass_turn(edit self) {
  now = @now + 1
  for _, edit spans in @barred_spans { spans.retain(span => span.last >= now) }
  @barred_spans.retain((_, spans) => not spans.is_empty())
  @now = now
}
