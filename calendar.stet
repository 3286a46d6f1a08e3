// Keeps one audience's bars.

import json { Json }

pub type Calendar {
  // The options that are barred until their bars are lifted.
  barred: Set<Text>,
}

pub Calendar is Json

pub fn Calendar.new() -> Calendar { Calendar { barred: Set() } }

pub fn Calendar.is_empty(self) -> Bool { @barred.is_empty() }

pub fn Calendar.is_barred(self, option: Str, _turn: Int) -> Bool { @barred.has(option) }

pub fn Calendar.bar(edit self, option: Str) { @barred.add(option) }

pub fn Calendar.lift_bars(edit self, option: Str) { @barred.swap_remove(option) }
