// A run of character columns. The code counts columns from 0, and people see them from 1.

pub const max_width = 2000

// The columns from `start` up to `end`, which isn't one of them.
pub data Span { start: Int, end: Int } where 0 <= start < end <= max_width

pub fn Span.checked(start: Int, end: Int) -> Span? {
  if 0 <= start < end <= max_width { Span { start, end } } else { none }
}

// The span that a drag covers, whichever way it went.
pub fn Span.between(one: Int, other: Int) -> Span {
  require 0 <= one < max_width and 0 <= other < max_width

  Span { start: min(one, other), end: max(one, other) + 1 }
}

pub fn Span.width(self) -> Int { @end - @start }

pub fn Span.has(self, column: Int) -> Bool { @start <= column < @end }

pub fn Span.label(self) -> Text {
  if @width() == 1 { "{@end}" } else { "{@start + 1}–{@end}" }
}

// As in "column 7" or "columns 7–12".
pub fn Span.in_words(self) -> Text {
  if @width() == 1 { "column {@label()}" } else { "columns {@label()}" }
}

expect Span.between(11, 6).in_words() == "columns 7–12"
expect Span.between(6, 6).in_words() == "column 7"
expect Span.checked(3, 3) is none
