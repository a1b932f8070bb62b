// Reads a date by a pattern such as YYYYMMDD, DD/MM/YY, DDMMMYY (14MAR26) or YYYYDDD, where DDD is
// the day of the year. Any of - / . is taken where the pattern has one of them.
import time

const month_names: List<Text> = [
  "JAN", "FEB", "MAR", "APR", "MAY", "JUN", "JUL", "AUG", "SEP", "OCT", "NOV", "DEC",
]

// A two-digit year is taken to be in the hundred years that begin with this one.
pub const first_short_year = 1950

// Old systems use this year for "never".
const never_year = 9999

pub fn read(pattern: Str, cell: Str) -> time.Date? {
  if cell.size != pattern.size or not has_separators(pattern, cell) { return none }

  year = try read_year(try part(pattern, cell, 'Y'))
  day = try (try part(pattern, cell, 'D')).parse_digits(10)
  if not pattern.has('M') { return nth_day(year, day) }
  time.Date.of(year, try read_month(try part(pattern, cell, 'M')), day)
}

// Old systems write a missing date as zeros or spaces, or as nines, with or without its separators.
// Nines mix with neither, since 09/09/99 and " 9/ 9/99" are real dates.
pub fn is_missing(pattern: Str, cell: Str) -> Bool {
  is_filled_with(" 0\0", pattern, cell) or is_filled_with("9", pattern, cell)
}

fn is_filled_with(fillings: Str, pattern: Str, cell: Str) -> Bool {
  for at, byte in cell.bytes {
    is_in_pattern = is_separator(byte) and at < pattern.size and is_separator(pattern[at])
    if not fillings.bytes.has(byte) and not is_in_pattern { return false }
  }

  true
}

// The days from the earliest date to the latest. It's none if there are no dates but "never".
pub fn days_across(dates: [time.Date]) -> Int? {
  real = dates.filter(date => date.year != never_year)
  Int((try real.max()).day_number()) - (try real.min()).day_number()
}

fn is_separator(byte: u8) -> Bool { byte is '-' | '/' | '.' }

fn has_separators(pattern: Str, cell: Str) -> Bool {
  for at in 0..pattern.size {
    if is_separator(pattern[at]) and not is_separator(cell[at]) { return false }
  }

  true
}

// The part of the cell that lies under one of the pattern's letters.
fn part(pattern: Str, cell: Str, letter: u8) -> Str? {
  cell.slice(try pattern.bytes.find(letter), (try pattern.bytes.find_last(letter)) + 1)
}

// A far-off year is much likelier to be a boundary in the wrong place than a real date.
fn read_year(digits: Str) -> Int? {
  year = try digits.parse_digits(10)
  if digits.size == 2 {
    return first_short_year + (year - first_short_year).floor_mod(100)
  }

  if 1900 <= year <= 2099 or year == never_year { year } else { none }
}

fn read_month(text: Str) -> Int? {
  if text.size == 2 { return text.parse_digits(10) }
  (try month_names.find(text.upper_ascii())) + 1
}

fn nth_day(year: Int, day: Int) -> time.Date? {
  date = try (try time.Date.of(year, 1, 1)).plus_days(day - 1)
  if date.year == year { date } else { none }
}
