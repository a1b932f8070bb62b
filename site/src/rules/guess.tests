import time
import ./draft
import ./helpers { columns, lines_of }
import ./shifts
import ./strokes

fn guessed(kind: Kind, cells: [Text]) -> Format {
  field_for(kind, columns(1, cells[0].size), lines_of(cells)).format
}

test "a date's order is told from the cells that only one order can read" {
  expect guessed(:date, ["03042026", "25042026"]) == :ddmmyyyy
  expect guessed(:date, ["03042026", "04252026"]) == :mmddyyyy
  expect guessed(:date, ["14MAR26"]) == :ddmmmyy
  expect guessed(:date, ["123"]) == :yyyymmdd
}

test "an amount that runs into a currency isn't taken for an overpunch" {
  expect guessed(:amount, ["00125E", "00990G"]) == :sign_first
  expect guessed(:amount, ["00125E", "00990}"]) == :overpunch
}

test "a sign or a mark is noticed" {
  expect guessed(:amount, ["00125 ", "00990-"]) == :sign_last
  expect guessed(:amount, ["  12.50", "1200.00"]) == :point
  expect guessed(:amount, ["  12,50", "1200,00"]) == :comma
}

test "the other mark is taken only if more cells fit it" {
  expect guessed(:amount, ["1,012,500", "    12,50"]) == :comma
  expect guessed(:amount, ["1,012,500", "2,340,000", "    12,50"]) == :point
  expect guessed(:amount, ["1.012.500", "    12.50"]) == :point
  expect guessed(:amount, List.filled(30, "000000950") + ["1,012,500"]) == :sign_first
}

test "one typo doesn't loosen a code" {
  expect guessed(:code, List.filled(30, "0042") + ["0O42"]) == :digits
  expect guessed(:code, ["0042", "A042"]) == :mixed
}

test "filler that holds data is left to fail" { expect guessed(:filler, ["AB"]) == :unused }

test "a date that's a column short isn't taken for a day of the year" {
  short = columns(1, 7)
  expect field_for(:date, short, lines_of(["20260314", "20261231"])).format == :yyyymmdd
  expect field_for(:date, short, lines_of(["20260314", "20261241"])).format == :yyyyddd
  expect guessed(:date, ["2026031", "2026123"]) == :yyyyddd

  // One impossible date among many doesn't change that.
  november: List<Text> = List.filled(30, "20261102")
  expect field_for(:date, short, lines_of(november + ["20261131"])).format == :yyyymmdd
}

test "a year of day-first dates isn't read as 28 years" {
  cells = List.filled_by(336, at => "{(at % 28 + 1).zero_pad(2)}{(at / 28 + 1).zero_pad(2)}26")
  expect guessed(:date, cells) == :ddmmyy
}

test "dates in 9999 don't count toward how far apart the dates are" {
  expect guessed(:date, ["03012026", "03042026", "12019999"]) == :mmddyyyy
  expect guessed(:date, ["01029999", "12019999"]) == :ddmmyyyy
}

test "closer dates outweigh a likely typo, but not a format that clearly fits more" {
  march: List<Text> = List.filled_by(38, at => "03{(at % 12 + 1).zero_pad(2)}2026")
  expect guessed(:date, march + List.filled(2, "25032026")) == :mmddyyyy
  expect guessed(:date, march + List.filled(3, "25032026")) == :ddmmyyyy
}

// README.md gives this as a way in which the rule can be wrong.
test "in a file of one day, a few other dates can be taken for typos" {
  one_day: List<Text> = List.filled(100, "021126")
  expect guessed(:date, one_day + ["131126", "271126"]) == :mmddyy
}

test "among many blanks, a format doesn't win by reading one date or none" {
  blanks: List<Text> = List.filled(100, "      ")
  expect guessed(:date, blanks + ["261102", "261113", "121127", "261201"]) == :yymmdd
  expect guessed(:date, blanks + ["021199", "131199"]) == :ddmmyy
}

// Every way in which the page comes to pick a format.
type Way = painted | drafted | widened | slid | suggested

// Where a field is painted before it gets to `span`, and where it's resized to on the way.
fn detour(way: Way, kind: Kind, span: Span) -> List<Span> {
  (start, end) = (span.start, span.end)
  match (kind, way) {
    (:date, :widened) => [Span { start: start + 1, end: end - 1 }]
    (:date, _) => [Span { start: start + 1, end: end + 1 }]
    (_, :widened) => [Span { start: start + 3, end: end + 1 }, Span { start: start + 3, end }]
    else => [Span { start, end: end + 1 }]
  }
}

// The date or the amount is in `span`, and has a letter after it.
fn picked(way: Way, kind: Kind, span: Span, lines: [Line]) -> Field {
  if way == :painted { return field_for(kind, span, lines) }

  stops = detour(way, kind, span)
  var layout = Layout.empty()
  layout.paint(field_for(kind, stops[0], lines))
  for stop in stops[1..] {
    layout = strokes.resized(layout, 0, stop, lines) else panic("it has no neighbors")
  }

  changed = match way {
    :drafted => some(draft.drafted(Layout.empty(), none, lines, span.end + 1))
    :suggested => shifts.suggest(layout, lines).first()?.layout
    else => strokes.resized(layout, 0, span, lines)
  }

  changed?.fields.first_where(field => field.span == span) else panic("the field wasn't found")
}

fn written(format: Format, date: time.Date) -> Text {
  format.label
    .replace("YYYY", "{date.year}")
    .replace("YY", Int(date.year % 100).zero_pad(2))
    .replace("MM", Int(date.month).zero_pad(2))
    .replace("DD", Int(date.day).zero_pad(2))
}

fn days_across(days: [Int]) -> Int { (days.max() else 0) - (days.min() else 0) }

type Start = Int where 0 <= it < 10_000
type Offset = Int where 0 <= it < 365

test "however a date's format is picked, its dates are no further apart than the true ones" (
  way: Way,
  format: Format,
  start: Start,
  offsets: List<Offset>,
  is_long: Bool,
) {
  if format.kind != :date or format.label.contains("MMM") or format.label.contains("DDD") { return }

  // A long file is mostly of one day, so that a few lines from across it would miss the others.
  days = List.filled(if is_long { 600 } else { 1 }, 0) + offsets.map(offset => Int(offset))
  first = time.Date.of(2001, 1, 1) else panic("it's a date")
  dates = days.map(day => first.plus_days(start + day) else panic("it's before 2030"))
  lines = lines_of(dates.map(date => "X{written(format, date)}Y"))

  field = picked(way, :date, columns(2, format.label.size + 1), lines)
  read = lines.filter_map(line => time.Date.parse(try field.value_in(line)))
  expect read.size >= lines.size - lines.size / 20
  expect days_across(read.map(date => Int(date.day_number()))) <= days_across(days)
}

type Days = List<Offset> where 1 <= it.size <= 6

test "days of the year are read at any time of year, and Draft alone doesn't look for them" (
  way: Way,
  has_century: Bool,
  start: Start,
  offsets: Days,
) {
  first = time.Date.of(2001, 1, 1) else panic("it's a date")
  dates = offsets.map(day => first.plus_days(start + day % 30) else panic("it's before 2030"))
  cells = dates.map(date => {
    new_year = time.Date.of(date.year, 1, 1) else panic("it's a date")
    year = if has_century { "{date.year}" } else { Int(date.year % 100).zero_pad(2) }
    "{year}{(Int(date.day_number()) - new_year.day_number() + 1).zero_pad(3)}"
  })

  lines = lines_of(cells.map(cell => "X{cell}Y"))
  if way == :drafted {
    fields = draft.drafted(Layout.empty(), none, lines, 9).fields
    expect fields.all(field => field.format.kind != :date)
    return
  }

  // From further to the right, a card may find a shorter date by chance, as README.md says.
  span = columns(2, cells[0].size + 1)
  var too_wide = Layout.empty()
  too_wide.paint(field_for(:date, Span { ..span, start: 0 }, lines))
  field = if way == :suggested {
    shifts.suggest(too_wide, lines).first()?.now else panic("there's a card")
  } else {
    picked(way, :date, span, lines)
  }

  expect lines.map(line => field.value_in(line) else "") == dates.map(date => "{date}")
}

test "a date that's a column short is only taken for a day of the year from May on" (
  format: Format,
  start: Start,
  offsets: Days,
  lacks_first: Bool,
  has_header: Bool,
) {
  if format.kind != :date or format.label.contains("MMM") or format.label.contains("DDD") { return }
  first = time.Date.of(2001, 1, 1) else panic("it's a date")
  dates = offsets.map(day => first.plus_days(start + day % 30) else panic("it's before 2030"))
  header: List<Text> = if has_header { ["HEADER RECORD"] } else { [] }
  lines = lines_of(header + dates.map(date => "X{written(format, date)}Y"))

  width = format.label.size
  span = if lacks_first { columns(3, width + 1) } else { columns(2, width) }
  if field_for(:date, span, lines).format is :yyyyddd | :yyddd {
    expect lines.any(line => {
      (line.cell(columns(span.end - 2, span.end)).to_int() else 0) is 124..=366
    })
  }
}

type Thousands = Int where 1000 <= it < 1_000_000
type Millions = Int where 1_000_000 <= it < 10_000_000

test "however an amount's format is picked, and however few or many its millions, it keeps them" (
  way: Way,
  small: List<Thousands>,
  large: Millions,
  more_large: List<Millions>,
  has_dots: Bool,
  is_long: Bool,
) {
  // A few lines from across a long file would miss its millions.
  usual = List.filled(if is_long { 600 } else { 0 }, 12_500) + small.map(it => Int(it))
  ledger = usual + [Int(large)] + more_large.map(it => Int(it))
  mark = if has_dots { "." } else { "," }
  lines = lines_of(ledger.map(it => "-{it.with_commas().replace(",", mark).pad_start(9)}Y"))

  field = picked(way, :amount, columns(1, 10), lines)
  expect lines.map(line => field.value_in(line) else "") == ledger.map(it => "-{it}")
}

table Word | text: Str {
  name     | "ACME"
  point    | "."
  comma    | ","
  space    | " "
  year     | " 2026 "
}

table Written | cell: Str {
  digits      | "00001250"
  spaced      | "0001250 "
  debit       | "0001250-"
  padded      | "   -1250"
  overpunch   | "0000125}"
  point       | "   12.50"
  comma       | "  12,50 "
}

type Nudge = Int where -2 <= it <= 2

// The amounts that come of painting near columns 4–11, of resizing to there, of each card, and of
// Draft.
fn picked_amounts(span: Span, lines: [Line]) -> List<Field> {
  var painted = Layout.empty(), narrow = Layout.empty()
  painted.paint(field_for(:amount, span, lines))
  narrow.paint(field_for(:amount, columns(7, 8), lines))
  layouts = shifts.suggest(painted, lines).map(shift => shift.layout) + [
    painted,
    strokes.resized(narrow, 0, span, lines) else panic("it has no neighbors"),
    draft.drafted(Layout.empty(), none, lines, 14),
  ]
  layouts.flat_map(layout => layout.fields.filter(field => field.format.kind == :amount))
}

test "however an amount is picked, the marks in a header count for no more than its letters" (
  words: List<Word>,
  style: Written,
  start: Nudge,
  end: Nudge,
  is_long: Bool,
) {
  header = words.map(word => word.text).join("")
  rows: List<Text> = List.filled(if is_long { 30 } else { 3 }, "DXY{style.cell} Z")
  span = columns(4 + start, 11 + end)
  expect picked_amounts(span, lines_of([header] + rows))
    == picked_amounts(span, lines_of([header.replace(".", "X").replace(",", "X")] + rows))
}
