// Drafts fields for the columns that aren't painted yet. It's only a first try, for the analyst to
// correct: two numbers side by side, for one, look like a single number.
import ./field { Field }
import ./formats { Kind }
import ./gaps { gaps }
import ./guess
import ./layout { Layout }
import ./sample { Line, spread }
import ./span { Span }

part fronts

const lines_to_try = 100
const widest_amount = 24

// What a column holds in nearly every line. `padding` has digits in some and spaces in the rest.
type Texture = blank | digits | padding | other

// What's painted already is left as it is.
pub fn drafted(layout: Layout, marker: Span?, lines: [Line], width: Int) -> Layout {
  tried = spread(lines, lines_to_try)
  var draft = layout
  if marker is some(span)
      and gaps(layout, width).any(gap => gap.has(span.start) and gap.has(span.end - 1)) {
    draft.paint(Field { ..code_or_text(span, tried), name: "record_type" })
  }

  // Dates are the easiest to be sure of, and they cut long runs of digits apart.
  for gap in gaps(draft, width) {
    for span in dates_in(gap, tried) { draft.paint(guess.field_for(:date, span, lines)) }
  }

  for gap in gaps(draft, width) {
    for field in fields_in(gap, tried, lines) { draft.paint(guess.with_best_mark(field, lines)) }
  }

  draft
}

fn mostly_fits(field: Field, lines: [Line]) -> Bool {
  field.failures(lines) <= guess.likely_typos(lines)
}

fn dates_in(gap: Span, lines: [Line]) -> List<Span> {
  var dates = List<Span>(), start = gap.start
  while start < gap.end {
    date = date_at(Span { ..gap, start }, lines)
    start = date?.end else (start + 1)
    if date is some(found) { dates.push(found) }
  }

  dates
}

// Six digits make a date by chance too often, so they count only with no other digit beside them,
// and days of the year aren't looked for at all.
fn date_at(room: Span, lines: [Line]) -> Span? {
  if texture(room.start, lines) != :digits { return none }
  for width in [11, 10, 8, 7, 6] {
    if width > room.width() { continue }
    span = Span { ..room, end: room.start + width }
    if width == 6 and [span.start - 1, span.end].any(column => texture(column, lines) == :digits) {
      continue
    }

    is_date = guess.best_formats(:date, span, lines).any(format => {
      format != :yyyyddd and mostly_fits(Field { span, format }, lines)
    })

    if is_date and not is_counter(span, lines) { return span }
  }

  none
}

// A line's sequence number, such as 000101, can pass for a date.
fn is_counter(span: Span, lines: [Line]) -> Bool {
  lines.all(line => line.cell(span).starts_with("00"))
}

fn texture(column: Int, lines: [Line]) -> Texture {
  spaces = lines.count(line => line.at(column) == ' ')
  digits = lines.count(line => line.at(column).is_digit())
  nearly_all = lines.size - guess.likely_typos(lines)
  if spaces == lines.size { return :blank }
  if digits >= nearly_all { return :digits }
  if digits > 0 and digits + spaces >= nearly_all { :padding } else { :other }
}

// An amount may overlap the fields before it, and takes their columns when it's painted. It takes
// none from another number.
fn fields_in(gap: Span, tried: [Line], lines: [Line]) -> List<Field> {
  var fields = List<Field>(), start = gap.start, numbers_end = gap.start
  while start < gap.end {
    first = first_field(Span { ..gap, start }, tried)
    amount = whole_amount(first, Span { ..gap, start: numbers_end }, tried, lines)
    fields.push(first)
    if amount is some(whole) { fields.push(whole) }
    start = amount?.span.end else first.span.end
    if amount is not none or first.format.kind == :amount or first.format == :digits {
      numbers_end = start
    }
  }

  fields
}

fn first_field(room: Span, lines: [Line]) -> Field {
  match texture(room.start, lines) {
    :blank => Field { span: extended(first_column(room), :blank, room, lines), format: :unused }
    :digits | :padding => number(room, lines)
    :other => amount_with_marks(room, lines) else code_or_text(words(room, lines), lines)
  }
}

// The span, lengthened within the room for as long as the columns have this texture.
fn extended(span: Span, wanted: Texture, room: Span, lines: [Line]) -> Span {
  var end = span.end
  while end < room.end and texture(end, lines) == wanted { end += 1 }
  Span { ..span, end }
}

fn first_column(room: Span) -> Span { Span { ..room, end: room.start + 1 } }

// Digits are an amount if they have a sign, a decimal mark or spaces in front, and otherwise a
// code.
fn number(room: Span, lines: [Line]) -> Field {
  if amount_with_marks(room, lines) is some(amount) { return amount }
  if texture(room.start, lines) == :digits {
    return code_or_text(extended(first_column(room), :digits, room, lines), lines)
  }

  padding = extended(first_column(room), :padding, room, lines)
  amount = guess.field_for(:amount, extended(padding, :digits, room, lines), lines)
  if mostly_fits(amount, lines) { amount } else { code_or_text(amount.span, lines) }
}

// The longest amount at the start of the room that has more to it than digits.
fn amount_with_marks(room: Span, lines: [Line]) -> Field? {
  for width in reverse 3..=min(room.width(), widest_amount) {
    span = Span { ..room, end: room.start + width }
    if texture(span.end - 1, lines) == :blank { continue }
    amount = guess.field_for(:amount, span, lines)
    has_marks = amount.format != :sign_first
      or lines.any(line => line.cell(span).trim_start().starts_with("-"))
    if has_marks and mostly_fits(amount, lines) {
      return if is_cut_short(span, lines) { none } else { amount }
    }
  }

  none
}

// The end of a rare long name can pass for a typo in an amount's padding. An amount that begins
// there may use up its width on spaces, and not reach its own last digits.
fn is_cut_short(span: Span, lines: [Line]) -> Bool {
  span.width() >= widest_amount - 1
    and lines.size / 2 < lines.count(line => {
      line.at(span.start + widest_amount / 2) == ' ' and line.at(span.end) is '0'..='9' | '.' | ','
    })
}

// Text runs up to the next number, or up to where every line starts a word after some have a space.
// It takes the blank columns after it as its own padding, unless it has no spaces, like a code.
fn words(room: Span, lines: [Line]) -> Span {
  var end = room.start + 1
  while end < room.end and texture(end, lines) is :other | :padding {
    if starts_field(end, lines) { break }
    end += 1
  }

  span = Span { ..room, end }
  is_ragged = lines.any(line => line.cell(span).has(' '))
  if is_ragged { extended(span, :blank, room, lines) } else { span }
}

// A few lines could all begin a word in the same column by chance.
fn starts_field(column: Int, lines: [Line]) -> Bool {
  lines.size >= 5
    and lines.all(line => line.at(column) != ' ')
    and lines.count(line => line.at(column - 1) == ' ') > lines.size / 2
}

fn code_or_text(span: Span, lines: [Line]) -> Field {
  code = guess.field_for(:code, span, lines)
  if mostly_fits(code, lines) { code } else { guess.field_for(:text, span, lines) }
}
