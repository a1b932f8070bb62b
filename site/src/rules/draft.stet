// Drafts fields for the columns that aren't painted yet. It's only a first try, for the analyst to
// correct: two numbers side by side, for one, look like a single number. In this module, `tried`
// is the hundred lines that most guesses go by, and `lines` is always every line.
import ./field { Field }
import ./formats { Kind }
import ./gaps { gaps }
import ./guess
import ./layout { Layout }
import ./sample { Line, spread }
import ./span { Span }

part fronts

const lines_to_try = 100

// How many columns to try for an amount, which is room for 999,999,999,999,999.99 and a sign.
const widest_amount = 24

// The widths of the formats that Draft looks for, which are all but the days of the year. A date's
// first columns may be a shorter date, as in 02/11/2026, so the widest come first.
const date_widths = [11, 10, 8, 7, 6]

// What a column holds in nearly every line.
type Texture = blank | digits | digits_or_spaces | other

// What's painted already is left as it is.
pub fn drafted(layout: Layout, marker: Span?, lines: [Line], width: Int) -> Layout {
  tried = spread(lines, lines_to_try)
  var draft = layout
  if marker is some(span)
      and gaps(layout, width).any(gap => gap.has(span.start) and gap.has(span.end - 1)) {
    draft.paint(Field { ..code_or_text(span, tried), name: "record_type" })
  }

  // Dates are the easiest to be sure of, and they cut long runs of digits apart.
  for gap in gaps(draft, width) {
    for span in dates_in(gap, tried) { draft.paint(guess.field_for(:date, span, lines)) }
  }

  for gap in gaps(draft, width) {
    for field in fields_in(gap, tried, lines) { draft.paint(guess.with_best_mark(field, lines)) }
  }

  draft
}

fn mostly_fits(field: Field, tried: [Line]) -> Bool {
  field.failures(tried) <= guess.likely_typos(tried)
}

fn dates_in(gap: Span, tried: [Line]) -> List<Span> {
  var dates = List<Span>(), start = gap.start
  while start < gap.end {
    date = date_at(Span { ..gap, start }, tried)
    start = date?.end else (start + 1)
    if date is some(found) { dates.push(found) }
  }

  dates
}

// Six digits make a date by chance too often, so they count only with no other digit beside them,
// and days of the year aren't looked for at all.
fn date_at(room: Span, tried: [Line]) -> Span? {
  if texture(room.start, tried) != :digits { return none }
  for width in date_widths {
    if width > room.width() { continue }
    span = Span { ..room, end: room.start + width }
    if width == 6 and [span.start - 1, span.end].any(column => texture(column, tried) == :digits) {
      continue
    }

    is_date = guess.best_formats(:date, span, tried).any(format => {
      format != :yyyyddd and mostly_fits(Field { span, format }, tried)
    })

    if is_date and not is_counter(span, tried) { return span }
  }

  none
}

// A line's sequence number, such as 000101, can pass for a date.
fn is_counter(span: Span, tried: [Line]) -> Bool {
  tried.all(line => line.cell(span).starts_with("00"))
}

fn texture(column: Int, tried: [Line]) -> Texture {
  spaces = tried.count(line => line.at(column) == ' ')
  digits = tried.count(line => line.at(column).is_digit())
  nearly_all = tried.size - guess.likely_typos(tried)
  if spaces == tried.size { return :blank }
  if digits >= nearly_all { return :digits }
  if digits > 0 and digits + spaces >= nearly_all { :digits_or_spaces } else { :other }
}

// The fields that fill a gap, from left to right and with no overlap. An amount may take columns
// from the text or the filler before it, but none from another number.
fn fields_in(gap: Span, tried: [Line], lines: [Line]) -> List<Field> {
  var fields = List<Field>(), start = gap.start, numbers_end = gap.start
  while start < gap.end {
    first = first_field(Span { ..gap, start }, tried)
    room = Span { ..gap, start: numbers_end }
    amount = if first.format.kind == :amount {
      some(widened(first, room, tried, lines))
    } else {
      amount_ending(first.span, room, tried, lines)
    }

    fields.push(first)
    if amount is some(whole) {
      cut_back(edit fields, whole.span.start)
      fields.push(whole)
    }

    start = amount?.span.end else first.span.end
    if amount is not none or first.format == :digits { numbers_end = start }
  }

  fields
}

// Shortens or drops the last fields, so that none reaches this column.
fn cut_back(edit fields: List<Field>, column: Int) {
  fields.truncate(fields.partition_point(field => field.span.start < column))
  if edit fields.get(fields.size - 1) is some(last) {
    last.span = Span { ..last.span, end: min(last.span.end, column) }
  }
}

fn first_field(room: Span, tried: [Line]) -> Field {
  match texture(room.start, tried) {
    :blank => Field { span: extended(first_column(room), :blank, room, tried), format: :unused }
    :digits | :digits_or_spaces => number(room, tried)
    :other => amount_with_marks(room, tried) else code_or_text(words(room, tried), tried)
  }
}

// The span, lengthened within the room for as long as the columns have this texture.
fn extended(span: Span, wanted: Texture, room: Span, tried: [Line]) -> Span {
  var end = span.end
  while end < room.end and texture(end, tried) == wanted { end += 1 }
  Span { ..span, end }
}

fn first_column(room: Span) -> Span { Span { ..room, end: room.start + 1 } }

// Digits are an amount if they have a sign, a decimal mark or spaces in front, and otherwise a
// code.
fn number(room: Span, tried: [Line]) -> Field {
  if amount_with_marks(room, tried) is some(amount) { return amount }
  if texture(room.start, tried) == :digits {
    return code_or_text(extended(first_column(room), :digits, room, tried), tried)
  }

  front = extended(first_column(room), :digits_or_spaces, room, tried)
  amount = guess.field_for(:amount, extended(front, :digits, room, tried), tried)
  if mostly_fits(amount, tried) { amount } else { code_or_text(amount.span, tried) }
}

// The longest amount at the start of the room that has more to it than digits.
fn amount_with_marks(room: Span, tried: [Line]) -> Field? {
  for width in reverse 3..=min(room.width(), widest_amount) {
    span = Span { ..room, end: room.start + width }
    if texture(span.end - 1, tried) == :blank { continue }
    amount = guess.field_for(:amount, span, tried)
    has_marks = amount.format != :sign_first
      or tried.any(line => line.cell(span).trim_start().starts_with("-"))
    if has_marks and mostly_fits(amount, tried) {
      return if is_cut_short(span, tried) { none } else { amount }
    }
  }

  none
}

// The end of a rare long name can pass for a typo in the spaces before an amount. An amount that
// begins there may use up its width on spaces, and not reach its own last digits.
fn is_cut_short(span: Span, tried: [Line]) -> Bool {
  // It stops a column early if the last one that it could have holds its point.
  if span.width() < widest_amount - 1 { return false }

  // A line's number is cut if it hasn't begun by halfway, and goes on past the end.
  halfway = span.start + widest_amount / 2
  cut = tried.count(line => line.at(halfway) == ' ' and line.at(span.end) is '0'..='9' | '.' | ',')

  // A few such lines may just be of another kind, so it has to be most of them.
  cut > tried.size / 2
}

// Text runs up to the next number, or up to where every line starts a word after some have a space.
// It takes the blank columns after it too, unless it has no spaces, like a code.
fn words(room: Span, tried: [Line]) -> Span {
  var end = room.start + 1
  while end < room.end and texture(end, tried) is :other | :digits_or_spaces {
    if starts_field(end, tried) { break }
    end += 1
  }

  span = Span { ..room, end }
  is_ragged = tried.any(line => line.cell(span).has(' '))
  if is_ragged { extended(span, :blank, room, tried) } else { span }
}

// A few lines could all begin a word in the same column by chance.
fn starts_field(column: Int, tried: [Line]) -> Bool {
  tried.size >= 5
    and tried.all(line => line.at(column) != ' ')
    and tried.count(line => line.at(column - 1) == ' ') > tried.size / 2
}

fn code_or_text(span: Span, tried: [Line]) -> Field {
  code = guess.field_for(:code, span, tried)
  if mostly_fits(code, tried) { code } else { guess.field_for(:text, span, tried) }
}
