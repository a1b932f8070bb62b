// Chooses a format for a span that has just been painted.
import ./dates
import ./field { Field, keeps_settings, unfit_cells }
import ./formats { Format, Kind }
import ./layout { Layout }
import ./sample { Line, spread }
import ./span { Span }

const lines_to_try = 200

// The strictest format that nearly all the cells fit, so that one typo doesn't loosen a field and
// hide itself. If there's none, it's the one that most cells fit. No date's format is stricter than
// another, so a date takes the one that brings its dates closest together.
pub fn field_for(kind: Kind, span: Span, lines: [Line]) -> Field {
  claim result.span == span and result.format.kind == kind
  claim has_best_mark(result, lines)
  claim has_grounds_for_mark(result.format, span, lines)

  if kind == :amount { return amount_for(span, lines) }
  formats = best_formats(kind, span, lines)
  first = formats.first() else kind.formats()[0]
  if kind != :date { return Field { span, format: first } }
  Field { span, format: closest_dates(formats, span, lines) else first, is_guessed: true }
}

// A comma only brings Comma to mind, though it may come between thousands. Where it does so twice
// in nearly every cell, Comma fits no better than Digits does, so Point is weighed against Digits.
fn amount_for(span: Span, lines: [Line]) -> Field {
  claim result.span == span and result.format.kind == :amount
  claim has_best_mark(result, lines)
  claim has_grounds_for_mark(result.format, span, lines)

  formats = best_formats(:amount, span, lines)
  first = Field { span, format: formats.first() else panic("Digits is always tried") }
  mark = formats.first_where(format => format is :point | :comma) else return first
  marked = with_best_mark(Field { span, format: mark, is_guessed: true }, lines)
  if mark == first.format { return marked }
  if marked.format == mark { return first }
  if first.failures(lines) - marked.failures(lines) > likely_typos(lines) { marked } else { first }
}

// Where the page picked Point or Comma, it takes the other if more cells fit that. One line can
// settle it, so they're all read.
pub fn with_best_mark(field: Field, lines: [Line]) -> Field {
  claim result == Field { ..field, format: result.format }
  claim result.format == field.format or result.format == field.format.other_mark()
  claim if field.is_guessed { has_best_mark(result, lines) }
  claim if not field.is_guessed or has_best_mark(field, lines) { result == field }

  if not field.is_guessed { return field }
  other = Field { ..field, format: field.format.other_mark() else return field }
  failures = field.failures(lines)
  if failures > 0 and other.failures(lines) < failures { other } else { field }
}

// If it's Point or Comma, the other doesn't fit more of its cells.
pub spec fn has_best_mark(field: Field, lines: [Line]) -> Bool {
  match field.format {
    :point => lead_of_point(field, lines) >= 0
    :comma => lead_of_point(field, lines) <= 0
    else => true
  }
}

// If it's Point or Comma, some cell has a point or a comma in it and is an amount in one of them.
pub spec fn has_grounds_for_mark(format: Format, span: Span, lines: [Line]) -> Bool {
  opaque

  format is not (:point | :comma) or any line in lines {
    cell = line.cell(span)
    (cell.has('.') or cell.has(','))
      and (Field { span, format: :point }.value_of(cell) is not none
        or Field { span, format: :comma }.value_of(cell) is not none)
  }
}

// How many more of the field's cells fit Point than Comma.
spec fn lead_of_point(field: Field, lines: [Line]) -> Int {
  unfit_cells(Field { ..field, format: :comma }, lines)
    - unfit_cells(Field { ..field, format: :point }, lines)
}

// The field with its other settings as they are, and the format that it would get if it were
// painted as this kind.
pub fn reformatted(field: Field, kind: Kind, lines: [Line]) -> Field {
  claim result == Field { ..field, format: result.format, is_guessed: result.is_guessed }
  claim result.format.kind == kind
  claim has_best_mark(result, lines)
  claim has_grounds_for_mark(result.format, field.span, lines)

  painted = field_for(kind, field.span, lines)
  proof settings_favor_no_mark(field, painted, lines)
  Field { ..field, format: painted.format, is_guessed: painted.is_guessed }
}

// A blank cell fits both marks or neither, so allowing blanks doesn't change which fits more.
proof fn settings_favor_no_mark(one: Field, other: Field, lines: [Line]) {
  require one.span == other.span
  claim lead_of_point(one, lines) == lead_of_point(other, lines)

  if lines.size > 0 { settings_favor_no_mark(one, other, lines[..lines.size - 1]) }
}

// The formats that fit as well as any does, in their usual order.
pub fn best_formats(kind: Kind, span: Span, lines: [Line]) -> List<Format> {
  claim every format in result { format.kind == kind }
  claim every format in result { has_grounds_for_mark(format, span, lines) }

  tried = spread(lines, lines_to_try)
  var plausible = List<Format>()
  for format in kind.formats() {
    invariant every done in plausible {
      done.kind == kind and has_grounds_for_mark(done, span, lines)
    }

    if is_plausible(format, span, tried) { plausible.push(format) }
  }

  choices = plausible.map(format => (format, Field { span, format }.failures(tried)))
  fewest = choices.map(((_, failures)) => failures).min() else 0
  choices
    .filter(((_, failures)) => failures <= fewest + likely_typos(tried))
    .map(((format, _)) => format)
}

data Reading { format: Format, count: Int, days: Int? }

// The format with the fewest days from its earliest date to its latest, or none if no cell is a
// date. One line can settle that, so they're all read.
fn closest_dates(formats: [Format], span: Span, lines: [Line]) -> Format? {
  claim if result is some(format) { formats.has(format) }

  if formats.size < 2 { return formats.first() }
  cells = lines.map(line => line.cell(span))
  readings = formats.map(format => {
    found = cells.filter_map(cell => dates.read(format.label, cell))
    Reading { format, count: found.size, days: dates.days_across(found) }
  })

  // Where few cells hold a date, a format mustn't win by reading hardly any of them.
  most = try readings.map(reading => reading.count).max()
  readings
    .filter(reading => most - reading.count <= likely_typos(lines) and reading.count * 2 > most)
    .min_by(reading => (reading.days is none, reading.days else 0))?.format
}

// Two readings whose failures differ by no more than this are taken to be as good as each other.
pub fn likely_typos(lines: [Line]) -> Int { lines.size / 20 }

// Painting over exactly one field changes its kind and keeps its name. If it's of that kind
// already, it keeps its settings too.
pub fn repainted(layout: Layout, kind: Kind, span: Span, lines: [Line]) -> Field {
  under =
    layout.fields.first_where(field => field.span == span) else return field_for(kind, span, lines)
  if under.format.kind == kind { return under }
  Field { ..field_for(kind, span, lines), name: under.name }
}

// A date's format goes with its width, and an amount's with its last column. So when one of those
// moves, it takes another format if clearly more cells fit that. A date's format that the page
// picked was for other columns, so it gives way to one that fits just as well, and its pick of
// Point or Comma is made again too.
pub fn moved(field: Field, span: Span, lines: [Line]) -> Field {
  claim result.span == span and keeps_settings(field, result)
  claim if result.is_guessed { has_best_mark(result, lines) }
  claim field.format is :point | :comma or has_grounds_for_mark(result.format, span, lines)

  kept = with_best_mark(field.moved_to(span), lines)
  if field.format.kind is not (:date | :amount) { return kept }
  tried = spread(lines, lines_to_try)
  other = reformatted(kept, field.format.kind, lines)
  lead = kept.failures(tried) - other.failures(tried)
  picks_again = field.is_guessed
    and lead >= -likely_typos(tried)
    and tried.any(line => dates.read(other.format.label, line.cell(span)) is not none)
  if lead > likely_typos(tried) or picks_again { other } else { kept }
}

// A resize doesn't ask first, as a card does, so it never swaps a mark that was chosen or loaded.
pub fn resized(field: Field, span: Span, lines: [Line]) -> Field {
  claim result.span == span and keeps_settings(field, result)
  claim if result.is_guessed { has_best_mark(result, lines) }
  claim field.format is :point | :comma or has_grounds_for_mark(result.format, span, lines)
  claim if not field.is_guessed { result.format != field.format.other_mark() }

  next = moved(field, span, lines)
  is_swapped = next.format == field.format.other_mark()
  if is_swapped and not field.is_guessed { field.moved_to(span) } else { next }
}

// Some formats would fit an amount or a filler that has run into its neighbor, and so hide the
// wrong boundary. Those are only guessed on evidence.
fn is_plausible(format: Format, span: Span, lines: [Line]) -> Bool {
  claim if result { has_grounds_for_mark(format, span, lines) }

  if format.kind == :date and format.label.size != span.width() { return false }
  match format {
    :overpunch => lines.any(line => line.at(span.end - 1) is '{' | '}')
    :sign_last => lines.any(line => line.at(span.end - 1) is '+' | '-')
    :point => has_marked_amount('.', span, lines)
    :comma => has_marked_amount(',', span, lines)
    :ddmmmyy => lines.any(line => line.at(span.start + 2).upper_ascii() is 'A'..='Z')
    :yyyyddd | :yyddd => has_late_day(span, lines) or not is_part_of_date(format, span, lines)
    :ignored => false
    else => true
  }
}

// YYYYMMDD without its last column always reads as one of the year's first 123 days.
fn has_late_day(span: Span, lines: [Line]) -> Bool {
  lines.any(line => (line.cell(Span { ..span, start: span.end - 3 }).to_int() else 0) is 124..=366)
}

// With one more column on either side, the cells that fit would be dates of another format.
fn is_part_of_date(format: Format, span: Span, lines: [Line]) -> Bool {
  fitting = lines.filter(line => Field { span, format }.fits(line))
  [Span.checked(span.start - 1, span.end), Span.checked(span.start, span.end + 1)].any(wider => {
    wider is some(whole) and Kind.date.formats().any(other => {
      Field { span: whole, format: other }.failures(fitting) <= likely_typos(fitting)
    })
  })
}

// A mark in a header's words says nothing of how the amounts are written.
fn has_marked_amount(mark: u8, span: Span, lines: [Line]) -> Bool {
  lines.any(line => {
    line.cell(span).has(mark)
      and (Field { span, format: :point }.fits(line) or Field { span, format: :comma }.fits(line))
  })
}
