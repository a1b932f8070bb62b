// Chooses a format for a span that has just been painted.
import ./dates
import ./field { Field, keeps_settings, unfit_cells }
import ./formats { Format, Kind }
import ./layout { Layout }
import ./sample { Line, spread }
import ./span { Span }

const lines_to_try = 200

// The strictest format that nearly all the cells fit, so that one typo doesn't loosen a field and
// hide itself. If there's none, it's the one that most cells fit. No date's format is stricter than
// another, so a date takes the one that brings its dates closest together.
pub fn field_for(kind: Kind, span: Span, lines: [Line]) -> Field {
  claim result.span == span and result.format.kind == kind
  claim has_best_mark(result, lines)

  formats = best_formats(kind, span, lines)
  first = formats.first() else kind.formats()[0]
  if kind != :date { return Field { span, format: first } }
  Field { span, format: closest_dates(formats, span, lines) else first, is_guessed: true }
}

// If it's Point or Comma, the other doesn't fit more of its cells.
pub spec fn has_best_mark(field: Field, lines: [Line]) -> Bool {
  if field.format is not (:point | :comma) { return true }
  unfit_cells(field, lines) <= unfit_cells(Field { ..field, format: :point }, lines)
    and unfit_cells(field, lines) <= unfit_cells(Field { ..field, format: :comma }, lines)
}

// The field with its other settings as they are, and the format that it would get if it were
// painted as this kind.
pub fn reformatted(field: Field, kind: Kind, lines: [Line]) -> Field {
  painted = field_for(kind, field.span, lines)
  Field { ..field, format: painted.format, is_guessed: painted.is_guessed }
}

// The formats that fit as well as any does, in their usual order.
pub fn best_formats(kind: Kind, span: Span, lines: [Line]) -> List<Format> {
  claim every format in result { format.kind == kind }

  tried = spread(lines, lines_to_try)
  choices = kind.formats()
    .filter(format => is_plausible(format, span, tried))
    .map(format => (format, Field { span, format }.failures(tried)))
  fewest = choices.map(((_, failures)) => failures).min() else 0
  choices
    .filter(((_, failures)) => failures <= fewest + likely_typos(tried))
    .map(((format, _)) => format)
}

data Reading { format: Format, count: Int, days: Int? }

// The format with the fewest days from its earliest date to its latest, or none if no cell is a
// date. One line can settle that, so they're all read.
fn closest_dates(formats: [Format], span: Span, lines: [Line]) -> Format? {
  claim if result is some(format) { formats.has(format) }

  if formats.size < 2 { return formats.first() }
  cells = lines.map(line => line.cell(span))
  readings = formats.map(format => {
    found = cells.filter_map(cell => dates.read(format.label, cell))
    Reading { format, count: found.size, days: dates.days_across(found) }
  })

  // Where few cells hold a date, a format mustn't win by reading hardly any of them.
  most = try readings.map(reading => reading.count).max()
  readings
    .filter(reading => most - reading.count <= likely_typos(lines) and reading.count * 2 > most)
    .min_by(reading => (reading.days is none, reading.days else 0))?.format
}

// Two readings whose failures differ by no more than this are taken to be as good as each other.
pub fn likely_typos(lines: [Line]) -> Int { lines.size / 20 }

// Painting over exactly one field changes its kind and keeps its name. If it's of that kind
// already, it keeps its settings too.
pub fn repainted(layout: Layout, kind: Kind, span: Span, lines: [Line]) -> Field {
  under =
    layout.fields.first_where(field => field.span == span) else return field_for(kind, span, lines)
  if under.format.kind == kind { return under }
  Field { ..field_for(kind, span, lines), name: under.name }
}

// A date's format goes with its width, and an amount's with its last column. So when one of those
// moves, it takes another format if clearly more cells fit that. A date's format that the page
// picked was for other columns, so it gives way to one that fits just as well.
pub fn moved(field: Field, span: Span, lines: [Line]) -> Field {
  claim result.span == span and keeps_settings(field, result)

  kept = field.moved_to(span)
  if field.format.kind is not (:date | :amount) { return kept }
  tried = spread(lines, lines_to_try)
  other = reformatted(kept, field.format.kind, lines)
  lead = kept.failures(tried) - other.failures(tried)
  picks_again = field.is_guessed
    and lead >= -likely_typos(tried)
    and tried.any(line => dates.read(other.format.label, line.cell(span)) is not none)
  if lead > likely_typos(tried) or picks_again { other } else { kept }
}

// Some formats would fit an amount or a filler that has run into its neighbor, and so hide the
// wrong boundary. Those are only guessed on evidence.
fn is_plausible(format: Format, span: Span, lines: [Line]) -> Bool {
  if format.kind == :date and format.label.size != span.width() { return false }
  match format {
    :overpunch => lines.any(line => line.at(span.end - 1) is '{' | '}')
    :sign_last => lines.any(line => line.at(span.end - 1) is '+' | '-')
    :point => lines.any(line => line.cell(span).has('.'))
    :comma => lines.any(line => line.cell(span).has(','))
    :ddmmmyy => lines.any(line => line.at(span.start + 2).upper_ascii() is 'A'..='Z')
    // YYYYMMDD without its last column always reads as one of the year's first 123 days.
    :yyyyddd | :yyddd => lines.any(line => {
      (line.cell(Span { ..span, start: span.end - 3 }).to_int() else 0) is 124..=366
    })
    :ignored => false
    else => true
  }
}
