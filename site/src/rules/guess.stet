// Chooses a format for a span that has just been painted.
import ./field { Field }
import ./formats { Format, Kind }
import ./layout { Layout }
import ./sample { Line, spread }
import ./span { Span }

const lines_to_try = 200

// The strictest format that nearly all the cells fit, so that one typo doesn't loosen a field and
// hide itself. If there's none, it's the one that most cells fit.
pub fn field_for(kind: Kind, span: Span, lines: [Line]) -> Field {
  tried = spread(lines, lines_to_try)
  choices = kind.formats()
    .filter(format => is_plausible(format, span, tried))
    .map(format => Field { span, format })
  fewest = choices.map(field => field.failures(tried)).min() else 0
  choices.first_where(field => field.failures(tried) <= fewest + likely_typos(tried))
    else Field { span, format: kind.formats()[0] }
}

// Two readings whose failures differ by no more than this are taken to be as good as each other.
pub fn likely_typos(lines: [Line]) -> Int { lines.size / 20 }

// Painting over exactly one field changes its kind and keeps its name. If it's of that kind
// already, it keeps its settings too.
pub fn repainted(layout: Layout, kind: Kind, span: Span, lines: [Line]) -> Field {
  under =
    layout.fields.first_where(field => field.span == span) else return field_for(kind, span, lines)
  if under.format.kind == kind { return under }
  Field { ..field_for(kind, span, lines), name: under.name }
}

// A date's format goes with its width, and an amount's with its last column. So when one of those
// moves, it takes another format if clearly more cells fit that.
pub fn moved(field: Field, span: Span, lines: [Line]) -> Field {
  kept = field.moved_to(span)
  if field.format.kind is not (:date | :amount) { return kept }
  tried = spread(lines, lines_to_try)
  other = Field { ..kept, format: field_for(field.format.kind, span, tried).format }
  if other.failures(tried) + likely_typos(tried) < kept.failures(tried) { other } else { kept }
}

// Some formats would fit an amount or a filler that has run into its neighbor, and so hide the
// wrong boundary. Those are only guessed on evidence.
fn is_plausible(format: Format, span: Span, lines: [Line]) -> Bool {
  if format.kind == :date and format.label.size != span.width() { return false }
  match format {
    :overpunch => lines.any(line => line.at(span.end - 1) is '{' | '}')
    :sign_last => lines.any(line => line.at(span.end - 1) is '+' | '-')
    :point => lines.any(line => line.cell(span).has('.'))
    :comma => lines.any(line => line.cell(span).has(','))
    :ddmmmyy => lines.any(line => line.at(span.start + 2).upper_ascii() is 'A'..='Z')
    // YYYYMMDD without its last column always reads as one of the year's first 123 days.
    :yyyyddd | :yyddd => lines.any(line => {
      (line.cell(Span { ..span, start: span.end - 3 }).to_int() else 0) is 124..=366
    })
    :ignored => false
    else => true
  }
}
