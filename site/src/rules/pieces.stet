// Cuts a line into the pieces that are drawn: one for each field, and one for each gap.
import ./field { Field }
import ./formats { Kind }
import ./layout { Layout }
import ./sample { Line }
import ./span { Span }

// A gap has no kind. A cell that doesn't fit has a complaint.
pub data Piece { span: Span, text: Text, kind: Kind? = none, complaint: Text? = none }

pub fn pieces_of(layout: Layout, line: Line) -> List<Piece> {
  // The pieces that are lit are just the cells that don't fit.
  claim lit_spans(result) == unfit_spans(layout.fields, line)

  var pieces = List<Piece>(), drawn_to = 0
  for at, field in layout.fields {
    invariant lit_spans(pieces) == unfit_spans(layout.fields[..at], line)

    if Span.checked(drawn_to, field.span.start) is some(span) { pieces.push(gap(span, line)) }
    pieces.push(cell(field, line))
    drawn_to = field.span.end
  }

  if Span.checked(drawn_to, line.chars.size) is some(span) { pieces.push(gap(span, line)) }
  pieces
}

spec fn lit_spans(pieces: [Piece]) -> List<Span> {
  pieces.filter(piece => piece.complaint is not none).map(piece => piece.span)
}

spec fn unfit_spans(fields: [Field], line: Line) -> List<Span> {
  fields.filter(field => field.value_of(line.cell(field.span)) is none).map(field => field.span)
}

fn gap(span: Span, line: Line) -> Piece { Piece { span, text: visible(line.cell(span)) } }

fn cell(field: Field, line: Line) -> Piece {
  claim result.span == field.span
  claim (result.complaint is none) == (field.value_of(line.cell(field.span)) is not none)

  text = line.cell(field.span)
  complaint = if field.fits(line) { none } else { some("{field.title()} {field.complaint(text)}") }
  Piece { span: field.span, text: visible(text), kind: field.format.kind, complaint }
}

// A tab or another control character would be invisible or move the rest of the line, so it's
// drawn as a symbol that takes one column.
pub fn visible(text: Str) -> Text {
  Text.from_chars(text.char_list().map(char => if is_control(char) { '¤' } else { char }))
}

fn is_control(char: Char) -> Bool { char < ' ' or char.is_unsafe_to_print() }
