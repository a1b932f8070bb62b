import ./field { Field }
import ./formats { Format }
import ./layout { Layout }
import ./sample { Line }
import ./span { Span }

pub fn lines_of(rows: [Text]) -> List<Line> {
  List.filled_by(rows.size, index => Line { number: index + 1, chars: rows[index].char_list() })
}

// Tests name columns as the page does: from 1, with both ends included.
pub fn columns(first: Int, last: Int) -> Span { Span { start: first - 1, end: last } }

pub fn named_layout_of(fields: [(Str, Format, Int, Int)]) -> Layout {
  Layout.checked(fields.map(((name, format, first, last)) => Field {
    name,
    span: columns(first, last),
    format,
  })) else panic("the test's fields overlap")
}

pub fn layout_of(fields: [(Format, Int, Int)]) -> Layout {
  named_layout_of(fields.map(((format, first, last)) => ("", format, first, last)))
}

pub fn described(layout: Layout) -> List<Text> {
  layout.fields.map(field => "{field.format.name} {field.span.label()}")
}
