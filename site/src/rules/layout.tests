import ./formats { Format }
import ./helpers { columns, described, layout_of }

test "painting shortens, cuts or covers what was there" {
  var layout = layout_of([(:digits, 1, 4), (:letters, 5, 6), (:printable, 7, 20)])
  layout.paint(Field { span: columns(3, 8), format: :yymmdd })
  layout.paint(Field { span: columns(12, 13), format: :unused })
  expect described(layout)
    == ["digits 1–2", "yymmdd 3–8", "printable 9–11", "unused 12–13", "printable 14–20"]
}

type Column = Int where 0 <= it < 12
data Stroke { from: Column, to: Column, format: Format? }

test "strokes leave each column as the last stroke over it did" (strokes: List<Stroke>) {
  var layout = Layout.empty(), owners: List<Text> = List.filled(12, "")
  for number, stroke in strokes {
    span = Span.between(stroke.from, stroke.to)
    match stroke.format {
      some(format) => layout.paint(Field { span, format, name: "{number}" })
      none => layout.erase(span)
    }

    owners[span.start..span.end].fill(if stroke.format is none { "" } else { "{number}" })
  }

  expect List.filled_by(12, column => layout.field_at(column)?.name else "") == owners
}

test "fields that overlap aren't a layout" {
  code = Field { span: columns(1, 4), format: :digits }
  expect Layout.checked([code, code.moved_to(columns(4, 6))]) is none
  expect Layout.checked([code, code.moved_to(columns(5, 6))]) is not none
}

fn reshaped(first: Int, last: Int, pulls: Bool) -> List<Text> {
  layout = layout_of([(:digits, 1, 4), (:mixed, 5, 8), (:letters, 9, 10)])
  layout.reshaped(1, columns(first, last), pulls).map(described) else []
}

test "a moved boundary pushes a neighbor, and may pull one" {
  expect reshaped(6, 9, true) == ["digits 1–5", "mixed 6–9", "letters 10"]
  expect reshaped(6, 9, false) == ["digits 1–4", "mixed 6–9", "letters 10"]
  expect reshaped(3, 7, true) == ["digits 1–2", "mixed 3–7", "letters 8–10"]
}

test "a moved boundary never swallows a neighbor" {
  expect reshaped(5, 10, true) == []
  expect reshaped(1, 8, false) == []
}
