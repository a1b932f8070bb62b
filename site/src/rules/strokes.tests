import ./field { Field }
import ./helpers { columns, described, layout_of, lines_of }

fn after(stroke: Stroke) -> List<Text> {
  layout = layout_of([(:yyyymmdd, 1, 8), (:mixed, 9, 10)])
  stroke.applied(layout, lines_of(["311226EUR1"])).map(described) else []
}

test "a sweep paints or erases in either direction" {
  expect after(:sweep(:paint(:code), 8, 6)) == ["yyyymmdd 1–6", "letters 7–9", "mixed 10"]
  expect after(:sweep(:erase, 6, 8)) == ["yyyymmdd 1–6", "mixed 10"]
}

test "a pulled date takes the format of its new width" {
  expect after(:pull(columns(1, 8), :right, 5)) == ["yymmdd 1–6", "mixed 7–10"]
}

test "an edge stops at its own field's other end, and at its neighbor's" {
  expect after(:pull(columns(9, 10), :right, 0)) == ["yyyymmdd 1–8", "mixed 9"]
  expect after(:pull(columns(9, 10), :left, 0)) == []
}

test "painting over exactly one field keeps its name" {
  var layout = Layout.empty()
  layout.paint(Field { span: columns(1, 2), format: :digits, name: "fee" })
  changed = Stroke.sweep(:paint(:amount), 0, 1).applied(layout, lines_of(["12"]))
  expect changed?.fields == [Field { span: columns(1, 2), format: :sign_first, name: "fee" }]
}
