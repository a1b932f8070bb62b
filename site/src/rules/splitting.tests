import ./helpers { columns, described, layout_of, lines_of }

fn summary(revision: Revision?) -> List<Text> {
  (revision else return []).plan.types.map(
    record => "{record.title()}: {described(record.layout).join(", ")}"
  )
}

test "each mark gets a type, and the painting goes to the one that it fits" {
  plan = Plan.single(layout_of([(:printable, 1, 1), (:digits, 2, 3)]))
  lines = lines_of(["HAB", "NAB", "D12", "", "NCD", "NEF", "D34"])
  expect summary(split(plan, columns(1, 1), lines))
    == ["Type H: ", "Type N: ", "Type D: printable 1, digits 2–3"]
}

test "splitting again by a wider marker keeps each layout with its lines" {
  types: List<RecordType> = [
    RecordType { name: "Fees", marks: ["A"], layout: layout_of([(:digits, 3, 3)]) },
    RecordType { name: "", marks: ["B"], layout: layout_of([(:mixed, 3, 3)]) },
  ]
  plan = Plan.checked(columns(1, 1), types) else panic("the marks differ")
  expect summary(split(plan, columns(1, 2), lines_of(["BY1", "AX2", "AZQ"])))
    == ["Type BY: mixed 3", "Fees: digits 3", "Type AZ: "]
}

test "past twelve marks, the rarest are left unclaimed" {
  lines = lines_of("ABCDEFGHIJKLMNN".char_list().map(char => "{char}"))
  plan =
    split(Plan.single(Layout.empty()), columns(1, 1), lines)?.plan else panic("there are lines")
  expect plan.types.size == 12
  expect unclaimed(plan, lines).map(group => group.mark) == ["L", "M"]
}

test "padding gets no type, isn't unclaimed, and doesn't draw a layout to its mark" {
  plan = Plan.single(layout_of([(:digits, 2, 3)])).with_skipping(true)
  lines = lines_of(["999", "D12", "999"])
  next = split(plan, columns(1, 1), lines) else panic("there are lines")
  expect summary(next) == ["Type D: digits 2–3"] and next.plan.skips_nines
  expect unclaimed(next.plan, lines) == []
  expect summary(split(plan, columns(1, 1), lines_of(["9AB", "999", "D12", "999"])))
    == ["Type 9: ", "Type D: digits 2–3"]
}

type Digit = Int where 0 <= it <= 3
type Place = Int where 0 <= it <= 2
type Rows = List<(Digit, Digit, Digit)> where it.size >= 1

test "wherever the marker moves, a layout reads only a mark that some of its own lines have" (
  rows: Rows,
  was: (Place, Place),
  now: (Place, Place),
) {
  lines = lines_of(rows.map(((one, two, three)) => "{one}{two}{three}"))
  marker = Span.between(was.0, was.1)
  marks = groups(marker, lines).map(group => group.mark)
  types = List.filled_by(marks.size, index => RecordType {
    name: "{index}",
    marks: [marks[index]],
    layout: layout_of([(:digits, 1, 3)]),
  })

  plan = Plan.checked(marker, types) else panic("the marks differ")
  next = split(plan, Span.between(now.0, now.1), lines)?.plan else panic("there are lines")
  for at, heir in next.types {
    index = heir.name.to_int() else continue
    expect heir.marks.is_empty() or plan.lines_of(index, next.lines_of(at, lines)).size > 0
  }
}
