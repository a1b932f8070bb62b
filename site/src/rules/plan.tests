import ./ach { ach_plan }
import ./helpers { columns, lines_of }

fn marked(marks: [Text]) -> Plan? {
  Plan.checked(columns(2, 2), marks.map(mark => RecordType { name: "", marks: [mark] }))
}

fn types_in(plan: Plan?) -> List<Int?> {
  lines_of(["1A", "2B", "3C", "  ", "5"]).map(line => (try plan).type_of(line))
}

test "a line's type goes by its marker, and a blank line has none" {
  expect types_in(Plan.single(Layout.empty())) == [0, 0, 0, none, 0]
  expect types_in(marked(["B", "A", " "])) == [1, 0, none, none, 2]
}

test "types that can't be told apart are refused" {
  expect marked(["A", "B", "A"]) is none
  expect marked([]) is none
  expect Plan.single(Layout.empty()).with_type(RecordType { name: "Other" }) is none
}

test "types are merged and removed, but never the last one" {
  plan = marked(["A", "B", "C"]) else panic("the marks differ")
  expect types_in(plan.merged(0, 2)?.plan) == [1, 0, 1, none, none]
  expect plan.merged(0, 2)?.plan.types[1].title() == "Type C, A"
  expect plan.merged(1, 1) is none
  expect types_in(plan.without_type(0)?.plan) == [none, 0, 1, none, none]
  expect marked(["A"])?.without_type(0) is none
}

test "no change to the layouts ticks or clears the skipping of nines" (skips_nines: Bool) {
  plan = ach_plan().with_skipping(skips_nines)
  changed: List<Plan?> = [
    plan.without_names(),
    plan.without_totals(),
    plan.with_layout(0, Layout.empty(), [none]).plan,
    plan.without_marker(1).plan,
    plan.with_type(RecordType { name: "", marks: ["8"] })?.plan,
    plan.without_type(0)?.plan,
    plan.merged(0, 1)?.plan,
  ]
  expect changed.all(next => next?.skips_nines == skips_nines)
}
