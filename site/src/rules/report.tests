import ./ach { ach_plan, padded }
import ./helpers { columns, layout_of, lines_of }
import ./plan { RecordType }

fn payments_plan() -> Plan {
  payment = layout_of([(:letters, 1, 1), (:digits, 2, 4), (:unused, 5, 5), (:sign_first, 6, 9)])
  types: List<RecordType> = [
    RecordType { name: "Payments", marks: ["P"], layout: payment },
    RecordType { name: "", marks: ["H"] },
  ]
  Plan.checked(columns(1, 1), types) else panic("the marks differ")
}

fn payments() -> List<Line> {
  lines_of(["H2026", "P007 0150", "", "P0O7 01X0", "X007 0150", "P010", "P999 9999"])
}

test "a table has the lines that fit, without their filler" {
  expect table_of(payments_plan(), 0, payments()).rows == [
    Row { line_number: 2, values: ["P", "007", "1.50"] },
    Row { line_number: 7, values: ["P", "999", "99.99"] },
  ]
  expect table_of(payments_plan(), 1, payments()).rows == []
}

test "every other line is a stray, with its reason" {
  plan = payments_plan()
  expect strays(plan, payments()).map(line => "{line.number}: {reason(plan, line)}") == [
    "1: Nothing is painted for Type H",
    "3: The line is blank",
    "4: code_2 “0O7” isn't all digits, and 1 more",
    "5: No layout has the marker “X”",
    "6: amount_6 is blank",
  ]
}

test "padding has no row, though its cells would fit, and is listed as skipped" {
  (plan, lines) = (ach_plan().with_skipping(true), lines_of(padded))
  expect table_of(ach_plan(), 1, lines).rows.map(row => row.line_number) == [3, 4, 5]
  expect table_of(plan, 1, lines).rows == [Row { line_number: 3, values: ["02", "35.50"] }]
  expect strays(plan, lines).map(line => "{line.number}: {reason(plan, line)}")
    == ["4: Skipped as padding", "5: Skipped as padding"]
}
