import ./ach { ach_plan, nines, padded }
import ./field { Field }
import ./helpers { lines_of }
import ./ledger {
  amount, closing, gross, items, ledger, ledger_plan, ledger_types, ledger_with, line_count,
  plan_of, record,
}
import ./totals { Filter }

fn checked(plan: Plan, rows: [Text]) -> List<Text> {
  lines = lines_of(rows)
  results(plan, lines, report.strays(plan, lines)).map(one => {
    details = match one.outcome {
      :checked(it) => "{it.stated} {it.found.text()} {it.difference.text()}"
      :spoiled(line) => "by {line.number}"
      :no_trailer => "no trailer"
    }

    "{one.line.number} {plan.field(one.place).name} {one.agreement().name}: {details}"
  })
}

test "the ledger's second batch is out by 1.00" {
  expect checked(ledger_plan(), ledger) == [
    "4 items agrees: 02 2 0",
    "4 closing agrees: 124.75 124.75 0.00",
    "7 items agrees: 01 1 0",
    "7 closing differs: 6.00 5.00 1.00",
    "8 lines agrees: 08 8 0",
    "8 gross agrees: 31.25 31.25 0.00",
  ]
}

test "an unfit line, or one with no layout, leaves the trailers that cover it unchecked" {
  expect checked(ledger_plan(), ledger_with(3, each("D00000O5D", "X0000075D"))) == [
    "4 items unchecked: by 3",
    "4 closing unchecked: by 3",
    "7 items agrees: 01 1 0",
    "7 closing differs: 6.00 5.00 1.00",
    "8 lines unchecked: by 3",
    "8 gross unchecked: by 3",
  ]
}

test "a blank line is passed over" {
  expect checked(ledger_plan(), ledger[..3].list() + [""] + ledger[3..].list()) == [
    "5 items agrees: 02 2 0",
    "5 closing agrees: 124.75 124.75 0.00",
    "8 items agrees: 01 1 0",
    "8 closing differs: 6.00 5.00 1.00",
    "9 lines agrees: 08 8 0",
    "9 gross agrees: 31.25 31.25 0.00",
  ]
}

test "an unfit trailer ends its batch, and spoils only the totals that use its layout" {
  expect checked(ledger_plan(), ledger_with(4, "T0200I2475")) == [
    "4 items unchecked: by 4",
    "4 closing unchecked: by 4",
    "7 items agrees: 01 1 0",
    "7 closing differs: 6.00 5.00 1.00",
    "8 lines unchecked: by 4",
    "8 gross agrees: 31.25 31.25 0.00",
  ]
}

test "the first line that's left with no trailer is named" {
  expect checked(ledger_plan(), ledger[..6]) == [
    "1 lines unchecked: no trailer",
    "2 gross unchecked: no trailer",
    "4 items agrees: 02 2 0",
    "4 closing agrees: 124.75 124.75 0.00",
    "5 closing unchecked: no trailer",
    "6 items unchecked: no trailer",
  ]
}

// T's amount is the sum of D's. Both begin in column 2.
fn summing(detail_end: Int, trailer_end: Int, decimals: Int = 2) -> Plan {
  var detail = record("D", [("amount", :sign_first, 2, detail_end)])
  detail.layout.paint(Field { ..detail.layout.fields[0], places: decimals })
  rule = Rule.sum([Term { amount: Place { layout: 0, field: 0 } }])
  plan_of(
    [detail, record("T", [("sum", :sign_first, 2, trailer_end)])],
    [Total { place: Place { layout: 1, field: 0 }, rule }],
  )
}

test "a boundary that's out by one makes the total differ" {
  rows: List<Text> = ["D00025507", "D00010003", "T0003550"]
  expect checked(summing(9, 8), rows) == ["3 sum differs: 35.50 355.10 -319.60"]
  expect checked(summing(8, 8), rows) == ["3 sum agrees: 35.50 35.50 0.00"]
}

test "twenty digits add up exactly" {
  details: List<Text> = ["D99999999999999999999", "D00000000000000000001"]
  expect checked(summing(21, 22), details + ["T100000000000000000000"])
    == ["3 sum agrees: 1000000000000000000.00 1000000000000000000.00 0.00"]
  expect checked(summing(21, 22), details + ["T100000000000000000001"])
    == ["3 sum differs: 1000000000000000000.01 1000000000000000000.00 0.01"]
}

test "a third decimal counts, and a trailer with no lines above it finds zero" {
  rows: List<Text> = ["D0012500", "T0001250", "D0012505", "T0001250", "T0000000"]
  expect checked(summing(8, 8, decimals: 3), rows) == [
    "2 sum agrees: 12.50 12.500 0.000",
    "4 sum differs: 12.50 12.505 -0.005",
    "5 sum agrees: 0.00 0.00 0.00",
  ]
}

fn offered(plan: Plan, place: Place, rows: [Text]) -> List<Rule> {
  lines = lines_of(rows)
  borne_out(plain_totals(plan, place), plan, lines, report.strays(plan, lines)).map(it => it.rule)
}

test "the ledger's plain totals are offered, and nothing else is" {
  plan = plan_of(ledger_types(), [])
  expect offered(plan, items, ledger) == [:count([1])]
  expect offered(plan, line_count, ledger) == [:count([0, 1, 2, 3])]
  expect offered(plan, gross, ledger) == [:sum([Term { amount }])]
  expect offered(plan, closing, ledger) == []
}

test "an offer has to agree on every trailer, though lines may be left below the last" {
  plan = plan_of(ledger_types(), [])
  expect offered(plan, items, ledger_with(7, "T020000600")) == []
  expect offered(plan, items, ledger_with(6, "D00005O0C")) == []
  expect offered(plan, items, ledger[..6]) == [:count([1])]
}

test "a total that's always zero isn't offered, and nor is one with no trailer" {
  (plan, sum) = (summing(2, 2), Place { layout: 1, field: 0 })
  expect offered(plan, sum, ["D0", "T0", "T0"]) == [] and offered(plan, sum, ["D1"]) == []
  expect offered(plan, sum, ["T0", "D1", "T1", "T0"]).size == 1
}

test "where there's one layout, its count is offered once" {
  plan = plan_of([record("A", [("count", :digits, 2, 2)])], [])
  expect offered(plan, Place { layout: 0, field: 0 }, ["A1", "A1"]) == [:count([0])]
}

test "lines of nines are trailers until they're skipped" {
  agreeing: List<Text> = ["3 entries agrees: 02 2 0", "3 gross agrees: 35.50 35.50 0.00"]
  expect checked(ach_plan().with_skipping(true), padded) == agreeing
  expect checked(ach_plan(), padded)
    == agreeing + [
      "4 entries differs: 99 0 99",
      "4 gross differs: 99999.99 0.00 99999.99",
      "5 entries differs: 99 0 99",
      "5 gross differs: 99999.99 0.00 99999.99",
    ]
}

test "padding isn't counted among all the layouts' lines" {
  entries = Place { layout: 1, field: 0 }
  rows: List<Text> = [nines, "6000002550", nines, "9020002550"]
  expect offered(ach_plan().with_skipping(true), entries, rows) == [:count([0, 1])]
}

// The model's files have layouts A, B and C, and X has none. Each line has a count, a code and two
// amounts, of one column each. The first amount may be blank, and a ? makes a line unfit. A line of
// nines has the marker of A, B, C or none.
type Mark = a | b | c | x | blank | nines
type Digit = Int where 0 <= it <= 3
type Index = Int where 0 <= it <= 2
data Row { mark: Mark, count: Digit, code: Digit, first: Digit?, second: Digit, spoil: Digit }
data Part { layout: Index, is_second: Bool, is_subtracted: Bool, codes: List<Digit> }

fn Row.text(self) -> Text {
  if @mark == :blank { return "" }
  if @mark == :nines { return "9".repeat(2 + @count) + " ".repeat(@code) }
  first = @first.map(digit => "{digit}") else " "
  "{@mark.name}{@count}{@code}{first}{if @spoil == 3 { "?" } else { "{@second}" }}"
}

fn model_plan(total: Total, mark_of_nines: Mark) -> Plan {
  types = ["a", "b", "c"].map(mark => {
    var made = record(mark, [
      ("count", :digits, 2, 2), ("code", :digits, 3, 3),
      ("first", :point, 4, 4), ("second", :point, 5, 5),
    ])
    made.layout.paint(Field { ..made.layout.fields[2], may_be_blank: true })
    if mark == mark_of_nines.name { made.marks.push("9") }
    made
  })

  plan_of(types, [total])
}

// The results of a total of layout A, worked out from the ticket's words. It's the sum of the parts
// in `second`, or else a count of their layouts.
fn modeled(rows: [Row], parts: [Part], is_count: Bool) -> List<Text> {
  name = if is_count { "count" } else { "second" }
  var expected = List<Text>(), found = 0, blamed: Int? = none, waiting: Int? = none
  for at, row in rows {
    if row.mark is :blank | :nines { continue }
    own = parts.filter(part => part.layout == Int(row.mark))
    is_used = not own.is_empty()
    if blamed is none and (row.mark == :x or (row.spoil == 3 and (is_used or row.mark == :a))) {
      blamed = at + 1
    }

    if waiting is none and is_used { waiting = at + 1 }
    if is_count and is_used { found += 1 }
    for part in own {
      if is_count or not (part.codes.is_empty() or part.codes.has(row.code)) { continue }
      value: Int = if part.is_second { row.second } else { row.first else 0 }
      found += if part.is_subtracted { -value } else { value }
    }

    if row.mark != :a { continue }
    stated = if is_count { row.count } else { row.second }
    expected.push(match blamed {
      some(number) => "{at + 1} {name} unchecked: by {number}"
      none if stated == found => "{at + 1} {name} agrees: {stated} {found} 0"
      none => "{at + 1} {name} differs: {stated} {found} {stated - found}"
    })

    (found, blamed, waiting) = (0, none, none)
  }

  if waiting is some(number) { expected.push("{number} {name} unchecked: no trailer") }
  expected
}

test "any total of any small file gets the results of a plain model" (
  rows: List<Row>,
  drawn: List<Part>,
  is_count: Bool,
  mark_of_nines: Mark,
) {
  // A sum can't have its own field as a term.
  parts = drawn.map(part => Part { ..part, is_second: part.is_second and part.layout != 0 })
  if parts.is_empty() { return }
  terms = parts.map(part => Term {
    amount: Place { layout: part.layout, field: if part.is_second { 3 } else { 2 } },
    is_subtracted: part.is_subtracted,
    only: if part.codes.is_empty() {
      none
    } else {
      Filter {
        code: Place { layout: part.layout, field: 1 },
        values: part.codes.map(code => "{code}"),
      }
    },
  })

  total = if is_count {
    Total {
      place: Place { layout: 0, field: 0 },
      rule: :count(parts.map(part => Int(part.layout))),
    }
  } else {
    Total { place: Place { layout: 0, field: 3 }, rule: :sum(terms) }
  }

  plan = model_plan(total, mark_of_nines)
  expect checked(plan.with_skipping(true), rows.map(row => row.text()))
    == modeled(rows, parts, is_count)

  unpadded = rows.filter(row => row.mark != :nines)
  expect checked(plan, unpadded.map(row => row.text())) == modeled(unpadded, parts, is_count)
}
