import ./helpers { columns, layout_of }
import ./ledger { ledger_plan }

const written = `{"marker":{"from":1,"to":1},"layouts":[{"name":"Fees","marks":["F"],"fields":[`
  + `{"name":"code_2","from":2,"to":4,"kind":"code","format":"digits","may_be_blank":false},`
  + `{"name":"fee","from":5,"to":9,"kind":"amount","format":"overpunch","decimals":3,"may_be_blank":true}`
  + `]},{"name":"Type H","marks":["H"],"fields":[]}]}`

fn fees() -> Plan {
  var layout = layout_of([(:digits, 2, 4)])
  layout.paint(Field {
    name: "fee",
    span: columns(5, 9),
    format: :overpunch,
    places: 3,
    may_be_blank: true,
  })

  types: List<RecordType> = [
    RecordType { name: "Fees", marks: ["F"], layout },
    RecordType { name: "", marks: ["H"] },
  ]
  Plan.checked(columns(1, 1), types) else panic("the marks differ")
}

test "a plan is written with its columns from 1, and reads back the same" {
  expect json.encode(LayoutFile.of(fees())) == written
  expect read(write(fees())) == fees()
}

test "the skipping of nines is written while it's ticked, and reads back" {
  skipping = fees().with_skipping(true)
  text = json.encode(LayoutFile.of(skipping))
  expect text == written.replace(`"layouts"`, `"skips_nines":true,"layouts"`)
  expect read(text) == skipping and not read(written).skips_nines
  expect read(text.replace(`"skips_nines":true`, `"skips_nines":false`)) == fees()
}

// The work is saved in this form too, so a setting that it lost would change values on a reload.
test "any layout reads back with the same fields" (painted: List<Field>) {
  var layout = Layout.empty()
  for field in painted { layout.paint(field) }
  expect read(write(Plan.single(layout))).types[0].layout.fields.map(settings)
    == layout.fields.map(settings)
}

fn settings(field: Field) -> (Text, Span, Format, Places?, Bool) {
  places = if field.format is :sign_first | :sign_last | :overpunch {
    some(field.places)
  } else {
    none
  }

  (field.title(), field.span, field.format, places, field.may_be_blank)
}

test "a file that would break a rule is refused" {
  (part, damaged, reason) = each(
    (`"from":5`, `"from":4`, "two fields of Fees overlap"),
    (`"to":9`, `"to":3`, "column 5 comes after column 3"),
    (`["H"]`, `["F"]`, "its layouts can't be told apart by a marker"),
    (`["H"]`, `["HH"]`, "a mark of Type H isn't as wide as the marker"),
    (`"digits"`, `"yymmdd"`, "code_2 is of the kind code, but its format isn't"),
  )
  _ = read(written.replace(part, damaged)) catch problem {
    expect problem.reason == reason
    return
  }

  panic("the file was accepted")
}

test "totals are written with their fields, and read back the same" {
  text = json.encode(LayoutFile.of(ledger_plan()))
  expect text.contains(`{"id":2,"name":"Type D"`) and text.contains(`"total":{"count":[2]}`)
  expect text.contains(`{"sign":"subtract","layout":2,"from":2,"only":{"from":9,"values":["D"]}}`)
  expect read(text) == ledger_plan()
}

test "totals keep their fields if a file is put in another order" {
  var file = LayoutFile.of(ledger_plan())
  file.layouts.reverse()
  for edit layout in file.layouts { layout.fields.reverse() }
  plan = file.plan()
  names = plan.totals.flat_map(total => match total.rule {
    :count(layouts) => layouts.map(layout => plan.types[layout].title())
    :sum(terms) => terms.map(term => plan.field(term.amount).title())
  })

  expect names
    == ["amount", "Type H", "Type D", "Type T", "Type Z", "opening", "amount", "amount", "Type D"]
}

test "a file with an impossible total is refused" {
  gross = `{"sum":[{"sign":"add","layout":2,"from":2}]}`
  (part, damaged, reason) = each<(Str, Str, Str)>(
    (`"count":[2]`, `"count":[]`, "items counts no layouts"),
    (`"count":[2]`, `"count":[5]`, "items needs a layout that isn't there"),
    (`"id":1`, `"id":2`, "items needs a layout whose id another has too"),
    (`"digits"`, `"mixed"`, "items is a count, but its field isn't a Digits code"),
    (`{"count":[2]}`, gross, "items is a sum, but its field isn't an amount"),
    (gross, `{"sum":[]}`, "gross has no terms"),
    (`"layout":1,"from":2`, `"layout":1,"from":3`, "closing needs a field that isn't there"),
    (`"layout":1,"from":2`, `"layout":3,"from":4`, "closing has its own field as a term"),
    (`"layout":1,"from":2`, `"layout":2,"from":9`, "closing has a term that isn't an amount"),
    (`["C"]`, `[]`, "closing limits a term, but lists no values"),
    (
      `"only":{"from":9`,
      `"only":{"from":2`,
      "closing limits a term by something that isn't a code of its layout",
    ),
  )
  _ = read(json.encode(LayoutFile.of(ledger_plan())).replace(part, damaged)) catch problem {
    expect problem.reason == "the total of {reason}"
    return
  }

  panic("the file was accepted")
}

expect read("LEDGER") fails Unusable { .. }
expect read(`{"layouts":[]}`) fails Unusable { .. }
