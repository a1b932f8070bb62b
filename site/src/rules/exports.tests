import ./helpers { columns, layout_of, lines_of }
import ./ledger { ledger, ledger_plan, ledger_types, ledger_with, plan_of, record }
import ./plan { RecordType }
import ./sample { Sample }
import ./totals { Place, Term, Total }

fn files(reader: Reader) -> Map<Text, Text> {
  plan = Plan.single(layout_of([(:digits, 1, 3), (:sign_last, 4, 24), (:printable, 25, 30)]))
  lines = lines_of(["00712345678901234567890-=A,\"B\"", "0O7", "01000000000000000000150+Zoë"])
  Map.of(exports(plan, lines, reader), file => (file.name, file.text.replace("\r\n", "\n")))
}

test "a table for a program has the values exactly" {
  expect files(:program).get("table-records.csv") == """
    line,code_1,amount_4,text_25
    1,007,-123456789012345678.90,"=A,""B\"\"\"
    3,010,1.50,Zoë

    """
}

test "a table for a spreadsheet marks what it would round, convert or run" {
  rows = csv.rows(files(:spreadsheet).get("table-records.csv") else "", ',')
  expect rows[1] == ["1", "'007", "'-123456789012345678.90", "'=A,\"B\""]
}

test "the strays are written out whole" {
  expect files(:program).get("unfit-lines.csv")
    == "line,reason,text\n2,\"code_1 “0O7” isn't all digits, and 1 more\",0O7\n"
}

test "the list of fields gives each one's columns" {
  expect (files(:program).get("layouts.csv") else "").lines()[..3] == [
    "layout,marker,marks,field,from,to,width,kind,format,decimals,may_be_blank",
    "Records,,,code_1,1,3,3,code,Digits,,no",
    "Records,,,amount_4,4,24,21,amount,Sign last (0012345-),2,no",
  ]
}

test "no two files or columns have the same name" {
  expect distinct(["line", "a", "line", "line_2", "a"])
    == ["line", "a", "line_2", "line_2_2", "a_2"]
  types: List<RecordType> = [
    RecordType { name: "A/B", marks: ["1"] },
    RecordType { name: "a b", marks: ["2"] },
  ]
  plan = Plan.checked(columns(1, 1), types) else panic("the marks differ")
  expect exports(plan, [], :program).map(file => file.name)
    == ["layouts.json", "layouts.csv", "table-a-b.csv", "table-a-b_2.csv", "unfit-lines.csv"]
}

type Glyph = Int where 0 <= it < 7

test "every line is in exactly one of the files" (rows: List<List<Glyph>>, skips_nines: Bool) {
  lines = lines_of(
    rows.map(row => row.map(glyph => Text(["A", "B", "0", "7", "9", " ", "\""][glyph])).join(""))
  )
  types: List<RecordType> = [
    RecordType { name: "", marks: ["A", "0", "9"], layout: layout_of([(:digits, 2, 2)]) },
    RecordType { name: "", marks: ["B"], layout: layout_of([(:printable, 1, 4)]) },
    RecordType { name: "", marks: ["7"] },
  ]
  plan = Plan.checked(columns(1, 1), types) else panic("the marks differ")

  var numbers = List<Int?>()
  for file in exports(plan.with_skipping(skips_nines), lines, :program)[2..] {
    for row in csv.rows(file.text, ',')[1..] { numbers.push(row[0].to_int()) }
  }

  expect numbers.map(number => number else 0).sorted() == lines.map(line => line.number)
}

// The proofs allow a spreadsheet's cell to go unmarked, so these say which need the mark.
test "an amount is marked for a spreadsheet as soon as it's too long to be kept" {
  plan = Plan.single(layout_of([(:unused, 1, 1), (:sign_first, 2, 12), (:sign_first, 13, 23)]))
  lines = lines_of([" 0000000000100000000001", " 0123456789112345678912"])
  expect csv.rows(exports(plan, lines, :spreadsheet)[2].text, ',')[1..]
    == [["1", "0.01", "'0.01"], ["2", "12345678.91", "'123456789.12"]]
}

type Code = Int where 0 <= it <= 9999
data Payment { code: Code, cents: i32, note: List<Glyph>, has_typo: Bool }

test "a file's payments come out as they went in, and those with a typo are listed whole" (
  payments: List<Payment>,
  reader: Reader,
) {
  var text = ""
  var table: List<List<Text>> = [["line", "code_1", "amount_7", "text_19"]]
  var unfit: List<List<Text>> = [["line", "text"], ["1", "HEADER"]]
  for index, payment in payments {
    (code, size) = (payment.code.zero_pad(5), Int(payment.cents).abs())
    note = payment.note.first_items(6)
      .map(glyph => Text(["=", ",", "'", "é", "9", " ", "\""][glyph]))
      .join("")
    sign = if payment.cents < 0 { "-" } else { "" }
    line =
      "{code}{if payment.has_typo { "?" } else { " " }}{size.zero_pad(11)}{sign.pad_end(1)}{note}"
    text.add("{line}\r\n")
    if payment.has_typo {
      unfit.push(["{index + 2}", line])
    } else {
      table.push([
        "{index + 2}",
        code,
        "{sign}{size / 100}.{(size % 100).zero_pad(2)}",
        note.trim(),
      ])
    }
  }

  layout = layout_of([(:digits, 1, 5), (:unused, 6, 6), (:sign_last, 7, 18), (:printable, 19, 24)])
  made = exports(Plan.single(layout), Sample.read("", "HEADER\r\n{text}").lines, reader)
  expect read_back(made[2], reader) == table
  expect read_back(made[3], reader).map(row => [row[0], row[2]].list()) == unfit
  if reader == :spreadsheet {
    expect csv.rows(made[2].text, ',')[1..].all(row => row[1].starts_with("'0"))
  }
}

fn read_back(file: Export, reader: Reader) -> List<List<Text>> {
  rows = csv.rows(file.text, ',')
  if reader == :program {
    rows
  } else {
    rows.map(row => row.map(cell => csv.unescape_formula(cell)))
  }
}

fn totals_csv(plan: Plan, rows: [Text], reader: Reader) -> List<Text> {
  made = exports(plan, lines_of(rows), reader)
  file = made.first_where(file => file.name == "totals.csv") else return []
  file.text.lines().map(line => Text(line))
}

test "totals.csv has a row for each result, and is only there if there are totals" {
  expect totals_csv(plan_of(ledger_types(), []), ledger, :program) == []
  expect totals_csv(ledger_plan(), ledger, :program) == [
    "line,layout,field,result,stated,found,difference,note",
    "4,Type T,items,agrees,02,2,0,",
    "4,Type T,closing,agrees,124.75,124.75,0.00,",
    "7,Type T,items,agrees,01,1,0,",
    "7,Type T,closing,differs,6.00,5.00,1.00,",
    "8,Type Z,lines,agrees,08,8,0,",
    "8,Type Z,gross,agrees,31.25,31.25,0.00,",
  ]
}

test "an unchecked row has no figures, and says why" {
  expect totals_csv(ledger_plan(), ledger_with(3, "X0000075D")[..6], :program)[1..] == [
    "1,Type Z,lines,unchecked,,,,Line 1 has no trailer below it",
    "2,Type Z,gross,unchecked,,,,Line 2 has no trailer below it",
    "4,Type T,items,unchecked,,,,Line 3 is unfit: No layout has the marker “X”",
    "4,Type T,closing,unchecked,,,,Line 3 is unfit: No layout has the marker “X”",
    "5,Type T,closing,unchecked,,,,Line 5 has no trailer below it",
    "6,Type T,items,unchecked,,,,Line 6 has no trailer below it",
  ]
}

test "a spreadsheet keeps a result's long figures and a count's zeros, and runs no name" {
  expect csv.rows(totals_csv(ledger_plan(), ledger, :spreadsheet)[1], ',')[0]
    == ["4", "Type T", "items", "agrees", "'02", "2", "0", ""]

  rule = totals.Rule.sum([Term { amount: Place { layout: 0, field: 0 } }])
  plan = plan_of(
    [record("D", [("", :sign_first, 2, 21)]), record("T", [("=sum", :sign_first, 2, 22)])],
    [Total { place: Place { layout: 1, field: 0 }, rule }],
  )
  rows = totals_csv(plan, ["D99999999999999999999", "T000000000000000000001"], :spreadsheet)
  expect csv.rows(rows[1], ',')[0][2..7]
    == ["'=sum", "differs", "0.01", "'999999999999999999.99", "'-999999999999999999.98"]
}

test "totals change no other CSV file" {
  rows = ledger_with(3, each("D0000075D", "D00000O5D", ""))
  with_totals = exports(ledger_plan(), lines_of(rows), :program)
  expect with_totals[1..].filter(file => file.name != "totals.csv")
    == exports(plan_of(ledger_types(), []), lines_of(rows), :program)[1..]
}
