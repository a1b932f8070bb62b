import ./helpers { columns, layout_of, lines_of }
import ./plan { RecordType }
import ./sample { Sample }

fn files(reader: Reader) -> Map<Text, Text> {
  plan = Plan.single(layout_of([(:digits, 1, 3), (:sign_last, 4, 24), (:printable, 25, 30)]))
  lines = lines_of(["00712345678901234567890-=A,\"B\"", "0O7", "01000000000000000000150+Zoë"])
  Map.of(exports(plan, lines, reader), file => (file.name, file.text.replace("\r\n", "\n")))
}

test "a table for a program has the values exactly" {
  expect files(:program).get("table-records.csv") == """
    line,code_1,amount_4,text_25
    1,007,-123456789012345678.90,"=A,""B\"\"\"
    3,010,1.50,Zoë

    """
}

test "a table for a spreadsheet marks what it would round, convert or run" {
  rows = csv.rows(files(:spreadsheet).get("table-records.csv") else "", ',')
  expect rows[1] == ["1", "'007", "'-123456789012345678.90", "'=A,\"B\""]
}

test "the strays are written out whole" {
  expect files(:program).get("unfit-lines.csv")
    == "line,reason,text\n2,\"code_1 “0O7” isn't all digits, and 1 more\",0O7\n"
}

test "the list of fields gives each one's columns" {
  expect (files(:program).get("layouts.csv") else "").lines()[..3] == [
    "layout,marker,marks,field,from,to,width,kind,format,decimals,may_be_blank",
    "Records,,,code_1,1,3,3,code,Digits,,no",
    "Records,,,amount_4,4,24,21,amount,Sign last (0012345-),2,no",
  ]
}

test "no two files or columns have the same name" {
  expect distinct(["line", "a", "line", "line_2", "a"])
    == ["line", "a", "line_2", "line_2_2", "a_2"]
  types: List<RecordType> = [
    RecordType { name: "A/B", marks: ["1"] },
    RecordType { name: "a b", marks: ["2"] },
  ]
  plan = Plan.checked(columns(1, 1), types) else panic("the marks differ")
  expect exports(plan, [], :program).map(file => file.name)
    == ["layouts.json", "layouts.csv", "table-a-b.csv", "table-a-b_2.csv", "unfit-lines.csv"]
}

type Glyph = Int where 0 <= it < 6

test "every line is in exactly one of the files" (rows: List<List<Glyph>>) {
  lines = lines_of(
    rows.map(row => row.map(glyph => Text(["A", "B", "0", "7", " ", "\""][glyph])).join(""))
  )
  types: List<RecordType> = [
    RecordType { name: "", marks: ["A", "0"], layout: layout_of([(:digits, 2, 2)]) },
    RecordType { name: "", marks: ["B"], layout: layout_of([(:printable, 1, 4)]) },
    RecordType { name: "", marks: ["7"] },
  ]
  plan = Plan.checked(columns(1, 1), types) else panic("the marks differ")

  var numbers = List<Int?>()
  for file in exports(plan, lines, :program)[2..] {
    for row in csv.rows(file.text, ',')[1..] { numbers.push(row[0].to_int()) }
  }

  expect numbers.map(number => number else 0).sorted() == lines.map(line => line.number)
}

// The proofs allow a spreadsheet's cell to go unmarked, so these say which need the mark.
test "an amount is marked for a spreadsheet as soon as it's too long to be kept" {
  plan = Plan.single(layout_of([(:unused, 1, 1), (:sign_first, 2, 12), (:sign_first, 13, 23)]))
  lines = lines_of([" 0000000000100000000001", " 0123456789112345678912"])
  expect csv.rows(exports(plan, lines, :spreadsheet)[2].text, ',')[1..]
    == [["1", "0.01", "'0.01"], ["2", "12345678.91", "'123456789.12"]]
}

type Code = Int where 0 <= it <= 9999
data Payment { code: Code, cents: i32, note: List<Glyph>, has_typo: Bool }

test "a file's payments come out as they went in, and those with a typo are listed whole" (
  payments: List<Payment>,
  reader: Reader,
) {
  var text = ""
  var table: List<List<Text>> = [["line", "code_1", "amount_7", "text_19"]]
  var unfit: List<List<Text>> = [["line", "text"], ["1", "HEADER"]]
  for index, payment in payments {
    (code, size) = (payment.code.zero_pad(5), Int(payment.cents).abs())
    note = payment.note.first_items(6)
      .map(glyph => Text(["=", ",", "'", "é", " ", "\""][glyph]))
      .join("")
    sign = if payment.cents < 0 { "-" } else { "" }
    line =
      "{code}{if payment.has_typo { "?" } else { " " }}{size.zero_pad(11)}{sign.pad_end(1)}{note}"
    text.add("{line}\r\n")
    if payment.has_typo {
      unfit.push(["{index + 2}", line])
    } else {
      table.push([
        "{index + 2}",
        code,
        "{sign}{size / 100}.{(size % 100).zero_pad(2)}",
        note.trim(),
      ])
    }
  }

  layout = layout_of([(:digits, 1, 5), (:unused, 6, 6), (:sign_last, 7, 18), (:printable, 19, 24)])
  made = exports(Plan.single(layout), Sample.read("", "HEADER\r\n{text}").lines, reader)
  expect read_back(made[2], reader) == table
  expect read_back(made[3], reader).map(row => [row[0], row[2]].list()) == unfit
  if reader == :spreadsheet {
    expect csv.rows(made[2].text, ',')[1..].all(row => row[1].starts_with("'0"))
  }
}

fn read_back(file: Export, reader: Reader) -> List<List<Text>> {
  rows = csv.rows(file.text, ',')
  if reader == :program {
    rows
  } else {
    rows.map(row => row.map(cell => csv.unescape_formula(cell)))
  }
}
