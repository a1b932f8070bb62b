import ../example { example_sample }
import ./helpers { columns, described, layout_of, lines_of }
import ./styles { Style, plain, styled }

fn example_draft(mark: Char) -> Text {
  lines = example_sample().lines.filter(line => line.at(6) == mark)
  described(drafted(Layout.empty(), columns(7, 7), lines, 76)).join(", ")
}

test "the example's postings are drafted" {
  expect example_draft('T')
    == "digits 1–6, letters 7, digits 8–17, yyyymmdd 18–25, overpunch 26–36, printable 37–63, digits 64–72, unused 73–76"
}

test "the example's accounts are drafted" {
  expect example_draft('A')
    == "digits 1–6, letters 7, digits 8–17, printable 18–41, ddmmyy 42–47, letters 48–50, sign_last 51–66, unused 67–76"
}

test "a report with spaces between its columns is drafted" {
  lines = lines_of([
    "14/03/2026 AB12  1,204.50  450 ACME LTD  ",
    "25/03/2026 CD07    -17.00   12 J SMITH   ",
    "01/04/2026 EF99 22,000.00 1800 CITY WATER",
  ])
  expect described(drafted(Layout.empty(), none, lines, 41)) == [
    "dd_mm_yyyy 1–10", "unused 11", "letters 12–13", "digits 14–15", "unused 16", "point 17–25",
    "unused 26", "sign_first 27–30", "unused 31", "printable 32–41",
  ]
}

test "Draft tries the width of every date's format, but for the days of the year" {
  formats = Kind.date.formats().filter(format => format is not (:yyyyddd | :yyddd))
  expect Set.of(formats.map(format => format.label.size)) == Set.of(date_widths)
}

type Glyph = Int where 0 <= it < 7

test "a draft paints every column, and leaves what was painted" (rows: List<List<Glyph>>) {
  lines = lines_of(rows.map(row => Text.from_chars(row.map(glyph => "01 A-.}".char_list()[glyph]))))
  painted = layout_of([(:digits, 3, 4)])
  draft = drafted(painted, columns(4, 5), lines, 16)
  expect gaps(draft, 16) == [] and draft.fields.has(painted.fields[0])
}

fn draft_of(rows: [Text]) -> Layout {
  drafted(Layout.empty(), none, lines_of(rows), rows.map(row => row.size).max() else 0)
}

// Each line's first amount as it would be exported, or "unfit".
fn drafted_amounts(rows: [Text]) -> List<Text> {
  fields = draft_of(rows).fields
  amount = fields.first_where(field => field.format.kind == :amount) else return []
  lines_of(rows).map(line => {
    value = amount.value_in(line) else return "unfit"
    if fields.all(field => field.fits(line)) { value } else { "unfit" }
  })
}

// The values of one drafted field, from every line.
fn drafted_values(rows: [Text], index: Int) -> List<Text> {
  field = draft_of(rows).fields[index]
  lines_of(rows).map(line => field.value_in(line) else "unfit")
}

test "dates with a month's name are drafted, and a sequence number isn't taken for one" {
  rows: List<Text> = [
    "14-MAR-2026 02NOV26 000101",
    "25-APR-2026 13NOV26 000102",
    "01-MAY-2026 27DEC26 000103",
  ]
  expect described(draft_of(rows))
    == ["dd_mmm_yyyy 1–11", "unused 12", "ddmmmyy 13–19", "unused 20", "digits 21–26"]
  expect [0, 2, 4].map(index => drafted_values(rows, index)[0])
    == ["2026-03-14", "2026-11-02", "000101"]
  expect draft_of(rows).failures(lines_of(rows)) == 0
}

test "two amounts on a line each keep their own digits and sign" {
  rows: List<Text> = [
    "RENT        -1,250.00    8,750.00",
    "SALARY      12,500.00   21,250.00",
    "FEE             -0.75   21,249.25",
  ]
  expect described(draft_of(rows)) == ["mixed 1–12", "point 13–21", "unused 22–24", "point 25–33"]
  expect drafted_values(rows, 1) == ["-1250.00", "12500.00", "-0.75"]
  expect drafted_values(rows, 3) == ["8750.00", "21250.00", "21249.25"]
}

test "an amount keeps its first digits, though no column of spaces parts it from the names" {
  var rows: List<Text> = [
    "SMITH         12.50",
    "JONES        310.00",
    "MACALLISTER 1450.75",
    "OKAFOR     12500.00",
  ]
  expect drafted_amounts(rows) == ["12.50", "310.00", "1450.75", "12500.00"]
  rows[2] = "MACALLISTERS 450.75"
  expect drafted_amounts(rows) == ["12.50", "310.00", "unfit", "12500.00"]
}

test "one large amount and one debit in a thousand lines keep their digits and sign" {
  var rows: List<Text> = List.filled_by(1000, at => {
    if at % 2 == 0 { "ACME LTD           12.50" } else { "NORTHERN BANK     310.00" }
  })

  rows[204] = "ACME LTD       125000.00"
  rows[332] = "ACME LTD         -450.00"
  amounts = drafted_amounts(rows)
  expect (amounts[204], amounts[332]) == ("125000.00", "-450.00") and not amounts.has("unfit")
}

test "an amount that's padded with zeros, or follows a code of digits, takes nothing from it" {
  zeros: List<Text> = ["ACME LTD    0001250-", "INVOICE 12340031000+", "CITY WATER  0145075+"]
  expect described(draft_of(zeros)) == ["printable 1–12", "sign_last 13–20"]
  expect drafted_amounts(zeros) == ["-12.50", "310.00", "1450.75"]

  coded: List<Text> = ["004417  310.00", "00441812500.00", "004419   12.50"]
  expect described(draft_of(coded)) == ["digits 1–6", "point 7–14"]
  expect drafted_amounts(coded) == ["310.00", "12500.00", "12.50"]
}

test "an amount of plain digits keeps its first ones, but a code takes none from the text" {
  expect drafted_amounts(["SMITH         1250", "MACALLISTER 145075", "OKAFOR     1250000"])
    == ["12.50", "1450.75", "12500.00"]
  expect described(draft_of(["ACME LTD    4417820", "INVOICE 12344417821", "CITY WATER  4417822"]))
    == ["printable 1–12", "digits 13–19"]
}

test "a sign in a column of its own is the amount's, and a dash among the names isn't" {
  expect drafted_amounts(["MACALLISTER  1450.75", "SMITH      -   12.50"]) == ["1450.75", "-12.50"]
  expect drafted_amounts(["MACALLISTER  1450.75", "REFUND -       12.50"]) == ["1450.75", "12.50"]
}

test "a line of nines or a trailer that's padded with zeros doesn't widen an amount" {
  rows: List<Text> = List.filled(99, "NORTHERN BANK  310.00")
  odd = each("9".repeat(21), "TOTAL 000000030690.00")
  expect drafted_amounts(rows + [odd])[..99] == List.filled(99, "310.00")
}

test "an amount isn't cut short for beginning at the end of a rare long name" {
  rows: List<Text> = List.filled(99, "LEE{"12.50".pad_start(31)}")
  expect drafted_amounts(rows + ["RENT FOR MAY{"310.00".pad_start(22)}"])[0] == "12.50"
}

table Payee | name: Str {
  short     | "LEE"
  spaced    | "ACME LTD"
  long      | "MACALLISTER"
  numbered  | "SHOP 24"
  dashed    | "RENT - MAY 2027"
}

// None of these pads an amount with zeros, so larger ones reach further to the left.
type Ragged = Style
  where it is :point | :grouped | :grouped_comma | :point_sign_last | :sign_apart | :implied

type Units = Int where -999 <= it <= 999
type Zeros = Int where 0 <= it <= 5
type Slack = Int where 0 <= it <= 3
type Entries = List<(Payee, Units, Zeros)> where it.size <= 12

// The amounts are aligned to the right, as close to the names as leaves a space on every line.
test "a drafted ledger has its true amounts, and a line is unfit only if its name is among them" (
  entries: Entries,
  style: Ragged,
  slack: Slack,
  is_long: Bool,
  is_dated: Bool,
) {
  // A few lines from across a long file would miss the drawn ones.
  usual = List.filled_by(if is_long { 600 } else { 2 }, at => {
    (Payee.short, if at % 2 == 0 { 1250 } else { 31_000 })
  })

  ledger = usual + entries.map(((payee, units, zeros)) => (payee, units * Int(10).pow(zeros)))
  cells = ledger.map(((payee, cents)) => (payee.name, styled(style, cents)))
  end = (cells.map(((name, amount)) => name.size + 1 + amount.size).max() else 0) + slack
  start = end - (cells.map(((_, amount)) => amount.size).max() else 0)
  date = if is_dated { "2026-11-02 " } else { "" }
  rows = cells.map(((name, amount)) => "{date}{name}{amount.pad_start(end - name.size)}")

  fields = draft_of(rows).fields

  // README.md gives this as a limit: a name's digits among the amounts can split them in two.
  numbered = entries.map(entry => entry.0).filter(payee => payee is :numbered | :dashed)
  numbers = fields.count(field => field.format.kind == :amount or field.format == :digits)
  if numbered.any(payee => payee.name.size > start) and numbers > 1 { return }

  amount = fields.last_where(field => field.format.kind != :filler) else panic("it has data")
  drafted_start = amount.span.start - date.size
  for at, line in lines_of(rows) {
    (payee, cents) = ledger[at]

    // A rare sign after the digits is left to the filler there, which turns red.
    if cents < 0 and style == :point_sign_last and amount.span.end < rows[at].size {
      expect fields.any(field => field.format.kind == :filler and not field.fits(line))
      continue
    }

    is_reached = payee.name.size > drafted_start
    expect amount.value_in(line) == if is_reached { none } else { some(plain(cents)) }

    // It takes no more of a name than it has to, but for digits, and names as rare as typos.
    if numbered.is_empty() and not is_long { expect is_reached == (payee.name.size > start) }
  }
}
