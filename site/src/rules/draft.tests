import ../example { example_sample }
import ./helpers { columns, described, layout_of, lines_of }

fn example_draft(mark: Char) -> Text {
  lines = example_sample().lines.filter(line => line.at(6) == mark)
  described(drafted(Layout.empty(), columns(7, 7), lines, 76)).join(", ")
}

test "the example's postings are drafted" {
  expect example_draft('T')
    == "digits 1–6, letters 7, digits 8–17, yyyymmdd 18–25, overpunch 26–36, printable 37–63, digits 64–72, unused 73–76"
}

test "the example's accounts are drafted" {
  expect example_draft('A')
    == "digits 1–6, letters 7, digits 8–17, printable 18–41, ddmmyy 42–47, letters 48–50, sign_last 51–66, unused 67–76"
}

test "a report with spaces between its columns is drafted" {
  lines = lines_of([
    "14/03/2026 AB12  1,204.50  450 ACME LTD  ",
    "25/03/2026 CD07    -17.00   12 J SMITH   ",
    "01/04/2026 EF99 22,000.00 1800 CITY WATER",
  ])
  expect described(drafted(Layout.empty(), none, lines, 41)) == [
    "dd_mm_yyyy 1–10", "unused 11", "letters 12–13", "digits 14–15", "unused 16", "point 17–25",
    "unused 26", "sign_first 27–30", "unused 31", "printable 32–41",
  ]
}

type Glyph = Int where 0 <= it < 7

test "a draft paints every column, and leaves what was painted" (rows: List<List<Glyph>>) {
  lines = lines_of(rows.map(row => Text.from_chars(row.map(glyph => "01 A-.}".char_list()[glyph]))))
  painted = layout_of([(:digits, 3, 4)])
  draft = drafted(painted, columns(4, 5), lines, 16)
  expect gaps(draft, 16) == [] and draft.fields.has(painted.fields[0])
}
