import ./helpers { columns, lines_of }

test "any line ending ends a line, and an empty line keeps its number" {
  sample = Sample.read("a.txt", "\u{feff}AB\r\n\r\nCDE \rF\n")
  expect sample.lines.map(line => "{line.number}:{line.text()}") == ["1:AB", "2:", "3:CDE ", "4:F"]
  expect sample.width == 4
}

test "a column is a character and not a byte" {
  expect lines_of(["MÜLLER007"])[0].cell(columns(7, 9)) == "007"
}

test "a line reads as spaces past its end" {
  line = lines_of(["ABC"])[0]
  expect line.cell(columns(3, 5)) == "C  "
  expect line.cell(columns(7, 8)) == "  "
}

test "a sample is read whole or refused" {
  expect Sample.read("", " \n\n") fails Refusal.empty
  expect Sample.read("", "A\n".repeat(10_000)).lines.size == 10_000
  expect Sample.read("", "A\n".repeat(10_001)) fails Refusal.too_many_lines(10_001)
  expect Sample.read("", "é".repeat(2000)).width == 2000
  expect Sample.read("", "A\n" + "é".repeat(2001)) fails Refusal.too_wide(2, 2001)
}

test "a spread reaches across the whole sample" {
  lines = lines_of(List.filled(10, "A"))
  expect spread(lines, 3).map(line => line.number)[..] is [1, 4..=6, 7..=10]
  expect spread(lines, 10) == lines
}

test "a spread sees both kinds of record where they alternate" {
  lines = lines_of(List.filled_by(600, index => if index % 2 == 0 { "A" } else { "B" }))
  expect 20 <= spread(lines, 60).count(line => line.text() == "B") <= 40
}

test "no byte-order mark takes a column, when a file is opened or when it's read again" {
  sample = Sample.read("", "\u{feff}".repeat(each(0..5)) + "AB\nCD")
  expect sample.lines.map(line => line.text()) == ["AB", "CD"]
  expect Sample.read("", sample.text).lines == sample.lines
}

type Glyph = Int where 0 <= it < 8

table Ending | text: Str {
  lf         | "\n"
  cr         | "\r"
  crlf       | "\r\n"
}

type Column = Int where 0 <= it < 12

// The page's JavaScript keeps text in its own way, so `stet test --js` is worth running on this.
test "a cell is its line's columns, whatever the characters and the line ending" (
  rows: List<List<Glyph>>,
  ending: Ending,
  from: Column,
  to: Column,
) {
  glyphs = ["0", " ", "é", "東", "😀", "\t", "\u{85}", "\u{2028}"]
  drawn: List<List<Text>> = [["X"]] + rows.map(row => row.map(glyph => Text(glyphs[glyph])))
  sample = Sample.read("", drawn.map(row => row.join("") + ending.text).join(""))
  span = Span.between(from, to)
  expect sample.lines.map(line => line.cell(span))
    == drawn.map(row => (row + List.filled(12, Text(" ")))[span.start..span.end].join(""))
}

test "a line of nines has nothing else, apart from spaces after them" {
  expect lines_of(["9", "9999", "99   "]).all(line => line.is_nines())
  expect not lines_of(["", "  ", " 99", "99 9", "998", "899", "99\t", "９"])
    .any(line => line.is_nines())
}
