fn shown(notation: Notation, cell: Str, places: Size = 2) -> Text {
  read(notation, cell, places).map(amount => amount.text()) else "none"
}

test "the point is put in, and only the zeros in front are dropped" {
  expect shown(:sign_first, "0012300") == "123.00"
  expect shown(:sign_first, "0000005") == "0.05"
  expect shown(:sign_first, "5", places: 3) == "0.005"
  expect shown(:sign_first, "0000000") == "0.00"
  expect shown(:sign_first, "0012300", places: 0) == "12300"
}

test "an amount too long for any number keeps every digit" {
  expect shown(:sign_first, "0123456789012345678901234567890123456789012")
    == "1234567890123456789012345678901234567890.12"
}

test "each notation has its own way to be negative" {
  expect shown(:sign_first, "  -12345") == "-123.45"
  expect shown(:sign_first, "-  12345") == "-123.45"
  expect shown(:sign_first, "+0012345") == "123.45"
  expect shown(:sign_last, "0012345-") == "-123.45"
  expect shown(:sign_last, "0012345 ") == "123.45"
  expect shown(:point, " 1,234.5- ") == "-1234.5"
  expect shown(:comma, "-1.234,567") == "-1234.567"
}

test "an overpunch is a digit and a sign" {
  expect "\{ABCDEFGHI".char_list().map(last => shown(:overpunch, "01{last}", places: 0))
    == ["10", "11", "12", "13", "14", "15", "16", "17", "18", "19"]
  expect "}JKLMNOPQR".char_list().map(last => shown(:overpunch, "01{last}", places: 0))
    == ["-10", "-11", "-12", "-13", "-14", "-15", "-16", "-17", "-18", "-19"]
  expect shown(:overpunch, "00123") == "1.23"
}

test "a written mark overrules the implied places" {
  expect shown(:point, "1,234") == "1234"
  expect shown(:point, ".50", places: 0) == "0.50"
}

test "an amount that stops short of its last column is refused" {
  expect shown(:sign_first, "001234 ") == "none"
  expect shown(:sign_last, "00123  ") == "none"
  expect shown(:overpunch, "00123 ") == "none"
}

test "only an amount with a decimal mark may stop two columns short" {
  cells: List<Text> = ["950 ", "950  ", "950- ", "950-  ", "1,234  ", "1.5    "]
  expect cells.map(cell => shown(:point, cell)) == ["950", "none", "-950", "none", "none", "1.5"]
  expect cells.map(cell => shown(:comma, cell)) == ["950", "none", "-950", "none", "1.234", "none"]
}

test "no notation takes a malformed amount" (notation: Notation) {
  cell = each("", "   ", "-", "12 34", "1O34", "-12-", "--12", "1.2.3", "1,2,3", ".", "12é")
  expect shown(notation, cell) == "none"
}

test "an amount agrees with whole-number arithmetic" (cents: i32) {
  size = Int(cents).abs()
  sign = if cents < 0 { "-" } else { "" }
  expected = "{sign}{size / 100}.{(size % 100).zero_pad(2)}"
  expect shown(:sign_first, "{cents}".pad_start(14)) == expected
  expect shown(:sign_last, size.zero_pad(12) + sign.pad_end(1)) == expected
  expect shown(:point, expected.with_commas()) == expected
}

// Each notation's shapes, as patterns in which 9 is a digit and a * repeats what's before it.
fn shapes(notation: Notation) -> List<Text> {
  match notation {
    :sign_first => [" *99*", " *- *99*"]
    :sign_last => [" *99*-", " *99* "]
    :overpunch => [" *99*", " *9*N"]
    :point => written_shapes(".", ",")
    :comma => written_shapes(",", ".")
  }
}

// These have up to two marks between thousands, which is enough for the cells below.
fn written_shapes(point: Str, group: Str) -> List<Text> {
  wholes = List.filled_by(3, count => "99*" + "{group}999".repeat(count))
  fractions = wholes.map(whole => "{whole}{point}99*") + ["{point}99*"]
  wholes.flat_map(whole => with_signs(whole, "") + with_signs(whole, " "))
    + fractions.flat_map(fraction => with_signs(fraction, " *"))
}

fn with_signs(number: Str, padding: Str) -> List<Text> {
  [" *{number}{padding}", " *- *{number}{padding}", " *{number}-{padding}"]
}

fn has_shape(cell: Str, shape: Str) -> Bool {
  if shape.is_empty() { return cell.is_empty() }
  starts = not cell.is_empty() and match shape[0] {
    '9' => cell[0].is_digit()
    '-' => cell[0] is '+' | '-'
    else => cell[0] == shape[0]
  }

  if not shape[1..].starts_with("*") { return starts and has_shape(cell[1..], shape[1..]) }
  has_shape(cell, shape[2..]) or (starts and has_shape(cell[1..], shape))
}

test "every short cell is an amount just if it has one of its notation's shapes" {
  notation = each(Notation.sign_first, :sign_last, :overpunch, :point, :comma)
  known = shapes(notation)
  var cells: List<Text> = [""]
  for _ in 0..5 {
    cells =
      cells.flat_map(cell => ["7", "700", " ", "-", "+", ".", ",", "N"].map(end => cell + end))
    for cell in cells {
      is_read = read(notation, cell, 2) is not none
      expect (cell, is_read) == (cell, known.any(shape => has_shape(cell, shape)))
    }
  }
}
