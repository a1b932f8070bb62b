import ./helpers { columns }

fn shown(format: Format, cell: Str, may_be_blank: Bool = false) -> Text {
  field = Field { span: columns(1, cell.char_count()), format, may_be_blank }
  field.value_of(cell) else field.complaint(cell)
}

test "a code keeps its leading zeros" {
  expect shown(:digits, "000420") == "000420"
  expect shown(:mixed, " 007-A ") == "007-A"
  expect shown(:digits, "0000", may_be_blank: true) == "0000"
}

test "each format says what's wrong with a cell" {
  expect shown(:digits, "0042 ") == "isn't all digits"
  expect shown(:letters, "EU1") == "isn't all letters"
  expect shown(:mixed, "AB 12") == "isn't one run of letters or digits"
  expect shown(:printable, "A\tB") == "has a control character"
  expect shown(:unused, "  X") == "isn't just spaces or zeros"
  expect shown(:yyyymmdd, "20260230") == "isn't a YYYYMMDD date"
  expect shown(:yyyymmdd, "2026023") == "has 7 characters, and YYYYMMDD needs 8"
  expect shown(:sign_first, "12O4") == "isn't an amount"
}

test "a blank date, amount or code fits only where that's allowed" {
  format = each(Format.yyyymmdd, Format.sign_first, Format.digits, Format.mixed)
  expect shown(format, "        ") == "is blank"
  expect shown(format, "        ", may_be_blank: true) == ""
}

test "zeros are a missing date, but a real amount" {
  expect shown(:yyyymmdd, "00000000", may_be_blank: true) == ""
  expect shown(:sign_first, "00000000", may_be_blank: true) == "0.00"
}

test "nines are a missing date too, but not among zeros or spaces, and not in another kind" {
  expect shown(:yyyy_mm_dd, "9999-99-99", may_be_blank: true) == ""
  expect shown(:yymmdd, "999999", may_be_blank: true) == ""
  expect shown(:yymmdd, "990909", may_be_blank: true) == "1999-09-09"
  expect shown(:yymmdd, "991231", may_be_blank: true) == "1999-12-31"
  expect shown(:dd_mm_yy, " 9/ 9/99", may_be_blank: true) == "isn't a DD/MM/YY date"
  expect shown(:yyyymmdd, "9999    ", may_be_blank: true) == "isn't a YYYYMMDD date"
  expect shown(:sign_first, "99999999", may_be_blank: true) == "999999.99"
  expect shown(:digits, "99999999", may_be_blank: true) == "99999999"
}

test "text is trimmed, and filler has no value" {
  expect shown(:printable, " J MÜLLER  ") == "J MÜLLER"
  expect shown(:printable, "   ") == ""
  expect shown(:unused, "00 ") == ""
  expect shown(:ignored, "X1") == ""
}

test "an amount is read in its own notation" {
  expect shown(:sign_last, "01250-") == "-12.50"
  expect shown(:overpunch, "0125}") == "-12.50"
  expect shown(:point, "1,250") == "1250"
  expect shown(:comma, "1,250") == "1.250"
}

test "each date format reads 25 March 2026 as it writes it" {
  written: List<(Format, Text)> = [
    (:yyyymmdd, "20260325"), (:ddmmyyyy, "25032026"), (:mmddyyyy, "03252026"),
    (:yymmdd, "260325"), (:ddmmyy, "250326"), (:mmddyy, "032526"),
    (:yyyy_mm_dd, "2026-03-25"), (:dd_mm_yyyy, "25/03/2026"), (:mm_dd_yyyy, "03/25/2026"),
    (:dd_mm_yy, "25/03/26"), (:mm_dd_yy, "03/25/26"),
    (:ddmmmyy, "25MAR26"), (:dd_mmm_yyyy, "25-Mar-2026"),
    (:yyyyddd, "2026084"), (:yyddd, "26084"),
  ]
  expect written.map(((format, _)) => format) == Format.all.filter(format => format.kind == :date)
  for (format, cell) in written { expect shown(format, cell) == "2026-03-25" }
}

test "in every format, a date is blank if it has just zeros, spaces or nines between separators" {
  filling = each("0", " ", "9")
  for format in Format.all.filter(format => format.kind == :date) {
    cell = format.label.replace("Y", filling).replace("M", filling).replace("D", filling)
    expect (cell, shown(format, cell)) == (cell, "is blank")
    expect (cell, shown(format, cell, may_be_blank: true)) == (cell, "")

    // Any other character makes it a bad date, and so does a separator that's out of place.
    for at in 0..cell.size {
      for other in if format.label[at] is 'A'..='Z' { ["1", "-"] } else { ["1", "X"] } {
        spoiled = "{cell[..at]}{other}{cell[at + 1..]}"
        expect (spoiled, shown(format, spoiled, may_be_blank: true)) != (spoiled, "")
      }
    }
  }
}
