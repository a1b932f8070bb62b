import ./helpers { columns, lines_of }

fn others(format: Format, cells: [Text], may_be_blank: Bool = false) -> List<Text> {
  field = Field { span: columns(1, cells[0].size), format, may_be_blank }
  other_readings(field, lines_of(cells))
    .map(reading => "{reading.format.label} {reading.line.number}: {reading.value}")
}

test "each other reading is shown by the first line that it reads differently" {
  expect others(:yymmdd, ["030303", "030403", "030405"])
    == ["DDMMYY 3: 2005-04-03", "MMDDYY 2: 2003-03-04"]
}

test "a format that gives the same dates isn't another reading" {
  expect others(:ddmmyyyy, ["03032026", "12122026"]) == []
}

test "another format has to fit the cells that fit now, and only those" {
  expect others(:ddmmyyyy, ["03042026", "25042026"]) == []
  expect others(:ddmmyyyy, ["HEADER  ", "04252026", "03042026"]) == ["MMDDYYYY 3: 2026-03-04"]
  expect others(:ddmmyyyy, ["04252026"]) == []
}

test "a blank that's allowed doesn't hide another reading" {
  expect others(:ddmmyyyy, ["00000000", "03042026"], may_be_blank: true)
    == ["MMDDYYYY 2: 2026-03-04"]
}

test "a mark before three digits may be a decimal mark or not, until a cell settles it" {
  expect others(:point, ["  950", "1.234"]) == ["Comma (1.234,56) 2: 1234"]
  expect others(:comma, ["    1,234", "1,234,567"]) == ["Point (1,234.56) 1: 1234"]
  expect others(:point, ["1.234", "12.50"]) == []
}

test "a code, or an amount with no marks, has no other readings" {
  expect others(each(Format.digits, :sign_first, :point), ["021126"]) == []
}
