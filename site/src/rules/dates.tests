fn shown(pattern: Str, cell: Str) -> Text { read(pattern, cell).map(date => "{date}") else "none" }

test "each part is read from its place in the pattern" {
  expect shown("YYYYMMDD", "20260304") == "2026-03-04"
  expect shown("DDMMYYYY", "04032026") == "2026-03-04"
  expect shown("MM/DD/YY", "03.04.26") == "2026-03-04"
  expect shown("DDMMMYY", "04Mar26") == "2026-03-04"
  expect shown("YYYYDDD", "2026063") == "2026-03-04"
}

test "a day has to be on the calendar" {
  expect shown("YYYYMMDD", "20240229") == "2024-02-29"
  expect shown("YYYYMMDD", "20260229") == "none"
  expect shown("YYYYMMDD", "20261301") == "none"
  expect shown("YYDDD", "24366") == "2024-12-31"
  expect shown("YYDDD", "26366") == "none"
  expect shown("YYDDD", "26000") == "none"
}

test "two-digit years run from 1950 to 2049" {
  expect shown("YYMMDD", "500101") == "1950-01-01"
  expect shown("YYMMDD", "491231") == "2049-12-31"
}

test "a far-off year is refused, apart from 9999" {
  expect shown("YYYYMMDD", "02601101") == "none"
  expect shown("YYYYMMDD", "99991231") == "9999-12-31"
}

test "a cell of another shape is refused" {
  cell = each("2026-03-4", "2026 03 04", "2026-+3-04", "2026-03-é", " 2026-03-04")
  expect shown("YYYY-MM-DD", cell) == "none"
}

test "every month is known by its name" {
  names = "JAN FEB MAR APR MAY JUN JUL AUG SEP OCT NOV DEC".split(' ').list()
  for index, name in names {
    expect shown("DDMMMYY", "28{name}26") == "2026-{(index + 1).zero_pad(2)}-28"
  }
}

test "four-digit years run from 1900 to 2099" {
  expect ["1899", "1900", "2099", "2100", "9998"].map(year => shown("YYYYMMDD", "{year}0101"))
    == ["none", "1900-01-01", "2099-01-01", "none", "none"]
}
