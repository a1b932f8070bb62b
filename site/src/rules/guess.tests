import ./helpers { columns, lines_of }

fn guessed(kind: Kind, cells: [Text]) -> Format {
  field_for(kind, columns(1, cells[0].size), lines_of(cells)).format
}

test "a date's order is told from the cells that only one order can read" {
  expect guessed(:date, ["03042026", "25042026"]) == :ddmmyyyy
  expect guessed(:date, ["03042026", "04252026"]) == :mmddyyyy
  expect guessed(:date, ["14MAR26"]) == :ddmmmyy
  expect guessed(:date, ["123"]) == :yyyymmdd
}

test "an amount that runs into a currency isn't taken for an overpunch" {
  expect guessed(:amount, ["00125E", "00990G"]) == :sign_first
  expect guessed(:amount, ["00125E", "00990}"]) == :overpunch
}

test "a sign or a mark is noticed" {
  expect guessed(:amount, ["00125 ", "00990-"]) == :sign_last
  expect guessed(:amount, ["  12.50", "1200.00"]) == :point
  expect guessed(:amount, ["  12,50", "1200,00"]) == :comma
}

test "one typo doesn't loosen a code" {
  expect guessed(:code, List.filled(30, "0042") + ["0O42"]) == :digits
  expect guessed(:code, ["0042", "A042"]) == :mixed
}

test "filler that holds data is left to fail" { expect guessed(:filler, ["AB"]) == :unused }

test "a date that's a column short isn't taken for a day of the year" {
  expect guessed(:date, ["2026031", "2026123"]) == :yyyymmdd
  expect guessed(:date, ["2026031", "2026124"]) == :yyyyddd
}
