// The sum that's found, and the difference.
fn compared(stated: Str, values: [Text]) -> (Text, Text) {
  comparison = Comparison.of(stated, values.map(value => Figure.read(value)))
  (comparison.found.text(), comparison.difference.text())
}

test "zeros at either end, a zero's sign and a blank make no difference" {
  expect compared("12.50", ["12.500"]) == ("12.500", "0.000")
  expect compared("007", ["3", "4"]) == ("7", "0")
  expect compared("-0.00", []) == ("0.00", "0.00")
  expect compared("", ["-0.0", ""]) == ("0.0", "0.0")
}

test "the most precise value sets the decimals, even if it's the stated one" {
  expect compared("12.50", ["12.505"]) == ("12.505", "-0.005")
  expect compared("1.0000", ["2", "-0.75"]) == ("1.2500", "-0.2500")
}

test "the widest amounts keep every digit" {
  (nines, zeros) = ("9".repeat(1998), "0".repeat(1998))
  expect compared("1{zeros}", [nines, "1"]) == ("1{zeros}", "0")
  expect compared(nines, [nines, "0.{zeros}1"]) == ("{nines}.{zeros}1", "-0.{zeros}1")
}

type Thousandths = Decimal(3)

test "small sums are those of Stet's own decimals" (stated: i32, values: List<i32>) {
  (target, sum) = (Thousandths.units(stated), Thousandths.units(values.sum(value => Int(value))))
  expect compared("{target}", values.map(value => "{Thousandths.units(value)}"))
    == ("{sum}", "{target - sum}")
}
