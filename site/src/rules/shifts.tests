import ./formats { Format }
import ./helpers { described, layout_of, lines_of }

fn suggested(fields: [(Format, Int, Int)], rows: [Text]) -> List<Text> {
  suggest(layout_of(fields), lines_of(rows)).map(shift => {
    "{described(shift.layout).join(", ")}: {shift.failures_before} to {shift.failures_after}"
  })
}

const payments: List<Text> = ["AB2026031400125}EUR", "CD2026112500990EGBP", "EF2025123100001JUSD"]

test "a date that's one column out is moved back, and its neighbors follow" {
  expect suggested([(:mixed, 1, 3), (:yyyymmdd, 4, 11), (:overpunch, 12, 16)], payments)
    == ["mixed 1–2, yyyymmdd 3–10, overpunch 11–16: 3 to 0"]
}

test "an amount that ran into its currency gets its sign back, and isn't cut to its plain digits" {
  expect suggested([(:sign_first, 11, 17)], payments) == ["overpunch 11–16: 3 to 0"]
}

test "a wrong format is mended where it stands" {
  expect suggested([(:ddmmyyyy, 3, 10)], payments) == ["yyyymmdd 3–10: 3 to 0"]
}

test "nothing is suggested when every cell fits, or there are no lines" {
  expect suggested([(:yyyymmdd, 3, 10)], payments) == []
  expect suggested([(:yyyymmdd, 4, 11)], []) == []
}

test "a move is suggested only if it mends more than it breaks next door" {
  expect suggested([(:digits, 1, 3), (:letters, 4, 5)], ["1ABCD", "2ABCD"])
    == ["digits 1, letters 2–5: 2 to 0"]
  expect suggested([(:yymmdd, 1, 6), (:yymmdd, 8, 13)], ["26031426031599", "26032526032699"])
    == ["yymmdd 1–6, yymmdd 7–12: 2 to 0"]
  expect suggested([(:yymmdd, 1, 5), (:yymmdd, 6, 11)], ["26031260315", "26032260326"]) == []
}

test "an amount isn't cut short to dodge typos" {
  expect suggested([(:sign_first, 1, 5)], ["12345", "O2345", "23456", "O3456", "34567"]) == []
  expect suggested([(:sign_first, 1, 5)], ["00345", "O0345", "00456"]) == []
}

test "a far-fetched move doesn't win by explaining one typo" {
  rows: List<Text> = List.filled(30, "A20260314B") + ["A20260399B", "A20261301B"]
  expect suggested([(:yyyymmdd, 3, 10)], rows + List.filled(10, "A20260315B"))
    == ["yyyymmdd 2–9: 42 to 2"]
}

test "a few failures in a long sample are still noticed" {
  long: List<Text> =
    List.filled_by(3000, index => if index % 1000 == 7 { "X00123" } else { " 00123" })
  expect suggested([(:sign_first, 1, 6)], long) == ["sign_first 2–6: 3 to 0"]
}

type Nudge = Int where -3 <= it <= 3

test "a date that's painted within three columns of its place is found" (start: Nudge, end: Nudge) {
  if (start, end) == (0, 0) { return }
  lines: List<Text> = ["ABCD20260314EFGH", "ABCD20261125EFGH", "ABCD19991231EFGH"]
  expect suggested([(:yyyymmdd, 5 + start, 12 + end)], lines) == ["yyyymmdd 5–12: 3 to 0"]
}
