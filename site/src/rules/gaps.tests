import ./helpers { layout_of, lines_of }

test "only the gaps that hold something are reported" {
  layout = layout_of([(:digits, 2, 3), (:digits, 6, 6), (:digits, 8, 8)])
  expect listed(gaps(layout, 10)) == "1, 4–5, 7 and 9–10"
  expect listed(gaps(layout, 4)) == "1 and 4"
  expect listed(gaps_with_data(layout, lines_of([" 11  1X1", " 11  1 1 X"]), 10)) == "7 and 9–10"
}
