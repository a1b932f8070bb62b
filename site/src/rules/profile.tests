import ./helpers { lines_of }

test "each column's digits and other characters are counted" {
  expect profile(lines_of(["1A ", "2", "-é "]), 3)
    == [ColumnCounts { digits: 2, others: 1 }, ColumnCounts { others: 2 }, ColumnCounts {}]
}
