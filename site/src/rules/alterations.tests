import ./helpers { layout_of, lines_of }

test "a value is altered if it changes or stops fitting, but not if it's mended or only padded" {
  before = layout_of([(:digits, 1, 3), (:sign_first, 4, 6), (:digits, 8, 8)])
  after = layout_of([(:digits, 1, 2), (:sign_first, 3, 6), (:digits, 8, 8)])
  lines = lines_of(["12X345 7", "000345 7", "12 345 7", "999345 7"])
  expect between(before.fields, after.fields, lines)
      .map(one => (one.index, one.count, one.example.number))
    == [(0, 2, 2), (1, 2, 1)]
}
