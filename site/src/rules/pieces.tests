import ./helpers { layout_of, lines_of }

test "a line is cut into its fields and the gaps around them" {
  pieces = pieces_of(layout_of([(:digits, 2, 3), (:letters, 4, 5)]), lines_of(["é12A4\tZ"])[0])
  expect pieces.map(piece => piece.text) == ["é", "12", "A4", "¤Z"]
  expect pieces.map(piece => piece.complaint) == [none, none, "code_4 isn't all letters", none]
}
