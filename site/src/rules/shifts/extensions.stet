// An amount that's painted short of its end can be made to fit without its last digits. So a card
// that does that comes after an extension, which takes them in.
part of shifts

// It starts the amount where the card does, and ends it as soon as it can.
fn Search.extension_for(self, card: Shift) -> Shift? {
  proved require card.is_sound(@layout, @lines)
  claim if result is some(extension) {
    extension.is_sound(@layout, @lines) and extension.may_precede(card, @layout, @lines)
  }

  // Nothing goes ahead of a card that only reads its amount as Overpunch.
  if card.now == Field { ..card.was, format: :overpunch } { return none }

  // A card may change its own field, or trim the front of a neighbor that it grows into.
  for index in card.index..min(card.index + 2, @layout.fields.size) {
    (was, cut) = (@layout.fields[index], card.layout.fields[index])
    if was.format.kind != :amount { continue }
    if index != card.index and cut.span.start <= was.span.start { continue }
    room = @layout.fields.get(index + 1)?.span.start else max_width
    for end in max(was.span.end, cut.span.end) + 1..=min(was.span.end + reach, room) {
      for now in ways_to_read(cut.moved_to(Span { ..cut.span, end }), @lines) {
        if not takes_last_digits(now, cut.span.end, @lines) { continue }
        if @in_place_of(card, now, index) is some(found) { return found }
      }
    }
  }

  none
}

// Some cell that fits has a digit from `start` on, and every one has a space after it.
fn takes_last_digits(now: Field, start: Int, lines: [Line]) -> Bool {
  taken = Span { ..now.span, start }
  not lines.any(line => line.at(now.span.end) != ' ' and now.fits(line))
    and lines.any(line => has_digit(line, taken) and now.fits(line))
}

// An overpunch counts, since it stands for one.
fn has_digit(line: Line, span: Span) -> Bool {
  for column in span.start..span.end {
    char = line.at(column)
    if char.is_digit() or is_overpunch(char) { return true }
  }

  false
}
