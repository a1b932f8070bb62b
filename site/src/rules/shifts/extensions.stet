// An amount that's painted short of its end can be made to fit without its last digits. So a card
// that does that comes after an extension, which takes them in.
part of shifts

// It starts the amount where the card does, and ends it as soon as it can.
fn Search.extension_for(self, card: Shift) -> Shift? {
  proved require card.is_sound(@layout, @lines)
  claim if result is some(extension) {
    extension.is_sound(@layout, @lines) and extension.may_precede(card, @layout, @lines)
  }

  for amount in changed_amounts(card, @layout) {
    (was, cut) = (amount.was.span, amount.cut.span)
    for end in max(was.end, cut.end) + 1..=min(was.end + reach, amount.room_end) {
      for now in amount.ways_to_read(end, @lines) {
        if not takes_last_digits(now, cut.end, @lines) { continue }
        if @companion(now, card, amount.index) is some(extension) { return extension }
      }
    }
  }

  none
}

// Some cell that fits has a digit from `start` on, and every one has a space after it.
fn takes_last_digits(now: Field, start: Int, lines: [Line]) -> Bool {
  taken = Span { ..now.span, start }
  not lines.any(line => line.at(now.span.end) != ' ' and now.fits(line))
    and lines.any(line => has_digit(line, taken) and now.fits(line))
}

// An overpunch counts, since it stands for one.
fn has_digit(line: Line, span: Span) -> Bool {
  for column in span.start..span.end {
    char = line.at(column)
    if char.is_digit() or is_overpunch(char) { return true }
  }

  false
}
