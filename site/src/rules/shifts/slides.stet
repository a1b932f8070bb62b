// An amount that's painted too far to the left fits once its front is trimmed, but that leaves its
// sign behind. So it's also offered a slide to the right, by as many columns.
part of shifts

// It starts the amount where the card does, and keeps its width. The card has to keep its end.
fn Search.slide_for(self, card: Shift) -> Shift? {
  proved require card.is_sound(@layout, @lines)
  claim if result is some(slide) {
    slide.is_sound(@layout, @lines) and slide.goes_with(card, @layout, @lines)
  }

  claim every at in 0..@layout.fields.size {
    if are_numbered_apart(@lines) and may_slide(card, at, @layout, @lines) {
      result is some(slide) and slide.index == at
    }
  }

  amount = try changed_amounts(card, @layout).first_where(it => it.cut.span.end == it.was.span.end)
  end = amount.cut.span.start + amount.was.span.width()
  if not (amount.was.span.end < end <= amount.room_end) { return none }

  ways = amount.ways_to_read(end, @lines)
  for at, now in ways {
    invariant every tried in ways[..at] {
      not (are_numbered_apart(@lines)
        and is_allowed_slide(tried, card, amount.index, @layout, @lines))
    }

    taken = Span { start: amount.was.span.end, end }
    if not @lines.any(line => has_last_sign(line, taken) and now.fits(line)) { continue }
    if @companion(now, card, amount.index) is some(slide) { return slide }
  }

  none
}

// An amount that's aligned to the left may have spaces after its sign.
fn has_last_sign(line: Line, span: Span) -> Bool {
  claim result == ends_in_sign(line, span.start, span.end)

  for column in reverse span.start..span.end {
    char = line.at(column)
    if char != ' ' { return char is '+' | '-' or is_overpunch(char) }
  }

  false
}

// Wherever a card may have a slide, one that reads the sign comes before it.
spec fn offers_slides(shifts: [Shift], layout: Layout, lines: [Line]) -> Bool {
  every at, card in shifts {
    every index in 0..layout.fields.size {
      if may_slide(card, index, layout, lines) {
        any slide in shifts[..at] { slide.reads_sign_left_by(card, index, layout, lines) }
      }
    }
  }
}

// The card drops columns from the front of the amount at `index`, and keeps its end. As many
// columns after it are unpainted, and the amount may take them in, in one of these formats.
spec fn may_slide(card: Shift, index: Int, layout: Layout, lines: [Line]) -> Bool {
  opaque

  was = layout.fields.get(index) else return false
  cut = card.layout.fields.get(index) else return false
  end = cut.span.start + was.span.end - was.span.start
  was.format.kind == :amount
    and cut.span.end == was.span.end < end <= max_width
    and (every other in layout.fields { other.span.end <= was.span.end or end <= other.span.start })
    and any format in [cut.format, :sign_last, :overpunch] {
      slid = Field { ..cut, span: Span { start: cut.span.start, end }, format }
      is_allowed_slide(slid, card, index, layout, lines)
    }
}

// It reads a sign in the columns that it takes in, and does as well as the card.
spec fn is_allowed_slide(
  slid: Field,
  card: Shift,
  index: Int,
  layout: Layout,
  lines: [Line],
) -> Bool {
  opaque

  reads_sign_after(layout.fields[index].span.end, slid, lines)
    and does_as_well(slid, card, index, layout, lines)
}

// It's the card's slide.
spec fn Shift.goes_with(self, card: Shift, layout: Layout, lines: [Line]) -> Bool {
  @reads_sign_left_by(card, @index, layout, lines) and @may_precede(card, layout, lines)
}

// It starts the amount where the card does, keeps its width, and reads a sign there.
spec fn Shift.reads_sign_left_by(
  self,
  card: Shift,
  index: Int,
  layout: Layout,
  lines: [Line],
) -> Bool {
  opaque

  @was == layout.fields.get(index)
    and @now.span.start == card.layout.fields.get(index)?.span.start
    and @now.span.end - @now.span.start == @was.span.end - @was.span.start
    and reads_sign_after(@was.span.end, @now, lines)
}

// Some cell that fits ends in a sign or an overpunch, in the columns from `start` on.
spec fn reads_sign_after(start: Int, field: Field, lines: [Line]) -> Bool {
  any line in lines {
    field.value_of(line.cell(field.span)) is not none and ends_in_sign(line, start, field.span.end)
  }
}

spec fn ends_in_sign(line: Line, start: Int, end: Int) -> Bool {
  any column in start..end {
    line.at(column) is '+' | '-' | '{' | '}' | 'A'..='R'
      and every later in column + 1..end { line.at(later) == ' ' }
  }
}
