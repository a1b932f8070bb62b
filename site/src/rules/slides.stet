// An amount that's painted too far to the left fits once its front is trimmed, but that leaves its
// sign behind. So it's also offered a slide to the right, by as many columns.
part of shifts

// Wherever a card may have a slide, one that reads the sign comes before it.
spec fn offers_slides(shifts: [Shift], layout: Layout, lines: [Line]) -> Bool {
  every at, card in shifts {
    every index in 0..layout.fields.size {
      if may_slide(card, index, layout, lines) {
        any slide in shifts[..at] { slide.reads_sign_left_by(card, index, layout, lines) }
      }
    }
  }
}

// The card drops columns from the front of the amount at `index`, and keeps its end. As many
// columns after it are unpainted, and the amount may take them in, in one of these formats.
spec fn may_slide(card: Shift, index: Int, layout: Layout, lines: [Line]) -> Bool {
  opaque

  (was, cut) = (layout.fields[index], card.layout.fields[index])
  end = cut.span.start + was.span.end - was.span.start
  was.format.kind == :amount
    and cut.span.end == was.span.end < end <= max_width
    and (every other in layout.fields { other.span.end <= was.span.end or end <= other.span.start })
    and any format in [cut.format, :sign_last, :overpunch] {
      slid = Field { ..cut, span: Span { start: cut.span.start, end }, format }
      is_allowed_slide(slid, card, index, layout, lines)
    }
}

// It reads a sign, leaves no more failures than the card, and keeps the rules for every suggestion.
spec fn is_allowed_slide(
  slid: Field,
  card: Shift,
  index: Int,
  layout: Layout,
  lines: [Line],
) -> Bool {
  was = layout.fields[index]
  reads_sign_after(was.span.end, slid, lines)
    and with_slide(slid, card, index, layout).sum(field => unfit_cells(field, lines))
      <= all_unfit_cells(card.layout, lines)
    and mends_more_than_it_alters(was, slid, lines)
    and (lines.size == 1 or mends_two(was, slid, lines))
    and has_grounds_for_overpunch(was, slid, lines)
}

// A neighbor that touched the amount's front goes on touching it, if it does on the card.
spec fn with_slide(slid: Field, card: Shift, index: Int, layout: Layout) -> [Field] {
  fields = layout.fields.with_item_at(index, slid)
  left = layout.fields.get(index - 1) else return fields
  follows = left.span.end == layout.fields[index].span.start
    and card.layout.fields[index - 1].span.end == slid.span.start
  if not follows { return fields }
  fields.with_item_at(index - 1, Field { ..left, span: Span { ..left.span, end: slid.span.start } })
}

// Some cell that fits ends in a sign or an overpunch, in the columns from `start` on.
spec fn reads_sign_after(start: Int, field: Field, lines: [Line]) -> Bool {
  any line in lines {
    field.value_of(line.cell(field.span)) is not none and ends_in_sign(line, start, field.span.end)
  }
}

spec fn ends_in_sign(line: Line, start: Int, end: Int) -> Bool {
  any column in start..end {
    line.at(column) is '+' | '-' | '{' | '}' | 'A'..='R'
      and every later in column + 1..end { line.at(later) == ' ' }
  }
}

// It starts the amount where the card does, keeps its width, and reads a sign there.
spec fn Shift.reads_sign_left_by(
  self,
  card: Shift,
  index: Int,
  layout: Layout,
  lines: [Line],
) -> Bool {
  opaque

  @was == layout.fields[index]
    and @now.span.start == card.layout.fields[index].span.start
    and @now.span.end - @now.span.start == @was.span.end - @was.span.start
    and reads_sign_after(@was.span.end, @now, lines)
}
