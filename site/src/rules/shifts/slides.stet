// An amount that's painted too far to the left fits once its front is trimmed, but that leaves its
// sign behind. So it's also offered a slide to the right, by as many columns.
part of shifts

// Puts each card's extension and slide just before it. The search for moves may have found the same
// ones.
fn Search.with_companions(self, cards: [Shift]) -> List<Shift> {
  proved require every card in cards { card.is_sound(@layout, @lines) }
  claim every shift in result { shift.is_sound(@layout, @lines) }
  claim if are_numbered_apart(@lines) { offers_slides(result, @layout, @lines) }

  // An Overpunch card is still the first to change its amount.
  claim every card in cards {
    if card.is_in_place(@layout) and card.leads(cards) { card.leads(result) }
  }

  var shifts = List<Shift>()
  for done, card in cards {
    invariant every shift in shifts { shift.is_sound(@layout, @lines) }

    // No card goes in until its slide is there.
    invariant if are_numbered_apart(@lines) { offers_slides(shifts, @layout, @lines) }
    invariant every leader in cards {
      if leader.is_in_place(@layout) and leader.leads(cards) {
        first_to_change(shifts, leader.index, leader.was)
          == first_to_change(cards[..done], leader.index, leader.was)
      }
    }

    found = @slide_for(card)
    spec earlier = shifts

    // A slide that reaches as far has taken the digits in already.
    if @extension_for(card) is some(extension)
        and extension.now.span.end > (found?.now.span.end else 0) {
      push_once(edit shifts, extension)
      proof after_adding_companion(earlier, shifts, extension, card, @layout, @lines)
    }

    spec before = shifts
    if found is some(slide) {
      push_once(edit shifts, slide)
      proof after_adding_slide(before, shifts, slide, card, @layout, @lines)
    }

    spec between = shifts
    push_once(edit shifts, card)
    proof after_adding_card(between, shifts, card, @layout, @lines)
    prove every leader in cards {
      if leader.is_in_place(@layout) and leader.leads(cards) {
        first_to_change(shifts, leader.index, leader.was)
          == first_to_change(cards[..done + 1], leader.index, leader.was)
      }
    } by {
      is_not_overtaken(leader, cards, done, earlier, before, @layout)
      is_not_overtaken(leader, cards, done, before, between, @layout)
      still_leads(leader, cards, done, between, shifts, @layout, @lines)
    }
  }

  shifts
}

fn push_once(edit shifts: List<Shift>, shift: Shift) {
  claim is_pushed_once(old shifts, shifts, shift)

  if not shifts.any(other => other.id() == shift.id()) { shifts.push(shift) }
}

fn Search.slide_for(self, card: Shift) -> Shift? {
  proved require card.is_sound(@layout, @lines)
  claim if result is some(slide) {
    slide.is_sound(@layout, @lines) and slide.goes_with(card, @layout, @lines)
  }

  claim every at in 0..@layout.fields.size {
    if are_numbered_apart(@lines) and may_slide(card, at, @layout, @lines) {
      result is some(slide) and slide.index == at
    }
  }

  // A card may trim its own field's front, or that of a neighbor that it grows into.
  index = if card.now.span.end == card.was.span.end { card.index } else { card.index + 1 }
  (was, cut) = (try @layout.fields.get(index), card.layout.fields[index])
  span = try Span.checked(cut.span.start, cut.span.start + was.span.width())
  if was.format.kind != :amount or span.end <= was.span.end { return none }
  if @layout.fields.get(index + 1) is some(right) and right.span.start < span.end { return none }

  ways = ways_to_read(cut.moved_to(span), @lines)
  for at, now in ways {
    invariant every tried in ways[..at] {
      not (are_numbered_apart(@lines) and is_allowed_slide(tried, card, index, @layout, @lines))
    }

    if @slide_to(now, card, index) is some(slide) { return slide }
  }

  none
}

fn Search.slide_to(self, now: Field, card: Shift, index: Int) -> Shift? {
  proved require card.is_sound(@layout, @lines) and has_room(now, card, index, @layout)
  proved require now.span.width() == @layout.fields[index].span.width()
  claim if result is some(slide) {
    slide.index == index
      and slide.is_sound(@layout, @lines)
      and slide.goes_with(card, @layout, @lines)
  }

  claim if are_numbered_apart(@lines) and is_allowed_slide(now, card, index, @layout, @lines) {
    result is not none
  }

  taken = Span { start: @layout.fields[index].span.end, end: now.span.end }
  if not @lines.any(line => has_last_sign(line, taken) and now.fits(line)) { return none }
  @in_place_of(card, now, index)
}

// The suggestion that makes the amount at `index` into `now`, if it does as well as the card.
fn Search.in_place_of(self, card: Shift, now: Field, index: Int) -> Shift? {
  proved require card.is_sound(@layout, @lines) and has_room(now, card, index, @layout)
  claim if result is some(shift) {
    (shift.index, shift.now) == (index, now)
      and shift.is_sound(@layout, @lines)
      and shift.may_precede(card, @layout, @lines)
  }

  claim if are_numbered_apart(@lines)
      and @layout.fields[index].span.start < now.span.start
      and is_allowed_slide(now, card, index, @layout, @lines) {
    result is not none
  }

  was = @layout.fields[index]
  effect = Effect.of(was, now, @lines)
  if not effect.is_convincing() { return none }

  proposal = Proposal {
    index,
    was,
    now,
    layout: slid_layout(now, card, index, @layout),
    gain: effect.mended,
  }

  shift = try @checked(proposal)
  if shift.failures_after <= card.failures_after { shift } else { none }
}

fn slid_layout(now: Field, card: Shift, index: Int, layout: Layout) -> Layout {
  proved require card.changes_one_field_of(layout) and has_room(now, card, index, layout)
  claim keeps_other_fields(layout.fields, result.fields, index) and result.fields[index] == now
  claim if layout.fields[index].span.start < now.span.start {
    result.fields == with_slide(now, card, index, layout)
  }

  pulls_neighbor = card.layout.fields.get(index - 1)?.span.end == now.span.start
  var changed = layout.reshaped(index, now.span, pulls_neighbor) else panic("it covers no field")
  changed.paint(now)
  changed
}

// An amount that's aligned to the left may have spaces after its sign.
fn has_last_sign(line: Line, span: Span) -> Bool {
  claim result == ends_in_sign(line, span.start, span.end)

  for column in reverse span.start..span.end {
    char = line.at(column)
    if char != ' ' { return char is '+' | '-' or is_overpunch(char) }
  }

  false
}

// The card's own format comes first. Point and Comma would take 0012345- as well, but as a whole
// amount, so otherwise they're only tried where a brush would pick them.
fn ways_to_read(slid: Field, lines: [Line]) -> List<Field> {
  proved require slid.format.kind == :amount
  claim every field in result { field.span == slid.span and keeps_settings(slid, field) }
  claim every format in [slid.format, :sign_last, :overpunch] {
    result.has(Field { ..slid, format })
  }

  [
    guess.with_best_mark(slid, lines),
    slid,
    Field { ..slid, format: :sign_last },
    Field { ..slid, format: :overpunch },
    guess.reformatted(slid, :amount, lines),
  ]
}

// Wherever a card may have a slide, one that reads the sign comes before it.
spec fn offers_slides(shifts: [Shift], layout: Layout, lines: [Line]) -> Bool {
  every at, card in shifts {
    every index in 0..layout.fields.size {
      if may_slide(card, index, layout, lines) {
        any slide in shifts[..at] { slide.reads_sign_left_by(card, index, layout, lines) }
      }
    }
  }
}

// The card drops columns from the front of the amount at `index`, and keeps its end. As many
// columns after it are unpainted, and the amount may take them in, in one of these formats.
spec fn may_slide(card: Shift, index: Int, layout: Layout, lines: [Line]) -> Bool {
  opaque

  was = layout.fields.get(index) else return false
  cut = card.layout.fields.get(index) else return false
  end = cut.span.start + was.span.end - was.span.start
  was.format.kind == :amount
    and cut.span.end == was.span.end < end <= max_width
    and (every other in layout.fields { other.span.end <= was.span.end or end <= other.span.start })
    and any format in [cut.format, :sign_last, :overpunch] {
      slid = Field { ..cut, span: Span { start: cut.span.start, end }, format }
      is_allowed_slide(slid, card, index, layout, lines)
    }
}

// It reads a sign, leaves no more failures than the card, and keeps the rules for every suggestion.
spec fn is_allowed_slide(
  slid: Field,
  card: Shift,
  index: Int,
  layout: Layout,
  lines: [Line],
) -> Bool {
  opaque

  was = layout.fields[index]
  reads_sign_after(was.span.end, slid, lines)
    and with_slide(slid, card, index, layout).sum(field => unfit_cells(field, lines))
      <= all_unfit_cells(card.layout, lines)
    and mends_more_than_it_alters(was, slid, lines)
    and (lines.size == 1 or mends_two(was, slid, lines))
    and has_grounds_for_overpunch(was, slid, lines)
}

// A neighbor that touched the amount's front goes on touching it, if it does on the card.
spec fn with_slide(slid: Field, card: Shift, index: Int, layout: Layout) -> [Field] {
  fields = layout.fields.with_item_at(index, slid)
  left = layout.fields.get(index - 1) else return fields
  follows = left.span.end == layout.fields[index].span.start
    and card.layout.fields[index - 1].span.end == slid.span.start
  if not follows { return fields }
  fields.with_item_at(index - 1, Field { ..left, span: Span { ..left.span, end: slid.span.start } })
}

// Some cell that fits ends in a sign or an overpunch, in the columns from `start` on.
spec fn reads_sign_after(start: Int, field: Field, lines: [Line]) -> Bool {
  any line in lines {
    field.value_of(line.cell(field.span)) is not none and ends_in_sign(line, start, field.span.end)
  }
}

spec fn ends_in_sign(line: Line, start: Int, end: Int) -> Bool {
  any column in start..end {
    line.at(column) is '+' | '-' | '{' | '}' | 'A'..='R'
      and every later in column + 1..end { line.at(later) == ' ' }
  }
}

// It starts the amount where the card does, keeps its width, and reads a sign there.
spec fn Shift.reads_sign_left_by(
  self,
  card: Shift,
  index: Int,
  layout: Layout,
  lines: [Line],
) -> Bool {
  opaque

  @was == layout.fields.get(index)
    and @now.span.start == card.layout.fields.get(index)?.span.start
    and @now.span.end - @now.span.start == @was.span.end - @was.span.start
    and reads_sign_after(@was.span.end, @now, lines)
}
