// A card can make an amount fit and still leave its sign or its last digits behind. So it may have
// companions, which start the amount where it does and take in unpainted columns on the right. This
// has what the two kinds share: slides, which are for a sign, and extensions, for digits.
part of shifts

// Puts each card's extension and slide just before it. The search for moves may have found the same
// ones.
fn Search.with_companions(self, cards: [Shift]) -> List<Shift> {
  proved require every card in cards { card.is_sound(@layout, @lines) }
  claim every shift in result { shift.is_sound(@layout, @lines) }
  claim if are_numbered_apart(@lines) { offers_slides(result, @layout, @lines) }

  // An Overpunch card is still the first to change its amount.
  claim every card in cards {
    if card.is_overpunch_in_place(@layout) and card.leads(cards) { card.leads(result) }
  }

  var shifts = List<Shift>()
  for done, card in cards {
    invariant every shift in shifts { shift.is_sound(@layout, @lines) }

    // No card goes in until its slide is there.
    invariant if are_numbered_apart(@lines) { offers_slides(shifts, @layout, @lines) }
    invariant every leader in cards {
      if leader.is_overpunch_in_place(@layout) and leader.leads(cards) {
        first_to_change(shifts, leader.index, leader.was)
          == first_to_change(cards[..done], leader.index, leader.was)
      }
    }

    maybe_slide = @slide_for(card)
    spec earlier = shifts

    // A slide that reaches as far has taken the digits in already.
    if @extension_for(card) is some(extension)
        and extension.now.span.end > (maybe_slide?.now.span.end else 0) {
      push_once(edit shifts, extension)
      proof after_adding_companion(earlier, shifts, extension, card, @layout, @lines)
    }

    spec before = shifts
    if maybe_slide is some(slide) {
      push_once(edit shifts, slide)
      proof after_adding_slide(before, shifts, slide, card, @layout, @lines)
    }

    spec between = shifts
    push_once(edit shifts, card)
    proof after_adding_card(between, shifts, card, @layout, @lines)
    prove every leader in cards {
      if leader.is_overpunch_in_place(@layout) and leader.leads(cards) {
        first_to_change(shifts, leader.index, leader.was)
          == first_to_change(cards[..done + 1], leader.index, leader.was)
      }
    } by {
      is_not_overtaken(leader, cards, done, earlier, before, @layout)
      is_not_overtaken(leader, cards, done, before, between, @layout)
      still_leads(leader, cards, done, between, shifts, @layout, @lines)
    }
  }

  shifts
}

fn push_once(edit shifts: List<Shift>, shift: Shift) {
  claim is_pushed_once(old shifts, shifts, shift)

  if not shifts.any(other => other.id() == shift.id()) { shifts.push(shift) }
}

// An amount that's painted as `was`, and that a card turns into `cut`. The columns after it are
// unpainted up to `room_end`.
data ChangedAmount { index: Int, was: Field, cut: Field, room_end: Int }

// A card may change its own field, and trim the front of a neighbor that it grows into.
fn changed_amounts(card: Shift, layout: Layout) -> List<ChangedAmount> {
  proved require card.changes_one_field_of(layout)

  // Nothing goes ahead of a card that only reads its amount as Overpunch.
  if card.now == Field { ..card.was, format: :overpunch } { return [] }

  [card.index, card.index + 1].filter_map(index => {
    (was, cut) = (try layout.fields.get(index), card.layout.fields[index])
    if was.format.kind != :amount { return none }
    if index != card.index and cut.span.start <= was.span.start { return none }
    room_end = layout.fields.get(index + 1)?.span.start else max_width
    ChangedAmount { index, was, cut, room_end }
  })
}

// The amount in each format that a companion tries, from where the card starts it up to `end`. The
// card's own format comes first. Point and Comma would take 0012345- as well, but as a whole
// amount, so otherwise they're only tried where a brush would pick them.
fn ChangedAmount.ways_to_read(self, end: Int, lines: [Line]) -> List<Field> {
  proved require @cut.format.kind == :amount and @cut.span.start < end <= max_width
  claim every field in result {
    field.span == Span { ..@cut.span, end } and keeps_settings(@cut, field)
  }

  claim every format in [@cut.format, :sign_last, :overpunch] {
    result.has(Field { ..@cut, span: Span { ..@cut.span, end }, format })
  }

  longer = @cut.moved_to(Span { ..@cut.span, end })
  [
    guess.with_best_mark(longer, lines),
    longer,
    Field { ..longer, format: :sign_last },
    Field { ..longer, format: :overpunch },
    guess.reformatted(longer, :amount, lines),
  ]
}

// The suggestion that makes the amount at `index` into `now`, if it does as well as the card.
fn Search.companion(self, now: Field, card: Shift, index: Int) -> Shift? {
  proved require card.is_sound(@layout, @lines) and has_room(now, card, index, @layout)
  claim if result is some(shift) {
    (shift.index, shift.now) == (index, now)
      and shift.is_sound(@layout, @lines)
      and shift.may_precede(card, @layout, @lines)
  }

  claim if are_numbered_apart(@lines)
      and @layout.fields[index].span.start < now.span.start
      and does_as_well(now, card, index, @layout, @lines) {
    result is not none
  }

  was = @layout.fields[index]
  effect = Effect.of(was, now, @lines)
  if not effect.is_convincing() { return none }

  layout = companion_layout(now, card, index, @layout)
  shift = try @checked(Proposal { index, was, now, layout, gain: effect.mended })
  if shift.failures_after <= card.failures_after { shift } else { none }
}

fn companion_layout(now: Field, card: Shift, index: Int, layout: Layout) -> Layout {
  proved require card.changes_one_field_of(layout) and has_room(now, card, index, layout)
  claim keeps_other_fields(layout.fields, result.fields, index) and result.fields[index] == now
  claim if layout.fields[index].span.start < now.span.start {
    result.fields == companion_fields(now, card, index, layout)
  }

  pulls_neighbor = card.layout.fields.get(index - 1)?.span.end == now.span.start
  var changed = layout.reshaped(index, now.span, pulls_neighbor) else panic("it covers no field")
  changed.paint(now)
  changed
}

// The card is for the amount at `index` or trims its front, and isn't an Overpunch card. `now`
// starts where the card has it start, ends later than it did, and runs into no field on its right.
spec fn has_room(now: Field, card: Shift, index: Int, layout: Layout) -> Bool {
  0 <= index < layout.fields.size
    and is_candidate(layout.fields[index], now)
    and (index == card.index or layout.fields[index].span.start < now.span.start)
    and not card.is_overpunch_in_place(layout)
    and now.span.start == card.layout.fields[index].span.start
    and now.span.end > layout.fields[index].span.end
    and every at in index + 1..layout.fields.size { now.span.end <= layout.fields[at].span.start }
}

// It changes no field that the card leaves alone, and needs no slide itself.
spec fn Shift.may_precede(self, card: Shift, layout: Layout, lines: [Line]) -> Bool {
  opaque

  not card.is_overpunch_in_place(layout) and every at, field in layout.fields {
    (not @changes(at, field) or card.changes(at, field)) and not may_slide(self, at, layout, lines)
  }
}

// It leaves no more failures than the card, and keeps the rules for every suggestion.
spec fn does_as_well(now: Field, card: Shift, index: Int, layout: Layout, lines: [Line]) -> Bool {
  opaque

  was = layout.fields[index]
  companion_fields(now, card, index, layout).sum(field => unfit_cells(field, lines))
      <= all_unfit_cells(card.layout, lines)
    and mends_more_than_it_alters(was, now, lines)
    and (lines.size == 1 or mends_two(was, now, lines))
    and has_grounds_for_overpunch(was, now, lines)
}

// A neighbor that touched the amount's front goes on touching it, if it does on the card.
spec fn companion_fields(now: Field, card: Shift, index: Int, layout: Layout) -> [Field] {
  fields = layout.fields.with_item_at(index, now)
  left = layout.fields.get(index - 1) else return fields
  follows = left.span.end == layout.fields[index].span.start
    and card.layout.fields[index - 1].span.end == now.span.start
  if not follows { return fields }
  fields.with_item_at(index - 1, Field { ..left, span: Span { ..left.span, end: now.span.start } })
}
