// Why a slide always comes before its card, and neither it nor an extension gets ahead of an
// Overpunch card.
part of shifts

spec fn is_pushed_once(before: [Shift], after: [Shift], shift: Shift) -> Bool {
  after == if any other in before { other.id() == shift.id() } { before } else { before + [shift] }
}

// Two suggestions with one id read the same field in the same way.
proof fn are_alike(one: Shift, other: Shift, layout: Layout, lines: [Line]) {
  require one.changes_one_field_of(layout) and other.changes_one_field_of(layout)
  require one.id() == other.id()
  claim one.index == other.index and one.was == other.was
  claim reads_sign_after(one.was.span.end, one.now, lines)
    == reads_sign_after(one.was.span.end, other.now, lines)
}

proof fn after_adding_companion(
  before: [Shift],
  after: [Shift],
  companion: Shift,
  card: Shift,
  layout: Layout,
  lines: [Line],
) {
  require is_pushed_once(before, after, companion) and companion.may_precede(card, layout, lines)
  claim if offers_slides(before, layout, lines) { offers_slides(after, layout, lines) }
  claim adds_companion_of(card, before, after, layout)
}

proof fn after_adding_slide(
  before: [Shift],
  after: [Shift],
  slide: Shift,
  card: Shift,
  layout: Layout,
  lines: [Line],
) {
  require is_pushed_once(before, after, slide)
  require slide.is_sound(layout, lines) and slide.goes_with(card, layout, lines)
  require every shift in before { shift.is_sound(layout, lines) }
  claim if offers_slides(before, layout, lines) { offers_slides(after, layout, lines) }
  claim any shift in after { shift.reads_sign_left_by(card, slide.index, layout, lines) }
  claim adds_companion_of(card, before, after, layout)

  after_adding_companion(before, after, slide, card, layout, lines)
  if before.first_where(other => other.id() == slide.id()) is some(twin) {
    are_alike(twin, slide, layout, lines)
    prove twin.reads_sign_left_by(card, slide.index, layout, lines)
  }
}

// What's added, if anything, changes only fields that the card does, and that's no Overpunch card.
spec fn adds_companion_of(card: Shift, before: [Shift], after: [Shift], layout: Layout) -> Bool {
  after == before
    or (after.size == before.size + 1
      and after[..before.size] == before
      and not card.is_overpunch_in_place(layout)
      and every at, field in layout.fields {
        if after[before.size].changes(at, field) { card.changes(at, field) }
      })
}

proof fn after_adding_card(
  before: [Shift],
  after: [Shift],
  card: Shift,
  layout: Layout,
  lines: [Line],
) {
  require is_pushed_once(before, after, card)
  claim if offers_slides(before, layout, lines) and every index in 0..layout.fields.size {
    if may_slide(card, index, layout, lines) {
      any slide in before { slide.reads_sign_left_by(card, index, layout, lines) }
    }
  } {
    offers_slides(after, layout, lines)
  }
}

proof fn is_not_overtaken(
  leader: Shift,
  cards: [Shift],
  done: Int,
  before: [Shift],
  after: [Shift],
  layout: Layout,
) {
  require 0 <= done < cards.size and adds_companion_of(cards[done], before, after, layout)
  claim if leader.is_overpunch_in_place(layout)
      and leader.leads(cards)
      and first_to_change(before, leader.index, leader.was)
        == first_to_change(cards[..done], leader.index, leader.was) {
    first_to_change(after, leader.index, leader.was)
      == first_to_change(cards[..done], leader.index, leader.was)
  }
}

proof fn still_leads(
  leader: Shift,
  cards: [Shift],
  done: Int,
  before: [Shift],
  after: [Shift],
  layout: Layout,
  lines: [Line],
) {
  require 0 <= done < cards.size and is_pushed_once(before, after, cards[done])
  require cards[done].is_sound(layout, lines)
    and every shift in before { shift.is_sound(layout, lines) }
  claim if leader.is_overpunch_in_place(layout)
      and leader.leads(cards)
      and first_to_change(before, leader.index, leader.was)
        == first_to_change(cards[..done], leader.index, leader.was) {
    first_to_change(after, leader.index, leader.was)
      == first_to_change(cards[..done + 1], leader.index, leader.was)
  }

  card = cards[done]
  if before.first_where(other => other.id() == card.id()) is some(twin) {
    are_alike(twin, card, layout, lines)
  }
}
