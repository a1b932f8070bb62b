// Two kinds of card read an amount as Overpunch: in place, which means in the columns that it has,
// or moved. This also has what keeps other cards from inventing an overpunch, or cutting one off.
part of shifts

// The moves, with each Overpunch card put ahead of any that changes its amount.
fn Search.with_overpunches(self, take moves: List<Shift>) -> List<Shift> {
  proved require every move in moves { move.is_sound(@layout, @lines) }
  claim every shift in result { shift.is_sound(@layout, @lines) }
  claim offers_overpunches(result, @layout, @lines)

  in_place = @overpunches_in_place()

  // One of these cards may cut the amount on its left, so that one's turn comes after it.
  var shifts = moves
  for index in reverse 0..@layout.fields.size {
    field = @layout.fields[index]
    if field.format.kind != :amount or @failures_of(field) == 0 { continue }
    if in_place.any(card => card.index == index) { continue }
    proposal = overpunch_moved(@layout, index, shifts, @lines) else continue
    put_ahead(edit shifts, @checked(proposal) else continue)
  }

  // These change no other field, so going in last they can't get in each other's way.
  for done, card in in_place {
    invariant every shift in shifts { shift.is_sound(@layout, @lines) }
    invariant every at in 0..done { in_place[at].leads(shifts) }

    prove card.is_overpunch_in_place(@layout)
    prove every at in 0..done {
      in_place[at].is_overpunch_in_place(@layout) and in_place[at].index < card.index
    }

    prove every at in 0..done {
      not card.changes(in_place[at].index, in_place[at].was)
        and in_place[at].was.span != card.was.span
    }

    put_ahead(edit shifts, card)
  }

  shifts
}

fn Search.overpunches_in_place(self) -> List<Shift> {
  claim every card in result {
    card.is_sound(@layout, @lines) and card.is_overpunch_in_place(@layout)
  }

  claim every later in 0..result.size {
    every earlier in 0..later { result[earlier].index < result[later].index }
  }

  claim every index, field in @layout.fields {
    if could_be_overpunch(field, @lines) { result.any(card => card.index == index) }
  }

  var cards = List<Shift>()
  for index, field in @layout.fields {
    invariant every card in cards { card.index < index }
    invariant every done in 0..index {
      if could_be_overpunch(@layout.fields[done], @lines) { cards.any(card => card.index == done) }
    }

    if field.format.kind != :amount or @failures_of(field) == 0 { continue }
    proposal = overpunch_in_place(@layout, index, @lines) else continue

    // So the check can't turn it down.
    prove if could_be_overpunch(field, @lines) {
      has_grounds_for_overpunch(proposal.was, proposal.now, @lines)
        and (every line in @lines { not alters(proposal.was, proposal.now, line) })
        and any line in @lines { mends(proposal.was, proposal.now, line) }
    }

    cards.push(@checked(proposal) else continue)
  }

  cards
}

// A letter after digits may be an overpunch, a flag or the start of a currency, and the cells can't
// settle which. So this is offered as well as any move, and not weighed against it.
fn overpunch_in_place(layout: Layout, index: Int, lines: [Line]) -> Proposal? {
  proved require 0 <= index < layout.fields.size and layout.fields[index].format.kind == :amount
  claim if result is some(proposal) { proposal.is_for(layout) }
  claim if result is some(proposal) {
    proposal.index == index
      and proposal.now == Field { ..layout.fields[index], format: :overpunch }
      and proposal.layout.fields == layout.fields.with_item_at(index, proposal.now)
  }

  claim if could_be_overpunch(layout.fields[index], lines) {
    result is some(proposal)
      and all_unfit_cells(proposal.layout, lines) < all_unfit_cells(layout, lines)
  }

  was = layout.fields[index]
  now = Field { ..was, format: :overpunch }
  effect = Effect.of(was, now, lines)
  prove if could_be_overpunch(was, lines) {
    every line in lines { not alters(was, now, line) }
  }

  if not effect.only_mends() { return none }

  var changed = layout
  changed.paint(now)
  proof mending_reduces_failures(layout, changed, index, lines)
  Proposal { index, was, now, layout: changed, gain: effect.mended }
}

// An amount that's painted too wide isn't an Overpunch as it stands. If one of the moves shortens
// it, this looks for an overpunch in the columns that it would lose.
fn overpunch_moved(layout: Layout, index: Int, moves: [Shift], lines: [Line]) -> Proposal? {
  proved require 0 <= index < layout.fields.size and layout.fields[index].format.kind == :amount
  claim if result is some(proposal) { proposal.is_for(layout) }
  claim if result is some(proposal) {
    spares_overpunches(layout, proposal.layout, proposal.index, lines)
  }

  was = layout.fields[index]
  cut = try moves.map(move => move.layout.fields[index].span.end).min()
  if cut >= was.span.end { return none }
  tried = trial_lines(was, lines)
  first_free = first_free_column(layout, index, lines)
  candidates = nearby_spans(was)
    .filter(span => span.start >= first_free and cut < span.end <= was.span.end)
    .map(span => Field { ..was, span, format: :overpunch })
    .filter(now => reads_overpunch(now, tried) and Effect.of(was, now, tried).only_mends())
  best = try best_of(candidates, layout, index, tried)
  if Effect.of(was, best.now, lines).only_mends() { best } else { none }
}

// Puts a card before the suggestions that are worse, and before any other that changes its field.
fn put_ahead(edit shifts: List<Shift>, card: Shift) {
  claim every shift in shifts { shift == card or (old shifts).has(shift) }
  claim if card.changes(card.index, card.was) { card.leads(shifts) }

  // It doesn't displace the leading card of a field that it leaves alone.
  claim every other in old shifts {
    if other.leads(old shifts)
        and other.was.span != card.was.span
        and not card.changes(other.index, other.was) {
      other.leads(shifts)
    }
  }

  spec before = shifts
  shifts.retain(shift => shift.id() != card.id())
  prove every other in before {
    if other.leads(before) and other.was.span != card.was.span { other.leads(shifts) }
  } by {
    leads_after_dropping(other, before, card)
  }

  next = shifts.find_where(shift => {
    shift.failures_after > card.failures_after or shift.layout.fields[card.index] != card.was
  })

  shifts.insert(next else shifts.size, card)
}

// Overpunch takes plain digits too, so it would mend any amount that has lost its column of signs.
fn invents_overpunch(was: Field, now: Field, lines: [Line]) -> Bool {
  claim result == not has_grounds_for_overpunch(was, now, lines)

  now.format == :overpunch and was.format != :overpunch and not lines.any(line => {
    is_overpunch(line.at(now.span.end - 1)) and now.fits(line) and not was.fits(line)
  })
}

// No move takes an overpunch that's being read already, since there'd be nothing to offer first.
fn first_free_column(layout: Layout, index: Int, lines: [Line]) -> Int {
  claim if layout.fields.get(index - 1) is some(left) and is_reading_overpunch(left, lines) {
    result == left.span.end
  }

  left = layout.fields.get(index - 1) else return 0
  if reads_overpunch(left, lines) { left.span.end } else { 0 }
}

// Whether the field takes a digit and a sign from the last character of any of its cells.
fn reads_overpunch(field: Field, lines: [Line]) -> Bool {
  field.format == :overpunch and lines.any(line => {
    is_overpunch(line.at(field.span.end - 1)) and field.fits(line)
  })
}

// Each amount that could be an Overpunch as it stands has that card, and no earlier one changes it.
spec fn offers_overpunches(shifts: [Shift], layout: Layout, lines: [Line]) -> Bool {
  every index, field in layout.fields {
    if could_be_overpunch(field, lines) {
      any card in shifts {
        card.index == index and card.is_overpunch_in_place(layout) and card.leads(shifts)
      }
    }
  }
}

// As Overpunch, in the columns that it has, an amount would keep every value that fits now. It
// would also mend the cells of two lines, or of the only one, and one of them ends in an overpunch.
spec fn could_be_overpunch(field: Field, lines: [Line]) -> Bool {
  opaque

  now = Field { ..field, format: :overpunch }
  field.format.kind == :amount
    and (every line in lines { not alters(field, now, line) })
    and ((lines.size == 1 and mends(field, now, lines[0])) or mends_two(field, now, lines))
    and has_grounds_for_overpunch(field, now, lines)
}

// It only reads its field as Overpunch.
spec fn Shift.is_overpunch_in_place(self, layout: Layout) -> Bool {
  0 <= @index < layout.fields.size
    and @was == layout.fields[@index]
    and @now == Field { ..@was, format: :overpunch }
    and @layout.fields == layout.fields.with_item_at(@index, @now)
}

// It's the first of the suggestions to change its field.
spec fn Shift.leads(self, shifts: [Shift]) -> Bool {
  first_to_change(shifts, @index, @was) == some(self)
}

spec fn first_to_change(shifts: [Shift], index: Int, field: Field) -> Shift? {
  shifts.first_where(shift => shift.changes(index, field))
}

spec fn Shift.changes(self, index: Int, field: Field) -> Bool { @layout.fields.get(index) != field }

// If the field becomes an Overpunch, some cell that it mends ends in one.
spec fn has_grounds_for_overpunch(was: Field, now: Field, lines: [Line]) -> Bool {
  opaque

  if now.format != :overpunch or was.format == :overpunch { return true }
  any line in lines { mends(was, now, line) and ends_in_overpunch(now.span, line) }
}

// Apart from the field at `index`, none that reads an overpunch on some line loses its last column.
spec fn spares_overpunches(before: Layout, after: Layout, index: Int, lines: [Line]) -> Bool {
  after.fields.size == before.fields.size and every at, field in before.fields {
    if at != index and is_reading_overpunch(field, lines) {
      after.fields[at].span.end >= field.span.end
    }
  }
}

spec fn is_reading_overpunch(field: Field, lines: [Line]) -> Bool {
  field.format == :overpunch and any line in lines {
    ends_in_overpunch(field.span, line) and field.value_of(line.cell(field.span)) is not none
  }
}

spec fn ends_in_overpunch(span: Span, line: Line) -> Bool {
  span.end <= line.chars.size and line.chars[span.end - 1] is '{' | '}' | 'A'..='R'
}
