// Suggests shifted boundaries. The page shows each suggestion on a card. This file has what a
// suggestion is, the order that they come in, and what's claimed of each. Its parts search for
// them, but only propose, and the check has the last word.
import ./alterations { Alteration, alters, are_all_alterations }
import ./amounts { is_overpunch }
import ./field { Field, keeps_settings, unfit_cells }
import ./formats { Format }
import ./guess
import ./layout { Layout, all_unfit_cells, keeps_other_fields }
import ./sample { Line, are_numbered_apart, spread }
import ./span { Span, max_width }

part shifts/check, shifts/moves, shifts/overpunches
part shifts/companions, shifts/slides, shifts/extensions
part proofs/overpunches, proofs/companions

// How many columns a boundary may move.
const reach = 3

// `layout` is what the layout becomes, with the field at `index` turned from `was` into `now`.
// `example` is the first line whose cell that mends, and `alterations` are what it costs.
pub type Shift {
  pub readonly index: Int,
  pub readonly was: Field,
  pub readonly now: Field,
  pub readonly layout: Layout,
  pub readonly failures_before: Int,
  pub readonly failures_after: Int,
  pub readonly example: Line,
  pub readonly alterations: List<Alteration>,
}
  claim @failures_after < @failures_before
  claim @layout.fields.has(@now) and not @was.fits(@example) and @now.fits(@example)

// No two suggestions have the same id, though a field may have two suggestions.
pub data ShiftId { was: Span, now: Span, format: Format }

pub fn Shift.id(self) -> ShiftId {
  ShiftId { was: @was.span, now: @now.span, format: @now.format }
}

// The same suggestion, for a layout that differs from its own only in its names.
pub fn Shift.with_names_of(self, layout: Layout) -> Shift {
  require layout.fields.size == @layout.fields.size and @layout.fields.get(@index) == @now

  name = layout.fields[@index].name
  Shift {
    ..self,
    was: @was.named(name),
    now: @now.named(name),
    layout: @layout.with_names_of(layout),
    alterations: @alterations.map(one => {
      own_name = layout.fields[one.index].name
      Alteration { ..one, was: one.was.named(own_name), now: one.now.named(own_name) }
    }),
  }
}

// The best suggestion comes first, except that an amount is offered as Overpunch before any move
// that changes it, and a slide or an extension just before the card that would leave its sign or
// its last digits behind.
pub fn suggest(layout: Layout, lines: [Line]) -> List<Shift> {
  // Each suggestion reduces the failures of the whole layout, and what it says of itself is true.
  claim every shift in result {
    all_unfit_cells(shift.layout, lines) < all_unfit_cells(layout, lines)
  }

  claim every shift in result { is_true_of(shift, layout, lines) }

  // None changes a value that fits now, in any field, without saying so.
  claim every shift in result { shift.lists_alterations_of(layout, lines) }

  // None gets there by dropping or loosening a field.
  claim every shift in result { shift.changes_one_field_of(layout) }

  // Nor by cutting its field down until it dodges a few typos.
  claim every shift in result { mends_more_than_it_alters(shift.was, shift.now, lines) }

  // None offers Overpunch where there is none.
  claim every shift in result { has_grounds_for_overpunch(shift.was, shift.now, lines) }

  // Wherever Overpunch would only mend an amount that has one, that's offered, and is the first
  // suggestion to change the amount in any way.
  claim every index, field in layout.fields {
    if could_be_overpunch(field, lines) {
      first_to_change(result, index, field) is some(first)
        and first.layout.fields
          == layout.fields.with_item_at(index, Field { ..field, format: :overpunch })
    }
  }

  // Where a slide is allowed, the move that leaves the sign behind is never offered alone.
  claim if are_numbered_apart(lines) { offers_slides(result, layout, lines) }

  // None cuts off an overpunch that another field is reading.
  claim every shift in result { spares_overpunches(layout, shift.layout, shift.index, lines) }

  search = Search.of(layout, lines)
  if search.failures_in(layout) == 0 { return [] }

  search.with_companions(search.with_overpunches(search.best_moves()))
}

// All that `suggest` claims of each suggestion by itself.
spec fn Shift.is_sound(self, layout: Layout, lines: [Line]) -> Bool {
  is_true_of(self, layout, lines)
    and @changes_one_field_of(layout)
    and @lists_alterations_of(layout, lines)
    and mends_more_than_it_alters(@was, @now, lines)
    and has_grounds_for_overpunch(@was, @now, lines)
    and spares_overpunches(layout, @layout, @index, lines)
}

// Its two counts are the true ones, and its example is the first line that it mends.
spec fn is_true_of(shift: Shift, layout: Layout, lines: [Line]) -> Bool {
  shift.failures_before == all_unfit_cells(layout, lines)
    and shift.failures_after == all_unfit_cells(shift.layout, lines)
    and layout.fields.has(shift.was)
    and lines.first_where(line => mends(shift.was, shift.now, line)) == shift.example
}

// The layout keeps all of its fields. Just `was` changes, into `now`, apart from the edges of its
// neighbors.
spec fn Shift.changes_one_field_of(self, layout: Layout) -> Bool {
  keeps_other_fields(layout.fields, @layout.fields, @index)
    and (layout.fields[@index], @layout.fields[@index]) == (@was, @now)
    and is_candidate(@was, @now)
}

// A suggestion keeps its field's settings, and moves each edge by three columns at most.
spec fn is_candidate(was: Field, now: Field) -> Bool {
  keeps_settings(was, now)
    and (now.span.start - was.span.start).abs() <= 3
    and (now.span.end - was.span.end).abs() <= 3
}

spec fn Shift.lists_alterations_of(self, layout: Layout, lines: [Line]) -> Bool {
  opaque

  are_all_alterations(@alterations, layout.fields, @layout.fields, lines)
}

spec fn mends_more_than_it_alters(was: Field, now: Field, lines: [Line]) -> Bool {
  lines.count(line => mends(was, now, line)) > lines.count(line => alters(was, now, line))
}

spec fn mends_two(was: Field, now: Field, lines: [Line]) -> Bool {
  any one in lines {
    any other in lines {
      one.number != other.number and mends(was, now, one) and mends(was, now, other)
    }
  }
}

spec fn mends(was: Field, now: Field, line: Line) -> Bool {
  was.value_of(line.cell(was.span)) is none and now.value_of(line.cell(now.span)) is not none
}
