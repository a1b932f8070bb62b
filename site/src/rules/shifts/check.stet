// The check that every suggestion goes through. It tries a proposal on every line, and is the only
// way to make a Shift.
part of shifts

// The layout that suggestions are sought for, and its lines. Every amount may have a suggestion, so
// each field's failures are counted once, and not again for each one that leaves it alone.
type Search { layout: read Layout, lines: [Line], counted: Map<Field, Int> }
  claim every field, failures in @counted { failures == unfit_cells(field, @lines) }

fn Search.of(layout: Layout, lines: [Line]) -> Search {
  claim result.layout == layout and result.lines == lines

  Search { layout, lines, counted: Map.of(layout.fields, field => (field, field.failures(lines))) }
}

fn Search.failures_of(self, field: Field) -> Int {
  claim result == unfit_cells(field, @lines)

  @counted.get(field) else field.failures(@lines)
}

fn Search.failures_in(self, layout: Layout) -> Int {
  claim result == all_unfit_cells(layout, @lines)

  layout.fields.sum(field => @failures_of(field))
}

// A change that a search has found, and that isn't checked yet. `gain` is what it seems to mend.
type Proposal { index: Int, was: Field, now: Field, layout: Layout, gain: Int }
  claim @layout.fields.has(@now)

spec fn Proposal.is_for(self, layout: Layout) -> Bool {
  keeps_other_fields(layout.fields, @layout.fields, @index)
    and (layout.fields[@index], @layout.fields[@index]) == (@was, @now)
    and is_candidate(@was, @now)
}

fn Search.checked(self, proposal: Proposal) -> Shift? {
  proved require proposal.is_for(@layout)
  proved require spares_overpunches(@layout, proposal.layout, proposal.index, @lines)
  claim if result is some(shift) { shift.is_sound(@layout, @lines) }
  claim if result is some(shift) {
    (shift.index, shift.now, shift.layout) == (proposal.index, proposal.now, proposal.layout)
  }

  // It turns down no other proposal that reduces the failures and only mends its own field.
  claim if has_grounds_for_overpunch(proposal.was, proposal.now, @lines)
      and all_unfit_cells(proposal.layout, @lines) < all_unfit_cells(@layout, @lines)
      and (every line in @lines { not alters(proposal.was, proposal.now, line) })
      and any line in @lines { mends(proposal.was, proposal.now, line) } {
    result is not none
  }

  // Nor one that mends more of its cells than it alters, if no line is there twice.
  claim if has_grounds_for_overpunch(proposal.was, proposal.now, @lines)
      and all_unfit_cells(proposal.layout, @lines) < all_unfit_cells(@layout, @lines)
      and are_numbered_apart(@lines)
      and mends_more_than_it_alters(proposal.was, proposal.now, @lines) {
    result is not none
  }

  if invents_overpunch(proposal.was, proposal.now, @lines) { return none }
  effect = Effect.of(proposal.was, proposal.now, @lines)
  if effect.mended <= effect.altered { return none }

  failures_before = @failures_in(@layout)
  failures_after = @failures_in(proposal.layout)
  if failures_after >= failures_before { return none }
  Shift {
    index: proposal.index,
    was: proposal.was,
    now: proposal.now,
    layout: proposal.layout,
    failures_before,
    failures_after,
    example: try first_mended(proposal.was, proposal.now, @lines),
    alterations: alterations.between(@layout.fields, proposal.layout.fields, @lines),
  }
}

fn first_mended(was: Field, now: Field, lines: [Line]) -> Line? {
  claim result == lines.first_where(line => mends(was, now, line))

  // No line before it is mended.
  claim if result is some(line) {
    any at in 0..lines.size {
      lines[at] == line
        and every earlier in 0..at { was.fits(lines[earlier]) or not now.fits(lines[earlier]) }
    }
  }

  lines.first_where(line => not was.fits(line) and now.fits(line))
}

// What changing a field does to its own cells, on `tried` lines. One that fit is altered if it gets
// another value, or none.
data Effect { tried: Int, mended: Int, altered: Int }

fn Effect.of(was: Field, now: Field, lines: [Line]) -> Effect {
  claim result.tried == lines.size
  claim result.altered == lines.count(line => alters(was, now, line))
  claim (result.altered == 0) == every line in lines { not alters(was, now, line) }
  claim result.mended <= lines.count(line => mends(was, now, line))
  claim if are_numbered_apart(lines) { result.mended == lines.count(line => mends(was, now, line)) }
  claim if any line in lines { mends(was, now, line) } { result.mended >= 1 }
  claim if mends_two(was, now, lines) { result.mended >= 2 }

  var mended = Set<Int>(), altered = 0
  for at, line in lines {
    invariant every done in lines[..at] {
      if mends(was, now, done) { mended.has(done.number) }
    }

    invariant if are_numbered_apart(lines) {
      mended.size == lines[..at].count(done => mends(was, now, done))
        and every later in at..lines.size { not mended.has(lines[later].number) }
    }

    (before, after) = (was.value_in(line), now.value_in(line))
    if before is none and after is not none { mended.add(line.number) }
    if before is not none and after != before { altered += 1 }
  }

  Effect { tried: lines.size, mended: mended.size, altered }
}

// Cutting a field down until it dodges a typo would reduce the failures too, but would lose digits
// from the good cells. So a move has to mend more cells than it alters, and more than a lone one.
fn Effect.is_convincing(self) -> Bool { @mended > @altered and @mended >= min(2, @tried) }

fn Effect.only_mends(self) -> Bool { @altered == 0 and @is_convincing() }
