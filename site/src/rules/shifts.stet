// Suggests shifted boundaries. The search only proposes, and `Shift.checked` has the last word: it
// tries a proposal on every line, and is the only way to make a Shift.
import ./alterations { Alteration, alters, are_all_alterations }
import ./field { Field, keeps_settings, unfit_cells }
import ./formats { Format }
import ./guess
import ./layout { Layout, all_unfit_cells, keeps_other_fields }
import ./sample { Line, are_numbered_apart, spread }
import ./span { Span, max_width }

part slides, extensions, proofs/shifts, proofs/slides

// How many columns a boundary may move.
const reach = 3
const most_moves = 3
const lines_to_try = 60

// `layout` is what the layout becomes, with the field at `index` turned from `was` into `now`.
// `example` is the first line whose cell that mends, and `alterations` are what it costs.
pub type Shift {
  pub readonly index: Int,
  pub readonly was: Field,
  pub readonly now: Field,
  pub readonly layout: Layout,
  pub readonly failures_before: Int,
  pub readonly failures_after: Int,
  pub readonly example: Line,
  pub readonly alterations: List<Alteration>,
}
  claim @failures_after < @failures_before
  claim @layout.fields.has(@now) and not @was.fits(@example) and @now.fits(@example)

type Proposal { index: Int, was: Field, now: Field, layout: Layout, gain: Int }
  claim @layout.fields.has(@now)

// The layout keeps all of its fields. Just `was` changes, into `now`, apart from the edges of its
// neighbors.
spec fn Shift.changes_one_field_of(self, layout: Layout) -> Bool {
  keeps_other_fields(layout.fields, @layout.fields, @index)
    and (layout.fields[@index], @layout.fields[@index]) == (@was, @now)
    and is_candidate(@was, @now)
}

spec fn Shift.lists_alterations_of(self, layout: Layout, lines: [Line]) -> Bool {
  opaque

  are_all_alterations(@alterations, layout.fields, @layout.fields, lines)
}

spec fn Proposal.is_for(self, layout: Layout) -> Bool {
  keeps_other_fields(layout.fields, @layout.fields, @index)
    and (layout.fields[@index], @layout.fields[@index]) == (@was, @now)
    and is_candidate(@was, @now)
}

// A suggestion keeps its field's settings, and moves each edge by three columns at most.
spec fn is_candidate(was: Field, now: Field) -> Bool {
  keeps_settings(was, now)
    and (now.span.start - was.span.start).abs() <= 3
    and (now.span.end - was.span.end).abs() <= 3
}

fn first_mended(was: Field, now: Field, lines: [Line]) -> Line? {
  claim result == lines.first_where(line => mends(was, now, line))

  // No line before it is mended.
  claim if result is some(line) {
    any at in 0..lines.size {
      lines[at] == line
        and every earlier in 0..at { was.fits(lines[earlier]) or not now.fits(lines[earlier]) }
    }
  }

  lines.first_where(line => not was.fits(line) and now.fits(line))
}

// No two suggestions have the same id, though a field may have two suggestions.
pub data ShiftId { was: Span, now: Span, format: Format }

pub fn Shift.id(self) -> ShiftId {
  ShiftId { was: @was.span, now: @now.span, format: @now.format }
}

// The same suggestion, for a layout that differs from its own only in its names.
pub fn Shift.with_names_of(self, layout: Layout) -> Shift {
  require layout.fields.size == @layout.fields.size and @layout.fields.get(@index) == @now

  name = layout.fields[@index].name
  Shift {
    ..self,
    was: @was.named(name),
    now: @now.named(name),
    layout: @layout.with_names_of(layout),
    alterations: @alterations.map(one => {
      own_name = layout.fields[one.index].name
      Alteration { ..one, was: one.was.named(own_name), now: one.now.named(own_name) }
    }),
  }
}

// The best suggestion comes first, except that an amount is offered as Overpunch before any move
// that changes it, and a slide or an extension just before the card that would leave its sign or
// its last digits behind.
pub fn suggest(layout: Layout, lines: [Line]) -> List<Shift> {
  // Each suggestion reduces the failures of the whole layout, and what it says of itself is true.
  claim every shift in result {
    all_unfit_cells(shift.layout, lines) < all_unfit_cells(layout, lines)
  }

  claim every shift in result { is_true_of(shift, layout, lines) }

  // None changes a value that fits now, in any field, without saying so.
  claim every shift in result { shift.lists_alterations_of(layout, lines) }

  // None gets there by dropping or loosening a field.
  claim every shift in result { shift.changes_one_field_of(layout) }

  // Nor by cutting its field down until it dodges a few typos.
  claim every shift in result { mends_more_than_it_alters(shift.was, shift.now, lines) }

  // None offers Overpunch where there is none.
  claim every shift in result { has_grounds_for_overpunch(shift.was, shift.now, lines) }

  // Wherever Overpunch would only mend an amount that has one, that's offered, and is the first
  // suggestion to change the amount in any way.
  claim every index, field in layout.fields {
    if could_be_overpunch(field, lines) {
      first_to_change(result, index, field) is some(first)
        and first.layout.fields
          == layout.fields.with_item_at(index, Field { ..field, format: :overpunch })
    }
  }

  // Where a slide is allowed, the move that leaves the sign behind is never offered alone.
  claim if are_numbered_apart(lines) { offers_slides(result, layout, lines) }

  // None cuts off an overpunch that another field is reading.
  claim every shift in result { spares_overpunches(layout, shift.layout, shift.index, lines) }

  counted = Map.of(layout.fields, field => (field, field.failures(lines)))
  proof failures_are_counted(layout, lines)
  if recount(layout, counted, lines) == 0 { return [] }

  var moves = List<Shift>()
  for proposal in proposals(layout, lines) {
    invariant every move in moves { move.is_sound(layout, lines) }

    if moves.size == most_moves { break }
    moves.push(Shift.checked(proposal, layout, counted, lines) else continue)
  }

  moves.sort_by(move => move.failures_after)

  in_place = overpunches_in_place(layout, counted, lines)

  // One of these cards may cut the amount on its left, so that one's turn comes after it.
  var shifts = moves
  for index in reverse 0..layout.fields.size {
    field = layout.fields[index]
    if field.format.kind != :amount or counted.get(field) == 0 { continue }
    if in_place.any(card => card.index == index) { continue }
    proposal = overpunch_moved(layout, index, shifts, lines) else continue
    put_ahead(edit shifts, Shift.checked(proposal, layout, counted, lines) else continue)
  }

  // These change no other field, so going in last they can't get in each other's way.
  for done, card in in_place {
    invariant every shift in shifts { shift.is_sound(layout, lines) }
    invariant every at in 0..done { in_place[at].leads(shifts) }

    prove card.is_in_place(layout)
    prove every at in 0..done {
      in_place[at].is_in_place(layout) and in_place[at].index < card.index
    }

    prove every at in 0..done {
      not card.changes(in_place[at].index, in_place[at].was)
        and in_place[at].was.span != card.was.span
    }

    put_ahead(edit shifts, card)
  }

  offered = with_companions(shifts, layout, counted, lines)
  prove every card in in_place { card.is_in_place(layout) and card.leads(offered) } by {
    leader_is_listed(card, shifts)
  }

  offered
}

// As Overpunch, in the columns that it has, an amount would keep every value that fits now. It
// would also mend the cells of two lines, or of the only one, and one of them ends in an overpunch.
spec fn could_be_overpunch(field: Field, lines: [Line]) -> Bool {
  opaque

  now = Field { ..field, format: :overpunch }
  field.format.kind == :amount
    and (every line in lines { not alters(field, now, line) })
    and ((lines.size == 1 and mends(field, now, lines[0])) or mends_two(field, now, lines))
    and has_grounds_for_overpunch(field, now, lines)
}

spec fn mends(was: Field, now: Field, line: Line) -> Bool {
  was.value_of(line.cell(was.span)) is none and now.value_of(line.cell(now.span)) is not none
}

spec fn mends_more_than_it_alters(was: Field, now: Field, lines: [Line]) -> Bool {
  lines.count(line => mends(was, now, line)) > lines.count(line => alters(was, now, line))
}

// If the field becomes an Overpunch, some cell that it mends ends in one.
spec fn has_grounds_for_overpunch(was: Field, now: Field, lines: [Line]) -> Bool {
  opaque

  if now.format != :overpunch or was.format == :overpunch { return true }
  any line in lines { mends(was, now, line) and ends_in_overpunch(now.span, line) }
}

spec fn ends_in_overpunch(span: Span, line: Line) -> Bool {
  span.end <= line.chars.size and line.chars[span.end - 1] is '{' | '}' | 'A'..='R'
}

spec fn mends_two(was: Field, now: Field, lines: [Line]) -> Bool {
  any one in lines {
    any other in lines {
      one.number != other.number and mends(was, now, one) and mends(was, now, other)
    }
  }
}

spec fn Shift.changes(self, index: Int, field: Field) -> Bool { @layout.fields.get(index) != field }

spec fn first_to_change(shifts: [Shift], index: Int, field: Field) -> Shift? {
  shifts.first_where(shift => shift.changes(index, field))
}

// Apart from the field at `index`, none that reads an overpunch on some line loses its last column.
spec fn spares_overpunches(before: Layout, after: Layout, index: Int, lines: [Line]) -> Bool {
  after.fields.size == before.fields.size and every at, field in before.fields {
    if at != index and is_reading_overpunch(field, lines) {
      after.fields[at].span.end >= field.span.end
    }
  }
}

spec fn is_reading_overpunch(field: Field, lines: [Line]) -> Bool {
  field.format == :overpunch and any line in lines {
    ends_in_overpunch(field.span, line) and field.value_of(line.cell(field.span)) is not none
  }
}

// Puts a card before the suggestions that are worse, and before any other that changes its field.
fn put_ahead(edit shifts: List<Shift>, card: Shift) {
  claim every shift in shifts { shift == card or (old shifts).has(shift) }
  claim if card.changes(card.index, card.was) { card.leads(shifts) }

  // It doesn't displace the leading card of a field that it leaves alone.
  claim every other in old shifts {
    if other.leads(old shifts)
        and other.was.span != card.was.span
        and not card.changes(other.index, other.was) {
      other.leads(shifts)
    }
  }

  spec before = shifts
  shifts.retain(shift => shift.id() != card.id())
  prove every other in before {
    if other.leads(before) and other.was.span != card.was.span { other.leads(shifts) }
  } by {
    leads_after_dropping(other, before, card)
  }

  next = shifts.find_where(shift => {
    shift.failures_after > card.failures_after or shift.layout.fields[card.index] != card.was
  })

  shifts.insert(next else shifts.size, card)
}

fn overpunches_in_place(layout: Layout, counted: Map<Field, Int>, lines: [Line]) -> List<Shift> {
  proved require every field, failures in counted { failures == unfit_cells(field, lines) }
  claim every card in result { is_true_of(card, layout, lines) }
  claim every card in result { card.lists_alterations_of(layout, lines) }
  claim every card in result { mends_more_than_it_alters(card.was, card.now, lines) }
  claim every card in result { has_grounds_for_overpunch(card.was, card.now, lines) }
  claim every card in result {
    card.changes_one_field_of(layout) and card.is_in_place(layout)
  }

  claim every later in 0..result.size {
    every earlier in 0..later { result[earlier].index < result[later].index }
  }

  claim every index, field in layout.fields {
    if could_be_overpunch(field, lines) { result.any(card => card.index == index) }
  }

  var cards = List<Shift>()
  for index, field in layout.fields {
    invariant every card in cards { card.index < index }
    invariant every done in 0..index {
      if could_be_overpunch(layout.fields[done], lines) { cards.any(card => card.index == done) }
    }

    if field.format.kind != :amount or counted.get(field) == 0 { continue }
    proposal = overpunch_in_place(layout, index, lines) else continue

    // So the check can't turn it down.
    prove if could_be_overpunch(field, lines) {
      has_grounds_for_overpunch(proposal.was, proposal.now, lines)
        and (every line in lines { not alters(proposal.was, proposal.now, line) })
        and any line in lines { mends(proposal.was, proposal.now, line) }
    }

    cards.push(Shift.checked(proposal, layout, counted, lines) else continue)
  }

  cards
}

// Its two counts are the true ones, and its example is the first line that it mends.
spec fn is_true_of(shift: Shift, layout: Layout, lines: [Line]) -> Bool {
  shift.failures_before == all_unfit_cells(layout, lines)
    and shift.failures_after == all_unfit_cells(shift.layout, lines)
    and layout.fields.has(shift.was)
    and lines.first_where(line => mends(shift.was, shift.now, line)) == shift.example
}

// Every amount may have a suggestion, so the fields that one leaves alone aren't counted again.
fn recount(layout: Layout, counted: Map<Field, Int>, lines: [Line]) -> Int {
  proved require every field, failures in counted { failures == unfit_cells(field, lines) }
  claim result == all_unfit_cells(layout, lines)

  layout.fields.sum(field => counted.get(field) else field.failures(lines))
}

fn Shift.checked(
  proposal: Proposal,
  layout: Layout,
  counted: Map<Field, Int>,
  lines: [Line],
) -> Shift? {
  proved require every field, failures in counted { failures == unfit_cells(field, lines) }
  proved require proposal.is_for(layout)
  claim if result is some(shift) { is_true_of(shift, layout, lines) }
  claim if result is some(shift) { shift.changes_one_field_of(layout) }
  claim if result is some(shift) { shift.lists_alterations_of(layout, lines) }
  claim if result is some(shift) { mends_more_than_it_alters(shift.was, shift.now, lines) }
  claim if result is some(shift) { has_grounds_for_overpunch(shift.was, shift.now, lines) }
  claim if result is some(shift) {
    (shift.index, shift.now, shift.layout) == (proposal.index, proposal.now, proposal.layout)
  }

  // It turns down no other proposal that reduces the failures and only mends its own field.
  claim if has_grounds_for_overpunch(proposal.was, proposal.now, lines)
      and all_unfit_cells(proposal.layout, lines) < all_unfit_cells(layout, lines)
      and (every line in lines { not alters(proposal.was, proposal.now, line) })
      and any line in lines { mends(proposal.was, proposal.now, line) } {
    result is not none
  }

  // Nor one that mends more of its cells than it alters, if no line is there twice.
  claim if has_grounds_for_overpunch(proposal.was, proposal.now, lines)
      and all_unfit_cells(proposal.layout, lines) < all_unfit_cells(layout, lines)
      and are_numbered_apart(lines)
      and mends_more_than_it_alters(proposal.was, proposal.now, lines) {
    result is not none
  }

  if invents_overpunch(proposal.was, proposal.now, lines) { return none }
  effect = Effect.of(proposal.was, proposal.now, lines)
  if effect.mended <= effect.altered { return none }

  failures_before = recount(layout, counted, lines)
  failures_after = recount(proposal.layout, counted, lines)
  if failures_after >= failures_before { return none }
  Shift {
    index: proposal.index,
    was: proposal.was,
    now: proposal.now,
    layout: proposal.layout,
    failures_before,
    failures_after,
    example: try first_mended(proposal.was, proposal.now, lines),
    alterations: alterations.between(layout.fields, proposal.layout.fields, lines),
  }
}

// Overpunch takes plain digits too, so it would mend any amount that has lost its column of signs.
fn invents_overpunch(was: Field, now: Field, lines: [Line]) -> Bool {
  claim result == not has_grounds_for_overpunch(was, now, lines)

  now.format == :overpunch and was.format != :overpunch and not lines.any(line => {
    line.at(now.span.end - 1) is '{' | '}' | 'A'..='R' and now.fits(line) and not was.fits(line)
  })
}

// The most promising come first.
fn proposals(layout: Layout, lines: [Line]) -> List<Proposal> {
  claim every proposal in result { proposal.is_for(layout) }
  claim every proposal in result {
    spares_overpunches(layout, proposal.layout, proposal.index, lines)
  }

  var found = List<Proposal>()
  for index in 0..layout.fields.size {
    if best_move(layout, index, lines) is some(proposal) { found.push(proposal) }
  }

  found.sort_by(proposal => -proposal.gain)
  found
}

// The move of one field that mends the most cells.
fn best_move(layout: Layout, index: Int, lines: [Line]) -> Proposal? {
  claim if result is some(proposal) { proposal.is_for(layout) }
  claim if result is some(proposal) {
    spares_overpunches(layout, proposal.layout, proposal.index, lines)
  }

  was = layout.fields[index]
  tried = trial_lines(was, lines)
  if was.failures(tried) == 0 { return none }

  first_free = first_free_column(layout, index, lines)
  candidates = nearby_spans(was)
    .filter(span => span.start >= first_free)
    .map(span => guess.moved(was, span, tried))
    .filter(now => Effect.of(was, now, tried).is_convincing())
  best = try best_of(candidates, layout, index, tried)
  if not best.now.is_guessed { return best }

  // A date's format or a decimal mark is picked by all the cells, and the search has seen a few.
  picked = guess.moved(best.now, best.now.span, lines)
  if Effect.of(was, picked, tried).is_convincing() {
    best_of([picked], layout, index, tried)
  } else {
    none
  }
}

// A letter after digits may be an overpunch, a flag or the start of a currency, and the cells can't
// settle which. So this is offered as well as any move, and not weighed against it.
fn overpunch_in_place(layout: Layout, index: Int, lines: [Line]) -> Proposal? {
  proved require 0 <= index < layout.fields.size and layout.fields[index].format.kind == :amount
  claim if result is some(proposal) { proposal.is_for(layout) }
  claim if result is some(proposal) {
    proposal.index == index
      and proposal.now == Field { ..layout.fields[index], format: :overpunch }
      and proposal.layout.fields == layout.fields.with_item_at(index, proposal.now)
  }

  claim if could_be_overpunch(layout.fields[index], lines) {
    result is some(proposal)
      and all_unfit_cells(proposal.layout, lines) < all_unfit_cells(layout, lines)
  }

  was = layout.fields[index]
  now = Field { ..was, format: :overpunch }
  effect = Effect.of(was, now, lines)
  prove if could_be_overpunch(was, lines) {
    every line in lines { not alters(was, now, line) }
  }

  if not effect.only_mends() { return none }

  var changed = layout
  changed.paint(now)
  proof mending_reduces_failures(layout, changed, index, lines)
  Proposal { index, was, now, layout: changed, gain: effect.mended }
}

// An amount that's painted too wide isn't an Overpunch as it stands. If one of the moves shortens
// it, this looks for an overpunch in the columns that it would lose.
fn overpunch_moved(layout: Layout, index: Int, moves: [Shift], lines: [Line]) -> Proposal? {
  proved require 0 <= index < layout.fields.size and layout.fields[index].format.kind == :amount
  claim if result is some(proposal) { proposal.is_for(layout) }
  claim if result is some(proposal) {
    spares_overpunches(layout, proposal.layout, proposal.index, lines)
  }

  was = layout.fields[index]
  cut = try moves.map(move => move.layout.fields[index].span.end).min()
  if cut >= was.span.end { return none }
  tried = trial_lines(was, lines)
  first_free = first_free_column(layout, index, lines)
  candidates = nearby_spans(was)
    .filter(span => span.start >= first_free and cut < span.end <= was.span.end)
    .map(span => Field { ..was, span, format: :overpunch })
    .filter(now => reads_overpunch(now, tried) and Effect.of(was, now, tried).only_mends())
  best = try best_of(candidates, layout, index, tried)
  if Effect.of(was, best.now, lines).only_mends() { best } else { none }
}

// No move takes an overpunch that's being read already, since there'd be nothing to offer first.
fn first_free_column(layout: Layout, index: Int, lines: [Line]) -> Int {
  claim if layout.fields.get(index - 1) is some(left) and is_reading_overpunch(left, lines) {
    result == left.span.end
  }

  left = layout.fields.get(index - 1) else return 0
  if reads_overpunch(left, lines) { left.span.end } else { 0 }
}

// Whether the field takes a digit and a sign from the last character of any of its cells.
fn reads_overpunch(field: Field, lines: [Line]) -> Bool {
  field.format == :overpunch and lines.any(line => {
    line.at(field.span.end - 1) is not ('0'..='9' | ' ') and field.fits(line)
  })
}

// The candidate for a field that mends the most cells. A later one has to be clearly better.
fn best_of(candidates: [Field], layout: Layout, index: Int, tried: [Line]) -> Proposal? {
  proved require 0 <= index < layout.fields.size
  proved require every now in candidates { is_candidate(layout.fields[index], now) }
  claim if result is some(proposal) {
    proposal.is_for(layout) and proposal.index == index and candidates.has(proposal.now)
  }

  var best: Proposal? = none
  for now in candidates {
    for pulls_neighbors in [true, false] {
      var changed = layout.reshaped(index, now.span, pulls_neighbors) else continue
      changed.paint(now)
      gain = failures_near(layout, index, tried) - failures_near(changed, index, tried)
      to_beat = best.map(it => it.gain + guess.likely_typos(tried)) else 0
      if gain > to_beat {
        best = Proposal { index, was: layout.fields[index], now, layout: changed, gain }
      }
    }
  }

  best
}

// A few lines stand for a long sample, with some of the failing ones added so that they aren't
// missed.
fn trial_lines(field: Field, lines: [Line]) -> List<Line> {
  if lines.size <= lines_to_try { return lines.list() }
  failing = lines.filter(line => not field.fits(line))
  spread(lines, lines_to_try) + spread(failing, lines_to_try / 6) + first_debits(field, lines)
}

// The first line with a minus sign in each column where an amount could end. Without one, a column
// of signs that's nearly all blank would be cut off as padding.
fn first_debits(field: Field, lines: [Line]) -> List<Line> {
  if field.format.kind != :amount { return [] }
  var debits = List<Line>()
  for end in field.span.end - reach..=field.span.end + reach {
    if lines.first_where(line => line.at(end - 1) == '-') is some(debit) { debits.push(debit) }
  }

  debits
}

// Only a field and its two neighbors change in a move.
fn failures_near(layout: Layout, index: Int, lines: [Line]) -> Int {
  layout.fields[max(index - 1, 0)..min(index + 2, layout.fields.size)].sum(
    field => field.failures(lines)
  )
}

// The nearest come first, beginning with the span itself, where another format may be all it takes.
// But part of a date is often a shorter date by chance, so its own format's width is tried first.
fn nearby_spans(field: Field) -> List<Span> {
  claim every near in result {
    (near.start - field.span.start).abs() <= reach and (near.end - field.span.end).abs() <= reach
  }

  span = field.span
  var spans = List<Span>()
  for start in span.start - reach..=span.start + reach {
    for end in span.end - reach..=span.end + reach {
      if Span.checked(start, end) is some(near) { spans.push(near) }
    }
  }

  spans.sorted_by(near => {
    changes_date = field.format.kind == :date and near.width() != field.format.label.size
    (changes_date, (near.start - span.start).abs() + (near.end - span.end).abs())
  })
}

// What changing a field does to its own cells, on `tried` lines. One that fit is altered if it gets
// another value, or none.
data Effect { tried: Int, mended: Int, altered: Int }

fn Effect.of(was: Field, now: Field, lines: [Line]) -> Effect {
  claim result.tried == lines.size
  claim result.altered == lines.count(line => alters(was, now, line))
  claim (result.altered == 0) == every line in lines { not alters(was, now, line) }
  claim result.mended <= lines.count(line => mends(was, now, line))
  claim if are_numbered_apart(lines) { result.mended == lines.count(line => mends(was, now, line)) }
  claim if any line in lines { mends(was, now, line) } { result.mended >= 1 }
  claim if mends_two(was, now, lines) { result.mended >= 2 }

  var mended = Set<Int>(), altered = 0
  for at, line in lines {
    invariant every done in lines[..at] {
      if mends(was, now, done) { mended.has(done.number) }
    }

    invariant if are_numbered_apart(lines) {
      mended.size == lines[..at].count(done => mends(was, now, done))
        and every later in at..lines.size { not mended.has(lines[later].number) }
    }

    (before, after) = (was.value_in(line), now.value_in(line))
    if before is none and after is not none { mended.add(line.number) }
    if before is not none and after != before { altered += 1 }
  }

  Effect { tried: lines.size, mended: mended.size, altered }
}

// Cutting a field down until it dodges a typo would reduce the failures too, but would lose digits
// from the good cells. So a move has to mend more cells than it alters, and more than a lone one.
fn Effect.is_convincing(self) -> Bool { @mended > @altered and @mended >= min(2, @tried) }

fn Effect.only_mends(self) -> Bool { @altered == 0 and @is_convincing() }
