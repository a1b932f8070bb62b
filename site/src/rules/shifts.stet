// Suggests shifted boundaries. The search only proposes, and `Shift.checked` has the last word: it
// counts the failures on every line, and is the only way to make a Shift.
import ./field { Field }
import ./guess
import ./layout { Layout }
import ./sample { Line, spread }
import ./span { Span }

// How many columns a boundary may move.
const reach = 3
const most_suggestions = 3
const lines_to_try = 60

// `layout` is what the layout becomes, with the field `was` turned into `now`.
pub type Shift {
  pub readonly was: Field,
  pub readonly now: Field,
  pub readonly layout: Layout,
  pub readonly failures_before: Int,
  pub readonly failures_after: Int,
}
  claim @failures_after < @failures_before

data Proposal { was: Field, now: Field, layout: Layout, gain: Int }

// The best suggestion comes first.
pub fn suggest(layout: Layout, lines: [Line]) -> List<Shift> {
  // Each suggestion reduces the failures of the whole layout, and its two counts are the true ones.
  claim every shift in result { shift.layout.failures(lines) < layout.failures(lines) }
  claim every shift in result {
    shift.failures_before == layout.failures(lines)
      and shift.failures_after == shift.layout.failures(lines)
  }

  failures = layout.failures(lines)
  if failures == 0 { return [] }
  proposals(layout, lines)
    .filter_map(proposal => Shift.checked(proposal, failures, lines))
    .sorted_by(shift => shift.failures_after)
}

fn Shift.checked(proposal: Proposal, failures_before: Int, lines: [Line]) -> Shift? {
  failures_after = proposal.layout.failures(lines)
  if failures_after >= failures_before { return none }
  Shift {
    was: proposal.was,
    now: proposal.now,
    layout: proposal.layout,
    failures_before,
    failures_after,
  }
}

fn proposals(layout: Layout, lines: [Line]) -> List<Proposal> {
  var found = List<Proposal>()
  for index in 0..layout.fields.size {
    if best_move(layout, index, lines) is some(proposal) { found.push(proposal) }
  }

  found.sort_by(proposal => -proposal.gain)
  found.truncate(most_suggestions)
  found
}

// The move of one field that mends the most cells. One that's tried later has to be clearly better.
fn best_move(layout: Layout, index: Int, lines: [Line]) -> Proposal? {
  was = layout.fields[index]
  tried = trial_lines(was, lines)
  if was.failures(tried) == 0 { return none }

  var best: Proposal? = none
  for span in nearby_spans(was) {
    now = guess.moved(was, span, tried)
    if not is_convincing(was, now, tried) { continue }
    for pulls_neighbors in [true, false] {
      var changed = layout.reshaped(index, span, pulls_neighbors) else continue
      changed.paint(now)
      gain = failures_near(layout, index, tried) - failures_near(changed, index, tried)
      to_beat = best.map(it => it.gain + guess.likely_typos(tried)) else 0
      if gain > to_beat { best = Proposal { was, now, layout: changed, gain } }
    }
  }

  best
}

// A few lines stand for a long sample, with some of the failing ones added so that they aren't
// missed.
fn trial_lines(field: Field, lines: [Line]) -> List<Line> {
  if lines.size <= lines_to_try { return lines.list() }
  spread(lines, lines_to_try) + spread(lines.filter(line => not field.fits(line)), lines_to_try / 6)
}

// Only a field and its two neighbors change in a move.
fn failures_near(layout: Layout, index: Int, lines: [Line]) -> Int {
  layout.fields[max(index - 1, 0)..min(index + 2, layout.fields.size)].sum(
    field => field.failures(lines)
  )
}

// The nearest come first, beginning with the span itself, where another format may be all it takes.
// But part of a date is often a shorter date by chance, so its own format's width is tried first.
fn nearby_spans(field: Field) -> List<Span> {
  span = field.span
  var spans = List<Span>()
  for start in span.start - reach..=span.start + reach {
    for end in span.end - reach..=span.end + reach {
      if Span.checked(start, end) is some(near) { spans.push(near) }
    }
  }

  spans.sorted_by(near => {
    changes_date = field.format.kind == :date and near.width() != field.format.label.size
    (changes_date, (near.start - span.start).abs() + (near.end - span.end).abs())
  })
}

// Cutting a field down until it dodges a typo would reduce the failures too, but would lose digits
// from the good cells. So a move has to mend more cells than it alters, and more than a lone one.
fn is_convincing(was: Field, now: Field, lines: [Line]) -> Bool {
  var mended = Set<Int>(), altered = 0
  for line in lines {
    before = was.value_of(line.cell(was.span))
    after = now.value_of(line.cell(now.span))
    if before is none and after is not none { mended.add(line.number) }
    if before is not none and after != before { altered += 1 }
  }

  mended.size > altered and mended.size >= min(2, lines.size)
}
