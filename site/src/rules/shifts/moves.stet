// The search for a field's boundaries among the columns near it.
part of shifts

const most_moves = 3
const lines_to_try = 60

// The most promising moves that pass the check, with the fewest failures first.
fn Search.best_moves(self) -> List<Shift> {
  claim every move in result { move.is_sound(@layout, @lines) }

  var moves = List<Shift>()
  for proposal in proposals(@layout, @lines) {
    if moves.size == most_moves { break }
    moves.push(@checked(proposal) else continue)
  }

  moves.sort_by(move => move.failures_after)
  moves
}

// The most promising come first.
fn proposals(layout: Layout, lines: [Line]) -> List<Proposal> {
  claim every proposal in result { proposal.is_for(layout) }
  claim every proposal in result {
    spares_overpunches(layout, proposal.layout, proposal.index, lines)
  }

  var found = List<Proposal>()
  for index in 0..layout.fields.size {
    if best_move(layout, index, lines) is some(proposal) { found.push(proposal) }
  }

  found.sort_by(proposal => -proposal.gain)
  found
}

// The move of one field that mends the most cells.
fn best_move(layout: Layout, index: Int, lines: [Line]) -> Proposal? {
  claim if result is some(proposal) { proposal.is_for(layout) }
  claim if result is some(proposal) {
    spares_overpunches(layout, proposal.layout, proposal.index, lines)
  }

  was = layout.fields[index]
  tried = trial_lines(was, lines)
  if was.failures(tried) == 0 { return none }

  first_free = first_free_column(layout, index, lines)
  candidates = nearby_spans(was)
    .filter(span => span.start >= first_free)
    .map(span => guess.moved(was, span, tried))
    .filter(now => Effect.of(was, now, tried).is_convincing())
  best = try best_of(candidates, layout, index, tried)
  if not best.now.is_guessed { return best }

  // A date's format or a decimal mark is picked by all the cells, and the search has seen a few.
  picked = guess.moved(best.now, best.now.span, lines)
  if Effect.of(was, picked, tried).is_convincing() {
    best_of([picked], layout, index, tried)
  } else {
    none
  }
}

// The candidate for a field that mends the most cells. A later one has to be clearly better.
fn best_of(candidates: [Field], layout: Layout, index: Int, tried: [Line]) -> Proposal? {
  proved require 0 <= index < layout.fields.size
  proved require every now in candidates { is_candidate(layout.fields[index], now) }
  claim if result is some(proposal) {
    proposal.is_for(layout) and proposal.index == index and candidates.has(proposal.now)
  }

  var best: Proposal? = none
  for now in candidates {
    for pulls_neighbors in [true, false] {
      var changed = layout.reshaped(index, now.span, pulls_neighbors) else continue
      changed.paint(now)
      gain = failures_near(layout, index, tried) - failures_near(changed, index, tried)
      to_beat = best.map(it => it.gain + guess.likely_typos(tried)) else 0
      if gain > to_beat {
        best = Proposal { index, was: layout.fields[index], now, layout: changed, gain }
      }
    }
  }

  best
}

// A few lines stand for a long sample, with some of the failing ones added so that they aren't
// missed.
fn trial_lines(field: Field, lines: [Line]) -> List<Line> {
  if lines.size <= lines_to_try { return lines.list() }
  failing = lines.filter(line => not field.fits(line))
  spread(lines, lines_to_try) + spread(failing, lines_to_try / 6) + first_debits(field, lines)
}

// The first line with a minus sign in each column where an amount could end. Without one, a column
// of signs that's nearly all blank would be cut off as padding.
fn first_debits(field: Field, lines: [Line]) -> List<Line> {
  if field.format.kind != :amount { return [] }
  var debits = List<Line>()
  for end in field.span.end - reach..=field.span.end + reach {
    if lines.first_where(line => line.at(end - 1) == '-') is some(debit) { debits.push(debit) }
  }

  debits
}

// Only a field and its two neighbors change in a move.
fn failures_near(layout: Layout, index: Int, lines: [Line]) -> Int {
  layout.fields[max(index - 1, 0)..min(index + 2, layout.fields.size)].sum(
    field => field.failures(lines)
  )
}

// The nearest come first, beginning with the span itself, where another format may be all it takes.
// But part of a date is often a shorter date by chance, so its own format's width is tried first.
fn nearby_spans(field: Field) -> List<Span> {
  claim every near in result {
    (near.start - field.span.start).abs() <= reach and (near.end - field.span.end).abs() <= reach
  }

  span = field.span
  var spans = List<Span>()
  for start in span.start - reach..=span.start + reach {
    for end in span.end - reach..=span.end + reach {
      if Span.checked(start, end) is some(near) { spans.push(near) }
    }
  }

  spans.sorted_by(near => {
    changes_date = field.format.kind == :date and near.width() != field.format.label.size
    (changes_date, (near.start - span.start).abs() + (near.end - span.end).abs())
  })
}
