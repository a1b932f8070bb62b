// What it means for a result to be true, in the words of the rules.
part of checks

// The lines from `start` up to `end` are those that one trailer covers. It's the last of them, and
// they go back to just after the previous line of its layout, or to the start.
spec fn is_batch(plan: Plan, layout: Int, lines: [Line], start: Int, end: Int) -> Bool {
  0 <= start < end <= lines.size
    and plan.type_of(lines[end - 1]) == layout
    and (start == 0 or plan.type_of(lines[start - 1]) == layout)
    and every at in start..end - 1 { plan.type_of(lines[at]) != layout }
}

spec fn Result.is_true_of(self, total: Total, plan: Plan, lines: [Line]) -> Bool {
  opaque

  if @place != total.place { return false }
  if @outcome is :no_trailer {
    return any at in 0..lines.size {
      lines[at] == @line
        and is_left_over(at, total, plan, lines)
        and every above in 0..at { not is_left_over(above, total, plan, lines) }
    }
  }

  any end in 1..=lines.size {
    any start in 0..end {
      is_batch(plan, total.place.layout, lines, start, end)
        and lines[end - 1] == @line
        and @outcome.is_true_of(total, plan, lines[start..end])
    }
  }
}

// A total agrees only if the exported rows that it covers come to exactly what it states.
pub proof fn agreement_is_earned(one: Result, total: Total, plan: Plan, lines: [Line]) {
  require one.is_true_of(total, plan, lines) and one.agreement() == :agrees
  claim any end in 1..=lines.size {
    any start in 0..end {
      is_batch(plan, total.place.layout, lines, start, end)
        and lines[end - 1] == one.line
        and rows_come_to_stated(total, plan, lines[start..end])
    }
  }

  prove every end in 1..=lines.size {
    every start in 0..end {
      if one.outcome.is_true_of(total, plan, lines[start..end]) {
        rows_come_to_stated(total, plan, lines[start..end])
      }
    }
  } by {
    batch_agrees(one.outcome, total, plan, lines[start..end])
  }
}

// No result is for a line of padding, or is left unchecked because of one.
pub proof fn padding_gets_no_result(one: Result, total: Total, plan: Plan, lines: [Line]) {
  require one.is_true_of(total, plan, lines)
  claim not plan.is_padding(one.line)
  claim if one.outcome is :spoiled(line) { not plan.is_padding(line) }
}

// Lines come to the same count or sum without their padding.
pub proof fn padding_adds_nothing(rule: Rule, plan: Plan, lines: [Line], places: Int) {
  claim comes_to(rule, plan, lines, places)
    == comes_to(rule, plan, lines.filter(line => not plan.is_padding(line)), places)
}

proof fn batch_agrees(outcome: Outcome, total: Total, plan: Plan, covered: [Line]) {
  claim if outcome is :checked(comparison)
      and comparison.agrees()
      and outcome.is_true_of(total, plan, covered) {
    rows_come_to_stated(total, plan, covered)
  }
}

spec fn rows_come_to_stated(total: Total, plan: Plan, covered: [Line]) -> Bool {
  opaque

  trailer = covered.last() else return false
  stated = exported(plan, total.place, trailer)

  // The trailer and every line that goes into the total is a row of its layout's table.
  are_rows = every line in covered {
    if plan.type_of(line) is some(layout)
        and (layout == total.place.layout or is_used(line, total, plan)) {
      fits_layout(plan, layout, line)
    }
  }

  are_rows and any places: Int {
    decimals_in(stated) <= places
      and loses_no_decimal(total.rule, plan, covered, places)
      and comes_to(total.rule, plan, covered, places) == worth_of(stated, places)
  }
}

// The total has a result for each of its trailers, and another if any line is left over.
spec fn are_all_there(found: [Result], total: Total, plan: Plan, lines: [Line]) -> Bool {
  every at in 0..lines.size {
    (if plan.type_of(lines[at]) == total.place.layout {
      any one in found {
        one.place == total.place and one.line == lines[at] and one.outcome is not :no_trailer
      }
    })
      and if is_left_over(at, total, plan, lines) {
        any one in found { one.place == total.place and one.outcome is :no_trailer }
      }
  }
}

spec fn is_left_over(at: Int, total: Total, plan: Plan, lines: [Line]) -> Bool {
  0 <= at < lines.size
    and is_used(lines[at], total, plan)
    and every below in at..lines.size { plan.type_of(lines[below]) != total.place.layout }
}

spec fn is_used(line: Line, total: Total, plan: Plan) -> Bool {
  layout = plan.type_of(line) else return false
  match total.rule {
    :count(layouts) => any counted in layouts { counted == layout }
    :sum(terms) => any term in terms { term.amount.layout == layout }
  }
}

spec fn is_to_blame(line: Line, total: Total, plan: Plan) -> Bool {
  not line.is_blank()
    and not plan.is_padding(line)
    and not fits_some_layout(plan, line)
    and (plan.type_of(line) is none
      or plan.type_of(line) == total.place.layout
      or is_used(line, total, plan))
}

spec fn Outcome.is_true_of(self, total: Total, plan: Plan, covered: [Line]) -> Bool {
  opaque

  blamed = covered.first_where(line => is_to_blame(line, total, plan))
  match self {
    :spoiled(line) => blamed == line
    :checked(comparison) => blamed is none and is_exact(comparison, total, plan, covered)
    :no_trailer => false
  }
}

spec fn is_exact(comparison: Comparison, total: Total, plan: Plan, covered: [Line]) -> Bool {
  trailer = covered.last() else return false
  (stated, places) = (exported(plan, total.place, trailer), comparison.found.places)
  found = comes_to(total.rule, plan, covered, places)
  comparison.stated == stated
    and decimals_in(stated) <= places
    and loses_no_decimal(total.rule, plan, covered, places)
    and comparison.found.units.value() == found
    and comparison.difference.places == places
    and comparison.difference.units.value() == worth_of(stated, places) - found
}

// The value that a line that fits has in its table.
spec fn exported(plan: Plan, place: Place, line: Line) -> Text {
  field = place.field_in(plan.types) else return ""
  field.value_of(line.cell(field.span)) else ""
}

// The count or the sum of the lines, in units of the `places`th decimal.
spec fn comes_to(rule: Rule, plan: Plan, lines: [Line], places: Int) -> Int {
  match rule {
    :count(layouts) =>
      lines.count(line => plan.type_of(line) is some(own) and layouts.has(own)) * power(10, places)
    :sum(terms) => terms.sum(term => lines.sum(line => share_of(line, term, plan, places)))
  }
}

spec fn share_of(line: Line, term: Term, plan: Plan, places: Int) -> Int {
  if not takes(term, plan, line) { return 0 }
  worth = worth_of(exported(plan, term.amount, line), places)
  if term.is_subtracted { -worth } else { worth }
}

spec fn takes(term: Term, plan: Plan, line: Line) -> Bool {
  plan.type_of(line) == term.amount.layout
    and if term.only is some(only) { only.values.has(exported(plan, only.code, line)) }
}

spec fn loses_no_decimal(rule: Rule, plan: Plan, lines: [Line], places: Int) -> Bool {
  :sum(terms) = rule else return true
  every term in terms {
    every line in lines {
      if takes(term, plan, line) { decimals_in(exported(plan, term.amount, line)) <= places }
    }
  }
}

spec fn has_decimals_of(figures: [Figure], term: Term, plan: Plan, lines: [Line]) -> Bool {
  every line in lines {
    if takes(term, plan, line) {
      any figure in figures {
        figure.places == decimals_in(exported(plan, term.amount, line))
      }
    }
  }
}

// No two lines have the same number, so a number says whether its line is a stray.
proof fn stray_by_number(plan: Plan, lines: [Line], strays: [Line], at: Int) {
  require 0 <= at < lines.size and are_numbered_apart(lines)
  require strays == lines.filter(line => not fits_some_layout(plan, line))
  claim strays.map(line => line.number).has(lines[at].number)
    == not fits_some_layout(plan, lines[at])

  prove if not fits_some_layout(plan, lines[at]) { strays.has(lines[at]) }
}
