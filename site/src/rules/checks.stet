// Checks each total on each of its trailers.
import big { power }
import ./figures { Comparison, Figure, decimals_in, worth_of }
import ./plan { Plan }
import ./report { fits_layout, fits_some_layout }
import ./sample { Line, are_numbered_apart }
import ./totals { Place, Rule, Term, Total }

part proofs/checks

pub type Outcome =
  | checked(Comparison)
  | spoiled(by: Line)  // That's the first unfit line that could have changed the answer.
  | no_trailer

// `line` is the trailer, or else the first of the lines that have none.
pub data Result { place: Place, line: Line, outcome: Outcome }

pub type Agreement = agrees | differs | unchecked

pub fn Result.agreement(self) -> Agreement {
  :checked(comparison) = @outcome else return :unchecked
  if comparison.agrees() { :agrees } else { :differs }
}

// The stated value, the found one and the difference. All three are empty if it's unchecked.
pub fn Result.figures(self) -> (Text, Text, Text) {
  :checked(comparison) = @outcome else return ("", "", "")
  (comparison.stated, comparison.found.text(), comparison.difference.text())
}

// Says why a result is unchecked.
pub fn Result.note(self, plan: Plan) -> Text {
  match @outcome {
    :checked(_) => ""
    :spoiled(line) => "Line {line.number} is unfit: {report.reason(plan, line)}"
    :no_trailer => "Line {@line.number} has no trailer below it"
  }
}

// They're in order of line and then column. `strays` are the lines that fit no layout, which the
// caller has already, so that no cell is tested again.
pub fn results(plan: Plan, lines: [Line], strays: [Line]) -> List<Result> {
  // Every result is a true one, and none is missing.
  claim if are_numbered_apart(lines) and strays == report.strays(plan, lines) {
    every one in result {
      any total in plan.totals { one.is_true_of(total, plan, lines) }
    }
  }

  claim every total in plan.totals { are_all_there(result, total, plan, lines) }

  if plan.totals.is_empty() { return [] }
  survey = Survey.of(plan, lines, strays)
  var found = List<Result>()
  for done, total in plan.totals {
    invariant if survey.is_true() {
      every one in found {
        any own in plan.totals { one.is_true_of(own, plan, lines) }
      }
    }

    invariant every at in 0..done { are_all_there(found, plan.totals[at], plan, lines) }

    found.append(survey.results(total))
  }

  found.sorted_by(one => (one.line.number, plan.field(one.place).span.start, one.place.layout))
}

// Each count of one layout or of all, and each sum of one amount, that the field could state.
pub fn plain_totals(plan: Plan, place: Place) -> List<Total> {
  layouts = List.filled_by(plan.types.size, layout => layout)
  var rules = layouts.map(layout => Rule.count([layout]))
  if layouts.size > 1 { rules.push(:count(layouts)) }
  rules.append(plan.places_of(:amount).map(amount => Rule.sum([Term { amount }])))
  rules.map(rule => Total { place, rule }).filter(total => total.flaw(plan.types) is none)
}

// The totals that agree on every trailer, and aren't always zero.
pub fn borne_out(totals: [Total], plan: Plan, lines: [Line], strays: [Line]) -> List<Total> {
  survey = Survey.of(plan, lines, strays)
  totals.filter(total => survey.bears_out(total))
}

// For each line, the layout that its marker gives it, and whether it's unfit.
type Survey { plan: read Plan, lines: [Line], layouts: List<Int?>, is_unfit: List<Bool> }
  claim @layouts.size == @lines.size and @is_unfit.size == @lines.size
  claim every at, line in @lines { @layouts[at] == @plan.type_of(line) }

spec fn Survey.is_true(self) -> Bool {
  every at, line in @lines { @is_unfit[at] == not fits_some_layout(@plan, line) }
}

fn Survey.of(plan: Plan, lines: [Line], strays: [Line]) -> Survey {
  claim result.plan == plan and result.lines == lines
  claim if are_numbered_apart(lines) and strays == report.strays(plan, lines) { result.is_true() }

  unfit = Set.of(strays.map(line => line.number))
  prove every at in 0..lines.size {
    if are_numbered_apart(lines) and strays == report.strays(plan, lines) {
      unfit.has(lines[at].number) == not fits_some_layout(plan, lines[at])
    }
  } by {
    stray_by_number(plan, lines, strays, at)
  }

  Survey {
    plan,
    lines,
    layouts: lines.map(line => plan.type_of(line)),
    is_unfit: lines.map(line => unfit.has(line.number)),
  }
}

// The positions of the lines that a trailer covers. It's the last of them itself.
data Batch { start: Int, end: Int }

fn Survey.batches(self, layout: Int) -> List<Batch> {
  claim every batch in result { is_batch(@plan, layout, @lines, batch.start, batch.end) }
  claim every at, own in @layouts {
    if own == layout {
      any batch in result { batch.end == at + 1 }
    }
  }

  claim every at in (result.last()?.end else 0)..@lines.size { @layouts[at] != layout }

  var batches = List<Batch>(), start = 0
  for at, own in @layouts {
    if own != layout { continue }
    batches.push(Batch { start, end: at + 1 })
    start = at + 1
  }

  batches
}

fn Survey.results(self, total: Total) -> List<Result> {
  claim if @is_true() {
    every one in result { one.is_true_of(total, @plan, @lines) }
  }

  claim are_all_there(result, total, @plan, @lines)

  batches = @batches(total.place.layout)
  var found = batches.map(batch => @result_for(total, batch))
  if @left_over(total, batches.last()?.end else 0) is some(last) { found.push(last) }
  found
}

fn Survey.result_for(self, total: Total, batch: Batch) -> Result {
  proved require is_batch(@plan, total.place.layout, @lines, batch.start, batch.end)
  claim if @is_true() { result.is_true_of(total, @plan, @lines) }
  claim result.place == total.place and result.line == @lines[batch.end - 1]
  claim result.outcome is not :no_trailer

  Result { place: total.place, line: @lines[batch.end - 1], outcome: @outcome(total, batch) }
}

// The lines from `start` on are those below the last trailer.
fn Survey.left_over(self, total: Total, start: Int) -> Result? {
  proved require 0 <= start <= @lines.size
    and (start == 0 or @layouts[start - 1] == total.place.layout)
  proved require every at in start..@lines.size { @layouts[at] != total.place.layout }
  claim if result is some(one) {
    one.is_true_of(total, @plan, @lines) and one.place == total.place and one.outcome is :no_trailer
  }

  claim if result is none {
    every at in 0..@lines.size { not is_left_over(at, total, @plan, @lines) }
  }

  for at in start..@lines.size {
    invariant every above in 0..at { not is_left_over(above, total, @plan, @lines) }

    if @layouts[at] is some(layout) and total.rule.uses(layout) {
      return Result { place: total.place, line: @lines[at], outcome: :no_trailer }
    }
  }

  none
}

fn Survey.bears_out(self, total: Total) -> Bool {
  var is_always_zero = true
  for batch in @batches(total.place.layout) {
    :checked(comparison) = @outcome(total, batch) else return false
    if not comparison.agrees() { return false }
    if not comparison.found.is_zero() { is_always_zero = false }
  }

  not is_always_zero
}

fn Survey.outcome(self, total: Total, batch: Batch) -> Outcome {
  proved require 0 <= batch.start < batch.end <= @lines.size
  claim result is not :no_trailer
  claim if @is_true() {
    result.is_true_of(total, @plan, @lines[batch.start..batch.end])
  }

  for at in batch.start..batch.end {
    if @spoils(total, at) { return :spoiled(@lines[at]) }
  }

  addends = @addends(total.rule, batch)
  comparison = Comparison.of(@value(total.place, batch.end - 1), addends)
  prove loses_no_decimal(total.rule, @plan, @lines[batch.start..batch.end], comparison.found.places)
  :checked(comparison)
}

fn Survey.spoils(self, total: Total, at: Int) -> Bool {
  claim if @is_true() { result == is_to_blame(@lines[at], total, @plan) }

  if not @is_unfit[at] { return false }
  layout = @layouts[at] else return not (@lines[at].is_blank() or @plan.is_padding(@lines[at]))
  layout == total.place.layout or total.rule.uses(layout)
}

fn Survey.addends(self, rule: Rule, batch: Batch) -> List<Figure> {
  proved require 0 <= batch.start < batch.end <= @lines.size
  spec covered = @lines[batch.start..batch.end]
  claim every places: Int {
    result.sum(addend => addend.worth(places)) == comes_to(rule, @plan, covered, places)
  }

  claim every places: Int {
    if every addend in result { addend.places <= places } {
      loses_no_decimal(rule, @plan, covered, places)
    }
  }

  match rule {
    :count(layouts) => {
      covered = @layouts[batch.start..batch.end]
      [Figure.whole(covered.count(own => own is some(layout) and layouts.has(layout)))]
    }
    :sum(terms) => {
      var addends = List<Figure>()
      for done, term in terms {
        // The addends so far come to what the terms so far do.
        invariant every places: Int {
          addends.sum(addend => addend.worth(places))
            == terms[..done].sum(it => covered.sum(line => share_of(line, it, @plan, places)))
        }

        invariant every at in 0..done { has_decimals_of(addends, terms[at], @plan, covered) }

        addends.append(@amounts(term, batch))
      }

      addends
    }
  }
}

fn Survey.amounts(self, term: Term, batch: Batch) -> List<Figure> {
  proved require 0 <= batch.start < batch.end <= @lines.size
  spec covered = @lines[batch.start..batch.end]
  claim every places: Int {
    result.sum(amount => amount.worth(places))
      == covered.sum(line => share_of(line, term, @plan, places))
  }

  claim has_decimals_of(result, term, @plan, covered)

  var amounts = List<Figure>()
  for at in batch.start..batch.end {
    invariant every places: Int {
      amounts.sum(amount => amount.worth(places))
        == @lines[batch.start..at].sum(line => share_of(line, term, @plan, places))
    }

    if @layouts[at] != term.amount.layout { continue }
    if term.only is some(only) and not only.values.has(@value(only.code, at)) { continue }
    amount = Figure.read(@value(term.amount, at))
    amounts.push(if term.is_subtracted { amount.negated() } else { amount })
  }

  amounts
}

fn Survey.value(self, place: Place, at: Int) -> Text {
  claim result == exported(@plan, place, @lines[at])

  @plan.field(place).value_in(@lines[at]) else panic("the line fits")
}
