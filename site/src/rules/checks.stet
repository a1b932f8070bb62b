// Checks each total on each of its trailers.
import ./figures { Comparison, Figure }
import ./plan { Plan }
import ./report
import ./sample { Line }
import ./totals { Place, Rule, Term, Total }

pub type Outcome =
  | checked(Comparison)
  | spoiled(by: Line)  // That's the first unfit line that could have changed the answer.
  | no_trailer

// `line` is the trailer, or else the first of the lines that have none.
pub data Result { place: Place, line: Line, outcome: Outcome }

pub type Verdict = agrees | differs | unchecked

pub fn Result.verdict(self) -> Verdict {
  :checked(comparison) = @outcome else return :unchecked
  if comparison.agrees() { :agrees } else { :differs }
}

// The stated value, the found one and the difference. All three are empty if it's unchecked.
pub fn Result.figures(self) -> (Text, Text, Text) {
  :checked(comparison) = @outcome else return ("", "", "")
  (comparison.stated, comparison.found.text(), comparison.difference.text())
}

// Says why a result is unchecked.
pub fn Result.note(self, plan: Plan) -> Text {
  match @outcome {
    :checked(_) => ""
    :spoiled(line) => "Line {line.number} is unfit: {report.reason(plan, line)}"
    :no_trailer => "Line {@line.number} has no trailer below it"
  }
}

// They're in order of line and then column. `strays` are the lines that fit no layout, which the
// caller has already, so that no cell is tested again.
pub fn results(plan: Plan, lines: [Line], strays: [Line]) -> List<Result> {
  if plan.totals.is_empty() { return [] }
  survey = Survey.of(plan, lines, strays)
  plan.totals
    .flat_map(total => survey.results(total))
    .sorted_by(one => (one.line.number, plan.field(one.place).span.start, one.place.layout))
}

// Each count of one layout or of all, and each sum of one amount, that the field could state.
pub fn plain_totals(plan: Plan, place: Place) -> List<Total> {
  layouts = List.filled_by(plan.types.size, layout => layout)
  var rules = layouts.map(layout => Rule.count([layout]))
  if layouts.size > 1 { rules.push(:count(layouts)) }
  rules.append(plan.places_of(:amount).map(amount => Rule.sum([Term { amount }])))
  rules.map(rule => Total { place, rule }).filter(total => total.flaw(plan.types) is none)
}

// The totals that agree on every trailer, and aren't always zero.
pub fn borne_out(totals: [Total], plan: Plan, lines: [Line], strays: [Line]) -> List<Total> {
  survey = Survey.of(plan, lines, strays)
  totals.filter(total => survey.bears_out(total))
}

// For each line, the layout that its marker gives it, and whether it's unfit.
type Survey { plan: read Plan, lines: [Line], layouts: List<Int?>, is_unfit: List<Bool> }

fn Survey.of(plan: Plan, lines: [Line], strays: [Line]) -> Survey {
  unfit = Set.of(strays.map(line => line.number))
  Survey {
    plan,
    lines,
    layouts: lines.map(line => plan.type_of(line)),
    is_unfit: lines.map(line => unfit.has(line.number)),
  }
}

// The positions of the lines that a trailer covers. It's the last of them itself.
data Batch { start: Int, end: Int }

fn Survey.batches(self, layout: Int) -> List<Batch> {
  var batches = List<Batch>(), start = 0
  for at, own in @layouts {
    if own != layout { continue }
    batches.push(Batch { start, end: at + 1 })
    start = at + 1
  }

  batches
}

fn Survey.results(self, total: Total) -> List<Result> {
  batches = @batches(total.place.layout)
  var found = batches.map(batch => Result {
    place: total.place,
    line: @lines[batch.end - 1],
    outcome: @outcome(total, batch),
  })

  for at in (batches.last()?.end else 0)..@lines.size {
    if @layouts[at] is some(layout) and total.rule.uses(layout) {
      found.push(Result { place: total.place, line: @lines[at], outcome: :no_trailer })
      break
    }
  }

  found
}

fn Survey.bears_out(self, total: Total) -> Bool {
  var is_always_zero = true
  for batch in @batches(total.place.layout) {
    :checked(comparison) = @outcome(total, batch) else return false
    if not comparison.agrees() { return false }
    if not comparison.found.is_zero() { is_always_zero = false }
  }

  not is_always_zero
}

fn Survey.outcome(self, total: Total, batch: Batch) -> Outcome {
  for at in batch.start..batch.end {
    if @spoils(total, at) { return :spoiled(@lines[at]) }
  }

  :checked(Comparison.of(@value(total.place, batch.end - 1), @addends(total.rule, batch)))
}

fn Survey.spoils(self, total: Total, at: Int) -> Bool {
  if not @is_unfit[at] { return false }
  layout = @layouts[at] else return not @lines[at].is_blank()
  layout == total.place.layout or total.rule.uses(layout)
}

fn Survey.addends(self, rule: Rule, batch: Batch) -> List<Figure> {
  match rule {
    :count(layouts) => {
      covered = @layouts[batch.start..batch.end]
      [Figure.whole(covered.count(own => own is some(layout) and layouts.has(layout)))]
    }
    :sum(terms) => terms.flat_map(term => @amounts(term, batch))
  }
}

fn Survey.amounts(self, term: Term, batch: Batch) -> List<Figure> {
  var amounts = List<Figure>()
  for at in batch.start..batch.end {
    if @layouts[at] != term.amount.layout { continue }
    if term.only is some(only) and not only.values.has(@value(only.code, at)) { continue }
    amount = Figure.read(@value(term.amount, at))
    amounts.push(if term.is_subtracted { amount.negated() } else { amount })
  }

  amounts
}

fn Survey.value(self, place: Place, at: Int) -> Text {
  @plan.field(place).value_in(@lines[at]) else panic("the line fits")
}
