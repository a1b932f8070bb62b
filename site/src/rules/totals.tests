import ./helpers { columns, lines_of }
import ./ledger { amount, closing, gross, items, ledger, ledger_plan, opening, side }
import ./plan { Plan, Revision }
import ./splitting
import ./strokes { Stroke }

test "an impossible total is refused, and its flaw is named" {
  (place, rule, flaw) = each<(Place, Rule, Flaw)>(
    (closing, :count([1]), :not_digits),
    (side, :count([1]), :not_digits),
    (items, :count([]), :no_layouts),
    (items, :count([1, 4]), :lost_layout),
    (items, :sum([Term { amount }]), :not_amount),
    (gross, :sum([]), :no_terms),
    (gross, :sum([Term { amount }, Term { amount: gross }]), :own_term),
    (gross, :sum([Term { amount: items }]), :bad_term),
    (gross, :sum([Term { amount, only: Filter { code: items, values: ["02"] } }]), :bad_code),
    (gross, :sum([Term { amount, only: Filter { code: amount, values: ["1"] } }]), :bad_code),
    (gross, :sum([Term { amount, only: Filter { code: side, values: [] } }]), :no_values),
  )
  expect Total { place, rule }.flaw(ledger_plan().types) == flaw
  expect ledger_plan().with_total(Total { place, rule }) is none
}

test "a field has one total at most" {
  total = Total { place: gross, rule: :sum([Term { amount: opening }]) }
  plan = ledger_plan().with_total(total) else panic("it's possible")
  expect plan.totals.size == 4 and plan.total_at(gross) == total
  expect plan.without_total(gross).totals == ledger_plan().totals[..3]
}

// Each total as the names of all that it needs, which no move should change.
fn needs(plan: Plan) -> List<Text> {
  plan.totals.map(total => {
    names = match total.rule {
      :count(layouts) => layouts.map(layout => Text(plan.types[layout].marks[0].first_chars(1)))
      :sum(terms) => terms.map(term => {
        code = term.only.map(only => " by {plan.field(only.code).name}") else ""
        "{plan.field(term.amount).name}{code}"
      })
    }

    "{plan.field(total.place).name}: {names.join(", ")}"
  })
}

// Checks that the other totals are just as they were.
fn lost_from(plan: Plan, revision: Revision?) -> List<Text> {
  next = revision else panic("the change makes sense")
  lost = next.lost.map(total => plan.field(total.place).name)
  expect needs(next.plan) == needs(plan).filter(text => not lost.has(Text(text.cut(':').0)))
  lost
}

fn stroked(plan: Plan, index: Int, stroke: Stroke) -> Revision? {
  layout = plan.types[index].layout
  changed = try stroke.applied(layout, plan.lines_of(index, lines_of(ledger)))
  plan.with_layout(index, changed, stroke.heirs(layout, changed))
}

// The stroke's columns count from 0, so `amount` has 1 to 7 and `side` has 8.
fn lost_by(stroke: Stroke) -> List<Text> {
  lost_from(ledger_plan(), stroked(ledger_plan(), 1, stroke))
}

test "a total follows a field that's resized, shortened, or no longer first" {
  expect lost_by(:pull(columns(2, 8), :right, 5)) == []
  expect lost_by(:sweep(:paint(:code), 0, 0)) == []
  expect lost_by(:sweep(:paint(:amount), 0, 3)) == []
  expect lost_by(:sweep(:erase, 6, 7)) == []
  expect lost_by(:sweep(:paint(:amount), 1, 7)) == []
}

test "a total goes with a field that's erased, covered, cut in two or given another kind" {
  expect lost_by(:sweep(:erase, 8, 8)) == ["closing"]
  expect lost_by(:sweep(:paint(:text), 8, 8)) == ["closing"]
  expect lost_by(:sweep(:paint(:code), 7, 8)) == ["closing"]
  expect lost_by(:sweep(:paint(:amount), 0, 7)) == ["closing", "gross"]
  expect lost_by(:sweep(:erase, 4, 4)) == ["closing", "gross"]
}

test "a total goes with a field that loses half its columns or more, but only to its own kind" {
  expect lost_by(:sweep(:paint(:amount), 4, 7)) == ["closing", "gross"]
  expect lost_by(:sweep(:paint(:amount), 5, 7)) == []
  expect lost_by(:sweep(:paint(:text), 1, 6)) == []
  expect lost_by(:sweep(:erase, 1, 6)) == []

  // The count has two columns.
  plan = ledger_plan()
  expect lost_from(plan, stroked(plan, 2, :sweep(:paint(:code), 0, 1))) == ["items"]
}

test "a total follows its layouts, and goes with any one of them" {
  plan = ledger_plan()
  expect lost_from(plan, plan.with_type(RecordType { name: "", marks: ["X"] })) == []
  expect lost_from(plan, plan.without_type(0)) == ["closing", "lines"]
  expect lost_from(plan, plan.merged(2, 3)) == ["items", "closing", "lines"]
  expect lost_from(plan, plan.without_marker(2)) == ["items", "closing", "lines", "gross"]

  // The wider marker finds the layouts in the opposite order.
  reversed = lines_of(ledger.reversed())
  expect lost_from(plan, splitting.split(plan, columns(1, 2), reversed)) == []
}

type Column = Int where 0 <= it <= 10
type Brush = erase | amount | code

test "no run of strokes passes a total to another field" (
  sweeps: List<(Bool, Brush, Column, Column)>,
) {
  var plan = ledger_plan()
  for (is_detail, brush, from, to) in sweeps {
    tool: strokes.Tool = match brush {
      :erase => :erase
      :amount => :paint(:amount)
      :code => :paint(:code)
    }

    revision = stroked(plan, if is_detail { 1 } else { 2 }, :sweep(tool, from, to))
    _ = lost_from(plan, revision)
    plan = revision?.plan else panic("a sweep always applies")
  }
}
