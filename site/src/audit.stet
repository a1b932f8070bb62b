// How the file fares against its own totals.
import ./rules/checks { Agreement }
import ./work

live results = checks.results(work.unnamed_with_totals, work.sample.lines, work.strays)

// Those that don't agree come first.
pub live listed = @results.sorted_by(one => one.agreement() == :agrees)

pub live counts = Map.of(Agreement.all, it => (it, @results.count(one => one.agreement() == it)))

// The cells that differ, by their line's number and their columns.
pub live differences = Map.of(
  @results.filter(one => one.agreement() == :differs),
  one => ((one.line.number, work.unnamed_plan.field(one.place).span), one.figures()),
)
