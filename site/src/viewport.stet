// Which lines the sheet shows, and which one it has been asked to point out.
import ./rules/sample { Line }
import ./work

pub table Scope | label: Str {
  own           | "Its lines"
  failing       | "Failing"
  whole         | "Whole file"
}

pub var scope = Scope.own
pub var spotted_line: Int? = none

pub live lines = match @scope {
  :own => work.lines
  :failing => work.failing_lines
  :whole => work.sample.lines
}

pub fn show(next: Scope) { @scope = next }

// Opens the line's layout, selects the first field that it doesn't fit, or else the one in
// `column`, and scrolls to it.
pub action spot(line: Line, column: Int? = none) {
  restart if running

  if work.plan.type_of(line) is some(index) {
    work.open_type(index)
    misfit = work.layout.fields.first_where(field => not field.fits(line))
    work.select(misfit?.span.start else column)
  }

  if not @lines.any(shown => shown.number == line.number) { @scope = :whole }
  @spotted_line = line.number
  await next_draw()
  Window.scroll_to_row("sheet", "{line.number}", -140.0)
  Window.scroll_into_view("selected-tag")
  await sleep(3s)
  @spotted_line = none
}
