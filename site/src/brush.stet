// The tool in hand, and the stroke that's under way. A stroke only changes the work when it ends.
import ./rules/span { Span }
import ./rules/strokes { Edge, Stroke, Tool }
import ./work

pub var tool = Tool.paint(:date)
pub var stroke: Stroke? = none

// A press that never leaves its column is a click.
var has_moved = false

// The layout as it will be if the stroke ends here, so that cells light up during a drag.
pub live layout = if @has_moved and @stroke is some(stroke) {
  stroke.applied(work.layout, work.lines) else work.layout
} else {
  work.layout
}

pub fn pick(next: Tool) {
  @tool = next
  if @stroke is some(:sweep(_, from, to)) { @stroke = :sweep(next, from, to) }
}

pub fn begin_sweep(column: Int) {
  @stroke = :sweep(@tool, column, column)
  @has_moved = false
}

pub fn begin_pull(span: Span, edge: Edge) {
  @stroke = :pull(span, edge, if edge == :left { span.start } else { span.end - 1 })
  @has_moved = false
}

pub fn move_to(column: Int) {
  current = @stroke else return
  next = current.moved_to(column)
  if next == current or next.applied(work.layout, work.lines) is none { return }
  @stroke = next
  @has_moved = true
}

// The arrow keys move the cursor, and with Shift they sweep from where it was.
pub fn step(by: Int, is_sweeping: Bool) {
  from = work.cursor.map(column => min(column, work.width - 1))
  to = from.map(column => (column + by).clamp(0, work.width - 1)) else 0
  if not is_sweeping {
    cancel()
  } else {
    if @stroke is none { begin_sweep(from else 0) }
    move_to(to)
  }

  work.select(to)
}

// Enter ends a sweep, or is a click at the cursor.
pub fn enter() {
  if @stroke is none { begin_sweep(min(work.cursor else return, work.width - 1)) }
  finish()
}

pub fn cancel() { @stroke = none }

// A click on a field selects it, or erases all of it. Anywhere else, a click is a short sweep.
pub fn finish() {
  ended = @stroke else return
  column = ended.span().start
  is_marking = ended is :sweep(:marker, _, _)
  if not @has_moved and not is_marking and work.layout.field_at(column) is some(field) {
    if ended is :sweep(:erase, _, _) { erase(field.span) } else { work.select(column) }
  } else {
    apply(ended)
  }

  cancel()
}

pub fn erase(span: Span) { apply(:sweep(:erase, span.start, span.end - 1)) }

pub fn apply(ended: Stroke) {
  if ended is :sweep(:marker, _, _) {
    work.split(ended.span())

    // A file has one marker, so the next stroke is much likelier to be meant for a field.
    @tool = :paint(:code)
    return
  }

  changed = ended.applied(work.layout, work.lines) else return
  work.set_layout(changed, ended.heirs(work.layout, changed))
  work.select(ended.span().end - 1)
}
