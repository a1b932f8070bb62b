// The analyst's work: her sample, the plan that she's making of it, and her place in them. Every
// change to the first two goes through this file, so that it's saved and can be undone.
import extra/undo
import widgets/toasts
import ./rules/field { Field }
import ./rules/layout { Layout }
import ./rules/plan { Plan, Revision }
import ./rules/report
import ./rules/sample { Sample }
import ./rules/span { Span }
import ./rules/splitting
import ./rules/strokes
import ./rules/totals { Place, Total, unmoved }
import ./saved

data Snapshot { sample: Frozen<Sample>, plan: Plan, active: Int }

pub var sample = Frozen.of(saved.load_sample())
pub var plan = saved.load_plan()

// The position in the plan of the record type that's being painted.
pub var active = 0

// The field in this column is the selected one, so a selection can't outlive its field.
pub var cursor: Int? = none

var history = undo.History<Snapshot>.new(max_steps: 200)

// What's being renamed, so that a name that's typed a letter at a time is one step to undo.
var renaming: Text? = none

pub live layout = @plan.types[@active].layout

// Whatever reads every line goes by these three. They stay the same while a name is typed, so none
// of that is done again for each letter. Only the first changes when a total does.
pub live unnamed_with_totals = @plan.without_names()
pub live unnamed_plan = @unnamed_with_totals.without_totals()
pub live unnamed_layout = @unnamed_plan.types[@active].layout

pub live padding = @sample.lines.filter(line => @unnamed_plan.is_padding(line))

// The searches go by these two, since padding may be wider than any other line.
pub live unpadded_lines = @unnamed_plan.without_padding(@sample.lines)
pub live unpadded_width = @unpadded_lines.map(line => line.chars.size).max() else 0

pub live lines = @unnamed_plan.lines_of(@active, @sample.lines)

pub live failing_lines =
  @lines.filter(line => @unnamed_layout.fields.any(field => not field.fits(line)))

pub live strays = report.strays(@unnamed_plan, @sample.lines)
pub live selected = @layout.field_at(try @cursor)

pub live selected_place: Place? = Place {
  layout: @active,
  field: try @layout.index_at(try @cursor),
}

pub live can_undo = @history.can_undo()
pub live can_redo = @history.can_redo()

// A layout that was made for another file may reach past this one's lines.
pub live width = max(@sample.width, @layout.fields.last()?.span.end else 0)

pub fn select(column: Int?) { @cursor = column }

pub fn open_type(index: Int) {
  if index == @active { return }
  @active = index
  @cursor = none
}

// Of the types that have lines, the one with the most fields is then open, or else the one with the
// most lines.
pub fn split(marker: Span) {
  if @plan.marker == marker { return }
  revision = splitting.split(@plan, marker, @sample.lines) else return
  next = revision.plan
  main_type = List.filled_by(next.types.size, index => index).max_by(index => {
    count = next.lines_of(index, @sample.lines).size
    (count > 0, next.types[index].layout.fields.size, count)
  })

  revise(revision, main_type else 0)
  select(none)
}

// For a change that keeps every field in its position, and adds none.
pub fn adjust_layout(changed: Layout) { set_layout(changed, unmoved(changed.fields.size)) }

// `heirs` has the position in the changed layout of each field that the open one has.
pub fn set_layout(changed: Layout, heirs: List<Int?>) {
  revise(@plan.with_layout(@active, changed, heirs), @active)
}

pub fn revise(revision: Revision, next_active: Int) {
  titles = revision.lost.map(total => @plan.field(total.place).title())
  if not titles.is_empty() {
    toasts.show(loss_notice(titles), kind: :warning, duration: 12s)
  }

  set_plan(revision.plan, next_active)
}

fn loss_notice(titles: [Text]) -> Text {
  what = match titles {
    [title] => "The total of {title} was removed, since it needs"
    else => "The totals of {titles.join(", ")} were removed, since each needs"
  }

  "{what} a field or a layout that has gone or no longer suits it. You can undo that."
}

// It's only impossible if the plan has changed since the total was drawn up.
pub fn set_total(total: Total) { set_plan(@plan.with_total(total) else return, @active) }

pub fn remove_total(place: Place) { set_plan(@plan.without_total(place), @active) }

pub fn set_skipping(skips_nines: Bool) { set_plan(@plan.with_skipping(skips_nines), @active) }

pub fn set_plan(next: Plan, next_active: Int) {
  if next == @plan { return }
  @history.record(snapshot())
  commit(Snapshot { sample: @sample, plan: next, active: next_active })
}

pub fn open(take next_sample: Sample, next_plan: Plan) {
  @history.record(snapshot())

  // It's saved even if it's on show already, since it may only be standing in for a larger one.
  saved.save_sample(next_sample)
  saved.save_plan(next_plan)
  show(Snapshot { sample: Frozen.of(next_sample), plan: next_plan, active: 0 })
  select(none)
}

pub fn rename_field(name: Str) {
  field = @selected else return
  var changed = copy @layout
  changed.paint(Field { ..field, name })
  next = @plan.with_layout(@active, changed, unmoved(changed.fields.size)).plan
  rename("field {@active} {field.span.start}", next)
}

pub fn rename_type(name: Str) {
  var next = copy @plan
  next.rename(@active, name)
  rename("type {@active}", next)
}

fn rename(subject: Str, next: Plan) {
  if @renaming != subject { @history.record(snapshot()) }
  commit(Snapshot { ..snapshot(), plan: next })
  @renaming = subject
}

// Returns false, and does nothing, if the selected field would swallow a neighbor.
pub fn resize_field(span: Span) -> Bool {
  index = @layout.index_at(@cursor else return false) else return false
  adjust_layout(strokes.resized(@layout, index, span, @lines) else return false)
  select(span.start)
  true
}

pub fn undo_step() {
  var shown = snapshot()
  if @history.undo(edit shown) { commit(shown) }
}

pub fn redo_step() {
  var shown = snapshot()
  if @history.redo(edit shown) { commit(shown) }
}

fn snapshot() -> Snapshot { Snapshot { sample: @sample, plan: @plan, active: @active } }

// Another tab has saved. Undo would now erase that tab's work, so the history goes.
pub fn take_over(take next_sample: Sample, next_plan: Plan) {
  @history.clear()
  show(Snapshot {
    sample: Frozen.of(next_sample),
    plan: next_plan,
    active: min(@active, next_plan.types.size - 1),
  })
}

fn commit(next: Snapshot) {
  if (next.sample.name, next.sample.text) != (@sample.name, @sample.text) {
    saved.save_sample(next.sample.value)
  }

  saved.save_plan(next.plan)
  show(next)
}

fn show(next: Snapshot) {
  if next.active != @active or next.plan.types.size != @plan.types.size { @cursor = none }
  (@sample, @plan, @active) = (next.sample, next.plan, next.active)
  @renaming = none
}
