// The open record type's settings, and the marker's.
import icons { Icon }
import widgets/menus
import ../rules/markers { most_types }
import ../rules/plan { RecordType, shown_mark }
import ../rules/splitting
import ../work

live record = work.plan.types[work.active]

pub view TypeSettings() {
  <section aria-label="Layout">
    <header class="row">
      <h2>"Layout"</h2>
      <input
        aria-label="Layout name"
        value={@record.name}
        placeholder={@record.title()}
        autocomplete="off"
        on.input={work.rename_type(value)}
      />
      if work.plan.marker is not none { <TypeMenu/> }
    </header>
    if work.plan.marker is some(marker) {
      <p class="marked">
        if @record.marks.is_empty() {
          "No lines have this layout. To give it some, open their layout and read them as this one."
        } else {
          "For lines with {@record.marks.map(mark => "“{shown_mark(mark)}”").join(" or ")} in {marker.in_words()}."
        }
      </p>
      <Unclaimed/>
    }
  </section>
}

fn merge_into(other: Int) {
  next = work.plan.merged(work.active, other) else return
  work.revise(next, if other > work.active { other - 1 } else { other })
}

fn remove() {
  work.revise(work.plan.without_type(work.active) else return, max(work.active - 1, 0))
}

fn add(mark: Str) {
  next = work.plan.with_type(RecordType { name: "", marks: [mark] }) else return
  work.revise(next, next.plan.types.size - 1)
}

view TypeMenu() {
  <menus.Menu class="ghost icon small end" aria-label="More for this layout">
    view label() { <Icon name={icons.ellipsis}/> }
    for index, other in work.plan.types key index {
      if index != work.active {
        <menus.MenuItem on.click={merge_into(index)}>
          "Read these lines as {other.title()}"
        </menus.MenuItem>
      }
    }
    if work.plan.types.size > 1 {
      <menus.MenuItem on.click={remove()}>"Remove this layout"</menus.MenuItem>
    }
    <menus.MenuItem on.click={work.revise(work.plan.without_marker(work.active), 0)}>
      "Remove the marker, and keep only this layout"
    </menus.MenuItem>
  </menus.Menu>
}

view Unclaimed() {
  live groups = splitting.unclaimed(work.unnamed_plan, work.sample.lines)

  if not @groups.is_empty() {
    <p class="muted">"{@groups.size.with_noun("value has", "values have")} no layout:"</p>
    <div class="row">
      for group in @groups.first_items(most_types) {
        <button
          class="small"
          aria-label="Add a layout for {shown_mark(group.mark)}"
          on.click={add(group.mark)}
        >
          <Icon name={icons.plus}/>
          <code>{shown_mark(group.mark)}</code>
          "×{group.lines.size.with_commas()}"
        </button>
      }
    </div>
  }
}
