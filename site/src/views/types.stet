// A tab for each record type, above the lines of the one that's being painted.
import widgets/tabs
import ../brush
import ../viewport { Scope }
import ../work

pub view TypeTabs() {
  live counts = List.filled_by(work.unnamed_plan.types.size, index => {
    work.unnamed_plan.lines_of(index, work.sample.lines).size
  })

  <tabs.Tabs
    id="types"
    aria-label="Layouts"
    items={List.filled_by(work.plan.types.size, index => index)}
    selected={work.active}
    on.select={
      brush.cancel()
      work.open_type(value)
    }
  >
    view label(index) {
      if work.plan.types.get(index) is some(record) {
        <span class="title">{record.title()}</span>
        <span class="count">{@counts[index].with_commas()}</span>
      }
    }
  </tabs.Tabs>
}

pub view ScopeChoice() {
  <div class="segmented" role="group" aria-label="Lines to show">
    for scope in Scope.all {
      <button class="small" aria-pressed={viewport.scope == scope} on.click={viewport.show(scope)}>
        {scope.label}
      </button>
    }
  </div>
}
