// The part of a field's panel that makes it a total.
import icons { Icon }
import ../audit
import ../rules/totals { Place, Rule, Total }
import ../rules/wording { described }
import ../work
import ./total_dialog { TotalDialog }

pub view TotalPanel(place: Place) {
  var is_editing = false
  live current = work.plan.total_at(place)?.rule

  // A button that goes when it's pressed leaves the focus here, where the page's keys still work.
  <div class="total" role="group" aria-label="Total" tabindex="-1">
    if @current is some(rule) {
      <p class="rule"><strong>"Total: "</strong>{described(work.plan, rule)}</p>
    }
    <div class="row">
      <button class="small" on.click={@is_editing = true}>
        <Icon name={icons.sigma}/>
        if @current is none { "Make it a total" } else { "Change total" }
      </button>
      if @current is not none {
        <button class="small ghost" on.click={work.remove_total(place)}>"Remove total"</button>
      }
    </div>
    for at, rule in audit.offers key at {
      if rule != @current {
        <button class="small offer" on.click={work.set_total(Total { place, rule })}>
          <Icon name={icons.circle_check}/>
          <span>"Use {described(work.plan, rule)}, which agrees"</span>
        </button>
      }
    }
  </div>
  if @is_editing {
    <TotalDialog place={place} on.close={@is_editing = false}/>
  }
}
