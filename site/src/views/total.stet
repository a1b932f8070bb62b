// The part of a field's panel that makes it a total.
import icons { Icon }
import ../audit
import ../rules/totals { Place, Rule, Total }
import ../rules/wording { described }
import ../work

pub view TotalPanel(place: Place) {
  live current = work.plan.total_at(place)?.rule

  <div class="total" role="group" aria-label="Total">
    if @current is some(rule) {
      <p class="rule"><strong>"Total: "</strong>{described(work.plan, rule)}</p>
      <div class="row">
        <button class="small ghost" on.click={work.remove_total(place)}>"Remove total"</button>
      </div>
    }
    for at, rule in audit.offers key at {
      if rule != @current {
        <button class="small offer" on.click={work.set_total(Total { place, rule })}>
          <Icon name={icons.circle_check}/>
          <span>"Use {described(work.plan, rule)}, which agrees"</span>
        </button>
      }
    }
  </div>
}
