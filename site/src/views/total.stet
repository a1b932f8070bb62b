// The part of a field's panel that makes it a total.
import icons { Icon }
import ../rules/checks
import ../rules/totals { Place, Total }
import ../rules/wording { described }
import ../work
import ./total_dialog { TotalDialog }

pub view TotalPanel(place: Place) {
  var is_editing = false
  live current = work.plan.total_at(place)?.rule

  // A button that goes when it's pressed leaves the focus here, where the page's keys still work.
  <div class="total" role="group" aria-label="Total" tabindex="-1">
    if @current is some(rule) {
      <p class="rule"><strong>"Total: "</strong>{described(work.plan, rule)}</p>
    }
    <div class="row">
      <button class="small" on.click={@is_editing = true}>
        <Icon name={icons.sigma}/>
        if @current is none { "Make it a total" } else { "Change total" }
      </button>
      if @current is not none {
        <button class="small ghost" on.click={work.remove_total(place)}>"Remove total"</button>
      }
    </div>
    <Offers place={place}/>
  </div>
  if @is_editing {
    <TotalDialog place={place} on.close={@is_editing = false}/>
  }
}

// About how many lines the search for offers reads before it lets the page have a turn.
const lines_a_turn = 10_000

view Offers(place: Place) {
  var offers: List<Total> = []
  var is_searching = false

  // Adding up every amount of a large sample takes seconds, and a click or a letter mustn't wait.
  task search {
    restart on work.sample

    (@offers, @is_searching) = ([], true)
    candidates = checks.plain_totals(work.unnamed_plan, place)
    step = max(lines_a_turn / max(work.sample.lines.size, 1), 1)
    for start in 0..candidates.size by step {
      if start > 0 { await sleep(1ms) }
      some_totals = candidates[start..].first_items(step)
      @offers.append(
        checks.borne_out(some_totals, work.unnamed_plan, work.sample.lines, work.strays)
      )
    }

    @is_searching = false
  }

  for at, offer in @offers key at {
    if offer != work.plan.total_at(place) {
      <button class="small offer" on.click={work.set_total(offer)}>
        <Icon name={icons.circle_check}/>
        <span>"Use {described(work.plan, offer.rule)}, which agrees"</span>
      </button>
    }
  }
  if @is_searching {
    <p class="muted searching">"Looking for totals that agree…"</p>
  }
}
