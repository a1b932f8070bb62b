// The dialog in which a total is drawn up. Nothing changes until it's saved.
import icons { Icon }
import widgets/combobox { Option }
import widgets/dialog
import ../rules/totals { Filter, Place, Rule, Term, Total }
import ../rules/wording { full_title, shown_value }
import ../work

const most_suggested_values = 100

pub view TotalDialog(place: Place, on.close) {
  var layouts: List<Int> = match work.plan.total_at(place)?.rule {
    some(:count(counted)) => counted
    else => []
  }

  var terms: List<Term> = match work.plan.total_at(place)?.rule {
    some(:sum(summed)) => summed
    else => work.plan.places_of(:amount)
      .filter(it => it != place)
      .first_items(1)
      .map(amount => Term { amount })
  }

  live field = work.plan.field(place)
  live is_sum = @field.format.kind == :amount
  live total = Total { place, rule: if @is_sum { :sum(@terms) } else { :count(@layouts) } }
  live flaw = @total.flaw(work.plan.types)

  fn save() {
    work.set_total(@total)
    on.close()
  }

  <dialog.AlertDialog
    class="total-dialog"
    aria-label="Total of {@field.title()}"
    on.close={on.close()}
  >
    <form on.submit={save()}>
      <h2>"Total of {@field.title()}"</h2>
      <p class="muted">
        "Each line of {work.plan.types[place.layout].title()} is a trailer. It covers itself and the lines above, back to the previous one."
      </p>
      if @is_sum {
        <Terms own={place} terms={edit @terms}/>
      } else {
        <Counted layouts={edit @layouts}/>
      }
      <p class="muted" role="status">
        if @flaw is some(flaw) { "This total {flaw.complaint}." }
      </p>
      <footer>
        <button type="button" class="ghost" on.click={on.close()}>"Cancel"</button>
        <button class="primary" disabled={@flaw is not none}>"Save total"</button>
      </footer>
    </form>
  </dialog.AlertDialog>
}

view Counted(edit layouts: List<Int>) {
  fn tick(layout: Int, is_counted: Bool) {
    others = @layouts.filter(other => other != layout)
    @layouts = if is_counted { (others + [layout]).sorted() } else { others }
  }

  <fieldset>
    <legend>"It counts the lines of"</legend>
    for index, record in work.plan.types key index {
      <label>
        <input type="checkbox" checked={@layouts.has(index)} on.change={tick(index, checked)}/>
        {record.title()}
      </label>
    }
  </fieldset>
}

view Terms(own: Place, edit terms: List<Term>) {
  live amounts = work.plan.places_of(:amount).filter(place => place != own)

  for at, _ in @terms key at {
    <TermRow
      number={at + 1}
      amounts={@amounts}
      term={edit @terms[at]}
      on.remove={_ = @terms.remove(at)}
    />
  }
  if @amounts.first() is some(amount) {
    <button type="button" class="small add" on.click={@terms.push(Term { amount })}>
      <Icon name={icons.plus}/>"Add a term"
    </button>
  } else {
    <p>"There's no other amount to add up yet. Paint one first."</p>
  }
}

view TermRow(number: Int, amounts: [Place], edit term: Term, on.remove) {
  live codes = work.plan.places_of(:code).filter(code => code.layout == @term.amount.layout)

  // A code can only limit an amount of its own layout.
  fn set_amount(amount: Place) {
    only = if amount.layout == @term.amount.layout { @term.only } else { none }
    @term = Term { ..@term, amount, only }
  }

  <div class="term" role="group" aria-label="Term {number}">
    <select
      aria-label="Sign of term {number}"
      value={if @term.is_subtracted { "minus" } else { "plus" }}
      on.change={@term.is_subtracted = value == "minus"}
    >
      <option value="plus">"Add"</option>
      <option value="minus">"Subtract"</option>
    </select>
    <select
      aria-label="Amount of term {number}"
      value={amounts.find(@term.amount) else panic("a term is another amount")}
      on.change={set_amount(amounts[value])}
    >
      for at, amount in amounts key at {
        <option value="{at}">{full_title(work.plan, amount)}</option>
      }
    </select>
    <select
      aria-label="Lines of term {number}"
      key={@term.amount.layout}
      value={@term.only?.code.field else -1}
      on.change={@term.only =
        @codes.first_where(code => code.field == value).map(code => Filter { code, values: [] })}
    >
      <option value="-1">"on every line"</option>
      for code in @codes key code.field {
        <option value="{code.field}">"where {work.plan.field(code).title()} is"</option>
      }
    </select>
    <button
      type="button"
      class="ghost icon small"
      aria-label="Remove term {number}"
      on.click={on.remove()}
    >
      <Icon name={icons.x}/>
    </button>
    if @term.only is some(only) {
      <div class="values">
        <Values
          label="Values of term {number}"
          only={only}
          on.change={@term.only = Filter { ..only, values: value }}
        />
      </div>
    }
  </div>
}

// The sample's values are offered, and others can be typed, since another file may have them.
view Values(label: Str, only: Filter, on.change: List<Text>) {
  var typed = ""
  live code = only.code
  live found = Set.of(
    work.unnamed_plan.lines_of(@code.layout, work.sample.lines)
      .filter_map(line => work.unnamed_plan.field(@code).value_in(line))
  )
    .keys()
    .sorted()
  live suggested = @found
    .filter(value => value.starts_with(@typed.trim()))
    .first_items(most_suggested_values)
    .map(option_for)

  <combobox.MultiSelect
    aria-label={label}
    placeholder="Pick or type a value"
    allows_custom={true}
    no_options=""
    chosen={Set.of(only.values).keys().map(option_for)}
    options={@suggested}
    on.search={@typed = value}
    on.change={on.change(value.map(option => Text(option.value.trim())))}
  />
}

fn option_for(value: Text) -> Option { Option { value, label: shown_value(value) } }
