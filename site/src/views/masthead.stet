// The bar along the top: what's open, and the ways in and out.
import icons { Icon }
import widgets/menus
import widgets/toasts
import ../example { example_plan, example_sample }
import ../intake
import ../viewport
import ../work

pub view Masthead() {
  <header class="masthead">
    <span class="logo" aria-hidden="true">
      <i class="code"></i><i class="date"></i><i class="amount"></i><i class="text"></i>
    </span>
    <h1>"Record Painter"</h1>
    <p class="file muted wide-only">
      <strong>{work.sample.name}</strong>
      " · {work.sample.lines.size.with_noun("line", "lines")} · {work.sample.width.with_noun("column", "columns")}"
    </p>
    <div class="actions">
      <button on.click={intake.begin("")}><Icon name={icons.clipboard_paste}/>"New sample"</button>
      <menus.Menu class="ghost icon" aria-label="More">
        view label() { <Icon name={icons.ellipsis_vertical}/> }
        <menus.MenuItem on.click={open_example()}>"Start over with the example"</menus.MenuItem>
      </menus.Menu>
    </div>
  </header>
}

fn open_example() {
  work.open(example_sample(), example_plan())
  viewport.show(:own)
  toasts.show("The example is open. Undo brings your work back.")
}
