// The bar along the top: what's open, and the ways in and out.
import icons { Icon }
import uploads
import widgets/menus
import widgets/toasts
import ../example { example_plan, example_sample }
import ../intake
import ../saved
import ../viewport
import ../work
import ./export_dialog { ExportDialog }
import ./help_dialog { HelpDialog }

live example_text = example_sample().text

pub view Masthead() {
  var is_exporting = false
  var is_helping = false

  <header class="masthead">
    <span class="logo" aria-hidden="true">
      <i class="code"></i><i class="date"></i><i class="amount"></i><i class="text"></i>
    </span>
    <h1>"Record Painter"</h1>
    <p class="file muted wide-only">
      <strong>{work.sample.name}</strong>
      " · {work.sample.lines.size.with_noun("line", "lines")} · {work.sample.width.with_noun("column", "columns")}"
    </p>
    if work.sample.text == @example_text {
      <p class="badge invitation">"An example. Paste your own lines anywhere."</p>
    }
    <div class="actions">
      <uploads.FileButton
        class="ghost wide-only"
        accept=".json"
        multiple={false}
        on.files={for file in value { intake.read_file(file) }}
      >
        "Load layouts"
      </uploads.FileButton>
      <button aria-label="New sample" on.click={intake.begin("")}>
        <Icon name={icons.clipboard_paste}/><span class="wide-only">"New sample"</span>
      </button>
      <button class="primary" on.click={@is_exporting = true}>
        <Icon name={icons.download}/>"Export"
      </button>
      <menus.Menu class="ghost icon" aria-label="More">
        view label() { <Icon name={icons.ellipsis_vertical}/> }
        <menus.MenuItem on.click={@is_helping = true}>"How it works"</menus.MenuItem>
        <menus.MenuItem on.click={open_example()}>"Start over with the example"</menus.MenuItem>
      </menus.Menu>
    </div>
  </header>
  if saved.has_plan_failed {
    <p class="alert warning unsaved" role="alert">
      "This browser isn't saving your work. Export the layouts before you leave."
    </p>
  } else if saved.has_sample_failed {
    <p class="alert warning unsaved" role="alert">
      "This sample is too large for the browser to keep. Your layouts are saved, but you'll need to open the file again."
    </p>
  } else if not saved.unkept_name.is_empty() {
    <p class="alert warning unsaved" role="alert">
      "{saved.unkept_name} was too large for the browser to keep, so these are other lines. Open it again, and tick “Keep my layouts”."
    </p>
  }
  if @is_helping { <HelpDialog on.close={@is_helping = false}/> }
  if @is_exporting { <ExportDialog on.close={@is_exporting = false}/> }
}

fn open_example() {
  work.open(example_sample(), example_plan())
  viewport.show(:own)
  toasts.show("The example is open. Undo brings your work back.")
}
