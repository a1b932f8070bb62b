// The dialog in which a sample is pasted or chosen.
import icons { Icon }
import uploads
import widgets/dialog
import ../intake { Incoming }
import ../rules/sample { Refusal, Sample }
import ../viewport

type Reading = readable(Sample) | refused(Refusal)

fn reading_of(incoming: Incoming) -> Reading {
  :readable(Sample.read(incoming.name, incoming.text) catch refusal { return :refused(refusal) })
}

pub view IntakeDialog(incoming: Incoming) {
  var keeps_layouts = false
  live reading = reading_of(incoming)

  fn accept() {
    :readable(sample) = @reading else return
    intake.accept(sample, @keeps_layouts)
    viewport.show(:own)
  }

  <dialog.AlertDialog class="intake" aria-label="New sample" on.close={intake.close()}>
    <form on.submit={accept()}>
      <h2>"New sample"</h2>
      <p class="muted">"Paste some lines, or choose a file. Nothing leaves this browser."</p>
      <textarea
        aria-label="Lines"
        wrap="off"
        spellcheck="false"
        autofocus
        value={incoming.text}
        on.input={intake.edit_text(value)}
      ></textarea>
      <p role="status">
        match @reading {
          :readable(
            sample
          ) => "{sample.lines.size.with_noun("line", "lines")}, {sample.width.with_noun("column", "columns")}. "
          :refused(:empty) => {}
          :refused(refusal) => <span class="danger">"{refusal.message()} "</span>
        }
        <span class="warning">{incoming.note}</span>
      </p>
      <label>
        <input type="checkbox" checked={edit @keeps_layouts}/>
        "Keep my layouts, and test these lines against them"
      </label>
      <footer>
        <uploads.FileButton
          class="choose"
          multiple={false}
          on.files={for file in value { intake.read_file(file) }}
        >
          <Icon name={icons.folder_open}/>"Choose a file"
        </uploads.FileButton>
        <button type="button" class="ghost" on.click={intake.close()}>"Cancel"</button>
        <button class="primary" disabled={@reading is :refused(_)}>"Open these lines"</button>
      </footer>
    </form>
  </dialog.AlertDialog>
}
