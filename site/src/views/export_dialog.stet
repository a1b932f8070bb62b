// The files to take away, each with a preview.
import browser
import icons { Icon }
import extra/code_view
import widgets/dialog
import widgets/tabs
import widgets/toasts
import ../rules/exports { Export, Reader }
import ../rules/gaps
import ../work

const preview_lines = 200

pub view ExportDialog(on.close) {
  var is_for_spreadsheet = false
  var chosen = 0
  live reader: Reader = if @is_for_spreadsheet { :spreadsheet } else { :program }
  live files = exports.exports(work.plan, work.sample.lines, @reader)

  <dialog.Dialog class="export" aria-label="Export" on.close={on.close()}>
    <h2>"Export"</h2>
    <Omissions/>
    <div class="files">
      <tabs.Tabs
        id="files"
        aria-label="Files"
        items={List.filled_by(@files.size, index => index)}
        selected={@chosen}
        on.select={@chosen = value}
        is_vertical={true}
      >
        view label(index) {
          if @files.get(index) is some(file) {
            <span class="entry">
              <span class="name">{file.name}</span><small>{file.about}</small>
            </span>
          }
        }
      </tabs.Tabs>
      <tabs.Panel id="files" class="preview">
        if @files.get(@chosen) is some(file) { <Preview file={file}/> }
      </tabs.Panel>
    </div>
    <label>
      <input type="checkbox" checked={edit @is_for_spreadsheet}/>
      <span>
        "For a spreadsheet."
        <small class="muted">
          " Puts ' before codes and long amounts, so that it keeps their zeros and digits."
        </small>
      </span>
    </label>
    <footer>
      <button class="ghost" on.click={on.close()}>"Close"</button>
      if @files.get(@chosen) is some(file) {
        <button on.click={await copy_text(file)}><Icon name={icons.clipboard_copy}/>"Copy"</button>
        <button on.click={download(file)}>"Download this file"</button>
      }
      <button class="primary" on.click={await download_all(@files)}>
        <Icon name={icons.download}/>"Download all {@files.size}"
      </button>
    </footer>
  </dialog.Dialog>
}

fn download(file: Export) { Files.download(File([file.text], file.name)) }

// A browser drops downloads that come in too quick a burst.
fn download_all(take files: List<Export>) {
  for file in files {
    download(file)
    await sleep(200ms)
  }
}

fn copy_text(take file: Export) {
  if await Clipboard.write(file.text) {
    toasts.show("Copied {file.name}.", kind: :success)
  } else {
    toasts.show("This browser wouldn't copy it. Download it instead.", kind: :error)
  }
}

// What the tables leave out, so that it's never a surprise.
view Omissions() {
  live unpainted =
    List.filled_by(work.plan.types.size, index => unpainted_in(index)).filter_map(it => it)

  <ul class="omissions">
    if not work.strays.is_empty() {
      <li>
        "{work.strays.size.with_noun("line is", "lines are")} in no table, and listed in unfit-lines.csv."
      </li>
    }
    for sentence in @unpainted { <li>{sentence}</li> }
  </ul>
}

fn unpainted_in(index: Int) -> Text? {
  record = work.plan.types[index]
  spans = gaps.gaps_with_data(
    record.layout,
    work.plan.lines_of(index, work.sample.lines),
    work.unpadded_width,
  )
  if record.layout.fields.is_empty() or spans.is_empty() { return none }
  "{record.title()} leaves out unpainted data, in {gaps.listed(spans)}."
}

view Preview(file: Export) {
  live lines = file.text.trim_prefix("\u{feff}").lines().map(line => Text(line))

  <code_view.Lines
    text={@lines.first_items(preview_lines).join("\n")}
    language={if file.name.ends_with(".json") { "json" } else { "" }}
    line_numbers={false}
  />
  if @lines.size > preview_lines {
    <p class="muted more">
      "The file has {(@lines.size - preview_lines).with_noun("more line", "more lines")}."
    </p>
  }
}
