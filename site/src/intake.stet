// A sample on its way in. However it arrives, it's shown for a look before it replaces the work.
import widgets/toasts
import ./rules/layout { Layout }
import ./rules/layout_file
import ./rules/plan { Plan }
import ./rules/sample { Sample }
import ./work

// No file that's larger could be within the limits on lines and columns.
const most_bytes = 80_000_000

// `note` is anything that she should know about how a file was read.
pub data Incoming { name: Text = "Pasted sample", text: Text = "", note: Text = "" }

pub var incoming: Incoming? = none

pub fn begin(text: Str) {
  read_file.stop()
  @incoming = Incoming { text }
}

pub fn edit_text(text: Str) {
  @incoming = Incoming { name: @incoming?.name else return, text }
}

pub fn close() {
  read_file.stop()
  @incoming = none
}

pub action read_file(file: File) {
  restart if running

  name = Files.name(file)
  if Files.size(file) > most_bytes {
    @incoming = Incoming { note: "{name} is too large. Take a sample of its lines." }
    return
  }

  bytes = await Files.read_bytes(file) else {
    @incoming = Incoming { note: "{name} couldn't be read." }
    return
  }

  if name.lower_ascii().ends_with(".json") {
    load_layouts(name, bytes.utf8_lossy())
  } else {
    @incoming = decoded(name, bytes)
  }
}

// Layouts that were exported earlier take the place of the current ones, over the same sample.
fn load_layouts(name: Str, text: Str) {
  plan = layout_file.read(text) catch problem {
    toasts.show("{name} wasn't loaded: {problem.reason}.", kind: :error, duration: 12s)
    return
  }

  loses_totals = work.plan.totals.any(total => not plan.totals.has(total))
  work.set_plan(plan, 0)
  toasts.show("Loaded {plan.types.size.with_noun("layout", "layouts")}.", kind: :success)
  if loses_totals {
    notice = "Your totals were removed with your layouts, and {name} has {plan.totals.size.with_noun("total", "totals")}. You can undo that."
    toasts.show(notice, kind: :warning, duration: 12s)
  }

  // A sample that's been pasted but not yet opened isn't thrown away.
  if @incoming?.text.is_empty() == true { @incoming = none }
}

// Old systems write one byte to a character, and Latin-1 keeps those in their columns.
fn decoded(name: Str, bytes: [u8]) -> Incoming {
  if bytes.utf8() is some(text) { return Incoming { name, text } }
  Incoming {
    name,
    text: Text.from_latin1(bytes),
    note: "{name} isn't UTF-8, so it was read as Latin-1.",
  }
}

pub fn accept(take sample: Sample, keeps_layouts: Bool) {
  work.open(sample, if keeps_layouts { work.plan } else { Plan.single(Layout.empty()) })
  close()
}
