import extra/panes { Pane, Panes }
import widgets/shortcuts
import widgets/tabs
import widgets/toasts
import widgets/tooltips
import ./commands { commands, run }
import ./intake
import ./views/hints { Hints }
import ./views/inspector { Inspector }
import ./views/intake_dialog { IntakeDialog }
import ./views/masthead { Masthead }
import ./views/padding { PaddingChoice }
import ./views/record_type { TypeSettings }
import ./views/results { Results }
import ./views/sheet { Sheet }
import ./views/toolbar { Toolbar }
import ./views/types { ScopeChoice, TypeTabs }

// The results can't be collapsed, since the lines that fit no layout are always to be listed.
const layout = [
  Pane { label: "Sample", least: 240 },
  Pane { label: "Results", size: 240, least: 120 },
]

// The style sheets change at the same width.
const narrow = "(max-width: 900px)"

var is_narrow = Window.matches_media(narrow)

task follow_window {
  loop {
    await Window.wait_for(["resize"])
    @is_narrow = Window.matches_media(narrow)
  }
}

view Page() {
  var listener = shortcuts.Listener()

  <main
    class="app"
    on.keydown={if @listener.press(event, commands) is some(action) { run(action) }}
    on.paste={if not event.in_text_field and not event.text.is_blank() { paste(event) }}
    on.drop={if event.files.first() is some(file) { intake.read_file(file) }}
  >
    <Masthead/>
    <div class="bench">
      if @is_narrow {
        <Easel/>
        <SidePanel/>
        <Results/>
      } else {
        <div class="desk">
          <Panes panes={layout} is_stacked={true}>
            view pane(index) {
              if index == 0 { <Easel/> } else { <Results/> }
            }
          </Panes>
        </div>
        <SidePanel/>
      }
    </div>
    if intake.incoming is some(incoming) { <IntakeDialog incoming={incoming}/> }
    <toasts.ToastList/>
    <tooltips.Tooltips/>
  </main>
}

// The dialog's field takes the focus at once, and mustn't get the same paste again.
fn paste(event: TextEvent) {
  event.prevent_default()
  intake.begin(event.text)
}

view Easel() {
  <section class="easel" aria-label="Sample">
    <Toolbar/>
    <div class="type-bar"><TypeTabs/><ScopeChoice/></div>
    <tabs.Panel id="types" class="sheet-panel"><Sheet/></tabs.Panel>
    <PaddingChoice/>
  </section>
}

view SidePanel() {
  <aside class="side-panel"><Inspector/><Hints/><TypeSettings/></aside>
}
