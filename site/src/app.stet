import widgets/shortcuts
import widgets/tabs
import widgets/tooltips
import ./commands { commands, run }
import ./views/hints { Hints }
import ./views/inspector { Inspector }
import ./views/record_type { TypeSettings }
import ./views/sheet { Sheet }
import ./views/toolbar { Toolbar }
import ./views/types { TypeTabs }

view Page() {
  var listener = shortcuts.Listener()

  <main
    class="app"
    on.keydown={if @listener.press(event, commands) is some(action) { run(action) }}
  >
    <div class="bench">
      <section class="easel" aria-label="Sample">
        <Toolbar/>
        <div class="type-bar"><TypeTabs/></div>
        <tabs.Panel id="types" class="sheet-panel"><Sheet/></tabs.Panel>
      </section>
      <aside class="side-panel"><Hints/><Inspector/><TypeSettings/></aside>
    </div>
    <tooltips.Tooltips/>
  </main>
}
