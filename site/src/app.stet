import widgets/shortcuts
import widgets/tooltips
import ./commands { commands, run }
import ./views/inspector { Inspector }
import ./views/sheet { Sheet }
import ./views/toolbar { Toolbar }

view Page() {
  var listener = shortcuts.Listener()

  <main
    class="app"
    on.keydown={if @listener.press(event, commands) is some(action) { run(action) }}
  >
    <div class="bench">
      <section class="easel" aria-label="Sample">
        <Toolbar/>
        <Sheet/>
      </section>
      <aside class="side-panel"><Inspector/></aside>
    </div>
    <tooltips.Tooltips/>
  </main>
}
