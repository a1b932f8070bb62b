import widgets/shortcuts
import widgets/tooltips
import ./commands { commands, run }
import ./views/sheet { Sheet }
import ./views/toolbar { Toolbar }

view Page() {
  var listener = shortcuts.Listener()

  <main
    class="app"
    on.keydown={if @listener.press(event, commands) is some(action) { run(action) }}
  >
    <Toolbar/>
    <Sheet/>
    <tooltips.Tooltips/>
  </main>
}
