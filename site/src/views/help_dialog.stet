import widgets/dialog
import widgets/shortcuts
import ../commands { commands }

pub view HelpDialog(on.close) {
  <dialog.Dialog class="help" aria-label="How it works" on.close={on.close()}>
    <h2>"How it works"</h2>
    <div class="columns">
      <ol class="wide">
        <li><strong>"Paste a sample"</strong> " anywhere on the page, or drop a file on it."</li>
        <li>
          <strong>"Paint the columns"</strong>
          " by dragging across them. The bars above the ruler show where the digits are. On a touch screen, drag along the ruler. With a keyboard, hold Shift with the arrow keys and then press Enter."
        </li>
        <li>
          <strong>"Read the red."</strong>
          " A whole column of it is a boundary in the wrong place. Stripes across some lines are another kind of record. A lone cell is bad data."
        </li>
        <li>
          <strong>"Split by the marker,"</strong> " if there is one, and paint each kind of record."
        </li>
        <li>
          <strong>"Check the totals."</strong>
          " Click a count or a sum in a trailer, and make it a total. One that differs may show a wrong boundary where nothing is red."
        </li>
        <li>
          <strong>"Export"</strong> " the layouts, a table for each, and the lines that fit none."
        </li>
      </ol>
      <shortcuts.Sheet commands={commands}/>
    </div>
    <p class="muted">
      "Your sample and layouts are kept in this browser, and are sent nowhere. Starting over with the example replaces them."
    </p>
    <footer><button on.click={on.close()}>"Close"</button></footer>
  </dialog.Dialog>
}
