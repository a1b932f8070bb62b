// The brushes, with Undo and Redo.
import icons { Icon }
import ../brush
import ../commands { commands, run }
import ../rules/strokes { Tool }
import ../work

pub view Toolbar() {
  <div class="toolbar">
    <div class="tools" role="group" aria-label="Brush">
      for command in commands key command.label {
        if command.id is :pick(tool) {
          <ToolButton tool={tool} label={command.label} keys={command.keys}/>
        }
      }
    </div>
    <div class="row end history">
      <button
        class="ghost icon"
        aria-label="Undo"
        data-tip="Undo"
        disabled={not work.can_undo}
        on.click={run(:undo)}
      >
        <Icon name={icons.undo_2}/>
      </button>
      <button
        class="ghost icon"
        aria-label="Redo"
        data-tip="Redo"
        disabled={not work.can_redo}
        on.click={run(:redo)}
      >
        <Icon name={icons.redo_2}/>
      </button>
    </div>
  </div>
}

view ToolButton(tool: Tool, label: Str, keys: Str) {
  <button
    class="tool {if tool is :paint(kind) { kind.name } else { "neutral" }}"
    aria-label={label}
    aria-pressed={brush.tool == tool}
    aria-keyshortcuts={keys}
    on.click={run(:pick(tool))}
  >
    match tool {
      :paint(_) => <i class="swatch"></i>
      :erase => <Icon name={icons.eraser}/>
      :marker => <Icon name={icons.split}/>
    }
    {label}
    <kbd class="wide-only">{keys.upper_ascii()}</kbd>
  </button>
}
