// What the keys and the toolbar's buttons do.
import widgets/shortcuts { Command }
import ./brush
import ./rules/strokes { Tool }
import ./work

pub type Action = pick(Tool) | delete_field | cancel | undo | redo

pub const commands: List<Command<Action>> = [
  Command { id: :pick(:paint(:date)), label: "Date", keys: "d" },
  Command { id: :pick(:paint(:amount)), label: "Amount", keys: "a" },
  Command { id: :pick(:paint(:code)), label: "Code", keys: "c" },
  Command { id: :pick(:paint(:text)), label: "Text", keys: "t" },
  Command { id: :pick(:paint(:filler)), label: "Filler", keys: "f" },
  Command { id: :pick(:erase), label: "Erase", keys: "e" },
  Command { id: :pick(:marker), label: "Marker", keys: "m" },
  Command { id: :delete_field, label: "Remove the selected field", keys: "delete" },
  Command { id: :cancel, label: "Drop the stroke or the selection", keys: "escape" },
  Command { id: :undo, label: "Undo", keys: "mod+z" },
  Command { id: :redo, label: "Redo", keys: "mod+shift+z" },
]

pub fn run(action: Action) {
  was_painting = brush.stroke is not none

  // A stroke was begun on the layout as it was, so it can't go on once that has changed.
  if action is not :pick(_) { brush.cancel() }
  match action {
    :pick(tool) => brush.pick(tool)
    :delete_field => if work.selected is some(field) { brush.erase(field.span) }
    :cancel => if not was_painting { work.select(none) }
    :undo => work.undo_step()
    :redo => work.redo_step()
  }
}
