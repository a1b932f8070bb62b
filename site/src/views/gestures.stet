// Turns the pointer and the keys on the sheet into strokes of the brush.
import ../advice
import ../brush
import ../commands { run }
import ../rules/field { Field }
import ../rules/strokes { Edge }
import ../work

// These are in pixels, and are handed to the style sheet.
pub const column_width = 11
pub const gutter_width = 56

// The pointer that's making the stroke. Any other that comes down meanwhile is ignored.
var pointer: Int? = none

// The column that the pointer is over, or that the arrow keys have reached.
pub var hovered: Int? = none

fn column_at(event: PointerEvent) -> Int {
  ((event.x - F64(gutter_width)) / F64(column_width)).floor().to_int_clamped(0, work.width - 1)
}

fn can_begin(event: PointerEvent) -> Bool {
  event.button == 0 and (@pointer is none or brush.stroke is none)
}

pub fn press(event: PointerEvent) {
  if not can_begin(event) { return }
  @pointer = event.id
  brush.begin_sweep(column_at(event))
}

pub fn grab(event: PointerEvent, field: Field, edge: Edge) {
  if not can_begin(event) { return }
  @pointer = event.id
  brush.begin_pull(field.span, edge)
}

pub fn move(event: PointerEvent) {
  // A card that goes while the pointer is on it never hears the pointer leave.
  advice.preview(none)
  @hovered = column_at(event)
  if @pointer == event.id { brush.move_to(column_at(event)) }
}

pub fn release(event: PointerEvent, is_canceled: Bool) {
  if @pointer != event.id { return }
  @pointer = none
  if is_canceled { brush.cancel() } else { brush.finish() }
}

pub fn leave() { @hovered = none }

pub fn press_key(event: KeyEvent) {
  if event.ctrl or event.meta or event.alt { return }
  match event.key {
    "ArrowLeft" => brush.step(-1, event.shift)
    "ArrowRight" => brush.step(1, event.shift)
    "Enter" => brush.enter()
    "Backspace" => run(:delete_field)
    else => return
  }

  event.prevent_default()
  @pointer = none
  @hovered = work.cursor
  reveal_cursor()
}

action reveal_cursor() {
  restart if running

  await next_draw()
  Window.scroll_into_view("pointer")
}
