// The sample's lines, under a ruler and the painted fields.
import ../brush
import ../rules/field { Field }
import ../rules/layout { Layout }
import ../rules/pieces { Piece, pieces_of }
import ../rules/profile { profile }
import ../rules/sample { Line }
import ../rules/span { Span }
import ../rules/strokes { Edge }
import ../viewport
import ../work

// These are in pixels, and are handed to the style sheet.
const column_width = 11
const gutter_width = 56

// The pointer that's making the stroke. Any other that comes down meanwhile is ignored.
var pointer: Int? = none

// The column that the pointer is over, or that the arrow keys have reached.
var hovered: Int? = none

fn column_at(event: PointerEvent) -> Int {
  ((event.x - F64(gutter_width)) / F64(column_width)).floor().to_int_clamped(0, work.width - 1)
}

fn can_begin(event: PointerEvent) -> Bool {
  event.button == 0 and (@pointer is none or brush.stroke is none)
}

fn press(event: PointerEvent) {
  if not can_begin(event) { return }
  @pointer = event.id
  brush.begin_sweep(column_at(event))
}

fn grab(event: PointerEvent, field: Field, edge: Edge) {
  if not can_begin(event) { return }
  @pointer = event.id
  brush.begin_pull(field.span, edge)
}

fn move(event: PointerEvent) {
  @hovered = column_at(event)
  if @pointer == event.id { brush.move_to(column_at(event)) }
}

fn release(event: PointerEvent, is_canceled: Bool) {
  if @pointer != event.id { return }
  @pointer = none
  if is_canceled { brush.cancel() } else { brush.finish() }
}

fn press_key(event: KeyEvent) {
  if event.ctrl or event.meta or event.alt { return }
  match event.key {
    "ArrowLeft" => brush.step(-1, event.shift)
    "ArrowRight" => brush.step(1, event.shift)
    "Enter" => brush.enter()
    else => return
  }

  event.prevent_default()
  @pointer = none
  @hovered = work.cursor
  reveal_cursor()
}

action reveal_cursor() {
  restart if running

  await next_draw()
  Window.scroll_into_view("pointer")
}

pub view Sheet() {
  <div
    id="sheet"
    class="sheet"
    role="group"
    aria-label="Lines of the sample. Shift and the arrow keys sweep columns, and Enter paints them."
    tabindex="0"
    on.keydown={press_key(event)}
  >
    <div
      class="paper"
      style.--column="{column_width}px"
      style.--gutter="{gutter_width}px"
      style.--columns="{work.width}"
      on.pointerdown={press(event)}
      on.pointermove={move(event)}
      on.pointerup={release(event, false)}
      on.pointercancel={release(event, true)}
      on.pointerleave={@hovered = none}
    >
      <Head/>
      for line in viewport.lines row_height 22 { <SheetLine line={line}/> }
      if viewport.lines.is_empty() {
        <p class="nothing muted">
          if work.lines.is_empty() {
            "This sample has no lines for this layout."
          } else {
            "No line has a failing cell."
          }
        </p>
      }
      if @outlined is some(span) { <Outline span={span}/> }
    </div>
  </div>
}

live outlined = brush.stroke?.span() else work.selected?.span

view Outline(span: Span) {
  <div class="outline" style.--start="{span.start}" style.--width="{span.width()}"></div>
}

view Head() {
  <div class="head">
    <Gutter>
      <output class="readout" aria-label="Column">
        if brush.stroke is some(stroke) {
          {stroke.span().label()}
        } else if @hovered is some(column) {
          "{column + 1}"
        }
      </output>
    </Gutter>
    <div class="strip">
      <div class="tags">
        for index, field in brush.layout.fields key index { <Tag field={field}/> }
      </div>
      <Profile/>
      <Ruler/>
      if work.plan.marker is some(span) {
        <div
          class="marker-flag placed"
          style.--start="{span.start}"
          style.--width="{span.width()}"
          title="The marker, in {span.in_words()}"
        ></div>
      }
      if @hovered is some(column) {
        <div id="pointer" class="pointer placed" style.--start="{column}"></div>
      }
    </div>
  </div>
}

// The gutter stays put while the columns scroll under it, so a press on it isn't on any of them.
view Gutter(children: view()) {
  <div class="gutter" on.pointerdown={event.stop_propagation()}>children()</div>
}

view Tag(field: Field) {
  live is_selected = work.selected?.span == field.span

  <div
    class="tag placed {field.format.kind.name}"
    id={if @is_selected { some("selected-tag") } else { none }}
    class.selected={@is_selected}
    style.--start="{field.span.start}"
    style.--width="{field.span.width()}"
    title="{field.title()}, {field.span.in_words()}"
  >
    <span class="name">{field.title()}</span>
    <span class="format">{field.span.label()}</span>
    <i class="grip left" on.pointerdown={grab(event, field, :left)}></i>
    <i class="grip right" on.pointerdown={grab(event, field, :right)}></i>
  </div>
}

// A bar for each column, which shows its share of digits and of other characters.
view Profile() {
  live tallies = profile(work.lines, work.width)
  live count = max(work.lines.size, 1)

  <div class="profile" aria-hidden="true">
    for column, tally in @tallies key column {
      <i
        style.--digits="{tally.digits * 100 / @count}%"
        style.--filled="{(tally.digits + tally.others) * 100 / @count}%"
      ></i>
    }
  </div>
}

view Ruler() {
  <div class="ruler" aria-hidden="true">
    for start in 0..work.width by 10 { <span>"{start + 1}"</span> }
  </div>
}

// A line of another type is drawn faintly, in its own layout.
view SheetLine(line: Line) {
  live index = work.plan.type_of(line)
  live pieces = match @index {
    some(own) if own == work.active => pieces_of(brush.layout, line)
    some(other) => pieces_of(work.plan.types[other].layout, line)
    none => pieces_of(Layout.empty(), line)
  }

  <div
    class="line"
    class.failing={@index is none or @pieces.any(piece => piece.complaint is not none)}
    class.other={@index != work.active}
    class.spotted={viewport.spotted_line == line.number}
  >
    <Gutter>"{line.number}"</Gutter>
    for piece in @pieces key piece.span.start { <Cell piece={piece}/> }
  </div>
}

view Cell(piece: Piece) {
  <span
    class="cell {piece.kind?.name else "gap"}"
    class.bad={piece.complaint is not none}
    style.--width="{piece.span.width()}"
    title={piece.complaint}
  >
    // Outside ASCII a character may be wider or narrower than a column, so each gets its own box.
    if piece.text.bytes.is_ascii() {
      {piece.text}
    } else {
      for at, char in piece.text.char_list() key at { <b>"{char}"</b> }
    }
  </span>
}
