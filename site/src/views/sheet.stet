// The sample's lines, under a ruler and the painted fields.
import ../advice
import ../audit
import ../brush
import ../rules/field { Field }
import ../rules/layout { Layout }
import ../rules/pieces { Piece, pieces_of }
import ../rules/profile { profile }
import ../rules/sample { Line }
import ../rules/span { Span }
import ../viewport
import ../work
import ./gestures { column_width, gutter_width }

pub view Sheet() {
  <div
    id="sheet"
    class="sheet"
    role="group"
    aria-label="Lines of the sample. Shift and the arrow keys sweep columns, and Enter paints them."
    tabindex="0"
    on.keydown={gestures.press_key(event)}
    on.blur={brush.cancel()}
  >
    <div
      class="paper"
      style.--column="{column_width}px"
      style.--gutter="{gutter_width}px"
      style.--columns="{work.width}"
      on.pointerdown={gestures.press(event)}
      on.pointermove={gestures.move(event)}
      on.pointerup={gestures.release(event, false)}
      on.pointercancel={gestures.release(event, true)}
      on.pointerleave={gestures.leave()}
    >
      <Head/>
      for line in viewport.lines row_height 22 { <SheetLine line={line}/> }
      if viewport.lines.is_empty() {
        <p class="nothing muted">
          if work.lines.is_empty() {
            "This sample has no lines for this layout."
          } else {
            "No line has a failing cell."
          }
        </p>
      }
      if @outlined is some(span) { <Outline span={span}/> }
    </div>
  </div>
}

// The sheet shows what a suggestion or a stroke would do before it's done.
live drawn_layout = advice.previewed?.layout else brush.layout
live outlined = advice.previewed?.now.span else brush.stroke?.span() else work.selected?.span

view Outline(span: Span) {
  <div class="outline" style.--start="{span.start}" style.--width="{span.width()}"></div>
}

view Head() {
  <div class="head">
    <Gutter>
      <output class="readout" aria-label="Column">
        if brush.stroke is some(stroke) {
          {stroke.span().label()}
        } else if gestures.hovered is some(column) {
          "{column + 1}"
        }
      </output>
    </Gutter>
    <div class="strip">
      <div class="tags">
        for index, field in @drawn_layout.fields key index { <Tag field={field}/> }
      </div>
      <Profile/>
      <Ruler/>
      if work.plan.marker is some(span) {
        <div
          class="marker-flag placed"
          style.--start="{span.start}"
          style.--width="{span.width()}"
          title="The marker, in {span.in_words()}"
        ></div>
      }
      if gestures.hovered is some(column) {
        <div id="pointer" class="pointer placed" style.--start="{column}"></div>
      }
    </div>
  </div>
}

// The gutter stays put while the columns scroll under it, so a press on it isn't on any of them.
view Gutter(children: view()) {
  <div class="gutter" on.pointerdown={event.stop_propagation()}>children()</div>
}

view Tag(field: Field) {
  live is_selected = work.selected?.span == field.span

  <div
    class="tag placed {field.format.kind.name}"
    id={if @is_selected { some("selected-tag") } else { none }}
    class.selected={@is_selected}
    style.--start="{field.span.start}"
    style.--width="{field.span.width()}"
    title="{field.title()}, {field.span.in_words()}"
  >
    <span class="name">{field.title()}</span>
    <span class="format">{field.span.label()}</span>
    <i class="grip left" on.pointerdown={gestures.grab(event, field, :left)}></i>
    <i class="grip right" on.pointerdown={gestures.grab(event, field, :right)}></i>
  </div>
}

// A bar for each column, which shows its share of digits and of other characters.
view Profile() {
  live columns = profile(work.lines, work.width)
  live count = max(work.lines.size, 1)

  <div class="profile" aria-hidden="true">
    for column, counts in @columns key column {
      <i
        style.--digits="{counts.digits * 100 / @count}%"
        style.--filled="{(counts.digits + counts.others) * 100 / @count}%"
      ></i>
    }
  </div>
}

view Ruler() {
  <div class="ruler" aria-hidden="true">
    for start in 0..work.width by 10 { <span>"{start + 1}"</span> }
  </div>
}

// A line of another type is drawn faintly, in its own layout. Padding has none, and is no failure.
view SheetLine(line: Line) {
  live is_padding = work.plan.is_padding(line)
  live index = work.plan.type_of(line)
  live pieces = match @index {
    some(own) if own == work.active => pieces_of(@drawn_layout, line)
    some(other) => pieces_of(work.plan.types[other].layout, line)
    none => pieces_of(Layout.empty(), line)
  }

  live is_failing =
    not @is_padding and (@index is none or @pieces.any(piece => piece.complaint is not none))

  <div
    class="line"
    class.failing={@is_failing}
    class.other={@index != work.active}
    class.padding={@is_padding}
    class.spotted={viewport.spotted_line == line.number}
  >
    <Gutter>"{line.number}"</Gutter>
    for piece in @pieces key piece.span.start {
      <Cell piece={piece} difference={difference_in(line, piece)}/>
    }
  </div>
}

// Says how the cell differs from its total, if it does.
fn difference_in(line: Line, piece: Piece) -> Text? {
  (_, found, difference) = try audit.differences.get((line.number, piece.span))
  "This total differs by {difference}, since its lines come to {found}"
}

view Cell(piece: Piece, difference: Text?) {
  <span
    class="cell {piece.kind?.name else "gap"}"
    class.bad={piece.complaint is not none}
    class.differs={difference is not none}
    style.--width="{piece.span.width()}"
    title={piece.complaint else difference}
  >
    // Outside ASCII a character may be wider or narrower than a column, so each gets its own box.
    if piece.text.bytes.is_ascii() {
      {piece.text}
    } else {
      for at, char in piece.text.char_list() key at { <b>"{char}"</b> }
    }
  </span>
}
