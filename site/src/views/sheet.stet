// The sample's lines, under a ruler and the painted fields.
import ../rules/field { Field }
import ../rules/layout { Layout }
import ../rules/pieces { Piece, pieces_of }
import ../rules/profile { profile }
import ../rules/sample { Line }
import ../work

// These are in pixels, and are handed to the style sheet.
const column_width = 11
const gutter_width = 56

// Layouts that were made for another file may reach past this one's lines.
live width = max(work.sample.width, work.layout.fields.last()?.span.end else 0)

pub view Sheet() {
  <div id="sheet" class="sheet" role="group" aria-label="Lines of the sample" tabindex="0">
    <div
      class="paper"
      style.--column="{column_width}px"
      style.--gutter="{gutter_width}px"
      style.--columns="{@width}"
    >
      <div class="head">
        <div class="gutter"></div>
        <div class="strip">
          <div class="tags">
            for field in work.layout.fields key field.span.start { <Tag field={field}/> }
          </div>
          <Profile/>
          <Ruler/>
        </div>
      </div>
      for line in work.lines row_height 22 { <SheetLine line={line} layout={work.layout}/> }
    </div>
  </div>
}

view Tag(field: Field) {
  <div
    class="tag placed {field.format.kind.name}"
    style.--start="{field.span.start}"
    style.--width="{field.span.width()}"
  >
    <span class="name">{field.title()}</span>
  </div>
}

// A bar for each column, which shows its share of digits and of other characters.
view Profile() {
  live tallies = profile(work.lines, @width)
  live count = max(work.lines.size, 1)

  <div class="profile" aria-hidden="true">
    for column, tally in @tallies key column {
      <i
        style.--digits="{tally.digits * 100 / @count}%"
        style.--filled="{(tally.digits + tally.others) * 100 / @count}%"
      ></i>
    }
  </div>
}

view Ruler() {
  <div class="ruler" aria-hidden="true">
    for start in 0..@width by 10 { <span>"{start + 1}"</span> }
  </div>
}

view SheetLine(line: Line, layout: Layout) {
  live pieces = pieces_of(layout, line)

  <div class="line" class.failing={@pieces.any(piece => piece.complaint is not none)}>
    <div class="gutter">"{line.number}"</div>
    for piece in @pieces key piece.span.start { <Cell piece={piece}/> }
  </div>
}

view Cell(piece: Piece) {
  <span
    class="cell {piece.kind?.name else "gap"}"
    class.bad={piece.complaint is not none}
    style.--width="{piece.span.width()}"
    title={piece.complaint}
  >
    // Outside ASCII a character may be wider or narrower than a column, so each gets its own box.
    if piece.text.bytes.is_ascii() {
      {piece.text}
    } else {
      for at, char in piece.text.char_list() key at { <b>"{char}"</b> }
    }
  </span>
}
