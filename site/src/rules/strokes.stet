// What a gesture on the sheet does to a layout.
import ./field { keeps_settings }
import ./formats { Kind }
import ./guess
import ./layout { Layout, keeps_other_fields }
import ./sample { Line }
import ./span { Span }
import ./totals { unmoved }

pub type Tool = paint(Kind) | erase | marker

pub type Edge = left | right

pub type Stroke =
  | sweep(tool: Tool, from: Int, to: Int)
  // `column` is the one that the field with this span should now begin or end with.
  | pull(span: Span, edge: Edge, column: Int)

pub fn Stroke.moved_to(self, column: Int) -> Stroke {
  match self {
    :sweep(tool, from, _) => :sweep(tool, from, column)
    :pull(span, edge, _) => :pull(span, edge, column)
  }
}

// The columns that the stroke is about. A field can't be pulled to less than one column.
pub fn Stroke.span(self) -> Span {
  match self {
    :sweep(_, from, to) => Span.between(from, to)
    :pull(span, :left, column) => Span { ..span, start: min(column, span.end - 1) }
    :pull(span, :right, column) => Span { ..span, end: max(column, span.start) + 1 }
  }
}

// This is none for an edge that can't go that far.
pub fn Stroke.applied(self, layout: Layout, lines: [Line]) -> Layout? {
  var changed = layout
  match self {
    :sweep(:paint(kind), _, _) => changed.paint(guess.repainted(layout, kind, @span(), lines))
    :sweep(:erase, _, _) => changed.erase(@span())
    :sweep(:marker, _, _) => {}  // A marker belongs to the plan, and not to one layout.
    :pull(span, _, _) => {
      index = try layout.fields.find_where(field => field.span == span)
      return resized(layout, index, @span(), lines)
    }
  }

  changed
}

// Where each field of `layout` is in `changed`, which is what the stroke made of it.
pub fn Stroke.heirs(self, layout: Layout, changed: Layout) -> List<Int?> {
  match self {
    :sweep(_, _, _) => layout.heirs_in(changed, @span())
    :pull(_, _, _) => unmoved(layout.fields.size)
  }
}

// A neighbor that touched the field goes on touching it. This is none if one would vanish.
pub fn resized(layout: Layout, index: Int, span: Span, lines: [Line]) -> Layout? {
  claim if result is some(next) {
    keeps_other_fields(layout.fields, next.fields, index)
      and keeps_settings(layout.fields[index], next.fields[index])
      and next.fields[index].span == span
  }

  // The page picks a decimal mark again, but doesn't swap one that was chosen or loaded.
  claim if result is some(next) {
    (was, now) = (layout.fields[index], next.fields[index])
    (not now.is_guessed or guess.has_best_mark(now, lines))
      and (was.is_guessed or now.format != was.format.other_mark())
  }

  var changed = try layout.reshaped(index, span, true)
  changed.paint(guess.resized(layout.fields[index], span, lines))
  changed
}
