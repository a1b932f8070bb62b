// The fields of one kind of record.
import ./field { Field, unfit_cells }
import ./sample { Line }
import ./span { Span }

// The fields are in order from left to right.
pub type Layout { pub readonly fields: List<Field> }
  claim is_in_order(@fields)

spec fn is_in_order(fields: [Field]) -> Bool {
  every later in 0..fields.size {
    every earlier in 0..later { fields[earlier].span.end <= fields[later].span.start }
  }
}

// The brief's rule, in its own words: each character position belongs to at most one field.
pub proof fn no_column_is_shared(layout: Layout, column: Int, one: Int, other: Int) {
  require 0 <= one < layout.fields.size and 0 <= other < layout.fields.size
  claim if layout.fields[one].span.has(column) and layout.fields[other].span.has(column) {
    one == other
  }
}

pub fn Layout.empty() -> Layout { Layout { fields: [] } }

// This is none if any of the fields overlap, or are out of order.
pub fn Layout.checked(take fields: List<Field>) -> Layout? {
  claim (result is not none) == is_in_order(fields)
  claim if result is some(layout) { layout.fields == fields }

  for index in 1..fields.size {
    // Comparing neighbors is enough, since each field starts before it ends.
    invariant is_in_order(fields.first_items(index))

    if fields[index - 1].span.end > fields[index].span.start { return none }
  }

  Layout { fields }
}

pub fn Layout.without_names(self) -> Layout {
  claim result.fields == @fields.map(field => Field { ..field, name: "" })

  Layout { fields: @fields.map(field => field.named("")) }
}

// Each field takes the name of the one in its position there.
pub fn Layout.with_names_of(self, other: Layout) -> Layout {
  require other.fields.size == @fields.size
  claim result.fields.size == @fields.size and every at, field in @fields {
    result.fields[at] == Field { ..field, name: other.fields[at].name }
  }

  Layout { fields: List.filled_by(@fields.size, at => @fields[at].named(other.fields[at].name)) }
}

pub fn Layout.index_at(self, column: Int) -> Int? {
  @fields.find_where(field => field.span.has(column))
}

pub fn Layout.field_at(self, column: Int) -> Field? { @fields[try @index_at(column)] }

pub spec fn all_unfit_cells(layout: Layout, lines: [Line]) -> Int {
  layout.fields.sum(field => unfit_cells(field, lines))
}

// How many cells don't fit their fields.
pub fn Layout.failures(self, lines: [Line]) -> Int {
  claim result == all_unfit_cells(self, lines)

  @fields.sum(field => field.failures(lines))
}

// Takes the span's columns from the fields that had them. A field may be shortened, cut in two or
// removed, and what's left of it keeps its settings.
pub fn Layout.erase(edit self, span: Span) {
  claim every field in @fields { field.span.end <= span.start or span.end <= field.span.start }

  // A field that the span doesn't touch is left as it was.
  claim every other in old @fields {
    if other.span.end <= span.start or span.end <= other.span.start { @fields.has(other) }
  }

  @fields = parts_before(@fields, span.start) + parts_after(@fields, span.end)
}

// Like paint, a new field covers whatever was under it.
pub fn Layout.paint(edit self, field: Field) {
  claim @fields.has(field)

  // A field that the new one doesn't touch is left as it was.
  claim every other in old @fields {
    if other.span.end <= field.span.start or field.span.end <= other.span.start {
      @fields.has(other)
    }
  }

  // Painting exactly over a field replaces it, and changes nothing else.
  claim every index, under in old @fields {
    if under.span == field.span { @fields == (old @fields).with_item_at(index, field) }
  }

  @fields = parts_before(@fields, field.span.start) + [field] + parts_after(@fields, field.span.end)
}

// Where each field is in `next`, which is this layout once `swept` has been painted over or erased.
// A field that was cut in two has no heir, since neither half is more that field than the other.
// Nor has one that lost half its columns or more to a field of its own kind, which replaces it.
pub fn Layout.heirs_in(self, next: Layout, swept: Span) -> List<Int?> {
  // An heir is the field itself, with its name and its settings, in columns that it had.
  claim result.size == @fields.size and every at, was in @fields {
    if result[at] is some(heir) {
      next.fields.get(heir) is some(now)
        and now == Field { ..was, span: now.span }
        and was.span.start <= now.span.start
        and now.span.end <= was.span.end
        and (now.span == was.span or now.span.end <= swept.start or swept.end <= now.span.start)
    }
  }

  // Where a field of its own kind was painted, an heir has most of the columns that it had.
  claim every at, was in @fields {
    if result[at] is some(heir)
        and next.fields.any(new => new.span == swept and new.format.kind == was.format.kind) {
      next.fields[heir].span.width() * 2 > was.span.width()
    }
  }

  painted = next.fields.first_where(field => field.span == swept)
  @fields.map(field => {
    rest = try remainder_of(field.span, swept)
    is_replaced =
      painted?.format.kind == field.format.kind and rest.width() * 2 <= field.span.width()
    if is_replaced { none } else { next.fields.find(field.moved_to(rest)) }
  })
}

// The columns that a field keeps when `swept` is painted over or erased. It's none if that takes
// them all, or cuts them in two. But a sweep of exactly its columns leaves them all, since painting
// over a field with its own brush doesn't change it.
fn remainder_of(span: Span, swept: Span) -> Span? {
  if span == swept { return span }
  before = Span.checked(span.start, min(span.end, swept.start))
  after = Span.checked(max(span.start, swept.end), span.end)
  if before is none { after } else if after is none { before } else { none }
}

fn parts_before(fields: [Field], column: Int) -> List<Field> {
  proved require is_in_order(fields)
  claim is_in_order(result) and every part in result { part.span.end <= column }
  claim every field in fields {
    if field.span.end <= column { result.has(field) }
  }

  claim every index, field in fields {
    if field.span.start == column { result == fields[..index] }
  }

  count = fields.find_where(field => field.span.start >= column) else fields.size
  fields[..count].map(field => field.moved_to(Span {
    ..field.span,
    end: min(field.span.end, column),
  }))
}

fn parts_after(fields: [Field], column: Int) -> List<Field> {
  proved require is_in_order(fields)
  claim is_in_order(result) and every part in result { part.span.start >= column }
  claim every field in fields {
    if field.span.start >= column { result.has(field) }
  }

  claim every index, field in fields {
    if field.span.end == column { result == fields[index + 1..] }
  }

  first = fields.find_where(field => field.span.end > column) else fields.size
  fields[first..].map(field => field.moved_to(Span {
    ..field.span,
    start: max(field.span.start, column),
  }))
}

// Every field but the one at `index` is as it was, except that a neighbor's nearer edge may have
// moved to meet that one's. That's only if they touched, or would now overlap.
pub spec fn keeps_other_fields(before: [Field], after: [Field], index: Int) -> Bool {
  after.size == before.size and 0 <= index < before.size and every at, was in before {
    now = after[at]
    at == index
      or now == was
      or (at == index - 1
        and now == Field { ..was, span: now.span }
        and (now.span.start, now.span.end) == (was.span.start, after[index].span.start)
        and (was.span.end == before[index].span.start or was.span.end > now.span.end))
      or (at == index + 1
        and now == Field { ..was, span: now.span }
        and (now.span.start, now.span.end) == (after[index].span.end, was.span.end)
        and (was.span.start == before[index].span.end or was.span.start < now.span.start))
  }
}

// Gives one field new boundaries. A neighbor that's in the way is shortened, and with
// `pulls_neighbors` one that touched the field still does. It's none if a neighbor would vanish.
pub fn Layout.reshaped(self, index: Int, span: Span, pulls_neighbors: Bool) -> Layout? {
  claim if result is some(layout) {
    keeps_other_fields(@fields, layout.fields, index)
      and layout.fields[index] == Field { ..@fields[index], span }
  }

  was = @fields[index].span
  var fields = @fields
  fields[index].span = span

  if edit fields.get(index - 1) is some(left) {
    if left.span.end > span.start or (pulls_neighbors and left.span.end == was.start) {
      left.span = try Span.checked(left.span.start, span.start)
    }
  }

  if edit fields.get(index + 1) is some(right) {
    if right.span.start < span.end or (pulls_neighbors and right.span.start == was.end) {
      right.span = try Span.checked(span.end, right.span.end)
    }
  }

  Layout.checked(fields)
}
