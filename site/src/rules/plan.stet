// All that's been worked out about a file: its record types, the marker that tells them apart, its
// control totals, and whether it's padded with lines of nines.
import ./field { Field }
import ./formats { Kind }
import ./layout { Layout }
import ./sample { Line }
import ./span { Span }
import ./totals { Heirs, Place, Total, unmoved }

// `marks` are the values that this type's lines have in the marker's columns.
pub data RecordType { name: Text, marks: List<Text> = [], layout: Layout = Layout.empty() }

pub fn RecordType.title(self) -> Text {
  if not @name.is_blank() { return @name.trim() }
  if @marks.is_empty() { "Records" } else { "Type {@marks.map(shown_mark).join(", ")}" }
}

// A space in a mark is drawn, since it's part of the value.
pub fn shown_mark(mark: Str) -> Text { mark.replace(" ", "␣") }

// Without a marker there's one type, and every line is of it.
pub type Plan {
  pub readonly marker: Span?,
  pub readonly types: List<RecordType>,
  pub readonly totals: List<Total> = [],
  pub readonly skips_nines: Bool = false,
}
  claim @types.size >= 1 and (@marker is not none or @types.size == 1)
  claim are_marks_distinct(@types)
  claim every total in @totals { total.is_possible(@types) }

// A plan after a change, and the totals of the plan before it that couldn't be kept.
pub data Revision { plan: Plan, lost: List<Total> }

// No mark belongs to two types.
spec fn are_marks_distinct(types: [RecordType]) -> Bool {
  every later in 0..types.size {
    every earlier in 0..later {
      every mark in types[later].marks { not types[earlier].marks.has(mark) }
    }
  }
}

pub fn Plan.single(take layout: Layout) -> Plan {
  Plan { marker: none, types: [RecordType { name: "", layout }] }
}

// This is none if the types couldn't be told apart.
pub fn Plan.checked(marker: Span?, take types: List<RecordType>) -> Plan? {
  if types.is_empty() or (marker is none and types.size > 1) { return none }
  for later in 0..types.size {
    if types[..later].any(earlier => types[later].marks.any(mark => earlier.marks.has(mark))) {
      return none
    }
  }

  Plan { marker, types }
}

pub fn Plan.with_skipping(self, skips_nines: Bool) -> Plan {
  claim result.skips_nines == skips_nines
  claim (result.marker, result.types, result.totals) == (@marker, @types, @totals)

  Plan { ..self, skips_nines }
}

pub fn Plan.is_padding(self, line: Line) -> Bool { @skips_nines and line.is_nines() }

pub fn Plan.without_padding(self, lines: [Line]) -> List<Line> {
  lines.filter(line => not @is_padding(line))
}

// Whether the line is of this type, going by its marker alone. A blank line is of no type, and nor
// is padding.
pub spec fn Plan.is_of_type(self, index: Int, line: Line) -> Bool {
  if not (0 <= index < @types.size) or line.is_blank() or @is_padding(line) { return false }
  marker = @marker else return true
  @types[index].marks.has(line.cell(marker))
}

pub fn Plan.type_of(self, line: Line) -> Int? {
  claim every index: Int { (result == some(index)) == @is_of_type(index, line) }

  if line.is_blank() or @is_padding(line) { return none }
  mark = line.cell(@marker else return 0)
  @types.find_where(record => record.marks.has(mark))
}

pub fn Plan.lines_of(self, index: Int, lines: [Line]) -> List<Line> {
  claim result == lines.filter(line => @is_of_type(index, line))

  lines.filter(line => @type_of(line) == some(index))
}

pub fn Plan.field(self, place: Place) -> Field {
  place.field_in(@types) else panic("the plan has no such field")
}

pub fn Plan.places_of(self, kind: Kind) -> List<Place> {
  var places = List<Place>()
  for layout, record in @types {
    for field, painted in record.layout.fields {
      if painted.format.kind == kind { places.push(Place { layout, field }) }
    }
  }

  places
}

pub fn Plan.total_at(self, place: Place) -> Total? {
  @totals.first_where(total => total.place == place)
}

// It takes the place of any total that its field had. This is none if it's impossible.
pub fn Plan.with_total(self, total: Total) -> Plan? {
  claim (result is not none) == total.is_possible(@types)
  claim if result is some(next) {
    (next.marker, next.types) == (@marker, @types) and next.total_at(total.place) == total
  }

  if total.flaw(@types) is not none { return none }
  var kept = @totals
  match kept.find_where(other => other.place == total.place) {
    some(at) => kept[at] = total
    none => kept.push(total)
  }

  Plan { ..self, totals: kept }
}

pub fn Plan.without_total(self, place: Place) -> Plan {
  claim (result.marker, result.types) == (@marker, @types)

  Plan { ..self, totals: @totals.filter(total => total.place != place) }
}

pub fn Plan.without_totals(self) -> Plan { Plan { ..self, totals: [] } }

// Takes the marker and the types of `next`, and brings along each total that's still possible.
pub fn Plan.revised(self, next: Plan, heirs: Heirs) -> Revision {
  claim (result.plan.marker, result.plan.types) == (next.marker, next.types)
  claim result.plan.skips_nines == @skips_nines

  // No total passes to another field or loses a part, and none goes unreported.
  claim every now in result.plan.totals {
    any was in @totals { now.follows(was, heirs) }
  }

  claim every was in @totals {
    result.lost.has(was) or any now in result.plan.totals { now.follows(was, heirs) }
  }

  var kept = List<Total>(), lost = List<Total>()
  for was in @totals {
    match was.followed(heirs) {
      some(now) if now.flaw(next.types) is none => kept.push(now)
      else => lost.push(was)
    }
  }

  Revision { plan: Plan { ..next, totals: kept, skips_nines: @skips_nines }, lost }
}

// `heirs` has the position in the new layout of each field of the old one.
pub fn Plan.with_layout(self, index: Int, take layout: Layout, heirs: List<Int?>) -> Revision {
  claim result.plan.marker == @marker
  claim result.plan.types == @types.with_item_at(index, RecordType { ..@types[index], layout })

  var types = @types
  types[index].layout = layout
  @revised(Plan { marker: @marker, types }, :fields(index, heirs))
}

pub fn Plan.rename(edit self, index: Int, name: Str) { @types[index].name = name }

pub fn Plan.without_names(self) -> Plan {
  claim result.marker == @marker and result.types.size == @types.size
  claim result.skips_nines == @skips_nines
  claim every at, record in @types {
    result.types[at].marks == record.marks
      and result.types[at].layout.fields == record.layout.fields.map(field => field.named(""))
  }

  Plan {
    marker: @marker,
    types: @types.map(record => RecordType {
      name: "",
      marks: record.marks,
      layout: record.layout.without_names(),
    }),
    totals: @totals,
    skips_nines: @skips_nines,
  }
}

// Every line is then of the one type that's kept.
pub fn Plan.without_marker(self, index: Int) -> Revision {
  claim result.plan.marker is none and result.plan.skips_nines == @skips_nines
  claim result.plan.types == [RecordType { ..@types[index], marks: [] }]

  @revised(
    Plan { marker: none, types: [RecordType { ..@types[index], marks: [] }] },
    :layouts(List.filled_by(@types.size, at => if at == index { some(0) } else { none })),
  )
}

// These give none when the change makes no sense, as when it would leave no type at all.

pub fn Plan.with_type(self, take record: RecordType) -> Revision? {
  @revised(try Plan.checked(@marker, @types + [record]), :layouts(unmoved(@types.size)))
}

pub fn Plan.without_type(self, index: Int) -> Revision? {
  var types = @types
  types.remove(index)
  @revised(try Plan.checked(@marker, types), @heirs_without(index))
}

// Has the lines of one type read by another's layout.
pub fn Plan.merged(self, index: Int, into: Int) -> Revision? {
  if index == into { return none }
  var types = @types
  types[into].marks.extend(@types[index].marks)
  types.remove(index)
  @revised(try Plan.checked(@marker, types), @heirs_without(index))
}

fn Plan.heirs_without(self, index: Int) -> Heirs {
  var positions = unmoved(@types.size - 1)
  positions.insert(index, none)
  :layouts(positions)
}
