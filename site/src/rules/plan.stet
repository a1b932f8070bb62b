// All that's been worked out about a file: its record types, and the marker that tells them apart.
import ./layout { Layout }
import ./sample { Line }
import ./span { Span }

// `marks` are the values that this type's lines have in the marker's columns.
pub data RecordType { name: Text, marks: List<Text> = [], layout: Layout = Layout.empty() }

pub fn RecordType.title(self) -> Text {
  if not @name.is_blank() { return @name.trim() }
  if @marks.is_empty() { "Records" } else { "Type {@marks.map(shown_mark).join(", ")}" }
}

// A space in a mark is drawn, since it's part of the value.
pub fn shown_mark(mark: Str) -> Text { mark.replace(" ", "␣") }

// Without a marker there's one type, and every line is of it.
pub type Plan { pub readonly marker: Span?, pub readonly types: List<RecordType> }
  claim @types.size >= 1 and (@marker is not none or @types.size == 1)
  claim are_marks_distinct(@types)

// No mark belongs to two types.
spec fn are_marks_distinct(types: [RecordType]) -> Bool {
  every later in 0..types.size {
    every earlier in 0..later {
      every mark in types[later].marks { not types[earlier].marks.has(mark) }
    }
  }
}

pub fn Plan.single(take layout: Layout) -> Plan {
  Plan { marker: none, types: [RecordType { name: "", layout }] }
}

// This is none if the types couldn't be told apart.
pub fn Plan.checked(marker: Span?, take types: List<RecordType>) -> Plan? {
  if types.is_empty() or (marker is none and types.size > 1) { return none }
  for later in 0..types.size {
    if types[..later].any(earlier => types[later].marks.any(mark => earlier.marks.has(mark))) {
      return none
    }
  }

  Plan { marker, types }
}

// Whether the line is of this type, going by its marker alone. A blank line is of no type.
pub spec fn Plan.is_of_type(self, index: Int, line: Line) -> Bool {
  if not (0 <= index < @types.size) or line.is_blank() { return false }
  marker = @marker else return true
  @types[index].marks.has(line.cell(marker))
}

pub fn Plan.type_of(self, line: Line) -> Int? {
  claim every index: Int { (result == some(index)) == @is_of_type(index, line) }

  if line.is_blank() { return none }
  mark = line.cell(@marker else return 0)
  @types.find_where(record => record.marks.has(mark))
}

pub fn Plan.lines_of(self, index: Int, lines: [Line]) -> List<Line> {
  claim result == lines.filter(line => @is_of_type(index, line))

  lines.filter(line => @type_of(line) == some(index))
}

pub fn Plan.set_layout(edit self, index: Int, take layout: Layout) {
  claim @marker == old @marker
  claim @types == (old @types).with_item_at(index, RecordType { ..(old @types)[index], layout })

  @types[index].layout = layout
}

pub fn Plan.rename(edit self, index: Int, name: Str) { @types[index].name = name }

pub fn Plan.without_names(self) -> Plan {
  claim result.marker == @marker and result.types.size == @types.size
  claim every at, record in @types {
    result.types[at].marks == record.marks
      and result.types[at].layout.fields == record.layout.fields.map(field => field.named(""))
  }

  Plan {
    marker: @marker,
    types: @types.map(record => RecordType {
      name: "",
      marks: record.marks,
      layout: record.layout.without_names(),
    }),
  }
}

// Every line is then of the one type that's kept.
pub fn Plan.without_marker(self, index: Int) -> Plan {
  claim result.marker is none and result.types == [RecordType { ..@types[index], marks: [] }]

  Plan { marker: none, types: [RecordType { ..@types[index], marks: [] }] }
}

// These give none when the change makes no sense, as when it would leave no type at all.

pub fn Plan.with_type(self, take record: RecordType) -> Plan? {
  Plan.checked(@marker, @types + [record])
}

pub fn Plan.without_type(self, index: Int) -> Plan? {
  var types = @types
  types.remove(index)
  Plan.checked(@marker, types)
}

// Has the lines of one type read by another's layout.
pub fn Plan.merged(self, index: Int, into: Int) -> Plan? {
  if index == into { return none }
  var types = @types
  types[into].marks.extend(@types[index].marks)
  types.remove(index)
  Plan.checked(@marker, types)
}
