// A plan as a JSON file, for other programs to read and for this page to load again. Its columns
// count from 1 and include both ends, as they do on the page.
import json { Json }
import ./field { Field, Places }
import ./formats { Format, Kind }
import ./layout { Layout }
import ./plan { Plan, RecordType }
import ./span { Span, max_width }

pub type Column = Int where 1 <= it <= max_width
pub data Columns { from: Column, to: Column }

pub data FieldEntry {
  name: Text,
  from: Column,
  to: Column,
  kind: Kind,
  format: Format,
  decimals: Places? = none,
  may_be_blank: Bool = false,
}

pub data LayoutEntry { name: Text, marks: List<Text> = [], fields: List<FieldEntry> }
pub data LayoutFile { marker: Columns? = none, layouts: List<LayoutEntry> }
pub LayoutFile is Json

pub data Unusable { reason: Text }

pub fn write(plan: Plan) -> Text { json.pretty(json.encode(LayoutFile.of(plan))) + "\n" }

pub fn read(text: Str) -> Plan {
  file = json.decode<LayoutFile>(text) catch problem { fail Unusable { reason: "{problem}" } }
  file.plan()
}

pub fn LayoutFile.of(plan: Plan) -> LayoutFile {
  LayoutFile {
    marker: plan.marker.map(span => Columns { from: span.start + 1, to: span.end }),
    layouts: plan.types.map(record => LayoutEntry {
      name: record.title(),
      marks: record.marks,
      fields: record.layout.fields.map(entry_of),
    }),
  }
}

fn entry_of(field: Field) -> FieldEntry {
  FieldEntry {
    name: field.title(),
    from: field.span.start + 1,
    to: field.span.end,
    kind: field.format.kind,
    format: field.format,
    decimals: if field.format.has_implied_point() { field.places } else { none },
    may_be_blank: field.may_be_blank,
  }
}

pub fn LayoutFile.plan(self) -> Plan {
  marker = @marker.map(columns => span_of(columns.from, columns.to))
  Plan.checked(marker, @layouts.map(entry => entry.record_type(marker)))
    else fail Unusable { reason: "its layouts can't be told apart by a marker" }
}

fn LayoutEntry.record_type(self, marker: Span?) -> RecordType {
  if @marks.any(mark => some(mark.char_count()) != marker?.width()) {
    fail Unusable { reason: "a mark of {@name} isn't as wide as the marker" }
  }

  layout = Layout.checked(@fields.map(entry => entry.field()).sorted_by(field => field.span.start))
    else fail Unusable { reason: "two fields of {@name} overlap" }
  unnamed = RecordType { name: "", marks: @marks, layout }
  if unnamed.title() == @name { unnamed } else { RecordType { ..unnamed, name: @name } }
}

// A name that the page made up is dropped, so that it goes on following its field.
fn FieldEntry.field(self) -> Field {
  if @format.kind != @kind {
    fail Unusable { reason: "{@name} is of the kind {@kind.name}, but its format isn't" }
  }

  span = span_of(@from, @to)
  unnamed = Field { span, format: @format, places: @decimals else 2, may_be_blank: @may_be_blank }
  if unnamed.title() == @name { unnamed } else { Field { ..unnamed, name: @name } }
}

fn span_of(from: Column, to: Column) -> Span {
  Span.checked(from - 1, to) else fail Unusable { reason: "column {from} comes after column {to}" }
}
