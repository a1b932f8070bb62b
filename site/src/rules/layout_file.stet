// A plan as a JSON file, for other programs to read and for this page to load again. Its columns
// count from 1 and include both ends, as they do on the page.
import json { Json }
import ./field { Field, Places }
import ./formats { Format, Kind }
import ./layout { Layout }
import ./plan { Plan, RecordType }
import ./span { Span, max_width }
import ./totals { Filter, Flaw, Place, Rule, Term, Total }

pub type Column = Int where 1 <= it <= max_width
pub data Columns { from: Column, to: Column }

pub data FieldEntry {
  name: Text,
  from: Column,
  to: Column,
  kind: Kind,
  format: Format,
  decimals: Places? = none,
  may_be_blank: Bool = false,
  total: TotalEntry? = none,
}

// A total refers to a layout by its id, and to a field by its first column. Names may repeat, and
// positions would pass to another layout or field if one were taken out of the file.
pub type TotalEntry = count(List<Int>) | sum(List<TermEntry>)
pub type Sign = add | subtract
pub data TermEntry { sign: Sign, layout: Int, from: Column, only: FilterEntry? = none }
pub data FilterEntry { from: Column, values: List<Text> }

pub data LayoutEntry {
  id: Int? = none,
  name: Text,
  marks: List<Text> = [],
  fields: List<FieldEntry>,
}

// `skips_nines` is only written if it's true.
pub data LayoutFile {
  marker: Columns? = none,
  skips_nines: Bool? = none,
  layouts: List<LayoutEntry>,
}

pub LayoutFile is Json

pub data Unusable { reason: Text }

pub fn write(plan: Plan) -> Text { json.pretty(json.encode(LayoutFile.of(plan))) + "\n" }

pub fn read(text: Str) -> Plan {
  file = json.decode<LayoutFile>(text) catch problem { fail Unusable { reason: "{problem}" } }
  file.plan()
}

pub fn LayoutFile.of(plan: Plan) -> LayoutFile {
  LayoutFile {
    marker: plan.marker.map(span => Columns { from: span.start + 1, to: span.end }),
    skips_nines: if plan.skips_nines { true } else { none },
    layouts: List.filled_by(plan.types.size, layout => {
      record = plan.types[layout]
      LayoutEntry {
        id: if plan.totals.is_empty() { none } else { id_of(layout) },
        name: record.title(),
        marks: record.marks,
        fields: List.filled_by(record.layout.fields.size, field => entry_of(plan, Place {
          layout,
          field,
        })),
      }
    }),
  }
}

fn id_of(layout: Int) -> Int { layout + 1 }

fn entry_of(plan: Plan, place: Place) -> FieldEntry {
  field = plan.field(place)
  FieldEntry {
    name: field.title(),
    from: field.span.start + 1,
    to: field.span.end,
    kind: field.format.kind,
    format: field.format,
    decimals: if field.format.has_implied_point() { field.places } else { none },
    may_be_blank: field.may_be_blank,
    total: plan.total_at(place).map(total => TotalEntry.of(plan, total.rule)),
  }
}

fn TotalEntry.of(plan: Plan, rule: Rule) -> TotalEntry {
  match rule {
    :count(layouts) => :count(layouts.map(id_of))
    :sum(terms) => :sum(terms.map(term => TermEntry {
      sign: if term.is_subtracted { :subtract } else { :add },
      layout: id_of(term.amount.layout),
      from: plan.field(term.amount).span.start + 1,
      only: term.only.map(only => FilterEntry {
        from: plan.field(only.code).span.start + 1,
        values: only.values,
      }),
    }))
  }
}

pub fn LayoutFile.plan(self) -> Plan {
  marker = @marker.map(columns => span_of(columns.from, columns.to))
  var plan = Plan.checked(marker, @layouts.map(entry => entry.record_type(marker)))
    else fail Unusable { reason: "its layouts can't be told apart by a marker" }
  for index, layout in @layouts {
    for entry in layout.fields {
      plan = @with_total(plan, index, entry) catch flaw {
        fail Unusable { reason: "the total of {entry.name} {flaw.complaint}" }
      }
    }
  }

  plan.with_skipping(@skips_nines else false)
}

fn LayoutFile.with_total(self, take plan: Plan, layout: Int, entry: FieldEntry) -> Plan {
  rule: Rule = match entry.total else return plan {
    :count(ids) => :count(ids.map(id => @position_of(id)))
    :sum(terms) => :sum(terms.map(term => term.term(plan, @position_of(term.layout))))
  }

  total = Total { place: place_of(plan, layout, entry.from), rule }
  if total.flaw(plan.types) is some(flaw) { fail flaw }
  plan.with_total(total) else panic("it has no flaw")
}

fn LayoutFile.position_of(self, id: Int) -> Int {
  if @layouts.count(layout => layout.id == id) > 1 { fail Flaw.shared_id }
  @layouts.find_where(layout => layout.id == id) else fail Flaw.lost_layout
}

fn TermEntry.term(self, plan: Plan, layout: Int) -> Term {
  Term {
    amount: place_of(plan, layout, @from),
    is_subtracted: @sign == :subtract,
    only: @only.map(only => Filter {
      code: place_of(plan, layout, only.from),
      values: only.values,
    }),
  }
}

fn place_of(plan: Plan, layout: Int, from: Column) -> Place {
  field = plan.types[layout].layout.fields.find_where(field => field.span.start == from - 1)
  Place { layout, field: field else fail Flaw.lost_field }
}

fn LayoutEntry.record_type(self, marker: Span?) -> RecordType {
  if @marks.any(mark => some(mark.char_count()) != marker?.width()) {
    fail Unusable { reason: "a mark of {@name} isn't as wide as the marker" }
  }

  layout = Layout.checked(@fields.map(entry => entry.field()).sorted_by(field => field.span.start))
    else fail Unusable { reason: "two fields of {@name} overlap" }
  unnamed = RecordType { name: "", marks: @marks, layout }
  if unnamed.title() == @name { unnamed } else { RecordType { ..unnamed, name: @name } }
}

// A name that the page made up is dropped, so that it goes on following its field.
fn FieldEntry.field(self) -> Field {
  if @format.kind != @kind {
    fail Unusable { reason: "{@name} is of the kind {@kind.name}, but its format isn't" }
  }

  span = span_of(@from, @to)
  unnamed = Field { span, format: @format, places: @decimals else 2, may_be_blank: @may_be_blank }
  if unnamed.title() == @name { unnamed } else { Field { ..unnamed, name: @name } }
}

fn span_of(from: Column, to: Column) -> Span {
  Span.checked(from - 1, to) else fail Unusable { reason: "column {from} comes after column {to}" }
}
