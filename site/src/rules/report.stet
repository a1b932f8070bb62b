// Sorts the lines into a table for each record type, and a list of strays, which fit no layout.
import fields { Fields }
import ./field { Field }
import ./plan { Plan, shown_mark }
import ./sample { Line }

// What it means for a line to fit a layout. One with no fields yet fits nothing.
pub spec fn fits_layout(plan: Plan, index: Int, line: Line) -> Bool {
  if not plan.is_of_type(index, line) { return false }
  fields = plan.types[index].layout.fields
  fields.size > 0 and every field in fields { field.value_of(line.cell(field.span)) is not none }
}

pub spec fn fits_some_layout(plan: Plan, line: Line) -> Bool {
  any index in 0..plan.types.size { fits_layout(plan, index, line) }
}

// The record type in whose table the line goes.
fn table_for(plan: Plan, line: Line) -> Int? {
  claim every index: Int { (result == some(index)) == fits_layout(plan, index, line) }
  claim (result is none) == not fits_some_layout(plan, line)

  index = try plan.type_of(line)
  fields = plan.types[index].layout.fields
  if not fields.is_empty() and fields.all(field => field.fits(line)) { index } else { none }
}

pub fn fitting_lines(plan: Plan, index: Int, lines: [Line]) -> List<Line> {
  claim result == lines.filter(line => fits_layout(plan, index, line))

  var fitting = List<Line>()
  for line in lines {
    if table_for(plan, line) == some(index) { fitting.push(line) }
  }

  fitting
}

pub fn strays(plan: Plan, lines: [Line]) -> List<Line> {
  claim result == lines.filter(line => not fits_some_layout(plan, line))

  var unfit = List<Line>()
  for line in lines {
    if table_for(plan, line) is none { unfit.push(line) }
  }

  unfit
}

// No line is lost or counted twice. A stray is in no table, and any other line is in just one.
pub proof fn every_line_is_somewhere(plan: Plan, lines: [Line], line: Line, index: Int) {
  require lines.has(line)
  claim strays(plan, lines).has(line) == (table_for(plan, line) is none)
  claim fitting_lines(plan, index, lines).has(line) == (table_for(plan, line) == some(index))
}

// Totals never change a table or the list of strays.
pub proof fn totals_move_no_line(plan: Plan, lines: [Line], index: Int) {
  require 0 <= index < plan.types.size
  claim strays(plan.without_totals(), lines) == strays(plan, lines)
  claim table_of(plan.without_totals(), index, lines).rows == table_of(plan, index, lines).rows
}

// Padding is in no table, and is listed.
pub proof fn padding_is_only_listed(plan: Plan, lines: [Line], line: Line, index: Int) {
  require plan.skips_nines and lines.has(line) and line.is_nines()
  claim not fitting_lines(plan, index, lines).has(line) and strays(plan, lines).has(line)
}

// Ticking the box takes the lines of nines out of a table. Every other row stays, in its order,
// with the same number and values.
pub proof fn skipping_changes_no_other_row(plan: Plan, lines: [Line], index: Int) {
  require 0 <= index < plan.types.size and not plan.skips_nines
  claim if table_of(plan.with_skipping(true), index, lines) returns ticked {
    if table_of(plan, index, lines.filter(line => not line.is_nines())) returns clear {
      ticked.rows == clear.rows
    }
  }

  same_lines_fit(plan, plan.with_skipping(true), lines, index)
}

proof fn same_lines_fit(clear: Plan, ticked: Plan, lines: [Line], index: Int) {
  require not clear.skips_nines and ticked.skips_nines
  require (ticked.marker, ticked.types) == (clear.marker, clear.types)
  claim lines.filter(line => fits_layout(ticked, index, line))
    == lines.filter(line => not line.is_nines()).filter(line => fits_layout(clear, index, line))

  if lines.size > 0 {
    same_lines_fit(clear, ticked, lines[..lines.size - 1], index)
  }
}

// Only a line of nines is ever skipped, and only while the box is ticked.
pub proof fn nothing_else_is_skipped(plan: Plan, line: Line, index: Int) {
  require not line.is_blank() and not (plan.skips_nines and line.is_nines())
  require 0 <= index < plan.types.size
  claim plan.is_of_type(index, line)
    == if plan.marker is some(marker) { plan.types[index].marks.has(line.cell(marker)) }
}

// Says why a stray fits no layout.
pub fn reason(plan: Plan, line: Line) -> Text {
  if line.is_blank() { return "The line is blank" }
  if plan.is_padding(line) { return "Skipped as padding" }
  index = plan.type_of(line) else {
    marker = plan.marker else panic("without a marker, every line has a type")
    return "No layout has the marker “{shown_mark(line.cell(marker))}”"
  }

  record = plan.types[index]
  misfits = record.layout.fields.filter(field => not field.fits(line))
  first = misfits.first() else return "Nothing is painted for {record.title()}"
  cell = line.cell(first.span)
  others = if misfits.size > 1 { ", and {misfits.size - 1} more" } else { "" }
  quoted = if first.is_blank(cell) { "" } else { " “{cell}”" }
  "{first.title()}{quoted} {first.complaint(cell)}{others}"
}

pub data Row { line_number: Int, values: List<Text> }
pub Row is Fields

// A row has a value for each of the `fields`, which leave out filler.
pub data Table { title: Text, fields: List<Field>, rows: List<Row> }

pub fn table_of(plan: Plan, index: Int, lines: [Line]) -> Table {
  // Every field but filler has a column, and every line that fits has a row.
  claim result.fields
    == plan.types[index].layout.fields.filter(field => field.format.kind != :filler)
  claim result.rows == fitting_lines(plan, index, lines).map(line => row_of(result.fields, line))

  record = plan.types[index]
  fields = record.layout.fields.filter(field => field.format.kind != :filler)
  rows = fitting_lines(plan, index, lines).map(line => row_of(fields, line))
  Table { title: record.title(), fields, rows }
}

fn row_of(fields: [Field], line: Line) -> Row {
  claim result.line_number == line.number and result.values.size == fields.size
  claim every at, field in fields { field.value_of(line.cell(field.span)) == result.values[at] }

  values = fields.map(field => field.value_of(line.cell(field.span)) else panic("the line fits"))
  Row { line_number: line.number, values }
}
