// The files that the page hands over.
import csv
import ./checks { Result }
import ./field { Field }
import ./layout_file
import ./plan { Plan }
import ./report { Table }
import ./sample { Line }

pub data Export { key name: Text, about: Text, text: Text }

// A spreadsheet drops a code's leading zeros and rounds a long amount, unless they're marked as
// text.
pub type Reader = program | spreadsheet

// The most characters of a number that Excel keeps when it saves a CSV file.
const longest_safe_number = 11

// The list of strays is always among them, even when it's empty.
pub fn exports(plan: Plan, lines: [Line], reader: Reader) -> List<Export> {
  // After the two files of layouts, each record type has a file that holds its table.
  claim result.size == 2 + plan.types.size + min(plan.totals.size, 1) + 1
  claim every index in 0..plan.types.size {
    holds_table(result[2 + index].text, report.table_of(plan, index, lines), reader)
  }

  // If there are totals, the next file has their results.
  claim if plan.totals.size > 0 {
    file = result[2 + plan.types.size]
    checked = checks.results(plan, lines, report.strays(plan, lines))
    file.name == "totals.csv" and lists_results(file.text, checked, plan, reader)
  }

  // The last file lists every line that fits no layout.
  claim result[result.size - 1].name == "unfit-lines.csv"
  claim lists_lines(result[result.size - 1].text, report.strays(plan, lines), reader)

  // No file can be saved over another.
  claim result.all_distinct(file => file.name)

  field_count = plan.types.sum(record => record.layout.fields.size).with_noun("field", "fields")
  strays = report.strays(plan, lines)
  tables = List.filled_by(plan.types.size, index => report.table_of(plan, index, lines))
  names = distinct(tables.map(table => "table-{slug(table.title)}"))

  prove every name in names { name.size > 1 and name[0] == 't' and name[1] == 'a' }
  prove every later in 0..names.size {
    every earlier in 0..later { "{names[earlier]}.csv" != "{names[later]}.csv" }
  }

  var files: List<Export> = [
    Export {
      name: "layouts.json",
      about: "{field_count}, to load again",
      text: layout_file.write(plan),
    },
    Export {
      name: "layouts.csv",
      about: "{field_count}, as a list",
      text: field_list(plan, reader),
    },
  ]
  for index, table in tables {
    invariant files.size == 2 + index
    invariant files[0].name == "layouts.json" and files[1].name == "layouts.csv"
    invariant every at in 0..index { files[2 + at].name == "{names[at]}.csv" }
    invariant every at in 0..index { holds_table(files[2 + at].text, tables[at], reader) }
    invariant every file in files { file.name.size > 0 and file.name[0] != 'u' }
    invariant files.all_distinct(file => file.name)

    prove "{names[index]}.csv"[0] == 't'
    prove every at in 2..files.size { files[at].name == "{names[at - 2]}.csv" }
    about = table.rows.size.with_noun("row", "rows")
    files.push(Export { name: "{names[index]}.csv", about, text: table_csv(table, reader) })
  }

  if not plan.totals.is_empty() {
    results = checks.results(plan, lines, strays)
    files.push(Export {
      name: "totals.csv",
      about: results.size.with_noun("result", "results"),
      text: result_list(plan, results, reader),
    })
  }

  about = strays.size.with_noun("line fits no layout", "lines fit no layout")
  files.push(Export { name: "unfit-lines.csv", about, text: stray_list(plan, strays, reader) })
  files
}

// The rows that a CSV reader finds in a file, beginning with its headings.
spec fn rows_in(file: Str) -> List<List<List<u8>>> {
  csv.table_of(csv.without_bom(file, true), ',')
}

spec fn is_csv(file: Str) -> Bool {
  csv.is_table(csv.without_bom(file, true), ',', Size.largest())
}

// A program finds the value exactly. A spreadsheet's cell has it once its ' marks are taken off.
spec fn is_cell_for(found: [u8], value: Str, reader: Reader) -> Bool {
  if reader == :program { found == value } else { csv.reads_back_as(found, value, true) }
}

spec fn has_cells(found: [List<u8>], values: [Text], reader: Reader) -> Bool {
  found.size == values.size and every at, value in values { is_cell_for(found[at], value, reader) }
}

// Below the headings, each of the table's rows has its line's number and then all its values.
spec fn holds_table(file: Str, table: Table, reader: Reader) -> Bool {
  found = rows_in(file)
  is_csv(file)
    and found.size == 1 + table.rows.size
    and found[0].size == 1 + table.fields.size
    and every at, row in table.rows {
      cells = found[1 + at]
      cells.size > 0
        and is_cell_for(cells[0], "{row.line_number}", reader)
        and has_cells(cells[1..], row.values, reader)
    }
}

// Below the headings, each line has a row with its number, a reason and all its text.
spec fn lists_lines(file: Str, lines: [Line], reader: Reader) -> Bool {
  found = rows_in(file)
  is_csv(file) and found.size == 1 + lines.size and every at, line in lines {
    cells = found[1 + at]
    cells.size == 3
      and is_cell_for(cells[0], "{line.number}", reader)
      and is_cell_for(cells[2], line.text(), reader)
  }
}

// Below the headings, each result has a row.
spec fn lists_results(file: Str, results: [Result], plan: Plan, reader: Reader) -> Bool {
  found = rows_in(file)
  is_csv(file)
    and found.size == 1 + results.size
    and every at, one in results { has_cells(found[1 + at], result_row(plan, one), reader) }
}

fn table_csv(table: Table, reader: Reader) -> Text {
  claim holds_table(result, table, reader)

  headings = distinct(["line"] + table.fields.map(field => field.title()))
  rows = table.rows.map(row => ["{row.line_number}"] + row.values)
  columns = List.filled_by(table.fields.size, index => column_format(table, index))
  written(headings, rows, reader, [:general] + columns)
}

fn column_format(table: Table, index: Int) -> csv.ColumnFormat {
  match table.fields[index].format.kind {
    :date => :general
    :amount if table.rows.all(row => row.values[index].size <= longest_safe_number) => :general
    :amount | :code => :codes
    :text | :filler => :words
  }
}

fn field_list(plan: Plan, reader: Reader) -> Text {
  headings: List<Text> = [
    "layout", "marker", "marks", "field", "from", "to", "width", "kind", "format", "decimals",
    "may_be_blank",
  ]
  marker = plan.marker.map(span => "{span.start + 1} to {span.end}") else ""
  rows = plan.types.flat_map(record => {
    record.layout.fields.map(
      field => [record.title(), marker, record.marks.join(" or ")] + describe(field)
    )
  })

  written(headings, rows, reader, [:words, :words, :codes, :words])
}

fn describe(field: Field) -> List<Text> {
  [
    field.title(),
    "{field.span.start + 1}",
    "{field.span.end}",
    "{field.span.width()}",
    field.format.kind.name,
    field.format.label,
    if field.format.has_implied_point() { "{field.places}" } else { "" },
    if field.may_be_blank { "yes" } else { "no" },
  ]
}

fn stray_list(plan: Plan, strays: [Line], reader: Reader) -> Text {
  claim lists_lines(result, strays, reader)

  rows: List<List<Text>> =
    strays.map(line => ["{line.number}", report.reason(plan, line), line.text()])
  written(["line", "reason", "text"], rows, reader, [:general, :words, :codes])
}

fn result_list(plan: Plan, results: [Result], reader: Reader) -> Text {
  claim lists_results(result, results, plan, reader)

  headings: List<Text> = [
    "line", "layout", "field", "result", "stated", "found", "difference", "note",
  ]
  rows = results.map(one => result_row(plan, one))
  figures = [4, 5, 6].map(column => figure_format(rows.map(row => row[column])))
  written(headings, rows, reader, [:general, :words, :words, :words] + figures + [:words])
}

fn result_row(plan: Plan, one: Result) -> List<Text> {
  (stated, found, difference) = one.figures()
  [
    "{one.line.number}",
    plan.types[one.place.layout].title(),
    plan.field(one.place).title(),
    one.agreement().name,
    stated,
    found,
    difference,
    one.note(plan),
  ]
}

// A stated count is a code, so it may have zeros in front.
fn figure_format(figures: [Text]) -> csv.ColumnFormat {
  is_at_risk = figures.any(figure => {
    figure.size > longest_safe_number or figure.bytes is ['0', '0'..='9', ..]
  })

  if is_at_risk { :codes } else { :general }
}

fn written(
  headings: [Text],
  rows: [List<Text>],
  reader: Reader,
  take columns: List<csv.ColumnFormat>,
) -> Text {
  proved require headings.size > 0 and every row in rows { row.size > 0 }
  claim is_csv(result) and rows_in(result).size == 1 + rows.size
  claim has_cells(rows_in(result)[0], headings, reader)
  claim every at, row in rows { has_cells(rows_in(result)[1 + at], row, reader) }

  var writer = match reader {
    :program => csv.Writer.for_programs(',')
    :spreadsheet => csv.Writer.for_people(',', columns)
  }

  spec table = [headings.list()] + rows
  spec is_marked = reader == :spreadsheet
  writer.write_row(headings)
  proof csv.written_table_grows(writer.pending_text(), "", table, 0, writer)
  for at, row in rows {
    invariant writer.separator_byte() == ',' and writer.escapes_formulas() == is_marked

    // The text so far reads back as the rows so far.
    invariant csv.is_written_table(writer.pending_text(), table[..1 + at], ',', is_marked)

    spec before = writer.pending_text()
    writer.write_row(row)
    proof csv.written_table_grows(writer.pending_text(), before, table, 1 + at, writer)
  }

  proof csv.written_table_reads_back(writer.pending_text(), table, ',', is_marked)

  // Excel needs the byte-order mark to read accents.
  if reader == :spreadsheet { "\u{feff}{writer.take_text()}" } else { writer.take_text() }
}

// Numbers any name that has been used before, so that no column or file hides another.
fn distinct(names: [Text]) -> List<Text> {
  claim result.size == names.size and result.all_distinct(name => name)
  claim every at, name in names { result[at].starts_with(name) }

  var used = List<Text>()
  for name in names {
    var unique = copy name, number = 1
    while used.has(unique) {
      number += 1
      unique = "{name}_{number}"
    }

    used.push(unique)
  }

  used
}

fn slug(title: Str) -> Text {
  words = title.lower_ascii().split_in(punctuation).filter(word => not word.is_empty())
  words.map(word => Text(word)).join("-").first_chars(60)
}

const punctuation = ascii_set_where(byte => byte is not ('a'..='z' | '0'..='9'))
