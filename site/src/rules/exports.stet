// The files that the page hands over.
import csv
import ./field { Field }
import ./layout_file
import ./plan { Plan }
import ./report { Table }
import ./sample { Line }

pub data Export { key name: Text, about: Text, text: Text }

// A spreadsheet drops a code's leading zeros and rounds a long amount, unless they're marked as
// text.
pub type Reader = program | spreadsheet

// The most characters of a number that Excel keeps when it saves a CSV file.
const longest_safe_number = 11

// The list of strays is always among them, even when it's empty.
pub fn exports(plan: Plan, lines: [Line], reader: Reader) -> List<Export> {
  field_count = plan.types.sum(record => record.layout.fields.size).with_noun("field", "fields")
  strays = report.strays(plan, lines)
  tables = List.filled_by(plan.types.size, index => report.table_of(plan, index, lines))
  names = distinct(tables.map(table => "table-{slug(table.title)}"))

  var files: List<Export> = [
    Export {
      name: "layouts.json",
      about: "{field_count}, to load again",
      text: layout_file.write(plan),
    },
    Export {
      name: "layouts.csv",
      about: "{field_count}, as a list",
      text: field_list(plan, reader),
    },
  ]
  for index, table in tables {
    about = table.rows.size.with_noun("row", "rows")
    files.push(Export { name: "{names[index]}.csv", about, text: table_csv(table, reader) })
  }

  about = strays.size.with_noun("line fits no layout", "lines fit no layout")
  files.push(Export { name: "unfit-lines.csv", about, text: stray_list(plan, strays, reader) })
  files
}

fn table_csv(table: Table, reader: Reader) -> Text {
  headings = distinct(["line"] + table.fields.map(field => field.title()))
  rows = table.rows.map(row => ["{row.line_number}"] + row.values)
  columns = List.filled_by(table.fields.size, index => column_format(table, index))
  written(headings, rows, reader, [:general] + columns)
}

fn column_format(table: Table, index: Int) -> csv.ColumnFormat {
  match table.fields[index].format.kind {
    :date => :general
    :amount if table.rows.all(row => row.values[index].size <= longest_safe_number) => :general
    :amount | :code => :codes
    :text | :filler => :words
  }
}

fn field_list(plan: Plan, reader: Reader) -> Text {
  headings: List<Text> = [
    "layout", "marker", "marks", "field", "from", "to", "width", "kind", "format", "decimals",
    "may_be_blank",
  ]
  marker = plan.marker.map(span => "{span.start + 1} to {span.end}") else ""
  rows = plan.types.flat_map(record => {
    record.layout.fields.map(
      field => [record.title(), marker, record.marks.join(" or ")] + describe(field)
    )
  })

  written(headings, rows, reader, [:words, :words, :codes, :words])
}

fn describe(field: Field) -> List<Text> {
  [
    field.title(),
    "{field.span.start + 1}",
    "{field.span.end}",
    "{field.span.width()}",
    field.format.kind.name,
    field.format.label,
    if field.format.has_implied_point() { "{field.places}" } else { "" },
    if field.may_be_blank { "yes" } else { "no" },
  ]
}

fn stray_list(plan: Plan, strays: [Line], reader: Reader) -> Text {
  rows: List<List<Text>> =
    strays.map(line => ["{line.number}", report.reason(plan, line), line.text()])
  written(["line", "reason", "text"], rows, reader, [:general, :words, :codes])
}

fn written(
  headings: [Text],
  rows: [List<Text>],
  reader: Reader,
  take columns: List<csv.ColumnFormat>,
) -> Text {
  var writer = match reader {
    :program => csv.Writer.for_programs(',')
    :spreadsheet => csv.Writer.for_people(',', columns)
  }

  writer.write_row(headings)
  for row in rows { writer.write_row(row) }

  // Excel needs the byte-order mark to read accents.
  if reader == :spreadsheet { "\u{feff}{writer.take_text()}" } else { writer.take_text() }
}

// Numbers any name that has been used before, so that no column or file hides another.
fn distinct(names: [Text]) -> List<Text> {
  var used = List<Text>()
  for name in names {
    var unique = copy name, number = 1
    while used.has(unique) {
      number += 1
      unique = "{name}_{number}"
    }

    used.push(unique)
  }

  used
}

fn slug(title: Str) -> Text {
  words = title.lower_ascii().split_in(punctuation).filter(word => not word.is_empty())
  words.map(word => Text(word)).join("-").first_chars(60)
}

const punctuation = ascii_set_where(byte => byte is not ('a'..='z' | '0'..='9'))
