// What comes of the painting: the open layout's table, and the lines that fit no layout.
import icons { Icon }
import extra/data_table { Column }
import ../rules/field { Field }
import ../rules/pieces { visible }
import ../rules/report { Table }
import ../rules/sample { Line }
import ../viewport
import ../work
import ./tally { ResultList, TotalsTally }

pub view Results() {
  <div class="results">
    <section class="parsed" aria-label={if tally.is_listing { "Totals" } else { "Parsed table" }}>
      <header>
        if tally.is_listing { <h2>"Totals"</h2> } else { <TableTitle/> }
        <TotalsTally/>
      </header>
      if tally.is_listing { <ResultList/> } else { <ParsedTable/> }
    </section>
    <Strays/>
  </div>
}

// The headings are apart from the rows, so that a new name doesn't parse every line again.
live headings = report.table_of(work.plan, work.active, [])
live rows = report.table_of(work.unnamed_plan, work.active, work.sample.lines).rows

// Rows stay in the file's order. The table would sort an amount as text, so nothing is sortable.
fn columns_of(parsed_table: Table) -> List<Column> {
  var columns: List<Column> = [data_table.column("line_number", "Line", sortable: false, width: 72)]
  for index, field in parsed_table.fields {
    numeric = field.format.kind == :amount
    width = width_of(field)
    columns.push(
      data_table.column("{index}", field.title(), width: width, numeric: numeric, has_data: false)
    )
  }

  columns
}

// Enough pixels for the heading and for the longest value that the field could have, so that no
// digit is ever cut off.
fn width_of(field: Field) -> data_table.Width {
  longest = match field.format.kind {
    :date => "YYYY-MM-DD".size
    :amount => max(field.span.width(), field.places + 1) + "-.".size
    else => field.span.width()
  }

  (max(longest, field.title().char_count()) * 15 / 2 + 34).clamp(48, 16_000)
}

view TableTitle() {
  <h2>{@headings.title}</h2>
  <span class="muted tally">
    "{@rows.size.with_commas()} of {work.lines.size.with_noun("line", "lines")} parsed"
  </span>
}

view ParsedTable() {
  live columns = columns_of(@headings)
  live table = data_table.table(@rows, row => "{row.line_number}", @columns, is_paged: false)

  // The table is often wider than its box, so it follows the selected field.
  task follow_selection {
    restart on work.selected?.span

    index = @headings.fields.find_where(field => field.span == work.selected?.span) else return
    await next_draw()
    Window.scroll(
      "parsed-rows",
      @headings.fields.first_items(index).sum(field => Int(width_of(field))) - 60,
      0,
    )
  }

  <data_table.Table
    table={@table}
    label="Parsed rows"
    empty="A line appears here once it fits every painted field."
    cards={false}
    id="parsed-rows"
    class="rows"
  >
    view cell(row, column) {
      if column.to_int() is some(index) {
        <span class="value">{row.values.get(index) else ""}</span>
      } else {
        <span class="muted">"{row.line_number}"</span>
      }
    }
  </data_table.Table>
}

// Padding fits no layout, so it's listed. But it's no failure, and mustn't bury the lines that are.
view Strays() {
  live failures = work.strays.filter(line => not work.unnamed_plan.is_padding(line))
  live listed = @failures + work.padding

  <section class="strays" aria-label="Lines that fit no layout">
    <header>
      <h2>"Lines that fit no layout"</h2>
      <span
        class="badge"
        class.danger={not @failures.is_empty()}
        class.success={@failures.is_empty()}
      >
        {@failures.size.with_commas()}
      </span>
      if not work.padding.is_empty() {
        <span class="badge">"{work.padding.size.with_commas()} skipped"</span>
      }
    </header>
    if work.strays.is_empty() {
      <p class="all-fit"><Icon name={icons.circle_check}/>"Every line fits a layout."</p>
    } else {
      <ul>
        for line in @listed row_height 46 { <Stray line={line}/> }
      </ul>
    }
  </section>
}

view Stray(line: Line) {
  <li class.padding={work.plan.is_padding(line)}>
    <button class="plain stray" title="Show this line in the sheet" on.click={viewport.spot(line)}>
      <span class="number">"{line.number}"</span>
      <span class="reason">{visible(report.reason(work.plan, line))}</span>
      <span class="raw">{visible(line.text()).trim_end()}</span>
    </button>
  </li>
}
