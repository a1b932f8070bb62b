// How many results of the totals agree, differ and are unchecked, and the list of them.
import fields { Fields }
import extra/data_table { Column }
import ../audit
import ../rules/checks { Result, Agreement }
import ../rules/wording { full_title }
import ../viewport
import ../work

var wants_list = false

pub live is_listing = @wants_list and not work.plan.totals.is_empty()

table tone_of(agreement: Agreement) -> Literal {
  :agrees    => "success"
  :differs   => "warning"
  :unchecked => ""
}

fn counted(agreement: Agreement, count: Int) -> Text {
  match agreement {
    :agrees => count.with_noun("agrees", "agree")
    :differs => count.with_noun("differs", "differ")
    :unchecked => "{count.with_commas()} unchecked"
  }
}

pub view TotalsTally() {
  if not work.plan.totals.is_empty() {
    <div class="totals-tally">
      <span class="counts" role="status" aria-label="Results of the totals">
        for agreement, count in audit.counts key agreement {
          <span class="badge {if count > 0 { tone_of(agreement) } else { "" }}">
            {counted(agreement, count)}
          </span>
        }
      </span>
      <button class="small" on.click={@wants_list = not @wants_list}>
        if @wants_list { "Show table" } else { "List totals" }
      </button>
    </div>
  }
}

// `position` is the result's in the list. A row has no names, so typing one doesn't rebuild it.
data Row { position: Int, line: Text, result: Text, stated: Text, found: Text, difference: Text }
Row is Fields

fn row_of(position: Int, one: Result) -> Row {
  (stated, found, difference) = one.figures()
  result = match one.outcome {
    :checked(_) => Text(one.agreement().name)
    :spoiled(line) => "unchecked: line {line.number} is unfit"
    :no_trailer => "unchecked: no trailer below"
  }

  Row { position, line: "{one.line.number}", result, stated, found, difference }
}

// The column is wide enough for all its texts, so that no digit is ever cut off.
fn column_for(label: Str, texts: [Text], numeric: Bool = false) -> Column {
  longest = texts.map(text => text.char_count()).max() else 0
  pixels = if numeric { longest * 15 / 2 } else { longest * 6 }
  width = max(max(pixels, label.size * 13 / 2) + 21, 58)
  data_table.column(
    label.lower_ascii(),
    label,
    sortable: false,
    width: width,
    numeric: numeric,
    has_data: label != "Total",
  )
}

pub view ResultList() {
  live rows = List.filled_by(audit.listed.size, at => row_of(at, audit.listed[at]))
  live unnamed_columns = [
    column_for("Result", @rows.map(row => row.result)),
    column_for("Stated", @rows.map(row => row.stated), numeric: true),
    column_for("Found", @rows.map(row => row.found), numeric: true),
    column_for("Difference", @rows.map(row => row.difference), numeric: true),
  ]
  live columns = [
    column_for("Line", []),
    column_for("Total", work.plan.totals.map(total => full_title(work.plan, total.place))),
  ].list() + @unnamed_columns
  live table = data_table.table(@rows, row => "{row.position}", @columns, is_paged: false)

  <data_table.Table
    table={@table}
    label="Totals"
    empty="This sample has no lines for these totals to check."
    cards={false}
    class="checks"
  >
    view cell(row, column) {
      one = audit.listed.get(row.position) else return
      match column {
        "line" => <LineLink one={one}/>
        "total" => "{full_title(work.plan, one.place)}"
        "result" => <span class={tone_of(one.agreement())}>{row.result}</span>
        else => <span class="figure">{@table.cell_text(row, column)}</span>
      }
    }
  </data_table.Table>
}

// It covers its whole row.
view LineLink(one: Result) {
  field = one.place.field_in(work.plan.types) else return
  column = if one.outcome is :no_trailer { none } else { some(field.span.start) }

  <button
    class="plain row-link"
    aria-label="Show {field.title()} on line {one.line.number}"
    title={one.note(work.plan)}
    on.click={viewport.spot(one.line, column)}
  >
    "{one.line.number}"
  </button>
}
