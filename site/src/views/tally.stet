// How many results of the totals agree, differ and are unchecked, and the list of them.
import fields { Fields }
import extra/data_table { Column }
import ../audit
import ../rules/checks { Result, Verdict }
import ../viewport
import ../work

var wants_list = false

pub live is_listing = @wants_list and not work.plan.totals.is_empty()

table tone_of(verdict: Verdict) -> Literal {
  :agrees    => "success"
  :differs   => "warning"
  :unchecked => ""
}

fn counted(verdict: Verdict, count: Int) -> Text {
  match verdict {
    :agrees => count.with_noun("agrees", "agree")
    :differs => count.with_noun("differs", "differ")
    :unchecked => "{count.with_commas()} unchecked"
  }
}

pub view Tally() {
  if not work.plan.totals.is_empty() {
    <div class="totals-tally">
      <span class="counts" role="status" aria-label="Results of the totals">
        for verdict, count in audit.counts key verdict {
          <span class="badge {if count > 0 { tone_of(verdict) } else { "" }}">
            {counted(verdict, count)}
          </span>
        }
      </span>
      <button class="small" on.click={@wants_list = not @wants_list}>
        if @wants_list { "Show table" } else { "List totals" }
      </button>
    </div>
  }
}

// A row is a position in the list, so that the table has no line's text to compare or copy.
data Row { position: Int }
Row is Fields

const columns: List<Column> = [
  data_table.column("line", "Line", has_data: false),
  data_table.column("total", "Total", has_data: false),
  data_table.column("result", "Result", has_data: false),
  data_table.column("stated", "Stated", numeric: true, has_data: false),
  data_table.column("found", "Found", numeric: true, has_data: false),
  data_table.column("difference", "Difference", numeric: true, has_data: false),
]

pub view ResultList() {
  live rows = List.filled_by(audit.listed.size, position => Row { position })
  live table = data_table.table(@rows, row => "{row.position}", columns, is_paged: false)

  <data_table.Table
    table={@table}
    label="Totals"
    empty="This sample has no lines for these totals to check."
    cards={false}
    class="checks"
  >
    view cell(row, column) {
      if audit.listed.get(row.position) is some(one) { <Cell one={one} column={column}/> }
    }
  </data_table.Table>
}

view Cell(one: Result, column: Str) {
  field = one.place.field_in(work.plan.types) else return

  match column {
    "line" => <button
      class="plain row-link"
      aria-label="Show {field.title()} on line {one.line.number}"
      title={one.note(work.plan)}
      on.click={viewport.spot(
        one.line,
        if one.outcome is :no_trailer { none } else { field.span.start },
      )}
    >
      "{one.line.number}"
    </button>
    "total" => {
      {field.title()}
      <span class="muted">" {work.plan.types[one.place.layout].title()}"</span>
    }
    "result" => {
      <span class="badge {tone_of(one.verdict())}">{one.verdict().name}</span>
      match one.outcome {
        :checked(_) => {}
        :spoiled(line) => " line {line.number} is unfit"
        :no_trailer => " no trailer below"
      }
    }
    "stated" => <span class="figure">{one.figures().0}</span>
    "found" => <span class="figure">{one.figures().1}</span>
    else => <span class="figure">{one.figures().2}</span>
  }
}
