// A small file with batch and file trailers, for the tests of totals.
import ./formats { Format }
import ./helpers { columns, named_layout_of }
import ./plan { Plan, RecordType }
import ./totals { Filter, Place, Term, Total }

pub const ledger: List<Text> = [
  "H0010000", "D0002550C", "D0000075D", "T020012475",
  "H0000000", "D0000500C", "T010000600", "Z080003125",
]

pub fn ledger_with(line: Int, row: Str) -> List<Text> {
  var rows = ledger
  rows[line - 1] = row
  rows
}

pub const opening = Place { layout: 0, field: 0 }
pub const amount = Place { layout: 1, field: 0 }
pub const side = Place { layout: 1, field: 1 }
pub const items = Place { layout: 2, field: 0 }
pub const closing = Place { layout: 2, field: 1 }
pub const line_count = Place { layout: 3, field: 0 }
pub const gross = Place { layout: 3, field: 1 }

pub fn record(mark: Str, fields: [(Str, Format, Int, Int)]) -> RecordType {
  RecordType { name: "", marks: [mark], layout: named_layout_of(fields) }
}

pub fn plan_of(types: List<RecordType>, totals: [Total]) -> Plan {
  var plan = Plan.checked(columns(1, 1), types) else panic("the marks differ")
  for total in totals {
    plan = plan.with_total(total) else panic("the total is possible")
  }

  plan
}

pub fn ledger_types() -> List<RecordType> {
  [
    record("H", [("opening", :sign_first, 2, 8)]),
    record("D", [("amount", :sign_first, 2, 8), ("side", :letters, 9, 9)]),
    record("T", [("items", :digits, 2, 3), ("closing", :sign_first, 4, 10)]),
    record("Z", [("lines", :digits, 2, 3), ("gross", :sign_first, 4, 10)]),
  ]
}

pub fn ledger_plan() -> Plan {
  plan_of(ledger_types(), [
    Total { place: items, rule: :count([1]) },
    Total {
      place: closing,
      rule: :sum([
        Term { amount: opening },
        Term { amount, only: Filter { code: side, values: ["C"] } },
        Term { amount, is_subtracted: true, only: Filter { code: side, values: ["D"] } },
      ]),
    },
    Total { place: line_count, rule: :count([0, 1, 2, 3]) },
    Total { place: gross, rule: :sum([Term { amount }]) },
  ])
}
