// A small file that's padded with lines of nines, as an ACH file is.
import ./ledger { plan_of, record }
import ./plan { Plan }
import ./totals { Place, Term, Total }

pub const nines = "9999999999"
pub const padded: List<Text> = ["6000002550", "6000001000", "9020003550", nines, nines]

pub fn ach_plan() -> Plan {
  amount = Place { layout: 0, field: 0 }
  plan_of(
    [
      record("6", [("amount", :sign_first, 2, 10)]),
      record("9", [("entries", :digits, 2, 3), ("gross", :sign_first, 4, 10)]),
    ],
    [
      Total { place: Place { layout: 1, field: 0 }, rule: :count([0]) },
      Total { place: Place { layout: 1, field: 1 }, rule: :sum([Term { amount }]) },
    ],
  )
}
