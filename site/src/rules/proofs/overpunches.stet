// Why an Overpunch card is never turned down, and stays ahead once it's placed.
part of shifts

proof fn leads_after_dropping(leader: Shift, shifts: [Shift], card: Shift) {
  require leader.leads(shifts) and leader.was.span != card.was.span
  claim leader.leads(shifts.filter(shift => shift.id() != card.id()))

  at = shifts.find_where(shift => shift.changes(leader.index, leader.was)) else return
  filter_join([leader], shifts[at + 1..], shift => shift.id() != card.id())
  front = shifts[..at].filter(shift => shift.id() != card.id())
  prove every shift in front { not shift.changes(leader.index, leader.was) }
}

proof fn mending_reduces_failures(before: Layout, after: Layout, index: Int, lines: [Line]) {
  require 0 <= index < before.fields.size
  require after.fields
    == before.fields.with_item_at(index, Field { ..before.fields[index], format: :overpunch })
  claim if could_be_overpunch(before.fields[index], lines) {
    all_unfit_cells(after, lines) < all_unfit_cells(before, lines)
  }

  (was, now) = (before.fields[index], after.fields[index])
  if could_be_overpunch(was, lines) {
    // One line is mended, and the lines on either side of it are no worse.
    at = lines.find_where(line => mends(was, now, line)) else lines.size
    prove at < lines.size
    fails_no_more(was, now, lines[..at])
    fails_no_more(was, now, lines[at + 1..])
    prove unfit_cells(was, lines)
      == unfit_cells(was, lines[..at]) + 1 + unfit_cells(was, lines[at + 1..])
    prove unfit_cells(now, lines)
      == unfit_cells(now, lines[..at]) + unfit_cells(now, lines[at + 1..])
  }
}

proof fn fails_no_more(was: Field, now: Field, lines: [Line]) {
  require every line in lines { not alters(was, now, line) }
  claim unfit_cells(now, lines) <= unfit_cells(was, lines)
}
