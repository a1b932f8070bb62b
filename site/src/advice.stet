// What the page has noticed: boundaries that would fit better, columns that may be a marker, and
// data that isn't painted yet.
import ./rules/draft
import ./rules/gaps
import ./rules/markers
import ./rules/shifts { Shift, ShiftId }
import ./work

// The search for a marker depends on the lines alone, so painting doesn't repeat it.
live found_markers = markers.find(work.unpadded_lines, work.unpadded_width)

live found_shifts = shifts.suggest(work.unnamed_layout, work.lines)

pub live suggested_shifts = @found_shifts.map(shift => shift.with_names_of(work.layout))
pub live suggested_markers = if work.plan.marker is none { @found_markers } else { [] }
pub live unpainted = gaps.gaps_with_data(work.unnamed_layout, work.lines, work.unpadded_width)

// The suggestion that the pointer or the focus is on. It's looked up, so it's never a stale one.
var pointed_at: ShiftId? = none
pub live previewed = @suggested_shifts.first_where(shift => shift.id() == @pointed_at)

pub fn preview(id: ShiftId?) { @pointed_at = id }

pub fn accept(shift: Shift) {
  preview(none)
  work.adjust_layout(shift.layout)
  work.select(shift.now.span.start)
}

pub fn draft_fields() {
  drafted = draft.drafted(work.layout, work.plan.marker, work.lines, work.unpadded_width)
  work.set_layout(drafted, work.layout.fields.map(field => drafted.fields.find(field)))
}
