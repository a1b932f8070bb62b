// Splits a file into record types by the values in a marker's columns.
import ./layout { Layout }
import ./markers { most_types }
import ./plan { Plan, RecordType, Revision }
import ./sample { Line }
import ./span { Span }

pub data Group { key mark: Text, lines: List<Line> }

// The groups are in the order that they first appear.
pub fn groups(marker: Span, lines: [Line]) -> List<Group> {
  lines
    .filter(line => not line.is_blank())
    .group_by(line => line.cell(marker))
    .map((mark, same) => Group { mark, lines: same })
}

// The commonest marks each get a type, and any other lines become strays. Each layout goes, with
// its name, to the mark where its own lines fit best. If those marks are taken, it's kept with
// none.
pub fn split(plan: Plan, marker: Span, lines: [Line]) -> Revision? {
  // Nothing that was painted or named is lost.
  claim if result is some(next) {
    every record in plan.types {
      if record.layout.fields.size > 0 or not record.name.is_blank() {
        any heir in next.plan.types { inherits(heir, record) }
      }
    }
  }

  claim if result is some(next) { next.plan.skips_nines == plan.skips_nines }

  kept = commonest(groups(marker, plan.without_padding(lines)))
  var types = kept.map(group => RecordType { name: "", marks: [group.mark] })
  var heirs = List<Int?>.filled(plan.types.size, none)
  for index, record in plan.types {
    // A type is only ever replaced while it's untouched, so an heir stays.
    invariant every done in plan.types[..index] {
      is_untouched(done) or any heir in types { inherits(heir, done) }
    }

    if is_untouched(record) { continue }
    own = kept.map(group => plan.lines_of(index, group.lines))
    free = List
      .filled_by(kept.size, at => at)
      .filter(at => is_untouched(types[at]) and not own[at].is_empty())
    best = free.min_by(at => shortfall(record.layout, own[at]))
    heirs[index] = best else types.size
    match best {
      some(at) => types[at] = RecordType { ..record, marks: [kept[at].mark] }
      none => types.push(without_marks(record))
    }
  }

  plan.revised(try Plan.checked(marker, types), :layouts(heirs))
}

fn is_untouched(record: RecordType) -> Bool {
  record.layout.fields.is_empty() and record.name.is_blank()
}

// An unnamed type goes by its marks, so it takes that title as its name.
fn without_marks(record: RecordType) -> RecordType {
  name = if record.name.is_blank() { record.title() } else { record.name }
  RecordType { name, marks: [], layout: record.layout }
}

spec fn inherits(heir: RecordType, record: RecordType) -> Bool {
  heir.layout == record.layout and (record.name.is_blank() or heir.name == record.name)
}

// The lines that a layout was painted for have the most whole lines that fit, or else the most
// cells.
fn shortfall(layout: Layout, lines: [Line]) -> (Int, Int) {
  fitting_cells = layout.fields.size * lines.size - layout.failures(lines)
  (-lines.count(line => layout.fields.all(field => field.fits(line))), -fitting_cells)
}

fn commonest(take all: List<Group>) -> List<Group> {
  var kept = all.sorted_by(group => -group.lines.size)
  kept.truncate(most_types)
  kept.sorted_by(group => group.lines[0].number)
}

// The groups whose mark no type has.
pub fn unclaimed(plan: Plan, lines: [Line]) -> List<Group> {
  marker = plan.marker else return []
  groups(marker, plan.without_padding(lines).filter(line => plan.type_of(line) is none))
}
