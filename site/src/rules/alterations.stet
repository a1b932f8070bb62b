// What a change of layout does to the values that fit now. Digits still fit when one is lost or
// added, so no failure would show it.
import ./field { Field }
import ./sample { Line }

// The field at `index` has `count` values that are altered, and `example` has the first of them.
pub data Alteration { key index: Int, was: Field, now: Field, count: Int, example: Line }

// The cell fits now, and would get another value or none.
pub spec fn alters(was: Field, now: Field, line: Line) -> Bool {
  before = was.value_of(line.cell(was.span))
  before is not none and now.value_of(line.cell(now.span)) != before
}

// Every field with an altered value is listed, and all that's said of it is true.
pub spec fn are_all_alterations(
  listed: [Alteration],
  before: [Field],
  after: [Field],
  lines: [Line],
) -> Bool {
  after.size == before.size
    and (every at, was in before {
      if any line in lines { alters(was, after[at], line) } { listed.any(one => one.index == at) }
    })
    and every one in listed {
      (before.get(one.index), after.get(one.index)) == (some(one.was), some(one.now))
        and one.count == lines.count(line => alters(one.was, one.now, line))
        and lines.first_where(line => alters(one.was, one.now, line)) == one.example
    }
}

pub fn between(before: [Field], after: [Field], lines: [Line]) -> List<Alteration> {
  proved require after.size == before.size
  claim are_all_alterations(result, before, after, lines)

  var found = List<Alteration>()
  for index, was in before {
    if Alteration.of(index, was, after[index], lines) is some(one) { found.push(one) }
  }

  found
}

fn Alteration.of(index: Int, was: Field, now: Field, lines: [Line]) -> Alteration? {
  claim (result is not none) == any line in lines { alters(was, now, line) }
  claim if result is some(one) {
    (one.index, one.was, one.now) == (index, was, now)
      and one.count == lines.count(line => alters(was, now, line))
      and lines.first_where(line => alters(was, now, line)) == one.example
  }

  if now == was { return none }
  example = try lines.first_where(line => is_altered(was, now, line))
  Alteration { index, was, now, count: lines.count(line => is_altered(was, now, line)), example }
}

fn is_altered(was: Field, now: Field, line: Line) -> Bool {
  was.value_in(line) is some(value) and now.value_in(line) != value
}
