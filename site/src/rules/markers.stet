// Looks for a marker: a few columns whose value says what kind of record a line is.
//
// Records of one kind have their digits in the same columns. So a good marker is one that, once
// it's known, makes it much easier to predict which of a line's characters are digits. That's
// measured as the information it takes to describe them, with and without the marker. Each group of
// lines has to be learned afresh, so splitting a file for no reason costs more than it saves.
import ./sample { Line, spread }
import ./span { Span }

pub const most_types = 12
const widest_marker = 3
const most_suggestions = 2
const lines_to_try = 300

// A marker has to save this share of the information to be worth suggesting.
const least_saving = 0.1

// `saving` is the share of the differences between the lines that the marker accounts for.
pub data Candidate { span: Span, saving: F64 }

// The likeliest comes first. No two of them divide the lines in the same way.
pub fn find(lines: [Line], width: Int) -> List<Candidate> {
  tried = trial_lines(lines)
  whole = column_costs(tried, List.filled(tried.size, 0), width)

  var found = List<Candidate>(), seen = Set<List<Int>>()
  for span in short_spans(width) {
    groups = group_numbers(tried, span) else continue
    if seen.has(groups) or is_often_blank(span.start, tried) { continue }
    seen.add(groups)

    saving = saving_outside(span, whole, column_costs(tried, groups, width), marker_cost(groups))
    if saving >= least_saving {
      found.push(Candidate { span: widened(span, tried, width), saving })
    }
  }

  // Other columns often follow the marker closely, and of those the marker is usually the first.
  best = found.map(candidate => candidate.saving).max() else 0.0
  found.retain(candidate => candidate.saving >= best * 0.9)
  found.sort_by(candidate => candidate.span.start)
  found.truncate(most_suggestions)
  found
}

// A file's header and trailer are often its only clues, so both ends are always tried.
fn trial_lines(lines: [Line]) -> List<Line> {
  written = lines.filter(line => not line.is_blank())
  if written.size <= lines_to_try { return written }
  spread(written, lines_to_try) + written.last_items(3).list()
}

// The narrowest come first, and then the leftmost.
fn short_spans(width: Int) -> List<Span> {
  var spans = List<Span>()
  for size in 1..=widest_marker {
    for end in size..=width { spans.push(Span { start: end - size, end }) }
  }

  spans
}

// The far end of a text field is blank in most lines, and can pass for a marker by chance.
fn is_often_blank(column: Int, lines: [Line]) -> Bool {
  lines.count(line => line.at(column) == ' ') > lines.size / 10
}

// Numbers each line's group, in the order that the groups appear. It's none if the span's values
// can't be marks: there's only one, there are too many, or most are one of a kind.
fn group_numbers(lines: [Line], span: Span) -> List<Int>? {
  var numbers = Map<Text, Int>(), groups = List<Int>()
  for line in lines {
    next = numbers.size
    groups.push(numbers.get_or_insert(line.cell(span), next))
    if numbers.size > most_types { return none }
  }

  if numbers.size < 2 or numbers.size > lines.size / 2 + 1 { none } else { groups }
}

// The information in each column's digits, when each group is described by itself.
fn column_costs(lines: [Line], groups: [Int], width: Int) -> List<F64> {
  count = (groups.max() else 0) + 1
  var sizes = List.filled(count, 0), digits = List.filled(count, List.filled(width, 0))
  for index, line in lines {
    sizes[groups[index]] += 1
    edit tally = digits[groups[index]]
    for column, char in line.chars {
      if char.is_digit() { tally[column] += 1 }
    }
  }

  var costs = List.filled(width, 0.0)
  for group, size in sizes {
    for column in 0..width { costs[column] += cost(digits[group][column], size) }
  }

  costs
}

// In bits. A column that's all digits, or has none, costs next to nothing. A mixed one costs its
// entropy, and the share itself has to be stated too.
fn cost(digits: Int, size: Int) -> F64 {
  if digits == 0 or digits == size { return 0.5 }
  (hits, rest, all) = (F64(digits), F64(size - digits), F64(size))
  hits * (all / hits).log2() + rest * (all / rest).log2() + all.log2() / 2.0 + 1.0
}

// The information in saying which group each line is in.
fn marker_cost(groups: [Int]) -> F64 {
  all = F64(groups.size)
  groups
    .group_by(group => group)
    .values()
    .sum(same => F64(same.size) * (all / F64(same.size)).log2())
}

// A marker always predicts its own columns, so those don't count.
fn saving_outside(span: Span, whole: [F64], grouped: [F64], overhead: F64) -> F64 {
  var before = 0.0, after = overhead
  for column in 0..whole.size {
    if span.has(column) { continue }
    before += whole[column]
    after += grouped[column]
  }

  if before == 0.0 { 0.0 } else { 1.0 - after / before }
}

// One column of "01" and "02", or of "HDR" and "DTL", is enough to tell them apart, but the marker
// is all of it.
fn widened(span: Span, lines: [Line], width: Int) -> Span {
  groups = group_numbers(lines, span)
  var wide = span
  if span.end <= widest_marker and group_numbers(lines, Span { ..span, start: 0 }) == groups {
    wide = Span { ..span, start: 0 }
  }

  while wide.width() < widest_marker and wide.end < width {
    longer = Span { ..wide, end: wide.end + 1 }
    is_word = lines.all(line => line.cell(longer).bytes.all(byte => byte is 'A'..='Z'))
    if not is_word or group_numbers(lines, longer) != groups { break }
    wide = longer
  }

  wide
}
