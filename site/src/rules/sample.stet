// The file under study, as lines of characters. A column is one character, however many bytes that
// takes.
import random
import ./span { Span, max_width }

pub const max_lines = 10_000

// `number` counts from 1, as an editor does.
pub data Line { key number: Int, chars: List<Char> }

// Editors and transfers trim trailing spaces, so a line reads as spaces past its end.
pub fn Line.at(self, column: Int) -> Char { @chars.get(column) else ' ' }

pub fn Line.cell(self, span: Span) -> Text {
  if span.end <= @chars.size { return Text.from_chars(@chars[span.start..span.end]) }
  Text.from_chars(List.filled_by(span.width(), offset => @at(span.start + offset)))
}

pub fn Line.text(self) -> Text { Text.from_chars(@chars) }

pub fn Line.is_blank(self) -> Bool { @chars.all(char => char == ' ') }

pub data Sample { name: Text, text: Text, lines: List<Line>, width: Int }

// A sample that's too large is refused, since cutting it short would lose lines without a word.
pub type Refusal = empty | too_many_lines(Int) | too_wide(line_number: Int, width: Int)

pub fn Refusal.message(self) -> Text {
  match self {
    :empty => "There are no lines to read."
    :too_many_lines(count) =>
      "That's {count.with_commas()} lines. Take a sample of up to {max_lines.with_commas()}."
    :too_wide(number, width) => "Line {number} has {width.with_commas()} characters, and the most is {max_width.with_commas()}."
  }
}

pub fn Sample.read(name: Str, text: Str) -> Sample {
  unix_text = text.trim_prefix("\u{feff}").replace("\r\n", "\n").replace("\r", "\n")
  if unix_text.is_blank() { fail Refusal.empty }
  rows = unix_text.lines()
  if rows.size > max_lines { fail Refusal.too_many_lines(rows.size) }

  var lines = List<Line>(), width = 0
  for index, row in rows {
    chars = row.char_list()
    if chars.size > max_width { fail Refusal.too_wide(index + 1, chars.size) }
    width = max(width, chars.size)
    lines.push(Line { number: index + 1, chars })
  }

  Sample { name, text: unix_text, lines, width }
}

// Up to `count` lines from across the sample, for a search that would be slow on all of them. Kinds
// of record often come in a repeating pattern, which even steps could miss altogether. So after the
// first line, each is picked from its stretch at random, though in the same way every time.
pub fn spread(lines: [Line], count: Int) -> List<Line> {
  if lines.size <= count { return lines.list() }
  var rng = random.new(1)
  List.filled_by(count, step => {
    (start, end) = (step * lines.size / count, (step + 1) * lines.size / count)
    lines[if step == 0 { 0 } else { start + rng.below(end - start) }]
  })
}
