// The file under study, as lines of characters. A column is one character, however many bytes that
// takes.
import random
import ./span { Span, max_width }

part proofs/sample

pub const max_lines = 10_000

// `number` counts from 1, as an editor does.
pub data Line { key number: Int, chars: List<Char> }

// No line is there twice, as is so of a sample's lines and of each layout's.
pub spec fn are_numbered_apart(lines: [Line]) -> Bool {
  every later in 0..lines.size {
    every earlier in 0..later { lines[earlier].number != lines[later].number }
  }
}

// Editors and transfers trim trailing spaces, so a line reads as spaces past its end.
pub fn Line.at(self, column: Int) -> Char { @chars.get(column) else ' ' }

pub fn Line.cell(self, span: Span) -> Text {
  // A cell has just the line's characters in those columns, and a space for each that it lacks.
  claim result.char_list().size == span.end - span.start
  claim every offset, char in result.char_list() {
    column = span.start + offset
    char == if column < @chars.size { @chars[column] } else { ' ' }
  }

  if span.end <= @chars.size { return Text.from_chars(@chars[span.start..span.end]) }
  Text.from_chars(List.filled_by(span.width(), offset => @at(span.start + offset)))
}

pub fn Line.text(self) -> Text {
  claim result.char_list() == @chars

  Text.from_chars(@chars)
}

pub fn Line.is_blank(self) -> Bool {
  claim result == every char in @chars { char == ' ' }

  @chars.all(char => char == ' ')
}

// One or more nines and nothing else, apart from spaces after them.
pub fn Line.is_nines(self) -> Bool {
  claim result == any count in 1..=@chars.size {
    every column, char in @chars {
      char == if column < count { '9' } else { ' ' }
    }
  }

  nines = @chars.find_where(char => char != '9') else @chars.size
  nines > 0 and @chars[nines..].all(char => char == ' ')
}

pub data Sample { name: Text, text: Text, lines: List<Line>, width: Int }

// A sample that's too large is refused, since cutting it short would lose lines without a word.
pub type Refusal = empty | too_many_lines(Int) | too_wide(line_number: Int, width: Int)

pub fn Refusal.message(self) -> Text {
  match self {
    :empty => "There are no lines to read."
    :too_many_lines(count) =>
      "That's {count.with_commas()} lines. Take a sample of up to {max_lines.with_commas()}."
    :too_wide(number, width) => "Line {number} has {width.with_commas()} characters, and the most is {max_width.with_commas()}."
  }
}

const byte_order_mark = "\u{feff}"

// The file without the byte-order marks that it starts with.
spec fn unmarked(file: [u8]) -> [u8] {
  claim not result.starts_with(byte_order_mark)

  if file.starts_with(byte_order_mark) { unmarked(file[byte_order_mark.size..]) } else { file }
}

// A line ends at CR LF, or else at a CR or an LF. The last one needs no ending.
spec fn lines_in(file: [u8]) -> List<List<u8>> {
  if file.size == 0 { return [] }
  end = file.find_where(byte => byte is '\r' | '\n') else return [file]
  ending = if file[end..].starts_with("\r\n") { 2 } else { 1 }
  [file[..end]] + lines_in(file[end + ending..])
}

pub fn Sample.read(name: Str, text: Str) -> Sample {
  spec written = lines_in(unmarked(text))

  // The sample has every line of the file, whole, in order and numbered from 1.
  claim if succeeds {
    result.lines.size == written.size and every index, line in result.lines {
      line.number == index + 1 and line.text() == written[index]
    }
  }

  // Its width is that of its longest line.
  claim if succeeds {
    (every line in result.lines { line.chars.size <= result.width })
      and (result.width == 0 or any line in result.lines { line.chars.size == result.width })
  }

  // The text that's saved has the same lines.
  claim if succeeds { lines_in(unmarked(result.text)) == written }

  // A file is refused just when it's blank or too large.
  claim succeeds
    == (not text.is_blank()
      and written.size <= 10_000
      and every row in written { row.char_count() <= 2000 })

  body = without_marks(text)
  unix_text = body.replace("\r\n", "\n").replace("\r", "\n")
  proof unix_lines_are_the_same(body)
  if text.is_blank() { fail Refusal.empty }
  rows = unix_text.lines()
  if rows.size > max_lines { fail Refusal.too_many_lines(rows.size) }

  var lines = List<Line>(), width = 0
  for index, row in rows {
    invariant lines.size == index
      and every at, line in lines { line.number == at + 1 and line.chars == rows[at].char_list() }

    chars = row.char_list()
    if chars.size > max_width { fail Refusal.too_wide(index + 1, chars.size) }
    width = max(width, chars.size)
    lines.push(Line { number: index + 1, chars })
  }

  prove every at, line in lines { line.text() == rows[at] } by { utf8_back(line.text(), rows[at]) }

  Sample { name, text: unix_text, lines, width }
}

// Every mark goes, since one that stayed would take up a column until the sample was read again.
fn without_marks(text: Str) -> Str {
  claim result == unmarked(text)

  var rest = text
  while rest.strip_prefix(byte_order_mark) is some(after) {
    invariant unmarked(rest) == unmarked(text)

    rest = after
  }

  rest
}

// Up to `count` lines from across the sample, for a search that would be slow on all of them. Kinds
// of record often come in a repeating pattern, which even steps could miss altogether. So after the
// first line, each is picked from its stretch at random, though in the same way every time.
pub fn spread(lines: [Line], count: Int) -> List<Line> {
  claim every line in result { lines.has(line) }

  if lines.size <= count { return lines.list() }
  var rng = random.new(1)
  List.filled_by(count, step => {
    (start, end) = (step * lines.size / count, (step + 1) * lines.size / count)
    lines[if step == 0 { 0 } else { start + rng.below(end - start) }]
  })
}
