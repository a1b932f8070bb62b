import ./sample { Line, Sample }
import ./span { Span }

pub fn lines_of(rows: [Text]) -> List<Line> {
  List.filled_by(rows.size, index => Line { number: index + 1, chars: rows[index].char_list() })
}

// Tests name columns as the page does: from 1, with both ends included.
pub fn columns(first: Int, last: Int) -> Span { Span { start: first - 1, end: last } }
