// What sort of characters each column holds, which is often enough to see where the fields are.
import ./sample { Line }

// The rest of a column's characters are spaces.
pub data ColumnCounts { digits: Int = 0, others: Int = 0 }

pub fn profile(lines: [Line], width: Int) -> List<ColumnCounts> {
  var counts = List.filled(width, ColumnCounts {})
  for line in lines {
    for column, char in line.chars {
      if char.is_digit() {
        counts[column].digits += 1
      } else if char != ' ' {
        counts[column].others += 1
      }
    }
  }

  counts
}
