// Changing a file's line endings to LF leaves its lines as they were.
part of sample

spec fn unix(file: [u8]) -> [u8] { file.replace("\r\n", "\n").replace("\r", "\n") }

// The change can be made from the front, a byte or a line ending at a time.
proof fn unix_step(file: [u8]) {
  require file.size > 0
  claim unix(file)
    == [if file[0] == '\r' { '\n' } else { file[0] }]
      + unix(file[if file.starts_with("\r\n") { 2 } else { 1 }..])
}

proof fn unix_keeps_start(file: [u8], end: Int) {
  require 0 <= end <= file.size and every at in 0..end { file[at] != '\r' }
  claim unix(file) == file[..end] + unix(file[end..])
  decreases end

  if end > 0 {
    unix_keeps_start(file, end - 1)
    unix_step(file[end - 1..])
  }
}

proof fn unix_lines(file: [u8]) {
  claim unix(file).line_list() == lines_in(file)
  claim lines_in(unix(file)) == lines_in(file)

  end = file.find_where(byte => byte is '\r' | '\n') else file.size
  unix_keeps_start(file, end)
  if end < file.size {
    rest = file[end + if file[end..].starts_with("\r\n") { 2 } else { 1 }..]
    unix_step(file[end..])
    unix_lines(rest)
    prove unix(file) == file[..end] + "\n" + unix(rest)
    prove unix(file).find_or_end('\n') == end
    prove unix(file).find_where(byte => byte is '\r' | '\n') == some(end)
  }
}

proof fn unix_lines_are_the_same(file: [u8]) {
  require not file.starts_with(byte_order_mark)
  claim not unix(file).starts_with(byte_order_mark)
  claim unix(file).line_list() == lines_in(file) and lines_in(unix(file)) == lines_in(file)

  unix_lines(file)
}
