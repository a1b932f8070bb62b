// Draft goes by what nearly all of a few lines have in each column. So where amounts are aligned to
// the right, the first digits of the largest and the sign of a debit can pass for the end of the
// text before them. This looks for those on every line.
part of draft

// The amount that a drafted field is the end of, from the first column that any line gives it. It
// stays within `room`, and is none if the field is to be left as it is.
fn whole_amount(field: Field, room: Span, tried: [Line], lines: [Line]) -> Field? {
  is_amount = field.format.kind == :amount
  last_part = if is_amount { field.span } else { try last_digits(field.span, tried) }
  if last_part.start == room.start { return none }

  // Zeros fill a number's columns, so any digits before it are the text's own.
  padded = lines.count(line => is_padded_with_zeros(line, digits_start(line, last_part, room)))
  if padded > (if is_amount { guess.likely_typos(lines) } else { 0 }) { return none }

  var start = last_part.start, longer_lines = 0, has_padding = false
  for line in lines {
    column = earlier_start(line, last_part, room) else continue
    longer_lines += 1
    if line.at(column - 2) == ' ' { has_padding = true }
    if column < start and is_any_amount(line, Span { ..last_part, start: column }) {
      start = column
    }
  }

  if start == last_part.start {
    return if is_amount { with_sign_column(field, room, lines) } else { none }
  }

  span = Span { ..last_part, start }
  amount = match amount_with_marks(Span { ..room, start }, tried) {
    some(longer) if longer.span.end > span.end => longer
    else => if is_amount { field.moved_to(span) } else { guess.field_for(:amount, span, tried) }
  }

  // Plain digits may be a code, after text that ends in a number of its own.
  is_code = not is_amount and not has_padding and amount.failures(lines) >= longer_lines
  if is_code { none } else { with_sign_column(amount, room, lines) }
}

// The columns of digits that a span ends in.
fn last_digits(span: Span, lines: [Line]) -> Span? {
  var start = span.end
  while start > span.start and texture(start - 1, lines) == :digits { start -= 1 }
  Span.checked(start, span.end)
}

// Where the digits and marks that run into the span begin.
fn digits_start(line: Line, span: Span, room: Span) -> Int {
  var start = span.start
  if line.at(start) == ' ' { return start }
  while start > room.start and line.at(start - 1) is '0'..='9' | '.' | ',' { start -= 1 }
  start
}

fn is_padded_with_zeros(line: Line, start: Int) -> Bool {
  line.at(start) == '0' and line.at(start + 1).is_digit()
}

// Where the line's number begins, if that's before the span and just after a space.
fn earlier_start(line: Line, span: Span, room: Span) -> Int? {
  if line.at(span.start) == ' ' { return none }
  digits = digits_start(line, span, room)
  start = if line.at(digits - 1) is '+' | '-' { digits - 1 } else { digits }
  if not (max(room.start, 1) <= start < span.start) or line.at(start - 1) != ' ' { return none }
  if is_padded_with_zeros(line, digits) { none } else { start }
}

fn is_any_amount(line: Line, span: Span) -> Bool {
  Kind.amount.formats().any(format => Field { span, format }.fits(line))
}

// A sign may stand apart from its digits. It's told from a dash in the text by having its column to
// itself.
fn with_sign_column(amount: Field, room: Span, lines: [Line]) -> Field {
  for column in reverse max(room.start, 1)..amount.span.start {
    if lines.any(line => line.at(column) is not (' ' | '+' | '-') and amount.fits(line)) { break }
    signed = amount.moved_to(Span { ..amount.span, start: column })
    has_sign = lines.any(line => {
      line.at(column) != ' ' and line.at(column - 1) == ' ' and signed.fits(line)
    })

    if has_sign { return signed }
  }

  amount
}
