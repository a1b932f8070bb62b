// Draft goes by what nearly all of a few lines have in each column. So where amounts are aligned to
// the right, the first digits of the largest and the sign of a debit can pass for the end of the
// text before them. This looks for those on every line. No amount grows past its `room`.
part of draft

// The amount, from the first column that any line gives it.
fn widened(amount: Field, room: Span, tried: [Line], lines: [Line]) -> Field {
  if amount.span.start == room.start { return amount }
  if zero_padded_lines(amount.span, room, lines) > guess.likely_typos(lines) { return amount }

  whole = match Front.of(amount.span, room, lines).whole {
    some(span) => amount_past(span, room, tried) else amount.moved_to(span)
    none => amount
  }

  with_sign_column(whole, room, lines)
}

// The digits that end a code or a text may be an amount's last ones, if some line has more before
// them. This is that amount, or none if they're to stay as they are.
fn amount_ending(span: Span, room: Span, tried: [Line], lines: [Line]) -> Field? {
  digits = try last_digits(span, tried)
  if digits.start == room.start or zero_padded_lines(digits, room, lines) > 0 { return none }

  front = Front.of(digits, room, lines)
  whole = try front.whole
  amount = amount_past(whole, room, tried) else guess.field_for(:amount, whole, tried)

  // Otherwise it's likelier a code, after text that ends in a number of its own.
  if front.has_two_spaces or amount.failures(lines) < front.longer_lines {
    with_sign_column(amount, room, lines)
  } else {
    none
  }
}

// What the lines have just before a number's columns. `longer_lines` counts those whose number
// begins earlier, and `has_two_spaces` says that one of them has two spaces before it. `whole` has
// the columns of the longest that's an amount, if any is.
data Front { whole: Span? = none, longer_lines: Int = 0, has_two_spaces: Bool = false }

fn Front.of(number: Span, room: Span, lines: [Line]) -> Front {
  var front = Front {}
  for line in lines {
    start = earlier_start(line, number, room) else continue
    front.longer_lines += 1
    if line.at(start - 2) == ' ' { front.has_two_spaces = true }

    longer = Span { ..number, start }
    if start < (front.whole else number).start and is_any_amount(line, longer) {
      front.whole = longer
    }
  }

  front
}

// From its true start, an amount may turn out to go further, as when the span ends at its point.
fn amount_past(span: Span, room: Span, tried: [Line]) -> Field? {
  amount = try amount_with_marks(Span { ..room, start: span.start }, tried)
  if amount.span.end > span.end { amount } else { none }
}

// Zeros fill a number's columns, so on these lines any digits before it are the text's own.
fn zero_padded_lines(number: Span, room: Span, lines: [Line]) -> Int {
  lines.count(line => is_padded_with_zeros(line, digits_start(line, number, room)))
}

// The columns of digits that a span ends in.
fn last_digits(span: Span, tried: [Line]) -> Span? {
  var start = span.end
  while start > span.start and texture(start - 1, tried) == :digits { start -= 1 }
  Span.checked(start, span.end)
}

// Where the digits and marks that run into the span begin.
fn digits_start(line: Line, span: Span, room: Span) -> Int {
  var start = span.start
  if line.at(start) == ' ' { return start }
  while start > room.start and line.at(start - 1) is '0'..='9' | '.' | ',' { start -= 1 }
  start
}

fn is_padded_with_zeros(line: Line, start: Int) -> Bool {
  line.at(start) == '0' and line.at(start + 1).is_digit()
}

// Where the line's number begins, if that's before the span and just after a space.
fn earlier_start(line: Line, span: Span, room: Span) -> Int? {
  if line.at(span.start) == ' ' { return none }
  digits = digits_start(line, span, room)
  start = if line.at(digits - 1) is '+' | '-' { digits - 1 } else { digits }
  if not (max(room.start, 1) <= start < span.start) or line.at(start - 1) != ' ' { return none }
  if is_padded_with_zeros(line, digits) { none } else { start }
}

fn is_any_amount(line: Line, span: Span) -> Bool {
  Kind.amount.formats().any(format => Field { span, format }.fits(line))
}

// A sign may stand apart from its digits. It's told from a dash in the text by having its column to
// itself.
fn with_sign_column(amount: Field, room: Span, lines: [Line]) -> Field {
  for column in reverse max(room.start, 1)..amount.span.start {
    if lines.any(line => line.at(column) is not (' ' | '+' | '-') and amount.fits(line)) { break }
    signed = amount.moved_to(Span { ..amount.span, start: column })
    has_sign = lines.any(line => {
      line.at(column) != ' ' and line.at(column - 1) == ' ' and signed.fits(line)
    })

    if has_sign { return signed }
  }

  amount
}
