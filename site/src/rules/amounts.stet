// An amount is kept as its digits and never becomes a number, so none is too long or gets rounded.

// How a file writes its amounts.
pub type Notation =
  | sign_first  // 0012345, or with a sign and spaces, as in "  -12345".
  | sign_last   // 0012345-, where the last column is +, - or a space.
  | overpunch   // 001234N, where the last character stands for both a digit and the sign.
  | point       // 1,234.56
  | comma       // 1.234,56

// The last `places` digits come after the decimal point.
pub data Amount { is_negative: Bool, digits: List<Ascii>, places: Size }
  where digits.all(byte => byte.is_digit())

// The overpunched forms of the digits 0 to 9.
const positive_punches = "\{ABCDEFGHI"
const negative_punches = "}JKLMNOPQR"
const punches = ascii_set_where(byte => punched(byte) is not none)

// Where the notation has no decimal mark, `implied_places` says where the point goes.
pub fn read(notation: Notation, cell: Str, implied_places: Size) -> Amount? {
  // Its digits, its sign and its point are just what the cell says.
  claim if result is some(amount) {
    amount.digits == digits_stated(notation, cell)
      and amount.is_negative == is_stated_negative(notation, cell)
      and amount.places == places_stated(notation, cell, implied_places)
  }

  // Nothing is passed over that could mean something, such as an O for a zero.
  claim if result is not none { has_only_known_characters(notation, cell) }
  claim if is_bare_amount(notation, cell) { result is not none }

  // A line that's cut short isn't taken for less money.
  claim if stops_short(notation, cell) { result is none }

  places = try places_in(notation, cell, implied_places)
  var digits = digits_of(cell.bytes), is_negative = cell.has('-')
  if notation == :overpunch and punched(try cell.bytes.last()) is some((digit, is_minus)) {
    digits.push(digit)
    is_negative = is_minus
  }

  Amount { is_negative, digits, places }
}

// Writes the amount plainly, as in -1234.50.
pub fn Amount.text(self) -> Text {
  claim result == plainly(@is_negative, @digits, @places)

  digits = padded_to(@digits, @places + 1)
  whole = digits[..digits.size - @places]
  fraction = digits[digits.size - @places..]

  sign = if @is_negative { "-" } else { "" }
  point = if @places > 0 { "." } else { "" }
  "{sign}{whole.as_str()}{point}{fraction.as_str()}"
}

// The value that a cell states, written plainly. It and its parts share nothing with the code.
pub spec fn value_stated(notation: Notation, cell: Str, implied_places: Size) -> [u8] {
  plainly(
    is_stated_negative(notation, cell),
    digits_stated(notation, cell),
    places_stated(notation, cell, implied_places),
  )
}

pub spec fn digits_in(text: [u8]) -> [u8] { text.filter(byte => byte.is_digit()) }

spec fn digits_stated(notation: Notation, cell: Str) -> [u8] {
  // It has every digit of the cell, in order. An overpunch may add one at the end.
  claim if notation == :overpunch {
    digits_in(cell).is_prefix_of(result) and result.size <= digits_in(cell).size + 1
  } else {
    result == digits_in(cell)
  }

  if notation != :overpunch or cell.size == 0 { return digits_in(cell) }
  digits_in(cell) + digit_under(cell[cell.size - 1])
}

// The digit that an overpunch stands for, and nothing for any other character.
spec fn digit_under(byte: u8) -> [u8] {
  match byte {
    '{' | '}' => "0"
    'A' | 'J' => "1"
    'B' | 'K' => "2"
    'C' | 'L' => "3"
    'D' | 'M' => "4"
    'E' | 'N' => "5"
    'F' | 'O' => "6"
    'G' | 'P' => "7"
    'H' | 'Q' => "8"
    'I' | 'R' => "9"
    else => ""
  }
}

spec fn is_stated_negative(notation: Notation, cell: Str) -> Bool {
  cell.has('-') or (notation == :overpunch and cell.bytes.last() is some('}' | 'J'..='R'))
}

spec fn places_stated(notation: Notation, cell: Str, implied_places: Size) -> Int {
  match notation {
    :point => digits_after(cell, '.')
    :comma => digits_after(cell, ',')
    else => implied_places
  }
}

spec fn digits_after(bytes: [u8], mark: u8) -> Int {
  at = bytes.find(mark) else return 0
  bytes[at + 1..].count(byte => byte.is_digit())
}

// Zeros in front are dropped, but for those that it takes to have a digit before the point.
spec fn plainly(is_negative: Bool, digits: [u8], places: Int) -> [u8] {
  require places >= 0 and digits.all(byte => byte.is_digit())

  // No digit is lost or added, apart from zeros in front.
  claim is_same_but_for_padding(digits_in(result), digits)

  // The point has just `places` digits after it, and only a negative amount begins with a minus.
  claim if places == 0 {
    not result.has('.')
  } else {
    at = result.size - places - 1
    at > 0 and result[at] == '.' and result[at + 1..].all(byte => byte.is_digit())
  }

  claim (result[0] == '-') == is_negative

  significant = digits[(digits.find_where(digit => digit != '0') else digits.size)..]
  shown = repeated_byte('0', max(places + 1 - significant.size, 0)) + significant
  sign: [u8] = if is_negative { "-" } else { "" }
  point: [u8] = if places > 0 { "." } else { "" }
  sign + shown[..shown.size - places] + point + shown[shown.size - places..]
}

pub spec fn has_only_known_characters(notation: Notation, cell: Str) -> Bool {
  every at, byte in cell.bytes {
    byte is '0'..='9' | ' ' or match notation {
      :sign_first | :sign_last => byte is '+' | '-'
      :overpunch => at == cell.size - 1 and digit_under(byte).size == 1
      :point | :comma => byte is '+' | '-' | '.' | ','
    }
  }
}

// A row of digits that fills its cell, with just the sign that its notation calls for.
pub spec fn is_bare_amount(notation: Notation, cell: Str) -> Bool {
  if cell.size < 2 { return false }
  (first, last) = (cell[0], cell[cell.size - 1])
  (every at in 1..cell.size - 1 { cell[at].is_digit() }) and match notation {
    :sign_first => first is '0'..='9' | '+' | '-' and last.is_digit()
    :sign_last => first.is_digit() and last is '+' | '-' | ' '
    :overpunch => first.is_digit() and (last.is_digit() or digit_under(last).size == 1)
    :point | :comma => first.is_digit() and last.is_digit()
  }
}

// The cell has no decimal mark, and stops two or more columns short of its end.
pub spec fn stops_short(notation: Notation, cell: Str) -> Bool {
  has_mark = (notation == :point and cell.has('.')) or (notation == :comma and cell.has(','))
  not has_mark and cell.size >= 2 and cell[cell.size - 2] == ' ' and cell[cell.size - 1] == ' '
}

// Whether one row of digits is the other with only zeros put in front.
spec fn is_same_but_for_padding(one: [u8], other: [u8]) -> Bool {
  is_padded(one, other) or is_padded(other, one)
}

spec fn is_padded(longer: [u8], shorter: [u8]) -> Bool {
  extra = longer.size - shorter.size
  extra >= 0 and longer[extra..] == shorter and every at in 0..extra { longer[at] == '0' }
}

// Adds or drops zeros in front, to come as near to `size` digits as it can.
fn padded_to(digits: [Ascii], size: Int) -> List<Ascii> {
  claim result.size >= size and is_same_but_for_padding(result, digits)
  claim result.size == size or result[0] != '0'

  if digits.size <= size {
    return List.filled(size - digits.size, Ascii('0')) + digits.list()
  }

  spare = digits.size - size
  digits[(digits[..spare].find_where(digit => digit != '0') else spare)..].list()
}

pub fn digits_of(bytes: [u8]) -> List<Ascii> {
  claim result == bytes.filter(byte => byte.is_digit())

  var digits = List<Ascii>()
  for byte in bytes {
    if byte.is_digit() { digits.push(Ascii(byte)) }
  }

  digits
}

pub fn is_overpunch(char: Char) -> Bool {
  claim result == (char is '{' | '}' | 'A'..='R')

  u8.of(char) is some(byte) and punches.has(byte)
}

// The digit that a character stands for, and whether it makes the amount negative.
fn punched(byte: u8) -> (Ascii, Bool)? {
  claim match result {
    some((digit, is_minus)) =>
      digit_under(byte) == [digit] and is_minus == (byte is '}' | 'J'..='R')
    none => digit_under(byte).size == 0
  }

  if positive_punches.bytes.find(byte) is some(digit) { return (Ascii('0' + digit), false) }
  (Ascii('0' + try negative_punches.bytes.find(byte)), true)
}

// Checks the cell's shape, and gives its number of decimal places if that's right. Without a
// decimal mark an amount has to reach the cell's last column, or leave just that one for a sign.
// Otherwise a line cut short would read as less money.
fn places_in(notation: Notation, cell: Str, implied_places: Size) -> Size? {
  claim if result is some(places) { places == places_stated(notation, cell, implied_places) }
  claim if result is not none { has_only_known_characters(notation, cell) }
  claim if is_bare_amount(notation, cell) { result is not none }
  claim if stops_short(notation, cell) { result is none }

  body = cell.bytes.trim_start_chars(spaces)
  last = try body.last()
  front = body[..body.size - 1]
  is_right = match notation {
    :sign_first => is_digits(without_sign(body))
    :sign_last => is_digits(front) and last is '+' | '-' | ' '
    :overpunch =>
      front.all(byte => byte.is_digit()) and (last.is_digit() or punched(last) is not none)
    :point => return written_places(body, '.', ',')
    :comma => return written_places(body, ',', '.')
  }

  if is_right { implied_places } else { none }
}

const spaces = ascii_set(" ")

fn is_digits(bytes: [u8]) -> Bool { not bytes.is_empty() and bytes.all(byte => byte.is_digit()) }

fn without_sign(bytes: [u8]) -> [u8] {
  if bytes.first() is some('+' | '-') { bytes[1..].trim_start_chars(spaces) } else { bytes }
}

// Reads the shape of an amount such as 1,234.56, whose one sign may be at either end.
fn written_places(body: [u8], decimal_mark: u8, group_mark: u8) -> Size? {
  proved require (decimal_mark, group_mark) is ('.', ',') | (',', '.')
  claim if result is some(places) { places == digits_after(body, decimal_mark) }
  claim if result is not none {
    every byte in body { byte is '0'..='9' | ' ' | '+' | '-' | '.' | ',' }
  }

  claim if is_digits(body) { result is not none }
  claim if body.ends_with("  ") and not body.has(decimal_mark) { result is none }

  signed = body.trim_end_chars(spaces)
  number = if signed.last() is some('+' | '-') {
    signed[..signed.size - 1]
  } else {
    without_sign(signed)
  }

  (whole, fraction) = number.cut(decimal_mark)
  decimals = fraction else {
    return if is_grouped(whole, group_mark) and not body.ends_with("  ") { 0 } else { none }
  }

  is_right = is_digits(decimals) and (whole.is_empty() or is_grouped(whole, group_mark))
  if is_right { decimals.size } else { none }
}

// Marks between thousands are optional, but have to be three digits apart.
fn is_grouped(whole: [u8], mark: u8) -> Bool {
  claim if result {
    every byte in whole { byte.is_digit() or byte == mark }
  }

  claim if is_digits(whole) and not mark.is_digit() { result }

  groups = whole.split(mark).list()
  proof groups_have_every_byte(whole, mark)
  groups.all(is_digits) and groups[1..].all(group => group.size == 3)
}

proof fn groups_have_every_byte(whole: [u8], mark: u8) {
  claim if every group in whole.parts(mark) { group.all(byte => byte.is_digit()) } {
    every byte in whole { byte.is_digit() or byte == mark }
  }

  end = whole.find_or_end(mark)
  if end < whole.size { groups_have_every_byte(whole[end + 1..], mark) }
}
