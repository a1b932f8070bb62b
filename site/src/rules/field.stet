// A painted field, and the test of whether a cell fits it.
import ./amounts { digits_in, has_only_known_characters, is_bare_amount, stops_short, value_stated }
import ./dates
import ./formats { Format, notation_of }
import ./sample { Line }
import ./span { Span }

pub type Places = Int where 0 <= it <= 18, "must be from 0 to 18"

pub data Field {
  span: Span,
  format: Format,
  name: Text = "",
  places: Places = 2,
  may_be_blank: Bool = false,
  // The page picked this date's format or decimal mark, and may pick again when it moves. This
  // isn't saved.
  is_guessed: Bool = false,
}

const spaces = ascii_set(" ")

// Until it's named, a field goes by its kind and its first column, as in "date_19".
pub fn Field.title(self) -> Text {
  if @name.is_blank() { "{@format.kind.name}_{@span.start + 1}" } else { @name.trim() }
}

pub fn Field.moved_to(self, span: Span) -> Field { Field { ..self, span } }

pub fn Field.named(self, name: Str) -> Field { Field { ..self, name } }

// So the page can test cells without the names, and needn't test them again when one changes.
pub proof fn name_changes_no_value(field: Field, name: Str, cell: Str) {
  claim field.named(name).value_of(cell) == field.value_of(cell)
}

// Only its columns may differ, and for a date or an amount, its format. So it hasn't been loosened
// into text or filler, which any cell would fit.
pub spec fn keeps_settings(was: Field, now: Field) -> Bool {
  (now.name, now.places, now.may_be_blank) == (was.name, was.places, was.may_be_blank)
    and now.format.kind == was.format.kind
    and (now.format == was.format or was.format.kind is :date | :amount)
}

// The cell's value as it's shown and exported, or none if the cell doesn't fit.
pub fn Field.value_of(self, cell: Str) -> Text? {
  // A code is its cell without the spaces around it, so it keeps its leading zeros.
  claim if @format.kind == :code and result is some(code) { code == cell.trim_chars(spaces) }

  // That goes by the code's own `spaces`, so this says that they never take a digit.
  claim if @format.kind == :code and result is some(code) { digits_in(code) == digits_in(cell) }

  // A row of digits is always taken as a code, just as it stands.
  claim if @format == :digits and cell.size > 0 and cell.bytes.all(byte => byte.is_digit()) {
    result is some(code) and code == cell
  }

  // Text loses only the spaces around it.
  claim if @format.kind == :text and result is some(text) {
    text == cell.trim_chars(ascii_set(" "))
  }

  // An amount's value is exactly what its cell states: its sign, its digits and its point. Only a
  // cell of spaces is left empty, where that's allowed.
  claim if notation_of(@format) is some(notation) and result is some(amount) {
    if @may_be_blank and cell.bytes.all(byte => byte == ' ') {
      amount == ""
    } else {
      amount == value_stated(notation, cell, @places) and has_only_known_characters(notation, cell)
    }
  }

  // A row of digits with its notation's sign is always taken as an amount.
  claim if notation_of(@format) is some(notation) and is_bare_amount(notation, cell) {
    result is not none
  }

  // A cell with no decimal mark that stops two or more columns short is never read as an amount.
  claim if notation_of(@format) is some(notation) and stops_short(notation, cell) {
    result is none or (@may_be_blank and cell.bytes.all(byte => byte == ' '))
  }

  if @may_be_blank and @is_blank(cell) { return "" }
  match @format.kind {
    :date => "{try dates.read(@format.label, cell)}"
    :amount => (try amounts.read(try notation_of(@format), cell, @places)).text()
    :code => if is_code(@format, cell) { Text(cell.trim_chars(spaces)) } else { none }
    :text => if cell.has_controls() { none } else { Text(cell.trim_chars(spaces)) }
    :filler => if @format == :ignored or is_unused(cell) { "" } else { none }
  }
}

pub fn Field.value_in(self, line: Line) -> Text? { @value_of(line.cell(@span)) }

pub fn Field.fits(self, line: Line) -> Bool { @value_in(line) is not none }

pub spec fn unfit_cells(field: Field, lines: [Line]) -> Int {
  lines.count(line => field.value_of(line.cell(field.span)) is none)
}

pub fn Field.failures(self, lines: [Line]) -> Int {
  claim result == unfit_cells(self, lines)

  lines.count(line => not @fits(line))
}

// Zeros or nines may be a missing date, but in a code or an amount they're a value.
pub fn Field.is_blank(self, cell: Str) -> Bool {
  if @format.kind == :date { return dates.is_missing(@format.label, cell) }
  cell.trim_chars(spaces).is_empty()
}

// Says what's wrong with a cell that doesn't fit.
pub fn Field.complaint(self, cell: Str) -> Text {
  if @is_blank(cell) { return "is blank" }
  if @format.kind == :date and @span.width() != @format.label.size {
    return "has {@span.width().with_noun("character", "characters")}, and {@format.label} needs {@format.label.size}"
  }

  match @format {
    :digits => "isn't all digits"
    :letters => "isn't all letters"
    :mixed => "isn't one run of letters or digits"
    :printable => "has a control character"
    :unused => "isn't just spaces or zeros"
    else => if @format.kind == :date { "isn't a {@format.label} date" } else { "isn't an amount" }
  }
}

fn is_unused(cell: Str) -> Bool { cell.bytes.all(byte => byte is ' ' | '0' | 0) }

// The two strict formats fill their cell, so that a boundary that's out by one shows up.
fn is_code(format: Format, cell: Str) -> Bool {
  if format == :digits { return cell.bytes.all(byte => byte.is_digit()) }
  if format == :letters { return cell.bytes.all(is_letter) }

  code = cell.trim_chars(spaces).bytes
  not code.is_empty()
    and code.all(byte => is_letter(byte) or byte.is_digit() or byte is '-' | '/' | '.' | '_')
}

fn is_letter(byte: u8) -> Bool { byte is 'A'..='Z' | 'a'..='z' }
