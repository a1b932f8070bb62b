// The kinds of field that can be painted, and the ways in which a file may write each of them.
import ./amounts { Notation }

pub table Kind | label: Str {
  date         | "Date"
  amount       | "Amount"
  code         | "Code"
  text         | "Text"
  filler       | "Filler"
}

// A date's label is also the pattern that it's read by. When several formats of a kind fit equally
// well, the earliest is chosen, so the stricter and commoner ones come first. For a date, that only
// breaks a tie.
pub table Format | kind: Kind | label: Str {
  yyyymmdd       | :date      | "YYYYMMDD"
  ddmmyyyy       | :date      | "DDMMYYYY"
  mmddyyyy       | :date      | "MMDDYYYY"
  yymmdd         | :date      | "YYMMDD"
  ddmmyy         | :date      | "DDMMYY"
  mmddyy         | :date      | "MMDDYY"
  yyyy_mm_dd     | :date      | "YYYY-MM-DD"
  dd_mm_yyyy     | :date      | "DD/MM/YYYY"
  mm_dd_yyyy     | :date      | "MM/DD/YYYY"
  dd_mm_yy       | :date      | "DD/MM/YY"
  mm_dd_yy       | :date      | "MM/DD/YY"
  ddmmmyy        | :date      | "DDMMMYY"
  dd_mmm_yyyy    | :date      | "DD-MMM-YYYY"
  yyyyddd        | :date      | "YYYYDDD"
  yyddd          | :date      | "YYDDD"
  sign_first     | :amount    | "Digits (0012345)"
  sign_last      | :amount    | "Sign last (0012345-)"
  point          | :amount    | "Point (1,234.56)"
  comma          | :amount    | "Comma (1.234,56)"
  overpunch      | :amount    | "Overpunch (001234N)"
  digits         | :code      | "Digits"
  letters        | :code      | "Letters"
  mixed          | :code      | "Letters or digits"
  printable      | :text      | "Printable text"
  unused         | :filler    | "Spaces or zeros"
  ignored        | :filler    | "Anything, ignored"
}

pub fn Kind.formats(self) -> List<Format> { Format.all.filter(format => format.kind == self) }

pub table notation_of(format: Format) -> Notation? {
  :sign_first => some(:sign_first)
  :sign_last  => some(:sign_last)
  :point      => some(:point)
  :comma      => some(:comma)
  :overpunch  => some(:overpunch)
  else        => none
}

claim every format: Format {
  (format.kind == :amount) == (notation_of(format) is not none)
}

// Each is read in the notation that it's named for.
claim every format: Format {
  if notation_of(format) is some(notation) { notation.name == format.name }
}

// Whether it's up to the analyst to say where the decimal point goes.
pub fn Format.has_implied_point(self) -> Bool { self is :sign_first | :sign_last | :overpunch }

// Point and Comma have the same two marks, each for the other's job.
pub fn Format.other_mark(self) -> Format? {
  match self {
    :point => :comma
    :comma => :point
    else => none
  }
}
