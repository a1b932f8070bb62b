// The ways in which the tests' files write a number of cents.

pub type Style =
  | zeros            // -0000123450
  | spaces           // -123450, with five digits at least
  | implied          // -123450
  | sign_last        // 0000123450-
  | overpunch        // 0000012345}
  | point            // -1234.50
  | grouped          // -1,234.50
  | comma            // -1234,50
  | grouped_comma    // -1.234,50
  | point_sign_last  // 1234.50-
  | sign_apart       // -   1234.50

pub fn styled(style: Style, cents: Int) -> Text {
  (sign, sign_column) = if cents < 0 { ("-", "-") } else { ("", " ") }
  size = cents.abs()
  (whole, fraction) = (size / 100, (size % 100).zero_pad(2))
  match style {
    :zeros => "{if cents < 0 { "-" } else { "0" }}{size.zero_pad(10)}"
    :spaces => "{sign}{size.zero_pad(5)}"
    :implied => "{cents}"
    :sign_last => "{size.zero_pad(10)}{sign_column}"
    :overpunch => "0000{overpunched(cents)}"
    :point => plain(cents)
    :grouped => "{sign}{whole.with_commas()}.{fraction}"
    :comma => plain(cents).replace(".", ",")
    :grouped_comma => "{sign}{whole.with_commas().replace(",", ".")},{fraction}"
    :point_sign_last => "{plain(size)}{sign_column}"
    :sign_apart => "{sign_column}{plain(size).pad_start(10)}"
  }
}

// As the page shows and exports it.
pub fn plain(cents: Int) -> Text {
  "{if cents < 0 { "-" } else { "" }}{cents.abs() / 100}.{(cents.abs() % 100).zero_pad(2)}"
}

// In seven columns at least.
pub fn overpunched(cents: Int) -> Text {
  punches = if cents < 0 { "}JKLMNOPQR" } else { "\{ABCDEFGHI" }
  "{(cents.abs() / 10).zero_pad(6)}{Char(punches[cents.abs() % 10])}"
}
