import ./helpers { columns, described, layout_of, lines_of }
import ./styles { Style, overpunched, plain, styled }

fn suggested(fields: [(Format, Int, Int)], rows: [Text]) -> List<Text> {
  suggest(layout_of(fields), lines_of(rows)).map(shift => {
    "{described(shift.layout).join(", ")}: {shift.failures_before} to {shift.failures_after}"
  })
}

const payments: List<Text> = ["AB2026031400125}EUR", "CD2026112500990EGBP", "EF2025123100001JUSD"]

test "a date that's one column out is moved back, and its neighbors follow" {
  expect suggested([(:mixed, 1, 3), (:yyyymmdd, 4, 11), (:overpunch, 12, 16)], payments)
    == ["mixed 1–2, yyyymmdd 3–10, overpunch 11–16: 3 to 0"]
}

test "an amount that ran into its currency gets its sign back, and isn't cut to its plain digits" {
  expect suggested([(:sign_first, 11, 17)], payments) == ["overpunch 11–16: 3 to 0"]
}

test "a wrong format is mended where it stands" {
  expect suggested([(:ddmmyyyy, 3, 10)], payments) == ["yyyymmdd 3–10: 3 to 0"]
}

test "nothing is suggested when every cell fits, or there are no lines" {
  expect suggested([(:yyyymmdd, 3, 10)], payments) == []
  expect suggested([(:yyyymmdd, 4, 11)], []) == []
}

test "a move is suggested only if it mends more than it breaks next door" {
  expect suggested([(:digits, 1, 3), (:letters, 4, 5)], ["1ABCD", "2ABCD"])
    == ["digits 1, letters 2–5: 2 to 0"]
  expect suggested([(:yymmdd, 1, 6), (:yymmdd, 8, 13)], ["26031426031599", "26032526032699"])
    == ["yymmdd 1–6, yymmdd 7–12: 2 to 0"]
  expect suggested([(:yymmdd, 1, 5), (:yymmdd, 6, 11)], ["26031260315", "26032260326"]) == []
}

test "a failing field that no move mends is kept, and still counted" {
  expect suggested([(:yyyymmdd, 4, 11), (:digits, 30, 32)], payments)
    == ["yyyymmdd 3–10, digits 30–32: 6 to 3"]
}

test "an amount isn't cut short to dodge typos" {
  expect suggested([(:sign_first, 1, 5)], ["12345", "O2345", "23456", "O3456", "34567"]) == []
  expect suggested([(:sign_first, 1, 5)], ["00345", "O0345", "00456"]) == []
}

test "a far-fetched move doesn't win by explaining one typo" {
  rows: List<Text> = List.filled(30, "A20260314B") + ["A20260399B", "A20261301B"]
  expect suggested([(:yyyymmdd, 3, 10)], rows + List.filled(10, "A20260315B"))
    == ["yyyymmdd 2–9: 42 to 2"]
}

test "a few failures in a long sample are still noticed" {
  long: List<Text> =
    List.filled_by(3000, index => if index % 1000 == 7 { "X00123" } else { " 00123" })
  expect suggested([(:sign_first, 1, 6)], long) == ["sign_first 2–6: 3 to 0"]
}

test "a long sample's few debits don't lose their minus sign" {
  long: List<Text> =
    List.filled_by(3000, index => if index % 1000 == 12 { "0012345-X" } else { "0012345 X" })
  expect suggested([(:sign_first, 1, 8)], long) == ["sign_last 1–8: 3000 to 0"]
}

test "a long sample's few large amounts aren't cut down to dodge fewer typos" {
  long: List<Text> = List.filled_by(3000, index => {
    if index % 1000 == 507 { "O00123" } else if index % 100 == 1 { "900123" } else { "000123" }
  })

  expect suggested([(:sign_first, 1, 6)], long) == []
}

type Nudge = Int where -3 <= it <= 3

test "a date that's painted within three columns of its place is found" (start: Nudge, end: Nudge) {
  if (start, end) == (0, 0) { return }
  lines: List<Text> = ["ABCD20260314EFGH", "ABCD20261125EFGH", "ABCD19991231EFGH"]
  expect suggested([(:yyyymmdd, 5 + start, 12 + end)], lines) == ["yyyymmdd 5–12: 3 to 0"]
}

const punched: List<Text> = ["0012345N", "0004021A", "0099999R"]

test "Overpunch comes before a move of its field, even one that mends more" {
  expect suggested([(:sign_first, 1, 8)], punched + ["0000001X"])
    == ["overpunch 1–8: 4 to 1", "sign_first 1–7: 4 to 0"]
}

test "Overpunch is suggested once, though the search for a move finds it too" {
  expect suggested([(:sign_first, 1, 8)], punched + ["0000001}"]) == ["overpunch 1–8: 4 to 0"]
}

test "Overpunch is suggested once for an amount whose mark the page picked" {
  lines = lines_of(punched + ["0000001}"])
  var layout = Layout.empty()
  layout.paint(Field { span: columns(1, 8), format: :comma, is_guessed: true })
  expect suggest(layout, lines).count(shift => shift.now.format == :overpunch) == 1
}

test "Overpunch isn't suggested for one lone cell among several" {
  expect suggested([(:sign_first, 1, 7)], ["0012345", "000402J", "0009990"]) == []
}

test "Overpunch isn't suggested on the strength of one in a cell that it doesn't mend" {
  digits: List<Text> = ["0012345", "0004021"]
  expect suggested([(:sign_last, 1, 7)], digits + ["HEADER}"]) == ["sign_first 1–7: 3 to 1"]
  expect suggested([(:sign_last, 1, 7)], digits + ["000402J"])[0] == "overpunch 1–7: 3 to 0"
}

test "Overpunch isn't suggested if it would alter a value that fits, on any line" {
  expect suggested([(:sign_first, 1, 8)], punched + ["-0001234"]) == ["sign_first 1–7: 3 to 0"]
  expect suggested([(:point, 1, 7)], ["0012345", "000402J", "000150N"]) == ["point 1–6: 2 to 0"]

  long: List<Text> =
    List.filled_by(3000, index => if index % 1000 == 7 { "000402J" } else { "0012345" })
  expect suggested([(:sign_first, 1, 7)], long) == ["overpunch 1–7: 3 to 0"]
  expect suggested([(:sign_first, 1, 7)], long + ["-012345"] + long) == []
}

test "Overpunch takes no move's place, and is offered for every amount" {
  shifts = suggest(
    layout_of(List.filled_by(4, at => (Format.sign_first, at * 10 + 1, at * 10 + 8))),
    lines_of(punched.map(cell => "{cell}  ".repeat(4))),
  )
  expect shifts.map(shift => "{shift.now.format.name} {shift.now.span.label()}") == [
    "overpunch 1–8", "sign_first 1–7", "overpunch 11–18", "sign_first 11–17", "overpunch 21–28",
    "sign_first 21–27", "overpunch 31–38",
  ]
}

test "an amount that's painted too wide is offered its overpunch too" {
  expect suggested([(:sign_first, 1, 9)], punched.map(cell => "{cell}EUR"))
    == ["overpunch 1–8: 3 to 0", "sign_first 1–7: 3 to 0"]
  expect suggested([(:sign_first, 1, 9)], punched.map(cell => "T{cell}"))
    == ["overpunch 2–9: 3 to 0", "sign_first 2–8: 3 to 0"]
}

test "a blank code isn't mended by taking its neighbor's overpunch" {
  expect suggested([(:overpunch, 1, 8), (:mixed, 9, 11)], punched) == []
}

test "nor does an amount that's painted too wide take its neighbor's overpunch" {
  rows: List<Text> = ["#1N 1NEU", "012N????", "0123045A", "012X????"]
  expect suggested([(:overpunch, 1, 4), (:sign_first, 5, 8)], rows)
    == ["overpunch 1–4, overpunch 5–6: 6 to 4", "overpunch 1–4, sign_first 5: 6 to 4"]
}

test "Overpunch comes before a neighbor's Overpunch card that would move its edge" {
  expect suggested(
    [(:sign_first, 1, 4), (:sign_first, 5, 9)],
    ["012N#12N ", "045A#34A ", "012X#56B "],
  )[..2] == ["overpunch 1–4, sign_first 5–9: 6 to 4", "sign_first 1–5, overpunch 6–8: 6 to 3"]
}

test "the example is the first line that's mended, even if the search didn't try it" {
  long: List<Text> = List.filled_by(3000, index => {
    if index < 70 { "??????" } else if index < 73 { " 00123" } else { "X00123" }
  })

  shifts = suggest(layout_of([(:sign_first, 1, 6)]), lines_of(long))
  expect shifts.map(shift => shift.example.number) == [74]
}

type Cents = Int where -999_999 <= it <= 999_999
type Slack = Int where 0 <= it <= 2
type Copies = Int where 1 <= it <= 5

// A line has several copies of its amount, each in columns 3–9 of a block of 16. They may be
// painted too wide at either end, and may have a code next door that would fit if it took the
// overpunch.
test "no suggestion cuts off an overpunch, unless an earlier one gives the true amounts" (
  ledger: List<Cents>,
  copies: Copies,
  before: Slack,
  after: Slack,
  has_currency: Bool,
  has_neighbor: Bool,
  is_known: Bool,
) {
  tail = if has_currency { "EU     " } else { "       " }
  lines = lines_of(ledger.map(cents => "##{overpunched(cents)}{tail}".repeat(copies)))
  var fields = List<(Format, Int, Int)>()
  for at in 0..copies * 16 by 16 {
    fields.push((if is_known { :overpunch } else { :sign_first }, at + 3 - before, at + 9 + after))
    if has_neighbor { fields.push((:mixed, at + 10 + after, at + 12 + after)) }
  }

  layout = layout_of(fields)
  shifts = suggest(layout, lines)
  for index, field in layout.fields {
    if field.format.kind != :amount { continue }
    last = field.span.end - after
    cut = shifts.find_where(shift => shift.layout.fields[index].span.end < last) else continue
    expect shifts[..cut].any(shift => {
      now = shift.layout.fields[index]
      lines.map(line => now.value_of(line.cell(now.span)) else "")
        == ledger.map(cents => plain(cents))
    })
  }
}

// Three amounts of four columns stand side by side, so that one's card can reach another.
table Cell | text: Str {
  plain    | "0123"
  debit    | "012N"
  credit   | "045A"
  flagged  | "012X"
  too_wide | "1NEU"
  led_in   | "#1N "
  garbage  | "????"
}

type Rows = List<(Cell, Cell, Cell)> where it.size <= 8

test "cards for amounts that touch don't get ahead of each other's overpunch" (
  rows: Rows,
  are_known: (Bool, Bool, Bool),
) {
  lines = lines_of(rows.map(((left, middle, right)) => "{left.text}{middle.text}{right.text}"))
  known = [are_known.0, are_known.1, are_known.2]
  layout = layout_of(List.filled_by(3, at => {
    (if known[at] { Format.overpunch } else { Format.sign_first }, at * 4 + 1, at * 4 + 4)
  }))

  shifts = suggest(layout, lines)
  for index, field in layout.fields {
    punches = lines.count(line => line.cell(field.span) is "012N" | "045A")
    changing = shifts.filter(shift => shift.layout.fields[index] != field)
    cutting = changing.filter(shift => shift.layout.fields[index].span.end < field.span.end)
    if known[index] {
      if punches > 0 { expect cutting.all(shift => shift.was == field) }
    } else if punches >= min(2, lines.size) and punches > 0 {
      expect changing.first()?.now == Field { ..field, format: :overpunch }
    } else if field.failures(lines) == lines.size
        and lines.count(line => line.cell(field.span) == "1NEU") >= 2 {
      cut = shifts.find_where(shift => shift.layout.fields[index].span.end < field.span.start + 2)
        else continue
      expect shifts[..cut].any(shift => shift.was == field and shift.now.format == :overpunch)
    }
  }
}

type Place = Int where 0 <= it < 1000
type Debits = List<Place> where 1 <= it.size <= 3

// Each writes 123.45 in eight columns, with its sign in place of the S.
table Signed    | pattern: Str {
  digits_after  | "S0012345"
  digits_before | "0012345S"
  point_after   | "S0123.45"
  point_before  | " 123.45S"
  comma_before  | " 123,45S"
}

test "however few its debits, an amount that's painted too wide is first offered its true values" (
  signed: Signed,
  debits: Debits,
  before: Slack,
  after: Slack,
) {
  signs: List<Text> = List.filled_by(1000, at => if debits.has(at) { "-" } else { " " })
  lines = lines_of(signs.map(sign => "##{signed.pattern.replace("S", sign)}##"))
  var layout = Layout.empty()
  layout.paint(guess.field_for(:amount, columns(3 - before, 10 + after), lines))

  amount = (suggest(layout, lines).first()?.layout else layout).fields[0]
  for at, line in lines { expect amount.value_in(line) == "{signs[at].trim()}123.45" }
}

const led_in: List<Text> = ["T0012345-", "T0004021+", "T0099999-"]

test "a slide takes no move's place, and comes just before its own" {
  shifts = suggest(
    layout_of(List.filled_by(4, at => (Format.sign_first, at * 10 + 1, at * 10 + 8))),
    lines_of(led_in.map(cell => "{cell} ".repeat(4))),
  )
  expect shifts.map(shift => "{shift.now.format.name} {shift.now.span.label()}") == [
    "sign_last 2–9", "sign_first 2–8", "sign_last 12–19", "sign_first 12–18", "sign_last 22–29",
    "sign_first 22–28",
  ]
}

test "no slide takes in a painted column, or leaves more failures than its card" {
  expect suggested([(:sign_first, 1, 8), (:ignored, 10, 10)], led_in.map(cell => "T{cell}"))
    == ["sign_first 3–8, ignored 10: 3 to 0"]
  expect suggested([(:sign_first, 1, 8)], led_in + ["T0000001X"]) == ["sign_first 2–8: 4 to 0"]

  // Point would fit every one of these, but would read 0012345- as -12345.
  expect suggested([(:sign_first, 1, 8)], led_in + ["T00000012"]) == ["sign_first 2–8: 4 to 0"]
}

test "a sign in a cell that wouldn't fit gets no slide" {
  expect suggested([(:sign_first, 1, 8)], ["T0012345 ", "T0004021 ", "--------+"])
    == ["sign_first 2–8: 3 to 1"]
}

test "no slide alters as many good values as it mends" {
  rows: List<Text> = ["T0012345-", "T0004021-", " 0099999-", " 0000001-"]
  expect suggested([(:sign_first, 1, 8)], rows) == ["sign_first 2–8: 2 to 0"]
  expect suggested([(:sign_first, 1, 8)], rows[..3])
    == ["sign_last 2–9: 2 to 0", "sign_first 2–8: 2 to 0"]
}

test "a slide reads a mark, or a sign with a space after it, in the columns that it takes in" {
  expect suggested([(:sign_first, 1, 8)], ["TXY 1234.5-", "TXY   40.2 "])
    == ["point 4–11: 2 to 0", "sign_first 4–8: 2 to 0"]
  expect suggested([(:point, 1, 8)], ["TX123.45- ", "TX 40.21  "])
    == ["point 3–10: 2 to 0", "point 3–8: 2 to 0"]
}

test "a slide takes the mark that more of its own cells fit" {
  rows: List<Text> = List.filled(40, "TX    1,234-")
  expect suggested([(:sign_first, 1, 10)], rows + ["TX1,012,500-"])
    == ["point 3–12: 41 to 0", "comma 3–10: 41 to 1"]
}

test "a neighbor's card that would trim an amount comes after its slide too, and that comes once" {
  expect suggested([(:letters, 1, 2), (:sign_first, 3, 10)], led_in.map(cell => "AB{cell}"))
    == ["letters 1–3, sign_last 4–11: 3 to 0", "letters 1–3, sign_first 4–10: 3 to 0"]
  expect suggested([(:mixed, 1, 2), (:sign_first, 3, 10)], led_in.map(cell => "  {cell}")) == [
    "mixed 1–3, sign_last 4–11: 6 to 0",
    "mixed 1–3, sign_first 4–10: 6 to 0",
    "mixed 1–3, sign_first 4–10: 6 to 0",
  ]
}

// README.md gives this as a limit.
test "the E of EUR gets a slide too" {
  expect suggested([(:sign_first, 1, 8)], ["T0012345EUR", "T0004021EUR"])
    == ["overpunch 2–9: 2 to 0", "sign_first 2–8: 2 to 0"]
}

// Each writes 123.45 and -123.45 in eight columns, with the sign at the end.
table Trailing | credit: Str | debit: Str {
  sign         | "0012345 "  | "0012345-"
  plus         | "0012345+"  | "0012345-"
  overpunch    | "0001234E"  | "0001234N"
  debits_only  | "00012345"  | "0001234N"
  point        | " 123.45 "  | " 123.45-"
  comma        | " 123,45 "  | " 123,45-"
}

type Drift = Int where 1 <= it <= 2

// Each amount is in columns 4–11 of a block of 12. A code before it may be painted short as well.
test "however few its debits, an amount that's painted to the left is first offered its true values" (
  trailing: Trailing,
  debits: Debits,
  drift: Drift,
  copies: Copies,
  has_neighbor: Bool,
) {
  are_debits = List.filled_by(300, at => debits.any(place => place % 300 == at))
  lines = lines_of(are_debits.map(is_debit => {
    "XYZ{if is_debit { trailing.debit } else { trailing.credit }}#".repeat(copies)
  }))

  var layout = Layout.empty()
  for at in 0..copies * 12 by 12 {
    if has_neighbor {
      layout.paint(guess.field_for(:code, columns(at + 1, at + 3 - drift), lines))
    }

    layout.paint(guess.field_for(:amount, columns(at + 4 - drift, at + 11 - drift), lines))
  }

  shifts = suggest(layout, lines)
  expect not shifts.is_empty()
  for index, field in layout.fields {
    if field.format.kind != :amount { continue }
    first = shifts.first_where(shift => shift.layout.fields[index] != field) else continue
    expect lines.map(line => first.layout.fields[index].value_in(line) else "")
      == are_debits.map(is_debit => Text(if is_debit { "-123.45" } else { "123.45" }))
  }
}

// A code or an amount in columns 1–2 touches an amount in 3–7, and a third field may begin at 8.
table Lead | text: Str {
  letters  | "ABC"
  blank    | "  T"
  digits   | "12 "
  punched  | "1NT"
}

table Body | text: Str {
  debit    | "0123- "
  credit   | "0123  "
  punched  | "0123N "
  longer   | "01234-"
  point    | "1.23- "
  comma    | "1,23+ "
  garbage  | "????-?"
}

type Records = List<(Lead, Body)> where it.size <= 6

test "every card is different, and a slide is only added where it's allowed" (
  records: Records,
  left: Format,
  amount: Format,
  has_third: Bool,
) {
  lines = lines_of(records.map(((lead, body)) => "{lead.text}{body.text}"))
  layout = layout_of([
    (if left.kind == :date { Format.mixed } else { left }, 1, 2),
    (if amount.kind == :amount { amount } else { Format.sign_first }, 3, 7),
    (Format.ignored, if has_third { 8 } else { 20 }, 20),
  ])

  shifts = suggest(layout, lines)
  expect Set.of(shifts.map(shift => shift.id())).size == shifts.size

  // The search finds one move for a field, so if that's the trim, any other to the right is a
  // slide.
  trim =
    shifts.first_where(shift => shift.index == 1 and shift.now.span == columns(4, 7)) else return
  if trim.now.format == :overpunch { return }
  for slide in shifts.filter(shift => shift.index == 1 and shift.now.span == columns(4, 8)) {
    expect not has_third
    expect lines.any(line => slide.now.fits(line) and line.at(7) is '+' | '-' | 'N')
    next = shifts[(shifts.find(slide) else panic("it's one of them")) + 1]
    expect next.layout.fields[1].span == columns(4, 7)
      and slide.failures_after <= next.failures_after
  }
}

const short_of_end: List<Text> = ["D0001250 ", "D0000075 ", "D0031099 "]

test "an extension takes no move's place, and comes just before its own" {
  shifts = suggest(
    layout_of(List.filled_by(4, at => (Format.sign_first, at * 9 + 1, at * 9 + 7))),
    lines_of(short_of_end.map(cell => cell.repeat(4))),
  )
  expect shifts.map(shift => shift.now.span.label())
    == ["2–8", "2–7", "11–17", "11–16", "20–26", "20–25"]
}

test "an extension takes in a sign too, and reaches three unpainted columns at most" {
  signed: List<Text> = ["D0001250-", "D0000075 "]
  expect suggested([(:sign_first, 1, 6)], signed)
    == ["sign_last 2–9: 2 to 0", "sign_first 2–6: 2 to 0"]
  expect suggested([(:sign_first, 1, 5)], signed) == ["sign_first 2–5: 2 to 0"]
  expect suggested([(:sign_first, 1, 4)], short_of_end) == ["sign_first 2–4: 3 to 0"]
  expect suggested([(:sign_first, 1, 6), (:ignored, 8, 9)], short_of_end)
    == ["sign_first 2–6, ignored 8–9: 3 to 0"]
}

test "an extension needs a space after every cell that fits, and no more failures than its card" {
  expect suggested([(:sign_first, 1, 7)], short_of_end + ["D0001250X"])
    == ["sign_first 2–7: 4 to 0"]
  expect suggested([(:sign_first, 1, 7)], short_of_end + ["D000125X "])
    == ["sign_first 2–7: 4 to 0"]
  expect suggested([(:sign_first, 1, 7)], short_of_end + ["HEADER RECORD"])
    == ["sign_first 2–8: 4 to 1", "sign_first 2–7: 4 to 1"]
}

test "a slide that takes in the last digits needs no extension beside it" {
  expect suggested([(:sign_first, 1, 7)], ["TX001234-", "TX004021 "])
    == ["sign_last 3–9: 2 to 0", "sign_first 3–7: 2 to 0"]
  expect suggested([(:point, 1, 8)], ["TXY123.45- ", "TXY 40.21  "])
    == ["point 4–11: 2 to 0", "point 4–8: 2 to 0"]
}

test "a neighbor's card that trims an amount comes after its extension too" {
  expect suggested([(:letters, 1, 2), (:sign_first, 3, 9)], short_of_end.map(cell => "AB{cell}"))
    == ["letters 1–3, sign_first 4–10: 3 to 0", "letters 1–3, sign_first 4–9: 3 to 0"]
}

test "no extension swallows a neighbor that its card moves out of the way" {
  expect suggested([(:letters, 3, 3), (:sign_first, 4, 9)], ["AB   12.50 X", "CD  310.99 Y"]) == [
    "letters 2, sign_first 3–9: 4 to 2",
    "letters 3, point 4–10: 4 to 2",
    "letters 3, point 4–9: 4 to 2",
  ]
}

// Each of these fits in eleven columns.
type Narrow = Style
  where it is :zeros | :spaces | :sign_last | :overpunch | :point | :grouped | :comma
    | :point_sign_last

type Shortfall = Int where 0 <= it <= 3
type Ledger = List<Cents> where 1 <= it.size <= 8

// Each amount is in columns 4–14 of a block of 20, with a space after it. Both of its edges may be
// painted too far to the left.
test "no card leaves an amount's last digits behind, unless an earlier one gives the true amounts" (
  ledger: Ledger,
  style: Narrow,
  start: Shortfall,
  end: Shortfall,
  copies: Copies,
  has_neighbor: Bool,
  is_long: Bool,
) {
  amounts = List.filled(if is_long { 200 } else { 0 }, ledger[0]) + ledger
  lines =
    lines_of(amounts.map(cents => "XYZ{styled(style, cents).pad_start(11)} RENT#".repeat(copies)))
  var layout = Layout.empty()
  for at in 0..copies * 20 by 20 {
    if has_neighbor and start < 3 {
      layout.paint(guess.field_for(:code, columns(at + 1, at + 3 - start), lines))
    }

    layout.paint(guess.field_for(:amount, columns(at + 4 - start, at + 14 - end), lines))
  }

  shifts = suggest(layout, lines)
  for index, field in layout.fields {
    if field.format.kind != :amount { continue }
    last_digit = field.span.end + end - if style is :sign_last | :point_sign_last { 1 } else { 0 }
    cut = shifts.find_where(shift => {
      shift.layout.fields[index] != field and shift.layout.fields[index].span.end < last_digit
    }) else continue

    expect shifts[..cut].any(shift => {
      lines.map(line => shift.layout.fields[index].value_in(line) else "")
        == amounts.map(cents => plain(cents))
    })
  }
}
