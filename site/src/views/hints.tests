import test_tabs { BrowserTab, css, open_tab }
import ../steps { open_painted, open_sample, open_type, paint, parsed_values, spans, type_tabs }

with test_tabs

test "a suggested boundary leaves just the failures that it said it would" {
  tab = open_tab("/")
  expect tab.texts(css(".shift .what")) == ["Move posted from 19–26 to 18–25"]

  // Every date fails, and so does the header's account. Then 9 dates and that account do.
  expect tab.texts(css(".gain")) == ["Failing cells: 53 → 10"]
  expect tab.count(css(".alteration")) == 0
  tab.click("Apply to posted")
  expect spans(tab) == ["1–6", "8–17", "18–25", "40–63"]
  expect tab.texts(css(".verdict .danger")) == ["9 of 52 don't fit."]
  expect tab.count(css(".shift")) == 0 and tab.has_text(css(".no-shift"), "doesn't explain")
}

test "applying a suggestion changes only the open layout, and keeps its fields' names" {
  tab = open_tab("/")
  tab.click("Split by column 7")
  open_type(tab, "Type H")
  paint(tab, "Code", 1, 6)
  open_type(tab, "Type T")
  tab.click("Apply to posted")
  expect tab.texts(css(".tag .name")) == ["sequence", "account", "posted", "narrative"]
  expect spans(tab) == ["1–6", "8–17", "18–25", "40–63"]
  open_type(tab, "Type H")
  expect spans(tab) == ["1–6"]
}

test "the suggested marker splits the lines, and the painting stays with its own" {
  tab = open_tab("/")
  expect tab.texts(css(".marker .what")) == ["There may be 4 kinds of record, marked in column 7"]
  expect tab.texts(css(".marks li")) == ["H ×1", "A ×6", "T ×44", "Z ×1"]
  tab.click("Split by column 7")
  expect type_tabs(tab) == ["Type H (1)", "Type A (6)", "Type T (44)", "Type Z (1)"]
  expect tab.texts(css("[aria-selected=true] .title")) == ["Type T"]
  expect tab.texts(css(".gain")) == ["Failing cells: 44 → 1"]

  open_type(tab, "Type A")
  expect spans(tab) == []
  expect tab.texts(css(".line .gutter")) == ["2", "10", "20", "27", "35", "44"]
  tab.click("Undo")
  expect type_tabs(tab) == ["Records (52)"] and spans(tab).size == 4
}

test "a marker can be painted by hand, even inside a field" {
  tab = open_tab("/")
  paint(tab, "Marker", 5, 5)
  expect type_tabs(tab)
    == ["Type 0 (9)", "Type 1 (10)", "Type 2 (10)", "Type 3 (10)", "Type 4 (10)", "Type 5 (3)"]
  expect tab.texts(css(".tool[aria-pressed=true] kbd")) == ["C"]
}

test "drafting each layout leaves just the two lines that have typos" {
  tab = open_tab("/")
  tab.click("Apply to posted")
  tab.click("Split by column 7")
  expect tab.texts(css(".draft .what")) == ["Data in 7, 26–39 and 64–76 isn't painted yet"]
  for title in ["Type T", "Type A", "Type H", "Type Z"] {
    open_type(tab, title)
    tab.click("Draft")
    expect not tab.is_visible("Draft")
  }

  expect tab.texts(css(".stray .number")) == ["14", "31"]
}

test "a name that reaches a drafted amount's columns is listed, and the other amounts are whole" {
  tab = open_tab("/")
  open_sample(tab, "SMITH         12.50\nMACALLISTERS 450.75\nOKAFOR     12500.00")
  tab.click("Draft")
  expect parsed_values(tab) == ["SMITH", "12.50", "OKAFOR", "12500.00"]
  expect tab.texts(css(".stray .number")) == ["2"]
}

test "pointing at a suggestion shows it on the sheet, and changes nothing" {
  tab = open_tab("/")
  tab.hover(css(".shift .what"))
  expect spans(tab)[2] == "18–25" and tab.texts(css(".cell.date:not(.bad)"))[0] == "20261102"
  tab.hover(css("h1"))
  expect spans(tab)[2] == "19–26" and tab.is_disabled("Undo")
}

const as_overpunch = "Read amount_1 as Overpunch (001234N)"
const cut_short = "Move amount_1 from 1–8 to 1–7"

test "amounts that end in letters are offered as Overpunch first, and cut short second" {
  tab = open_tab("/")
  open_painted(tab, ["0012345N", "0004021A", "0099999R"], "Amount", 1, 8)
  expect tab.value("Format") == "sign_first"
  expect tab.texts(css(".shift .what")) == [as_overpunch, cut_short]
  expect tab.texts(css(".gain")) == ["Failing cells: 3 → 0", "Failing cells: 3 → 0"]
  expect tab.texts(css(".shift .example"))
    == ["Line 1: 0012345N would read as -1234.55", "Line 1: 0012345 would read as 123.45"]
  tab.click(css(".shift:nth-of-type(1) button"))
  expect parsed_values(tab) == ["-1234.55", "402.11", "-9999.99"] and spans(tab) == ["1–8"]
}

test "a trailer's total is offered as Overpunch, though it's the only line" {
  tab = open_tab("/")
  open_painted(tab, ["99000042000001234567N"], "Amount", 9, 21)
  expect tab.texts(css(".shift .what"))[0] == "Read amount_9 as Overpunch (001234N)"
  expect tab.texts(css(".gain"))[0] == "Failing cells: 1 → 0"
  tab.click(css(".shift:nth-of-type(1) button"))
  expect parsed_values(tab) == ["-123456.75"]
}

test "balances with only their debits overpunched are offered as Overpunch" {
  tab = open_tab("/")
  open_painted(tab, ["0012345", "000402J", "0009990", "000150N", "0003141"], "Amount", 1, 7)
  expect tab.texts(css(".shift .what")) == [as_overpunch]
  expect tab.texts(css(".gain")) == ["Failing cells: 2 → 0"]
  expect tab.texts(css(".shift .example")) == ["Line 2: 000402J would read as -40.21"]
  tab.click("Apply to amount_1")
  expect parsed_values(tab) == ["123.45", "-40.21", "99.90", "-15.05", "31.41"]
}

test "each of a field's two cards previews and applies itself" {
  tab = open_tab("/")
  open_painted(tab, ["0012345D", "0004021C", "0099999D"], "Amount", 1, 8)
  expect tab.texts(css(".shift .what")) == [as_overpunch, cut_short]
  tab.hover(css(".shift:nth-of-type(1) .what"))
  expect spans(tab) == ["1–8"] and tab.count(css(".cell.bad")) == 0
  tab.hover(css(".shift:nth-of-type(2) .what"))
  expect spans(tab) == ["1–7"] and tab.count(css(".cell.bad")) == 0
  tab.hover(css("h1"))
  expect spans(tab) == ["1–8"] and tab.count(css(".cell.bad")) == 3
  tab.click("Apply to amount_1: columns 1–7, as Digits (0012345)")
  expect parsed_values(tab) == ["123.45", "40.21", "999.99"] and spans(tab) == ["1–7"]
}

test "a card's example follows the field's decimals, and is numbered as in the file" {
  tab = open_tab("/")
  open_painted(tab, ["T0012345", "HEADER", "T000402J", "T000150N"], "Marker", 1, 1)
  paint(tab, "Amount", 2, 8)
  tab.type("Decimals", "0")
  expect tab.texts(css(".shift .example"))[0] == "Line 3: 000402J would read as -4021"
}

test "an example that would be blank says so" {
  tab = open_tab("/")
  open_painted(tab, ["    X", "0012X"], "Amount", 1, 5)
  tab.click("May be blank")
  expect tab.texts(css(".shift .example")) == ["Line 1: would be blank"]
}

test "a card that would take a digit from the amount next door says so" {
  tab = open_tab("/")
  open_painted(tab, ["0000000   ", "0012345   ", "0099999   ", "0000777AB "], "Amount", 1, 7)
  paint(tab, "Code", 8, 10)
  expect tab.texts(css(".shift .what")) == ["Move code_8 from 8–10 to 7–10"]
  expect tab.texts(css(".shift .alteration")) == [
    "It changes 3 values of amount_1. Line 2: 123.45 would read as 12.34",
    "It changes 1 value of code_8. Line 4: AB would read as 7AB",
  ]
}

test "a card says when the amount that follows its edge would gain a digit" {
  tab = open_tab("/")
  open_painted(tab, ["1234720260314", "0050720261125"], "Amount", 1, 4)
  paint(tab, "Date", 5, 12)
  expect tab.texts(css(".alteration"))
    == ["It changes 2 values of amount_1. Line 1: 12.34 would read as 123.47"]
}

test "a card says when a cell would stop fitting" {
  tab = open_tab("/")
  open_painted(tab, ["    1", "0012X", "0034X"], "Amount", 1, 5)
  expect tab.texts(css(".alteration"))
    == ["It changes 1 value of amount_1. Line 1: 0.01 would no longer fit"]
}

test "the keyboard previews a suggestion too, for as long as its button has the focus" {
  tab = open_tab("/")
  tab.focus(css(".sheet"))
  tab.focus("Apply to posted")
  expect spans(tab)[2] == "18–25" and tab.is_disabled("Undo")
  tab.press("tab")
  expect spans(tab)[2] == "19–26"
}

test "a card that goes while it has the focus isn't previewed when it comes back" {
  tab = open_tab("/")
  paint(tab, "Date", 18, 25)
  tab.press("ctrl+z")
  tab.focus("Apply to posted")
  tab.press("ctrl+shift+z")
  tab.press("ctrl+z")
  expect spans(tab)[2] == "19–26" and tab.count(css(".shift")) == 1
}

test "an amount that lost its sign to a code is offered it back, and isn't offered Overpunch" {
  tab = open_tab("/")
  open_painted(tab, ["0012345-SAV", "0004021+CUR", "0099999-SAV"], "Amount", 1, 8)
  paint(tab, "Code", 8, 11)
  expect not tab.has_text(css(".hints"), "Overpunch")
  expect tab.texts(css(".shift .what"))[0] == "Move amount_1 from 1–7 to 1–8"
  expect tab.texts(css(".gain"))[0] == "Failing cells: 4 → 0"
  tab.click(css(".shift:nth-of-type(1) button"))
  expect parsed_values(tab) == ["-123.45", "SAV", "40.21", "CUR", "-999.99", "SAV"]
}

const with_sign = "Move amount_1 from 1–8 to 2–9, as Sign last (0012345-)"
const without_sign = "Move amount_1 from 1–8 to 2–8"

test "an amount that's painted a column to the left is first offered its sign" {
  tab = open_tab("/")
  open_painted(tab, ["T0012345-", "T0004021+", "T0099999-"], "Amount", 1, 8)
  expect tab.texts(css(".shift .what")) == [with_sign, without_sign]
  expect tab.texts(css(".gain")) == ["Failing cells: 3 → 0", "Failing cells: 3 → 0"]
  expect tab.texts(css(".shift .example"))
    == ["Line 1: 0012345- would read as -123.45", "Line 1: 0012345 would read as 123.45"]
  tab.click(css(".shift:nth-of-type(1) button"))
  expect parsed_values(tab) == ["-123.45", "40.21", "-999.99"]
}

test "two debits in three thousand lines are enough to offer the sign" {
  tab = open_tab("/")
  rows: List<Text> =
    List.filled_by(3000, at => if at + 1 is 1001 | 2002 { "T0012345-" } else { "T0012345 " })
  open_painted(tab, rows, "Amount", 1, 8)
  expect tab.texts(css(".shift .what")) == [with_sign, without_sign]
  expect tab.texts(css(".gain")) == ["Failing cells: 3,000 → 0", "Failing cells: 3,000 → 0"]
}

test "an amount is slid to its overpunch, but not to a plain digit" {
  tab = open_tab("/")
  open_painted(tab, ["TX0012345N", "TX0004021A", "TX0099999R"], "Amount", 1, 8)
  expect tab.texts(css(".shift .what"))
    == ["Move amount_1 from 1–8 to 3–10, as Overpunch (001234N)", "Move amount_1 from 1–8 to 3–8"]
  tab.click(css(".shift:nth-of-type(1) button"))
  expect parsed_values(tab) == ["-1234.55", "402.11", "-9999.99"]

  open_painted(tab, ["T00123456X", "T00040217X", "T00999998X"], "Amount", 1, 8)
  expect tab.texts(css(".shift .what")) == [without_sign]

  // Where the digits end the line, it's an extension that takes them in.
  open_painted(tab, ["T00123456", "T00040217", "T00999998"], "Amount", 1, 8)
  expect tab.texts(css(".shift .what")) == ["Move amount_1 from 1–8 to 2–9", without_sign]
}

test "an amount with a point is slid to its sign, unless that column is painted" {
  tab = open_tab("/")
  rows: List<Text> = ["T 1234.50-", "T   40.21 ", "T  999.99-"]
  open_painted(tab, rows, "Amount", 1, 9)
  expect tab.texts(css(".shift .what"))[0] == "Move amount_1 from 1–9 to 2–10, as Point (1,234.56)"
  tab.click(css(".shift:nth-of-type(1) button"))
  expect parsed_values(tab) == ["-1234.50", "40.21", "-999.99"]

  open_painted(tab, rows, "Text", 10, 10)
  paint(tab, "Amount", 1, 9)
  expect tab.texts(css(".shift .what")) == ["Move amount_1 from 1–9 to 2–9, as Point (1,234.56)"]
}

test "a card and its preview follow the names as they're typed, and applying it keeps them" {
  tab = open_tab("/")
  open_painted(tab, ["1234720260314", "0050720261125"], "Amount", 1, 4)
  paint(tab, "Date", 5, 12)
  tab.type("Name", "due")
  tab.click(css(".tag .name", text: "amount_1"))
  tab.type("Name", "fee")
  expect tab.texts(css(".shift .what")) == ["Move due from 5–12 to 6–13"]
  expect tab.texts(css(".alteration strong")) == ["It changes 2 values of fee."]
  expect tab.has_text(css(".strays"), "due “72026031”")
  tab.hover(css(".shift .what"))
  expect spans(tab) == ["1–5", "6–13"] and tab.texts(css(".tag .name")) == ["fee", "due"]
  tab.click("Apply to due")
  tab.reload()
  expect spans(tab) == ["1–5", "6–13"] and tab.texts(css(".tag .name")) == ["fee", "due"]
}

fn under_header(mark: Str) -> List<Text> {
  ["H ACME CORP{mark} 20261102", "D10000001250 ", "D10000031000 ", "D10000145075 "]
}

test "a point or a comma in a header doesn't make whole amounts of the lines below" {
  tab = open_tab("/")
  open_painted(tab, under_header(each(".", ",")), "Amount", 6, 13)
  expect tab.value("Format") == "sign_first" and tab.count(css(".cell.bad")) == 4
  expect tab.texts(css(".shift .what")) == ["Move amount_6 from 6–13 to 6–12"]
  expect tab.texts(css(".gain")) == ["Failing cells: 4 → 1"]
  tab.click("Apply to amount_6")
  expect parsed_values(tab) == ["12.50", "310.00", "1450.75"]
}

test "an amount that's resized under a header's point keeps its format and its decimals" {
  tab = open_tab("/")
  open_painted(tab, under_header("."), "Amount", 6, 12)
  tab.type("Decimals", "3")
  tab.type("To", "13")
  tab.press("enter")
  expect spans(tab) == ["6–13"]
  expect (tab.value("Format"), tab.value("Decimals")) == ("sign_first", "3")
  tab.click("Apply to amount_6")
  expect parsed_values(tab) == ["1.250", "31.000", "145.075"]
}

test "an amount that's painted a column to the left is first offered its last digit" {
  tab = open_tab("/")
  open_painted(tab, ["D   12.50 RENT", "D    0.75 FEE", "D  310.99 SALARY"], "Amount", 1, 8)
  expect tab.texts(css(".shift .what")) == [
    "Move amount_1 from 1–8 to 2–9, as Point (1,234.56)",
    "Move amount_1 from 1–8 to 2–8, as Point (1,234.56)",
  ]
  expect tab.texts(css(".gain")) == ["Failing cells: 3 → 0", "Failing cells: 3 → 0"]
  tab.click(css(".shift:nth-of-type(1) button"))
  expect parsed_values(tab) == ["12.50", "0.75", "310.99"]
}

test "an amount that's painted up to its point is first offered its decimals" {
  tab = open_tab("/")
  open_painted(tab, ["  6424.91 X", "   274.17 Y", " 17369.06 Z"], "Amount", 1, 7)
  expect tab.texts(css(".shift .what"))
    == ["Move amount_1 from 1–7 to 1–9, as Point (1,234.56)", "Move amount_1 from 1–7 to 1–6"]
  tab.click(css(".shift:nth-of-type(1) button"))
  expect parsed_values(tab) == ["6424.91", "274.17", "17369.06"]
}

test "plain digits are offered their last one, unless they run on" {
  tab = open_tab("/")
  open_painted(tab, ["D0001250 RENT", "D0000075 FEE", "D0031099 SALARY"], "Amount", 1, 7)
  expect tab.texts(css(".shift .what"))
    == ["Move amount_1 from 1–7 to 2–8", "Move amount_1 from 1–7 to 2–7"]
  tab.click(css(".shift:nth-of-type(1) button"))
  expect parsed_values(tab) == ["12.50", "0.75", "310.99"]

  open_painted(tab, ["D000125020261102", "D000007520261103", "D003109920261115"], "Amount", 1, 8)
  expect tab.texts(css(".shift .what")) == ["Move amount_1 from 1–8 to 2–8"]
}

test "days of the year in January are read as they're painted" {
  tab = open_tab("/")
  january: List<Text> = ["2027-01-04", "2027-01-05", "2027-01-08"]
  open_painted(tab, ["D2027004 SMITH", "D2027005 JONES", "D2027008 PATEL"], "Date", 2, 8)
  expect tab.value("Format") == "yyyyddd" and tab.count(css(".cell.bad")) == 0
  expect parsed_values(tab) == january

  open_painted(tab, ["D27004001250", "D27005031000", "D27008145075"], "Date", 2, 6)
  expect tab.value("Format") == "yyddd" and parsed_values(tab) == january
}

test "a date that's painted a column short stays red, and its card shows what it would read as" {
  tab = open_tab("/")
  open_painted(tab, ["20261102 A", "20261103 B", "20261115 C"], "Date", 1, 7)
  expect tab.count(css(".cell.bad")) == 3
  expect tab.texts(css(".shift .what")) == ["Move date_1 from 1–7 to 1–8"]
  expect tab.texts(css(".shift .example")) == ["Line 1: 20261102 would read as 2026-11-02"]

  open_painted(tab, ["261102 A", "261103 B", "261115 C"], "Date", 2, 6)
  expect tab.count(css(".cell.bad")) == 3
  expect tab.texts(css(".shift .what")) == ["Move date_2 from 2–6 to 1–6, as YYMMDD"]
  expect tab.texts(css(".shift .example")) == ["Line 1: 261102 would read as 2026-11-02"]
}

// The table's values once the card in this position is applied. Undo then takes it back.
fn values_by_card(tab: BrowserTab, position: Int) -> List<Text> {
  tab.click(css(".shift:nth-of-type({position}) button"))
  values = parsed_values(tab)
  tab.click("Undo")
  values
}

test "a card that has both comes after its extension and then its slide" {
  tab = open_tab("/")
  open_painted(tab, ["T12.5-  X", "T12.345 Y"], "Amount", 1, 5)
  expect tab.texts(css(".shift .what")) == [
    "Move amount_1 from 1–5 to 2–7, as Point (1,234.56)",
    "Move amount_1 from 1–5 to 2–6, as Point (1,234.56)",
    "Move amount_1 from 1–5 to 2–5, as Point (1,234.56)",
  ]
  expect tab.texts(css(".gain")) == List.filled(3, "Failing cells: 2 → 0")
  expect values_by_card(tab, 1) == ["-12.5", "12.345"]
  expect values_by_card(tab, 2) == ["-12.5", "12.34"]
  expect values_by_card(tab, 3) == ["12.5", "12.3"]
}

test "an amount that's painted short of its overpunch is first offered that" {
  tab = open_tab("/")
  open_painted(tab, ["D001234N RENT", "D000402A FEE"], "Amount", 1, 6)
  expect tab.texts(css(".shift .what"))
    == ["Move amount_1 from 1–6 to 2–8, as Overpunch (001234N)", "Move amount_1 from 1–6 to 2–6"]
  expect tab.texts(css(".gain"))[0] == "Failing cells: 2 → 0"
  expect values_by_card(tab, 1) == ["-123.45", "40.21"]
  expect values_by_card(tab, 2) == ["1.23", "0.40"]
}
