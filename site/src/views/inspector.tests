import test_tabs { css, open_tab, role }
import ../steps { open_painted, open_sample, paint, parsed_values, spans, sweep }

with test_tabs

test "a field's failures are counted, and change as its columns are typed" {
  tab = open_tab("/")
  sweep(tab, 20, 20)
  expect tab.texts(css(".verdict p"))
    == ["52 of 52 don't fit.", "Line 1: TMARCH S isn't a YYYYMMDD date."]
  tab.type("From", "18")
  tab.press("enter")
  tab.type("To", "25")
  tab.press("enter")

  // The header, six accounts, the trailer and the 31st of November.
  expect tab.texts(css(".verdict p"))[0] == "9 of 52 don't fit."
  expect tab.texts(css(".verdict p"))[2] == "Line 3: 20261102 reads as 2026-11-02"
}

test "columns that make no sense are refused, and the field stays as it was" {
  tab = open_tab("/")
  for (field, typed) in [("From", ""), ("From", "27"), ("To", "77"), ("From", "8"), ("To", "70")] {
    sweep(tab, 20, 20)
    tab.type(field, typed)
    tab.press("enter")
    expect tab.is_visible(role(:alert)) and spans(tab) == ["1–6", "8–17", "19–26", "40–63"]
    sweep(tab, 2, 2)
    expect not tab.is_visible(role(:alert)) and (tab.value("From"), tab.value("To")) == ("1", "6")
  }
}

test "a name is typed without picking brushes, and is undone in one step" {
  tab = open_tab("/")
  sweep(tab, 2, 2)
  tab.type("Name", "face")
  expect tab.texts(css(".tag.selected .name")) == ["face"]
  expect tab.texts(css(".tool[aria-pressed=true] kbd")) == ["D"]
  tab.click("Undo")
  expect tab.value("Name") == "sequence" and tab.is_disabled("Undo")
}

test "an amount's decimals and format change how it reads" {
  tab = open_tab("/")
  paint(tab, "Amount", 26, 36)
  expect tab.value("Format") == "overpunch"
  expect tab.texts(css(".verdict p"))[2] == "Line 3: 0000000462N reads as -46.25"
  tab.type("Decimals", "3")
  expect tab.texts(css(".verdict p"))[2] == "Line 3: 0000000462N reads as -4.625"
  tab.type("Kind", "Text")
  expect tab.texts(css(".verdict p"))[0] == "Every cell fits."
  tab.click("Remove field")
  expect not spans(tab).has("26–36")
}

test "blank cells stop failing once they're allowed" {
  tab = open_tab("/")
  paint(tab, "Code", 68, 72)
  expect tab.texts(css(".verdict p"))[0] == "8 of 52 don't fit."
  tab.click("May be blank")
  expect tab.texts(css(".verdict p"))[0] == "Every cell fits."
}

test "only the open layout's lines are counted" {
  tab = open_tab("/")
  tab.click("Split by column 7")
  tab.click("Apply to posted")
  expect tab.texts(css(".verdict p"))[..2]
    == ["1 of 44 doesn't fit.", "Line 14: 20261131 isn't a YYYYMMDD date."]
}

const day_first: List<Text> = ["021126", "131126", "271126", "011226"]
const in_2026: List<Text> = ["2026-11-02", "2026-11-13", "2026-11-27", "2026-12-01"]

test "dates that are written day first are read that way, whether painted or drafted" {
  tab = open_tab("/")
  open_sample(tab, day_first.join("\n"))
  if each(true, false) { paint(tab, "Date", 1, 6) } else { tab.click("Draft") }
  sweep(tab, 1, 1)
  expect tab.value("Format") == "ddmmyy" and parsed_values(tab) == in_2026
  expect tab.texts(css(".other-reading"))
    == ["YYMMDD fits too, and would read line 1 as 2002-11-26"]
}

test "a date's format that was chosen stays, and the panel names the other" {
  tab = open_tab("/")
  open_painted(tab, day_first, "Date", 1, 6)
  tab.type("Format", "YYMMDD")
  if each(true, false) { tab.reload() }
  sweep(tab, 1, 1)
  expect tab.value("Format") == "yymmdd" and parsed_values(tab)[0] == "2002-11-26"
  expect tab.texts(css(".other-reading"))
    == ["DDMMYY fits too, and would read line 1 as 2026-11-02"]
}

test "dates that are written year first are still read that way" {
  tab = open_tab("/")
  open_painted(tab, ["261102", "261113", "261127", "261201"], "Date", 1, 6)
  expect tab.value("Format") == "yymmdd" and parsed_values(tab) == in_2026
}

test "the month comes first if that brings the dates closer, until a cell rules it out" {
  tab = open_tab("/")
  march: List<Text> = ["03/01/2026", "03/04/2026", "03/09/2026", "03/12/2026"]
  open_painted(tab, march, "Date", 1, 10)
  expect tab.value("Format") == "mm_dd_yyyy"
  expect tab.texts(css(".other-reading"))
    == ["DD/MM/YYYY fits too, and would read line 1 as 2026-01-03"]

  open_painted(tab, march + ["25/03/2026"], "Date", 1, 10)
  expect tab.value("Format") == "dd_mm_yyyy" and tab.count(css(".other-reading")) == 0
}

test "a lone date is a tie, and the panel names both other readings" {
  tab = open_tab("/")
  open_painted(tab, ["021126"], "Date", 1, 6)
  expect tab.value("Format") == "yymmdd" and parsed_values(tab) == ["2002-11-26"]
  expect tab.texts(css(".other-reading")) == [
    "DDMMYY fits too, and would read line 1 as 2026-11-02",
    "MMDDYY fits too, and would read line 1 as 2026-02-11",
  ]
}

test "a date that's moved into place is picked again, unless its format was chosen or loaded" {
  tab = open_tab("/")
  open_painted(tab, day_first.map(cell => "{cell}X"), "Date", 2, 7)
  origin = each("picked", "chosen", "loaded")
  if origin == "chosen" {
    tab.type("Format", "MMDDYY")
    tab.type("Format", "YYMMDD")
  }

  if origin == "loaded" { tab.reload() }
  tab.click("Apply to date_2")
  expect spans(tab) == ["1–6"]
  expect tab.value("Format") == if origin == "picked" { "ddmmyy" } else { "yymmdd" }
}

test "a field that's made a date in its panel is read day first too" {
  tab = open_tab("/")
  open_painted(tab, day_first, "Code", 1, 6)
  tab.type("Kind", "Date")
  expect parsed_values(tab) == in_2026
}

test "a date of zeros is blank, though it has its dashes" {
  tab = open_tab("/")
  open_painted(tab, ["2026-03-14", "0000-00-00"], "Date", 1, 10)
  tab.click("May be blank")
  expect parsed_values(tab) == ["2026-03-14", ""]
}

test "a date of nines fails until it may be blank, as one of zeros does" {
  tab = open_tab("/")
  open_painted(tab, ["20261102", "99999999", "00000000", "99991231"], "Date", 1, 8)
  expect tab.texts(css(".stray .number")) == ["2", "3"]
  expect tab.texts(css(".stray .reason")) == ["date_1 is blank", "date_1 is blank"]
  tab.click("May be blank")
  expect parsed_values(tab) == ["2026-11-02", "", "", "9999-12-31"]
}

test "whole amounts with commas can be read in two ways, and the panel says so" {
  tab = open_tab("/")
  open_painted(tab, ["    950", "  1,234", " 12,500"], "Amount", 1, 7)
  expect parsed_values(tab) == ["950", "1.234", "12.500"]
  expect tab.texts(css(".other-reading"))
    == ["Point (1,234.56) fits too, and would read line 2 as 1234"]
  tab.type("Format", "point")
  expect parsed_values(tab) == ["950", "1234", "12500"]
}

test "a line that's cut short in an amount is listed, and isn't taken for less money" {
  tab = open_tab("/")
  open_painted(tab, ["12345.67", "1.50    ", "    950 ", "     950", "123"], "Amount", 1, 8)
  expect tab.value("Format") == "point"
  expect parsed_values(tab) == ["12345.67", "1.50", "950", "950"]
  expect tab.texts(css(".line.failing .gutter")) == ["5"] and tab.texts(css(".cell.bad")) == ["123"]
  expect tab.texts(css(".stray .number")) == ["5"]
}

const millions: List<Text> = ["1,012,500", "2,340,000", "    1,234", "      950"]
const whole_amounts: List<Text> = ["1012500", "2340000", "1234", "950"]

test "whole amounts keep their millions, with either mark between the thousands" {
  tab = open_tab("/")
  (mark, format) = each((",", "point"), (".", "comma"))
  open_painted(tab, millions.map(cell => cell.replace(",", mark)), "Amount", 1, 9)
  expect tab.value("Format") == format and tab.count(css(".shift")) == 0
  expect parsed_values(tab) == whole_amounts
}

test "without the millions it's still Comma, and the panel names Point" {
  tab = open_tab("/")
  open_painted(tab, millions[2..], "Amount", 1, 9)
  expect tab.value("Format") == "comma" and parsed_values(tab) == ["1.234", "950"]
  expect tab.texts(css(".other-reading"))
    == ["Point (1,234.56) fits too, and would read line 1 as 1234"]
}

test "an amount that's widened to its millions is picked again, unless it was chosen or loaded" {
  tab = open_tab("/")
  open_painted(tab, millions, "Amount", 3, 9)
  origin = each("picked", "chosen", "loaded")
  if origin == "chosen" {
    tab.type("Format", "point")
    tab.type("Format", "comma")
  }

  if origin == "loaded" { tab.reload() }
  sweep(tab, 5, 5)
  expect tab.value("Format") == "comma"
  tab.type("From", "1")
  tab.press("enter")
  expect spans(tab) == ["1–9"]
  if origin != "picked" {
    expect tab.value("Format") == "comma"
    expect tab.texts(css(".shift .what")) == ["Read amount_1 as Point (1,234.56)"]
    tab.click("Apply to amount_1")
  }

  expect tab.value("Format") == "point" and parsed_values(tab) == whole_amounts
}
