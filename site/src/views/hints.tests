import test_tabs { css, open_tab }
import ../steps { open_type, paint, spans, type_tabs }

with test_tabs

test "a suggested boundary leaves just the failures that it said it would" {
  tab = open_tab("/")
  expect tab.texts(css(".shift .what")) == ["Move posted from 19–26 to 18–25"]

  // Every date fails, and so does the header's account. Then 9 dates and that account do.
  expect tab.texts(css(".gain")) == ["Failing cells: 53 → 10"]
  tab.click("Apply to posted")
  expect spans(tab) == ["1–6", "8–17", "18–25", "40–63"]
  expect tab.texts(css(".verdict .danger")) == ["9 of 52 don't fit."]
  expect tab.count(css(".shift")) == 0 and tab.has_text(css(".no-shift"), "doesn't explain")
}

test "the suggested marker splits the lines, and the painting stays with its own" {
  tab = open_tab("/")
  expect tab.texts(css(".marker .what")) == ["There may be 4 kinds of record, marked in column 7"]
  expect tab.texts(css(".marks li")) == ["H ×1", "A ×6", "T ×44", "Z ×1"]
  tab.click("Split by column 7")
  expect type_tabs(tab) == ["Type H (1)", "Type A (6)", "Type T (44)", "Type Z (1)"]
  expect tab.texts(css("[aria-selected=true] .title")) == ["Type T"]
  expect tab.texts(css(".gain")) == ["Failing cells: 44 → 1"]

  open_type(tab, "Type A")
  expect spans(tab) == []
  expect tab.texts(css(".line .gutter")) == ["2", "10", "20", "27", "35", "44"]
  tab.click("Undo")
  expect type_tabs(tab) == ["Records (52)"] and spans(tab).size == 4
}

test "a marker can be painted by hand, even inside a field" {
  tab = open_tab("/")
  paint(tab, "Marker", 5, 5)
  expect type_tabs(tab)
    == ["Type 0 (9)", "Type 1 (10)", "Type 2 (10)", "Type 3 (10)", "Type 4 (10)", "Type 5 (3)"]
  expect tab.texts(css(".tool[aria-pressed=true] kbd")) == ["C"]
}

test "drafting each layout leaves just the two lines that have typos" {
  tab = open_tab("/")
  tab.click("Apply to posted")
  tab.click("Split by column 7")
  expect tab.texts(css(".draft .what")) == ["Data in 7, 26–39 and 64–76 isn't painted yet"]
  for title in ["Type T", "Type A", "Type H", "Type Z"] {
    open_type(tab, title)
    tab.click("Draft")
    expect not tab.is_visible("Draft")
  }

  expect tab.texts(css(".stray .number")) == ["14", "31"]
}

test "pointing at a suggestion shows it on the sheet, and changes nothing" {
  tab = open_tab("/")
  tab.hover(css(".shift .what"))
  expect spans(tab)[2] == "18–25" and tab.texts(css(".cell.date:not(.bad)"))[0] == "20261102"
  tab.hover(css("h1"))
  expect spans(tab)[2] == "19–26" and tab.is_disabled("Undo")
}
