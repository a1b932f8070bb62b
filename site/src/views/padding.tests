import test_tabs { BrowserTab, css, open_tab, wait }
import ../example { example_sample }
import ../rules/ach { ach_plan, nines, padded }
import ../steps {
  counts, exported, listed_totals, load_layouts, open_planned, open_sample, open_type,
  open_with_layouts, paint, parsed_values, select_field, spans, type_tabs,
}

with test_tabs

const box = "Skip lines of nines"

// The padded file's layouts, as the page wrote them before it had the box.
const older_file = `{"marker":{"from":1,"to":1},"layouts":[{"id":1,"name":"Type 6","marks":["6"],`
  + `"fields":[{"name":"amount","from":2,"to":10,"kind":"amount","format":"sign_first",`
  + `"decimals":2,"may_be_blank":false}]},{"id":2,"name":"Type 9","marks":["9"],"fields":[`
  + `{"name":"entries","from":2,"to":3,"kind":"code","format":"digits","may_be_blank":false,`
  + `"total":{"count":[1]}},{"name":"gross","from":4,"to":10,"kind":"amount",`
  + `"format":"sign_first","decimals":2,"may_be_blank":false,`
  + `"total":{"sum":[{"sign":"add","layout":1,"from":2}]}}]}]}`

fn open_ticked(rows: [Text]) -> BrowserTab {
  tab = open_planned(rows, ach_plan())
  tab.click(box)
  tab
}

fn skipped(tab: BrowserTab) -> Text { tab.texts(css(".skipped")).join("") }

fn row_numbers(tab: BrowserTab, layout: Str) -> List<Text> {
  open_type(tab, layout)
  tab.texts(css(".parsed td .muted"))
}

fn expect_nines_read(tab: BrowserTab) {
  expect not tab.is_checked(box) and skipped(tab) == ""
  expect row_numbers(tab, "Type 9") == ["3", "4", "5"]
  expect counts(tab) == "2 agree, 4 differ, 0 unchecked"
}

fn expect_nines_skipped(tab: BrowserTab) {
  expect tab.is_checked(box) and skipped(tab) == "2 lines are skipped"
  expect row_numbers(tab, "Type 9") == ["3"] and parsed_values(tab) == ["02", "35.50"]
  expect counts(tab) == "2 agree, 0 differ, 0 unchecked"
}

test "ticking the box takes padding out of the tables and totals, in one step to undo" {
  tab = open_planned(padded, ach_plan())
  expect_nines_read(tab)
  tab.click(box)
  expect_nines_skipped(tab)
  expect exported(tab, "table-type-9.csv").lines() == ["line,entries,gross", "3,02,35.50"]
  expect exported(tab, "totals.csv").lines()[1..]
    == ["3,Type 9,entries,agrees,02,2,0,", "3,Type 9,gross,agrees,35.50,35.50,0.00,"]
  tab.click("Undo")
  expect_nines_read(tab)
  tab.click("Redo")
  tab.click(box)
  expect_nines_read(tab)
  tab.press_in(box, "control+z")
  expect_nines_skipped(tab)
}

test "the real trailer gets its offers once the box is ticked" {
  tab = open_planned(padded, ach_plan().without_totals())
  for name in ["entries", "gross"] {
    select_field(tab, "Type 9", name)
    expect tab.texts(css(".offer")) == []
  }

  tab.click(box)
  expect tab.texts(css(".offer")) == ["Use the sum of amount (Type 6), which agrees"]
  select_field(tab, "Type 9", "entries")
  expect tab.texts(css(".offer")) == ["Use the count of Type 6 lines, which agrees"]
}

test "padding may be anywhere, and have spaces after it" {
  tab = open_ticked(["6000002550", "9999999999   ", "6000001000", "9020003550"])
  expect skipped(tab) == "1 line is skipped"
  expect row_numbers(tab, "Type 6") == ["1", "3"] and row_numbers(tab, "Type 9") == ["4"]
  expect listed_totals(tab)
    == ["4 entries (Type 9) agrees 02 2 0", "4 gross (Type 9) agrees 35.50 35.50 0.00"]
}

test "a line with one other digit isn't padding" {
  tab = open_ticked(["6000002550", "6000001000", "9020003550", "9999999998"])
  expect skipped(tab) == "0 lines are skipped" and row_numbers(tab, "Type 9") == ["3", "4"]
  expect listed_totals(tab) == [
    "4 entries (Type 9) differs 99 0 99",
    "4 gross (Type 9) differs 99999.98 0.00 99999.98",
    "3 entries (Type 9) agrees 02 2 0",
    "3 gross (Type 9) agrees 35.50 35.50 0.00",
  ]
}

test "padding doesn't stand in for a missing trailer" {
  tab = open_ticked(["6000002550", "6000001000", nines])
  expect row_numbers(tab, "Type 9") == []
  expect listed_totals(tab) == [
    "1 entries (Type 9) unchecked: no trailer below",
    "1 gross (Type 9) unchecked: no trailer below",
  ]
}

test "the choice outlasts a reload and is in layouts.json, and an older file clears it" {
  tab = open_ticked(padded)
  tab.reload()
  expect_nines_skipped(tab)
  layouts = exported(tab, "layouts.json")
  open_sample(tab, padded.join("\n"))
  expect not tab.is_checked(box) and type_tabs(tab) == ["Records (5)"]
  load_layouts(tab, layouts)
  expect_nines_skipped(tab)
  load_layouts(tab, older_file)
  expect_nines_read(tab)
}

test "the choice outlasts a change of marker, and a sample that keeps the layouts" {
  tab = open_ticked(padded)
  open_with_layouts(tab, padded + [nines])
  expect skipped(tab) == "3 lines are skipped"
  paint(tab, "Marker", 1, 2)
  expect tab.is_checked(box)

  // The notice that the layouts were loaded covers the menu until it goes.
  wait(13s)
  tab.click("More for this layout")
  tab.click("Remove the marker, and keep only this layout")
  expect tab.is_checked(box) and type_tabs(tab) == ["Records (3)"]
  tab.click("More")
  tab.click("Start over with the example")
  expect not tab.is_checked(box)
}

test "another tab follows the box" {
  (one, other) = (open_planned(padded, ach_plan()), open_tab("/"))
  one.click(box)
  expect_nines_skipped(other)
}

test "under Whole file, padding is gray with nothing red, though its cells wouldn't fit" {
  tab = open_planned(["9020003550", "999"], ach_plan())
  tab.click("Whole file")
  expect tab.texts(css(".line.failing .gutter")) == ["2"] and tab.count(css(".line.padding")) == 0
  tab.click(box)
  expect tab.texts(css(".line.padding .cell.gap")) == ["999"]
  expect tab.count(css(".line.failing, .cell.bad, .line.padding .cell:not(.gap)")) == 0
}

test "padding is listed as skipped, after the lines that fail" {
  tab = open_ticked([nines, "6000002550", "X", "9010002550"])
  expect tab.texts(css(".strays .badge")) == ["1", "1 skipped"]
  expect tab.texts(css(".stray .reason")) == ["No layout has the marker “X”", "Skipped as padding"]
  expect exported(tab, "unfit-lines.csv").lines()[1..]
    == ["1,Skipped as padding,9999999999", "3,No layout has the marker “X”,X"]
  tab.click(css(".padding .stray"))
  expect tab.texts(css(".line.spotted .gutter")) == ["1"]
}

// What the page suggests and picks, as the lines are painted, split and drafted.
fn advice_on(rows: [Text], skips_nines: Bool) -> List<List<Text>> {
  tab = open_tab("/")
  open_sample(tab, rows.join("\n"))
  if skips_nines { tab.click(box) }
  paint(tab, "Date", 19, 26)
  paint(tab, "Amount", 27, 36)
  var seen = [tab.texts(css(".hint, .other-reading")), [tab.value("Format")]].list()
  tab.click("Split by column 7")
  seen.push(type_tabs(tab) + tab.texts(css(".hint, [aria-label=Layout] p")))
  tab.click("Export")
  seen.push(tab.texts(css(".omissions li")).filter(text => text.contains("unpainted")))
  tab.click("Close")
  tab.click("Draft")
  seen + [tab.texts(css(".tag")), parsed_values(tab)]
}

test "every search goes as it would without the padding, even if that's the widest line" {
  rows = example_sample().lines.map(line => line.text())
  filled = rows.flat_map(row => [row, "9".repeat(94)])

  // The date's card shows the first posting, which has two lines of padding above it here.
  renumbered =
    advice_on(rows, false).map(texts => { texts.map(text => text.replace("Line 3: ", "Line 5: ")) })

  expect advice_on(filled, true) == renumbered
}

test "padding doesn't sway the pick of a format" {
  tab = open_tab("/")
  open_sample(tab, (["AB", "CD"].list() + List.filled(40, "99")).join("\n"))
  skips_nines = each(true, false)
  if skips_nines { tab.click(box) }
  paint(tab, "Code", 1, 2)
  expect parsed_values(tab)[0] == if skips_nines { "AB" } else { "99" }
}

test "a file of nothing but padding has nothing to suggest or split" {
  tab = open_tab("/")
  open_sample(tab, "{nines}\n{nines}")
  tab.click(box)
  expect skipped(tab) == "2 lines are skipped" and tab.count(css(".hint")) == 0
  paint(tab, "Marker", 1, 1)
  paint(tab, "Amount", 2, 10)
  expect type_tabs(tab) == ["Records (0)"] and spans(tab) == ["2–10"]
}
