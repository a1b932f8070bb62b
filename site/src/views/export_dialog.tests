import csv
import test_tabs { BrowserTab, css, open_tab, wait }
import ../example { example_sample }
import ../steps { downloaded, exported, load_layouts, open_painted, open_type, paint, type_tabs }

with test_tabs

fn exporting() -> BrowserTab {
  tab = open_tab("/")
  tab.click("Apply to posted")
  tab.click("Split by column 7")
  paint(tab, "Amount", 26, 36)
  tab.click("Export")
  tab
}

test "the files account for all 52 lines, and the dialog says what the tables leave out" {
  tab = exporting()
  expect tab.texts(css(".entry small"))[2..]
    == ["0 rows", "0 rows", "42 rows", "0 rows", "10 lines fit no layout"]
  expect tab.texts(css(".omissions li")) == [
    "10 lines are in no table, and listed in unfit-lines.csv.",
    "Type T leaves out unpainted data, in 7, 37–39 and 64–76.",
  ]

  tab.click("Download all 7")
  wait(2s)
  expect tab.downloads().size == 7
  rows = downloaded(tab, "table-type-t.csv")
  expect rows.lines().size == 43
  expect rows.lines()[2] == `4,000004,0004417820,2026-11-03,-555.00,"RENT, QUAYSIDE LETTINGS"`
  expect downloaded(tab, "unfit-lines.csv").lines().size == 11
}

test "the unfit lines are those of the whole file, whichever layout and lines are on show" {
  tab = exporting()
  tab.click("Close")
  open_type(tab, each("Type T", "Type A"))
  tab.click("Failing")
  lines = example_sample().text.lines()
  expect csv.rows(exported(tab, "unfit-lines.csv"), ',')[1..].map(row => "{row[0]}: {row[2]}")
    == [1, 2, 10, 14, 20, 27, 31, 35, 44, 52].map(number => "{number}: {lines[number - 1]}")
}

test "one table is downloaded for a spreadsheet, or copied" {
  tab = exporting()
  tab.click(css(".entry .name", text: "table-type-t.csv"))
  tab.click("Copy")
  expect (tab.copied() else "").contains("3,000003,0004417820,2026-11-02,-46.25,")
  tab.click(css(".export input"))
  tab.click("Download this file")
  expect csv.rows(downloaded(tab, "table-type-t.csv"), ',')[1][..5]
    == ["3", "'000003", "'0004417820", "2026-11-02", "-46.25"]
}

test "exported layouts load again, and a damaged file changes nothing" {
  tab = exporting()
  tab.click("Download this file")
  saved = downloaded(tab, "layouts.json")
  tab.click("Close")
  tab.click("More")
  tab.click("Start over with the example")

  load_layouts(tab, saved.replace(`"from": 26`, `"from": 25`), name: "bad.json")
  expect tab.is_visible("bad.json wasn't loaded: two fields of Type T overlap.")
  expect type_tabs(tab) == ["Records (52)"]

  load_layouts(tab, saved)
  expect type_tabs(tab).size == 4 and tab.texts(css(".strays .badge")) == ["10"]
}

test "a long table's preview is cut short and says so, but its download is whole" {
  tab = open_tab("/")
  open_painted(tab, List.filled(250, "0012500"), "Amount", 1, 7)
  tab.click("Export")
  expect tab.texts(css(".entry small"))[2] == "250 rows"
  tab.click(css(".entry .name", text: "table-records.csv"))
  expect tab.texts(css(".preview > :last-child")) == ["The file has 51 more lines."]
  tab.click("Download this file")
  expect downloaded(tab, "table-records.csv").lines().map(line => Text(line))
    == ["line,amount_1"] + List.filled_by(250, at => "{at + 1},125.00")
}
