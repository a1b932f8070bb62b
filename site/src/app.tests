import test_tabs { css, open_tab }
import ./steps { exported, open_sample, paint }

with test_tabs

test "the example opens painted, with the cells that don't fit lit" {
  tab = open_tab("/")
  expect tab.texts(css(".tag .name")) == ["sequence", "account", "posted", "narrative"]
  expect tab.texts(css(".cell.bad"))[..3] == ["20261201WE", "TMARCH S", "DEYEMI,"]
}

test "README.md's first file comes out as it says" {
  tab = open_tab("/")
  rows: List<Text> = [
    "004417 20261102  0012550-",
    "004418 20261103  0310000+",
    "004419 20261109  00045O0-",
    "004420 20261115  0000075+",
  ]
  open_sample(tab, "{rows.join("\n")}\n")
  paint(tab, "Code", 1, 6)
  paint(tab, "Date", 9, 16)
  paint(tab, "Amount", 18, 25)
  expect tab.count(css(".cell.date.bad")) == 4
    and tab.texts(css(".cell.amount.bad")) == ["00045O0-"]
  expect tab.texts(css(".shift .what")) == ["Move date_9 from 9–16 to 8–15"]
  expect tab.texts(css(".gain")) == ["Failing cells: 5 → 1"]

  tab.click("Apply to date_9")
  expect exported(tab, "table-records.csv").lines() == [
    "line,code_1,date_8,amount_18",
    "1,004417,2026-11-02,-125.50",
    "2,004418,2026-11-03,3100.00",
    "4,004420,2026-11-15,0.75",
  ]
  expect exported(tab, "unfit-lines.csv").lines()
    == ["line,reason,text", "3,amount_18 “00045O0-” isn't an amount,004419 20261109  00045O0-"]
}

test "a cell is drawn under its field's tag, whatever characters come before it" {
  tab = open_tab("/")
  open_sample(tab, "ABCD123\n東京\tü456\n")
  paint(tab, "Code", 5, 7)
  tag = tab.bounding_box(css(".tag"))
  expect tab.texts(css(".cell.code")) == ["123", "456"]
  expect tab.bounding_boxes(css(".cell.code"))
    .all(cell => (cell.x, cell.width) == (tag.x, tag.width))
}

test "the page fits a phone, and still lists the lines that fit no layout" {
  tab = open_tab("/")
  tab.resize(390, 800)
  tab.click("Apply to posted")
  tab.click("Split by column 7")
  expect not tab.overflows_horizontally(css("html"))
  expect tab.texts(css(".strays .badge")) == ["9"]
}

test "the bars above the ruler show each column's share of digits and of other characters" {
  tab = open_tab("/")
  expect tab.texts(css(".ruler span"))[..3] == ["1", "11", "21"]

  // The last line is of another type, so it doesn't count.
  open_sample(tab, "X1\nXA\nXB\nX\nY1\n")
  paint(tab, "Marker", 1, 1)
  bar = tab.attribute(css(".profile i:nth-child(2)"), "style") else ""
  expect bar.contains("--digits: 25%") and bar.contains("--filled: 75%")
}

test "random use never breaks the page" {
  set_time_limit(120s)
  tab = open_tab("/")
  if each(true, false) { tab.click("Split by column 7") }
  paint(tab, "Amount", 26, 36)
  tab.run_random_steps(80)
}
