import test_tabs { css, open_tab }
import ./steps { open_sample, paint }

with test_tabs

test "the example opens painted, with the cells that don't fit lit" {
  tab = open_tab("/")
  expect tab.texts(css(".tag .name")) == ["sequence", "account", "posted", "narrative"]
  expect tab.texts(css(".cell.bad"))[..3] == ["20261201WE", "TMARCH S", "DEYEMI,"]
}

test "a cell is drawn under its field's tag, whatever characters come before it" {
  tab = open_tab("/")
  open_sample(tab, "ABCD123\n東京\tü456\n")
  paint(tab, "Code", 5, 7)
  tag = tab.bounding_box(css(".tag"))
  expect tab.texts(css(".cell.code")) == ["123", "456"]
  expect tab.bounding_boxes(css(".cell.code"))
    .all(cell => (cell.x, cell.width) == (tag.x, tag.width))
}

test "the page fits a phone, and still lists the lines that fit no layout" {
  tab = open_tab("/")
  tab.resize(390, 800)
  tab.click("Apply to posted")
  tab.click("Split by column 7")
  expect not tab.overflows_horizontally(css("html"))
  expect tab.texts(css(".strays .badge")) == ["9"]
}

test "the bars above the ruler show each column's share of digits and of other characters" {
  tab = open_tab("/")
  expect tab.texts(css(".ruler span"))[..3] == ["1", "11", "21"]

  // The last line is of another type, so it doesn't count.
  open_sample(tab, "X1\nXA\nXB\nX\nY1\n")
  paint(tab, "Marker", 1, 1)
  bar = tab.attribute(css(".profile i:nth-child(2)"), "style") else ""
  expect bar.contains("--digits: 25%") and bar.contains("--filled: 75%")
}

test "random use never breaks the page" {
  set_time_limit(120s)
  tab = open_tab("/")
  if each(true, false) { tab.click("Split by column 7") }
  paint(tab, "Amount", 26, 36)
  tab.run_random_steps(80)
}
