import test_tabs { BrowserTab, css, open_tab, wait }
import ../steps { open_painted, open_type, paint }

with test_tabs

fn strays(tab: BrowserTab) -> List<Text> {
  reasons = tab.texts(css(".stray .reason"))
  numbers = tab.texts(css(".stray .number"))
  List.filled_by(numbers.size, index => "{numbers[index]}: {reasons[index]}")
}

fn mended_example() -> BrowserTab {
  tab = open_tab("/")
  tab.click("Apply to posted")
  tab.click("Split by column 7")
  paint(tab, "Amount", 26, 36)
  tab
}

test "at first no line fits, and the table says how to get one" {
  tab = open_tab("/")
  expect tab.texts(css(".tally")) == ["0 of 52 lines parsed"]
  expect tab.texts(css(".strays .badge")) == ["52"]
  expect tab.is_visible("A line appears here once it fits every painted field.")
  expect strays(tab)[0] == "1: account “20261201WE” isn't all digits, and 1 more"
}

test "the table has the lines that fit, and the list has all the others" {
  tab = mended_example()
  expect tab.texts(css(".tally")) == ["42 of 44 lines parsed"]
  expect tab.texts(css(".parsed th"))
    == ["Line", "sequence", "account", "posted", "amount_26", "narrative"]
  expect tab.texts(css(".parsed .value"))[..10] == [
    "000003", "0004417820", "2026-11-02", "-46.25", "GREENGROCER ON MILL LANE",
    "000004", "0004417820", "2026-11-03", "-555.00", "RENT, QUAYSIDE LETTINGS",
  ]
  expect tab.texts(css(".strays .badge")) == ["10"]
  expect strays(tab) == [
    "1: Nothing is painted for Type H",
    "2: Nothing is painted for Type A",
    "10: Nothing is painted for Type A",
    "14: posted “20261131” isn't a YYYYMMDD date",
    "20: Nothing is painted for Type A",
    "27: Nothing is painted for Type A",
    "31: amount_26 “0000012O94E” isn't an amount",
    "35: Nothing is painted for Type A",
    "44: Nothing is painted for Type A",
    "52: Nothing is painted for Type Z",
  ]
}

test "a long list of unfit lines can be scrolled to its last one" {
  tab = open_tab("/")
  open_painted(
    tab,
    List.filled_by(600, index => if index % 2 == 0 { "007" } else { "0O7" }),
    "Code",
    1,
    3,
  )
  tab.type("Format", "digits")
  expect tab.texts(css(".strays .badge")) == ["300"]
  tab.scroll_by(css(".strays ul"), 0.0, 100_000.0)
  wait(100ms)
  expect tab.texts(css(".stray .number")).reversed()[..2] == ["600", "598"]
  expect tab.texts(css(".stray .raw")).last() == "0O7"
}

test "an amount of 22 digits is shown whole" {
  tab = mended_example()
  open_type(tab, "Type Z")
  paint(tab, "Amount", 14, 35)
  expect tab.texts(css(".parsed .value")) == ["123456789012345678.91"]
}

test "a listed line leads to its layout and its failing field" {
  tab = mended_example()
  open_type(tab, "Type H")
  tab.click(css(".stray .number", text: "31"))
  wait(100ms)
  expect tab.texts(css(".tag.selected .name")) == ["amount_26"]
  expect tab.texts(css(".spotted .bad")) == ["0000012O94E"]
  (sheet, line) = (tab.bounding_box(css(".sheet")), tab.bounding_box(css(".spotted")))
  expect sheet.y + 90.0 < line.y < sheet.y + sheet.height - 22.0
}

test "the sheet shows a layout's lines, its failing ones or the whole file" {
  tab = mended_example()
  expect tab.texts(css(".line .gutter"))[..2] == ["3", "4"]
  tab.click("Failing")
  expect tab.texts(css(".line .gutter")) == ["14", "31"]
  tab.click("Whole file")
  expect tab.texts(css(".line.other .gutter"))[..3] == ["1", "2", "10"]
}

test "no digit of a value is cut off in the table" {
  tab = mended_example()
  open_type(tab, "Type A")
  tab.click("Draft")
  cells = tab.bounding_boxes(css(".parsed td:has(.value)"))
  values = tab.bounding_boxes(css(".parsed .value"))
  expect tab.texts(css(".parsed .value")).has("987654321098.76")
  for index, value in values { expect value.width <= cells[index].width - 24.0 }
}

test "the table scrolls to the selected field" {
  tab = mended_example()
  tab.click("Draft")
  paint(tab, "Code", 70, 70)
  wait(100ms)
  box = tab.bounding_box(css(".parsed"))
  heading = tab.bounding_box(css(".parsed th", text: "code_64"))
  expect box.x <= heading.x and heading.x + heading.width <= box.x + box.width
}
