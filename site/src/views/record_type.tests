import test_tabs { BrowserTab, css, open_tab }
import ../steps { open_painted, open_type, paint, spans, type_tabs }

with test_tabs

fn choose(tab: BrowserTab, item: Str) {
  tab.click("More for this layout")
  tab.click(item)
}

test "a layout is renamed, and takes over another's lines" {
  tab = open_tab("/")
  tab.click("Split by column 7")
  tab.type("Layout name", "Postings")
  open_type(tab, "Type A")
  choose(tab, "Read these lines as Postings")
  expect type_tabs(tab) == ["Type H (1)", "Postings (50)", "Type Z (1)"]
  expect tab.texts(css(".marked")) == ["For lines with “T” or “A” in column 7."]
  expect spans(tab).size == 4
}

test "a removed layout's value is offered again" {
  tab = open_tab("/")
  tab.click("Split by column 7")
  open_type(tab, "Type A")
  choose(tab, "Remove this layout")
  expect type_tabs(tab) == ["Type H (1)", "Type T (44)", "Type Z (1)"]
  tab.click("Add a layout for A")
  expect type_tabs(tab).last() == "Type A (6)" and not tab.is_visible("Add a layout for A")
}

test "removing the marker keeps the open layout for every line" {
  tab = open_tab("/")
  tab.click("Split by column 7")
  choose(tab, "Remove the marker, and keep only this layout")
  expect type_tabs(tab) == ["Records (52)"] and spans(tab).size == 4
  expect tab.is_visible("Split by column 7")
}

test "a new marker gives each layout its own lines, and keeps one that's left with none" {
  tab = open_tab("/")
  open_painted(tab, ["A1123", "A2XYZ", "B1456", "B1789"], "Marker", 1, 2)
  for (title, name) in [("Type A1", "Fees"), ("Type A2", "Notes"), ("Type B1", "Loans")] {
    open_type(tab, title)
    paint(tab, "Code", 3, 5)
    tab.type("Layout name", name)
  }

  paint(tab, "Marker", 1, 1)
  expect type_tabs(tab) == ["Fees (2)", "Loans (2)", "Notes (0)"]
}

test "a layout with no lines outlasts a reload, and can be given lines again" {
  tab = open_tab("/")
  tab.click("Split by column 7")
  open_type(tab, "Type A")
  paint(tab, "Code", 8, 17)
  paint(tab, "Marker", 1, 1)
  expect type_tabs(tab) == ["Type 0 (52)", "Type T (0)"] and spans(tab) == ["8–17"]
  tab.reload()
  open_type(tab, "Type T")
  expect tab.has_text(css(".marked"), "No lines have this layout.")
  open_type(tab, "Type 0")
  choose(tab, "Read these lines as Type T")
  expect type_tabs(tab) == ["Type T (52)"] and spans(tab).size == 4
}

test "removing the marker keeps the open layout's name" {
  tab = open_tab("/")
  tab.click("Split by column 7")
  tab.type("Layout name", "Postings")
  choose(tab, "Remove the marker, and keep only this layout")
  expect type_tabs(tab) == ["Postings (52)"]
}
