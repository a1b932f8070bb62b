import test_tabs { css, open_tab }
import ./steps { drop_file, open_sample, spans, type_tabs }

with test_tabs

test "pasted lines replace the work, and Undo brings it back" {
  tab = open_tab("/")
  tab.click("Split by column 7")
  open_sample(tab, "  12AB\n\n0034CD  \n")
  expect tab.texts(css(".file")) == ["Pasted sample · 3 lines · 8 columns"]
  expect spans(tab) == [] and type_tabs(tab) == ["Records (2)"]
  expect tab.texts(css(".stray .reason"))[1] == "The line is blank"
  tab.click("Undo")
  expect tab.texts(css(".file")) == ["LEDGER.DAT · 52 lines · 76 columns"]
  expect tab.texts(css("[aria-selected=true] .title")) == ["Type T"]
}

test "a sample that's empty or too wide can't be opened, and Cancel changes nothing" {
  tab = open_tab("/")
  tab.click("New sample")
  expect tab.is_disabled("Open these lines")
  tab.paste("Lines", "9".repeat(2001))
  expect tab.has_text(css("dialog"), "Line 1 has 2,001 characters")
  expect tab.is_disabled("Open these lines")
  tab.click("Cancel")
  expect tab.is_disabled("Undo") and spans(tab).size == 4
}

test "a sample with one line too many can't be opened" {
  tab = open_tab("/")
  tab.paste(css("h1"), "A\n".repeat(10_001))
  expect tab.is_visible("That's 10,001 lines. Take a sample of up to 10,000.")
  expect tab.is_disabled("Open these lines")
}

test "a dropped Latin-1 file keeps its columns, and can be tested against the layouts" {
  tab = open_tab("/")
  tab.click("Apply to posted")
  drop_file(tab, "OLD.DAT", concat(["000001", [u8(0xdc)], "000441782020261102"]))
  expect tab.is_visible("OLD.DAT isn't UTF-8, so it was read as Latin-1.")
  tab.click("Keep my layouts, and test these lines against them")
  tab.click("Open these lines")
  expect tab.texts(css(".parsed .value"))[..3] == ["000001", "0004417820", "2026-11-02"]
  expect tab.is_visible("Every line fits a layout.")
}

test "a paste into a field's name doesn't open a sample" {
  tab = open_tab("/")
  tab.paste("Layout name", "Ledger")
  expect type_tabs(tab) == ["Ledger (52)"] and tab.count(css("dialog[open]")) == 0
}

test "a file that's chosen in the dialog is shown before it's opened" {
  tab = open_tab("/")
  tab.click("New sample")
  tab.type("Lines", "typed")
  tab.click("Choose a file")
  expect tab.is_disabled("Undo")
  tab.add_file("NEW.DAT", "text/plain", "A1\r\nB2\r\n".bytes)
  tab.type(css("dialog input[type=file]"), "NEW.DAT")
  expect tab.value("Lines") == "A1\nB2\n"
  tab.click("Open these lines")
  expect tab.texts(css(".file")) == ["NEW.DAT · 2 lines · 2 columns"]
}
