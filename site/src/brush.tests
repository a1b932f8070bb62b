import test_tabs { css, open_tab }
import ./steps { open_painted, paint, parsed_values, point_at_column, spans, sweep }

with test_tabs

const at_first: List<Text> = ["1–6", "8–17", "19–26", "40–63"]

test "a drag paints a field, which is one step to undo and redo" {
  tab = open_tab("/")
  expect tab.is_disabled("Undo")
  paint(tab, "Amount", 36, 26)
  expect spans(tab) == ["1–6", "8–17", "19–25", "26–36", "40–63"]
  expect tab.texts(css(".tag.amount .name")) == ["amount_26"]
  tab.click("Undo")
  expect spans(tab) == at_first and tab.is_disabled("Undo")
  tab.press("ctrl+shift+z")
  expect spans(tab).has("26–36")
}

test "cells light up during a drag, and Escape drops it" {
  tab = open_tab("/")
  point_at_column(tab, 37)
  tab.pointer_down()
  point_at_column(tab, 39)
  expect tab.texts(css(".readout")) == ["37–39"]
  expect tab.texts(css(".cell.bad")).has("POS")
  tab.press("escape")
  point_at_column(tab, 45)
  tab.pointer_up()
  expect spans(tab) == at_first and tab.is_disabled("Undo")
}

test "Undo in the middle of a drag ends the drag" {
  tab = open_tab("/")
  paint(tab, "Code", 37, 39)
  point_at_column(tab, 64)
  tab.pointer_down()
  point_at_column(tab, 70)
  tab.press("ctrl+z")
  tab.pointer_up()
  expect spans(tab) == at_first
}

test "a click selects a field, and paints one column where there's none" {
  tab = open_tab("/")
  sweep(tab, 12, 12)
  expect spans(tab) == at_first and tab.texts(css(".tag.selected .name")) == ["account"]
  tab.press("delete")
  tab.press("c")
  sweep(tab, 7, 7)
  expect spans(tab) == ["1–6", "7", "19–26", "40–63"]
}

test "the eraser takes the columns that it's dragged over, or the whole field that's clicked" {
  tab = open_tab("/")
  paint(tab, "Erase", 45, 50)
  sweep(tab, 3, 3)
  expect spans(tab) == ["8–17", "19–26", "40–44", "51–63"]
}

test "dragging a field's edge moves it, and stops short of swallowing a neighbor" {
  tab = open_tab("/")
  tab.hover(css(".tag.date .grip.left"))
  tab.pointer_down()
  point_at_column(tab, 15)
  point_at_column(tab, 2)
  tab.pointer_up()
  expect spans(tab) == ["1–6", "8–14", "15–26", "40–63"]
}

test "the keyboard alone can paint a field" {
  tab = open_tab("/")
  tab.focus(css(".sheet"))
  tab.press("c")
  for _ in 0..5 { tab.press("right") }
  expect tab.texts(css(".readout")) == ["5"]
    and tab.texts(css(".tag.selected .name")) == ["sequence"]
  tab.press("shift+right")
  tab.press("shift+right")
  expect tab.is_disabled("Undo")
  tab.press("enter")
  expect spans(tab) == ["1–4", "5–7", "8–17", "19–26", "40–63"]
}

test "a finger paints on the ruler, unless it's interrupted or joined by another" {
  tab = open_tab("/")
  tab.finger_down(css(".ruler"), 402.0, 8.0)
  tab.finger_move(css(".ruler"), 424.0, 8.0)
  tab.cancel_touch()
  expect spans(tab) == at_first

  tab.finger_down(css(".ruler"), 402.0, 8.0)
  tab.finger_down(css(".ruler"), 50.0, 8.0, finger: 2)
  tab.finger_up(2)
  tab.finger_move(css(".ruler"), 424.0, 8.0)
  tab.finger_up()
  expect spans(tab) == ["1–6", "8–17", "19–26", "37–39", "40–63"]
}

test "a sweep that's left unfinished is dropped when the focus goes elsewhere" {
  tab = open_tab("/")
  sweep(tab, 2, 2)
  tab.press("shift+right")
  expect spans(tab) != at_first
  tab.click("Failing")
  expect spans(tab) == at_first
}

test "Backspace removes the selected field, as it's the Delete key of a Mac" {
  tab = open_tab("/")
  sweep(tab, 2, 2)
  tab.press("backspace")
  expect spans(tab) == at_first[1..]
}

// This goes by the keys, since 400 steps of the pointer are slow.
test "Undo takes back the last 200 changes, and no more" {
  set_time_limit(300s)
  tab = open_tab("/")
  open_painted(tab, ["12"], "Amount", 1, 2)
  for turn in 0..200 {
    tab.press(if turn % 2 == 0 { "c" } else { "t" })
    tab.press("shift+left")
    tab.press("enter")
  }

  for _ in 0..199 { tab.press("ctrl+z") }
  expect tab.count(css(".tag.code")) == 1 and spans(tab) == ["1–2"]
  tab.click("Undo")
  expect tab.is_disabled("Undo")
  expect tab.count(css(".tag.amount")) == 1 and parsed_values(tab) == ["0.12"]
}
