import test_tabs { css, open_blank_tab, open_tab, role }
import ./steps { open_file, open_sample, paint, spans, type_tabs }

with test_tabs

test "the sample and its layouts outlast a reload" {
  tab = open_tab("/")
  open_sample(tab, "A007\nB12X\n")
  paint(tab, "Marker", 1, 1)
  paint(tab, "Code", 2, 4)
  tab.type("Name", "branch")
  tab.reload()
  expect type_tabs(tab) == ["Type A (1)", "Type B (1)"]
  expect tab.texts(css(".tag .name")) == ["branch"] and tab.texts(css(".parsed .value")) == ["007"]
}

test "an undone sample stays undone" {
  tab = open_tab("/")
  open_sample(tab, "A007\n")
  tab.click("Undo")
  tab.reload()
  expect type_tabs(tab) == ["Records (52)"] and spans(tab).size == 4
}

test "two tabs follow each other, and neither can undo the other's work" {
  (one, other) = (open_tab("/"), open_tab("/"))
  one.click("Split by column 7")
  paint(other, "Code", 1, 3)
  expect type_tabs(one) == type_tabs(other) and type_tabs(one).size == 4
  expect one.is_disabled("Undo")
  open_sample(other, "A007\n")
  expect type_tabs(one) == ["Records (1)"] and spans(one) == []
}

test "saved work that can't be read gives way to the example" {
  tab = open_blank_tab()
  tab.store(:local, "sample", "\{")
  tab.store(:local, "layouts", `{"layouts":[]}`)
  tab.visit("/")
  expect type_tabs(tab) == ["Records (52)"] and spans(tab).size == 4
}

test "when the browser won't save, the page says so and goes on" {
  tab = open_tab("/")
  tab.set_storage_full(true)
  tab.click("Apply to posted")
  expect tab.has_text(role(:alert), "isn't saving your work") and spans(tab).has("18–25")
}

test "when a sample was too large to keep, the page says so until another is opened" {
  set_time_limit(120s)
  tab = open_file("BIG.DAT", "{"7".repeat(600)}\n".repeat(10_000))
  tab.click("Draft")
  expect tab.has_text(css(".unsaved"), "This sample is too large for the browser to keep.")

  tab.reload()
  expect tab.texts(css(".file strong")) == ["LEDGER.DAT"] and spans(tab) == ["1–600"]
  expect tab.texts(css(".unsaved")) == [
    "BIG.DAT was too large for the browser to keep, so these are other lines. Open it again, and tick “Keep my layouts”.",
  ]

  tab.click("More")
  tab.click("Start over with the example")
  expect tab.count(css(".unsaved")) == 0
}
