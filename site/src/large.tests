// The largest sample that the page takes. `stet profile` on this file times each step.
import test_tabs { css, open_tab }
import ./example { example_sample }
import ./steps { paint, type_tabs }

test "ten thousand lines are split, drafted and exported" with test_tabs {
  set_time_limit(120s)
  lines = example_sample().lines
  text = List.filled_by(10_000, index => lines[index % 50 + 1].text()).join("\n")

  tab = open_tab("/")
  tab.add_file("BIG.DAT", "text/plain", text.bytes)
  tab.drop_files(css(".sheet"), ["BIG.DAT"])
  tab.click("Keep my layouts, and test these lines against them")
  tab.click("Open these lines")
  expect tab.texts(css(".gain")) == ["Failing cells: 10,000 → 1,400"]
  tab.click("Apply to posted")
  expect tab.texts(css(".strays .badge")) == ["1,400"]
  tab.click("Split by column 7")
  expect type_tabs(tab) == ["Type A (1,200)", "Type T (8,800)"]
  tab.click("Draft")
  expect tab.texts(css(".tally")) == ["8,400 of 8,800 lines parsed"]
  paint(tab, "Code", 64, 70)
  expect tab.value("To") == "70"
  tab.type("Name", "ref")
  expect tab.texts(css(".tag.selected .name")) == ["ref"]
  tab.click("Export")
  expect tab.texts(css(".entry small"))[3..] == ["8,400 rows", "1,600 lines fit no layout"]
}
