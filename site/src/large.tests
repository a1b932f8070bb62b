// The largest sample that the page takes. `stet profile` on this file times each step.
import test_tabs { BrowserTab, css, wait }
import ./example { example_sample }
import ./rules/layout_file
import ./rules/ledger { amount, gross, ledger, ledger_plan }
import ./rules/plan { Plan }
import ./rules/totals { Term, Total }
import ./steps {
  counts, listed_totals, load_layouts, open_file, paint, parsed_values, select_field, sweep,
  type_tabs,
}

test "ten thousand lines are split, drafted and exported" with test_tabs {
  set_time_limit(120s)
  lines = example_sample().lines
  text = List.filled_by(10_000, index => lines[index % 50 + 1].text()).join("\n")

  tab = open_file("BIG.DAT", text, keeps_layouts: true)
  expect tab.texts(css(".gain")) == ["Failing cells: 10,000 → 1,400"]
  tab.click("Apply to posted")
  expect tab.texts(css(".strays .badge")) == ["1,400"]
  tab.click("Split by column 7")
  expect type_tabs(tab) == ["Type A (1,200)", "Type T (8,800)"]
  tab.click("Draft")
  expect tab.texts(css(".tally")) == ["8,400 of 8,800 lines parsed"]
  paint(tab, "Code", 64, 70)
  expect tab.value("To") == "70"
  tab.type("Name", "ref")
  expect tab.texts(css(".tag.selected .name")) == ["ref"]
  tab.click("Export")
  expect tab.texts(css(".entry small"))[3..] == ["8,400 rows", "1,600 lines fit no layout"]
}

test "the widest lines are drafted" with test_tabs {
  set_time_limit(120s)
  postings = example_sample().lines.filter(line => line.at(6) == 'T' and line.number > 31)
  text = List.filled_by(400, index => postings[index % postings.size].text().repeat(26)).join("\n")

  tab = open_file("WIDE.DAT", text)
  expect tab.texts(css(".file")) == ["WIDE.DAT · 400 lines · 1,976 columns"]
  tab.click("Draft")
  expect tab.count(css(".tag.date")) == 26 and tab.count(css(".tag.amount")) == 26
  paint(tab, "Date", 20, 20)
  tab.type("To", "26")
  tab.press("enter")
  expect tab.texts(css(".gain")) == ["Failing cells: 400 → 0"]
}

test "the last two of ten thousand lines settle a date's order and an overpunch" with test_tabs {
  set_time_limit(120s)
  rows: List<Text> = List.filled(9998, "021126 0012345") + ["031126 000402J", "041126 000150N"]

  tab = open_file("BIG.DAT", rows.join("\n"))
  paint(tab, "Date", 1, 6)
  expect tab.texts(css(".other-reading")) == [
    "YYMMDD fits too, and would read line 1 as 2002-11-26",
    "MMDDYY fits too, and would read line 1 as 2026-02-11",
  ]
  paint(tab, "Amount", 8, 14)
  expect tab.texts(css(".shift .example")) == ["Line 9999: 000402J would read as -40.21"]
  tab.click("Apply to amount_8")
  expect tab.texts(css(".tally")) == ["10,000 of 10,000 lines parsed"]
  expect parsed_values(tab)[..2] == ["2026-11-02", "123.45"]
}

// Ten thousand lines of 420 columns, painted as 48 fields. The second field is selected.
fn open_accounts() -> BrowserTab {
  rows: List<Text> = List.filled_by(10_000, at => {
    "20261102{(at * 7).zero_pad(11)}-NORTHERNBANK{(at % 1000).zero_pad(3)}".repeat(12)
  })

  tab = open_file("BIG.DAT", rows.join("\n"))
  tab.click("Draft")
  expect tab.texts(css(".file")) == ["BIG.DAT · 10,000 lines · 420 columns"]
  expect tab.count(css(".tag")) == 48
  sweep(tab, 10, 10)
  tab
}

test "a name that's just been typed is exported, and stays with its own field" with test_tabs {
  set_time_limit(120s)
  tab = open_accounts()
  tab.type("Name", "closing_balance")
  tab.click("Export")
  tab.click(css(".entry .name", text: "table-records.csv"))
  expect tab.has_text(css(".preview"), "line,date_1,closing_balance,")
  tab.click("Close")

  tab.click(css(".tag .name", text: "date_1"))
  tab.type("Name", "opened")
  tab.click(css(".tag .name", text: "closing_balance"))
  expect tab.value("Name") == "closing_balance"
  expect tab.texts(css(".tag .name"))[..2] == ["opened", "closing_balance"]
}

// A test's clock is simulated, so only its time limit can tell. If each letter tested every cell
// again, these 400 would take four minutes.
test "letters keep up in a field's name and a layout's" with test_tabs {
  set_time_limit(90s)
  tab = open_accounts()
  name = "long_name_".repeat(20)
  tab.type("Name", name)
  tab.type("Layout name", name)
  expect tab.texts(css(".tag.selected .name")) == [name] and type_tabs(tab) == ["{name} (10,000)"]
}

// Here the page has the most to work out: a marker, cards, unfit lines and a date's panel.
test "letters keep up whatever else is on show" with test_tabs {
  set_time_limit(90s)
  tab = open_accounts()
  paint(tab, "Marker", 21, 21)
  paint(tab, "Date", 37, 44)
  expect tab.count(css(".shift")) > 0 and tab.texts(css(".strays .badge")) == ["10,000"]

  name = "long_name_".repeat(20)
  tab.type("Name", name)
  tab.type("Layout name", name)
  expect tab.texts(css(".tag.selected .name")) == [name] and type_tabs(tab) == ["{name} (10,000)"]
}

// The ledger 1,250 times over.
fn open_ledgers(plan: Plan) -> BrowserTab {
  tab = open_file("BIG.DAT", "{ledger.join("\n")}\n".repeat(1250))
  load_layouts(tab, layout_file.write(plan))
  tab
}

test "a search for offers that's cut short by a click leaves none behind" with test_tabs {
  set_time_limit(120s)
  tab = open_ledgers(ledger_plan())
  select_field(tab, "Type Z", "gross")
  tab.click("Remove total")
  tab.click(css(".tag .name", text: "lines"))
  tab.click("Remove total")
  tab.click(css(".tag .name", text: "gross"))
  expect tab.count(css(".searching")) == 1
  select_field(tab, "Type T", "closing")
  wait(1s)
  expect tab.count(css(".offer, .searching")) == 0

  select_field(tab, "Type Z", "gross")
  wait(1s)
  expect tab.texts(css(".offer")) == ["Use the sum of amount (Type D), which agrees"]
}

test "letters keep up while half of ten thousand lines are skipped" with test_tabs {
  set_time_limit(120s)
  text = "{ledger.join("\n{"9".repeat(400)}\n")}\n9\n".repeat(625)
  tab = open_file("BIG.DAT", text)
  load_layouts(tab, layout_file.write(ledger_plan()))
  tab.click("Skip lines of nines")
  expect tab.texts(css(".skipped")) == ["5,000 lines are skipped"]
  tab.type("Layout name", "long_name_".repeat(20))
  expect counts(tab) == "3,125 agree, 625 differ, 0 unchecked"
  expect tab.texts(css(".strays .badge")) == ["0", "5,000 skipped"]
}

// If each letter checked the totals again, these 400 would take several minutes.
test "letters keep up while 7,500 results are listed" with test_tabs {
  set_time_limit(90s)

  // These cancel out but for the last, and make each check slow.
  terms = List.filled_by(101, at => Term { amount, is_subtracted: at % 2 == 1 })
  plan = ledger_plan().with_total(Total { place: gross, rule: :sum(terms) })
  tab = open_ledgers(plan else panic("it's possible"))
  select_field(tab, "Type T", "closing")
  tab.click("List totals")
  name = "long_name_".repeat(20)
  tab.type("Name", name)
  tab.type("Layout name", name)
  expect counts(tab) == "6,250 agree, 1,250 differ, 0 unchecked"
  expect listed_totals(tab)[1] == "15 {name} ({name}) differs 6.00 5.00 1.00"
}
