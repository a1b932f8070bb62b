import test_tabs { BrowserTab, css, wait }
import ../rules/layout_file
import ../rules/ledger { ledger, ledger_plan, ledger_types, ledger_with, plan_of, record }
import ../rules/totals { Place, Term, Total }
import ../steps {
  counts, downloaded, listed_totals, load_layouts, open_planned, open_sample, open_type,
  open_with_layouts, paint, parsed_values, select_field, spans,
}

with test_tabs

const ledger_results: List<Text> = [
  "7 closing (Type T) differs 6.00 5.00 1.00",
  "4 items (Type T) agrees 02 2 0",
  "4 closing (Type T) agrees 124.75 124.75 0.00",
  "7 items (Type T) agrees 01 1 0",
  "8 lines (Type Z) agrees 08 8 0",
  "8 gross (Type Z) agrees 31.25 31.25 0.00",
]

fn open_ledger() -> BrowserTab { open_planned(ledger, ledger_plan()) }

fn notices(tab: BrowserTab) -> Text { tab.texts(css(".toast[data-kind=warning]")).join(" ") }

test "the results are counted in every layout, and a cell that differs is no failure" {
  tab = open_ledger()
  for title in ["Type H", "Type D", "Type Z", "Type T"] {
    open_type(tab, title)
    expect counts(tab) == "5 agree, 1 differs, 0 unchecked"
  }

  expect tab.texts(css(".cell.differs")) == ["0000600"]
  expect tab.count(css(".cell.bad, .line.failing")) == 0
  expect tab.is_visible("Every line fits a layout.")
  expect parsed_values(tab) == ["02", "124.75", "01", "6.00"]
}

test "the list has what doesn't agree first, and a click shows the line" {
  tab = open_ledger()
  expect listed_totals(tab) == ledger_results
  tab.click("Show closing on line 7")
  expect tab.texts(css(".line.spotted .gutter")) == ["7"] and tab.value("Name") == "closing"
  tab.click("Show table")
  expect parsed_values(tab).size == 4
}

test "no digit of a long figure is cut off in the list" {
  tab = open_ledger()
  select_field(tab, "Type D", "amount")
  tab.type("Decimals", "18")
  expect listed_totals(tab)[0]
    == "4 closing (Type T) differs 124.75 100.000000000000002475 24.749999999999997525"
  figure = tab.bounding_box(css(".figure", text: "100.000000000000002475"))
  cell = tab.bounding_box(css(".checks td", text: "100.000000000000002475"))
  expect figure.width <= cell.width - 20.0
}

test "the results outlast a reload, and come back from the exported layouts" {
  tab = open_ledger()
  tab.reload()
  expect listed_totals(tab) == ledger_results

  tab.click("Export")
  expect tab.texts(css(".entry small"))[6] == "6 results"
  tab.click("Download this file")
  saved = downloaded(tab, "layouts.json")
  tab.click("Close")
  open_sample(tab, ledger.join("\n"))
  expect counts(tab) == "" and tab.count(css(".checks")) == 0
  load_layouts(tab, saved)
  expect listed_totals(tab) == ledger_results and notices(tab) == ""
}

test "a new sample that keeps the layouts is checked against their totals" {
  tab = open_ledger()
  open_with_layouts(tab, ledger_with(3, "D00000O5D"))
  expect counts(tab) == "1 agrees, 1 differs, 4 unchecked"
  expect listed_totals(tab) == [
    "4 items (Type T) unchecked: line 3 is unfit",
    "4 closing (Type T) unchecked: line 3 is unfit",
    "7 closing (Type T) differs 6.00 5.00 1.00",
    "8 lines (Type Z) unchecked: line 3 is unfit",
    "8 gross (Type Z) unchecked: line 3 is unfit",
    "7 items (Type T) agrees 01 1 0",
  ]

  open_with_layouts(tab, ledger[..3].list() + [""] + ledger[3..].list())
  expect counts(tab) == "5 agree, 1 differs, 0 unchecked"
  expect tab.texts(css(".stray .reason")) == ["The line is blank"]

  open_with_layouts(tab, ledger[..6])
  expect listed_totals(tab)[..4] == [
    "1 lines (Type Z) unchecked: no trailer below",
    "2 gross (Type Z) unchecked: no trailer below",
    "5 closing (Type T) unchecked: no trailer below",
    "6 items (Type T) unchecked: no trailer below",
  ]
  tab.click("Show items on line 6")
  expect tab.texts(css(".line.spotted .gutter")) == ["6"]
}

test "erasing a code removes its total, which only Undo brings back" {
  tab = open_ledger()
  open_type(tab, "Type D")
  paint(tab, "Erase", 9, 9)
  expect notices(tab).starts_with("The total of closing was removed")
  expect counts(tab) == "4 agree, 0 differ, 0 unchecked"
  paint(tab, "Code", 9, 9)
  expect counts(tab) == "4 agree, 0 differ, 0 unchecked"
  tab.click("Undo")
  tab.click("Undo")
  expect listed_totals(tab) == ledger_results
}

// The amount of Type D is painted a column too wide, and Type T has its sum.
fn open_wide_amount() -> BrowserTab {
  tab = open_planned(
    ["D00025507", "D00010003", "T0003550"],
    plan_of(
      [record("D", [("", :sign_first, 2, 9)]), record("T", [("gross", :sign_first, 2, 8)])],
      [
        Total {
          place: Place { layout: 1, field: 0 },
          rule: :sum([Term { amount: Place { layout: 0, field: 0 } }]),
        },
      ],
    ),
  )
  expect listed_totals(tab) == ["3 gross (Type T) differs 35.50 355.10 -319.60"]
  open_type(tab, "Type D")
  tab
}

test "a total goes with a field that's mostly painted over by another of its kind" {
  tab = open_wide_amount()
  paint(tab, "Amount", 2, 8)
  expect counts(tab) == "" and notices(tab).starts_with("The total of gross was removed")
  select_field(tab, "Type T", "gross")
  expect tab.texts(css(".offer")) == ["Use the sum of amount_2 (Type D), which agrees"]
  tab.click("Undo")
  expect listed_totals(tab) == ["3 gross (Type T) differs 35.50 355.10 -319.60"]
  open_type(tab, "Type D")
  expect spans(tab) == ["2–9"]
}

test "a total stays with a field that keeps most of its columns" {
  tab = open_wide_amount()
  paint(tab, "Amount", 8, 9)
  expect listed_totals(tab) == ["3 gross (Type T) differs 35.50 3.55 31.95"]
}

test "a total is removed if its field's format no longer suits it, or a layout goes" {
  tab = open_ledger()
  select_field(tab, "Type T", "items")
  tab.type("Format", "Letters or digits")
  expect notices(tab).starts_with("The total of items was removed")

  // The notices cover the layout's menu until they go.
  wait(13s)
  open_type(tab, "Type H")
  tab.click("More for this layout")
  tab.click("Remove this layout")
  expect notices(tab).contains("The totals of closing, lines were removed")
  expect listed_totals(tab) == ["8 gross (Type Z) unchecked: line 1 is unfit"]
}

test "layouts that are loaded without the totals say so" {
  tab = open_ledger()
  load_layouts(tab, layout_file.write(plan_of(ledger_types(), [])))
  expect notices(tab).starts_with("Your totals were removed") and counts(tab) == ""
}

test "totals keep their fields when Draft adds one before them, or a suggestion moves one" {
  tab = open_ledger()
  open_type(tab, "Type D")
  tab.click("Draft")
  expect tab.texts(css(".tag .name")) == ["record_type", "amount", "side", "filler_10"]
  expect listed_totals(tab) == ledger_results

  // The amount now takes the marker's column, so that none of its cells fit.
  tab.click(css(".tag[title^=record_type]"))
  tab.click("Remove field")
  select_field(tab, "Type D", "amount")
  tab.type("From", "1")
  tab.press("enter")
  expect counts(tab) == "0 agree, 0 differ, 6 unchecked"
  tab.click("Apply to amount")
  expect listed_totals(tab) == ledger_results and notices(tab) == ""
}

test "totals change no suggestion, table or unfit line" {
  shown = [plan_of(ledger_types(), []), ledger_plan()].map(plan => {
    tab = open_planned(ledger_with(7, "T0100006O0"), plan)
    select_field(tab, "Type D", "amount")
    tab.type("From", "1")
    tab.press("enter")
    cards = tab.texts(css(".shift, .stray"))
    open_type(tab, "Type T")
    expect cards.size == 5 and parsed_values(tab) == ["02", "124.75"]
    cards
  })

  expect shown[0] == shown[1]
}
