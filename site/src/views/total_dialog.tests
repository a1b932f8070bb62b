import test_tabs { BrowserTab, css, open_tab }
import ../rules/ledger { ledger, ledger_plan, ledger_types, plan_of }
import ../steps {
  counts, listed_totals, open_painted, open_planned, open_type, paint, select_field, spans,
}

with test_tabs

fn limit(tab: BrowserTab, number: Int, code: Str, value: Str) {
  tab.type("Lines of term {number}", "where {code} is")
  tab.type("Values of term {number}", value)
  tab.press("enter")
}

fn rule(tab: BrowserTab) -> Text { tab.texts(css(".total .rule")).join("") }

fn changing_closing() -> BrowserTab {
  tab = open_planned(ledger, ledger_plan())
  select_field(tab, "Type T", "closing")
  tab.click("Change total")
  tab
}

test "a closing balance is made of the opening one, plus credits, minus debits" {
  tab = open_planned(ledger, plan_of(ledger_types(), []))
  select_field(tab, "Type T", "closing")
  tab.click("Make it a total")
  expect tab.texts(css("[aria-label='Amount of term 1'] option"))
    == ["opening (Type H)", "amount (Type D)", "gross (Type Z)"]
  for (number, side) in [(2, "C"), (3, "D")] {
    tab.click("Add a term")
    tab.type("Amount of term {number}", "amount (Type D)")
    limit(tab, number, "side", side)
  }

  tab.type("Sign of term 3", "Subtract")
  tab.click("Save total")
  expect listed_totals(tab)
    == ["7 closing (Type T) differs 6.00 5.00 1.00", "4 closing (Type T) agrees 124.75 124.75 0.00"]
}

test "a count needs a layout, and may include its own" {
  tab = open_planned(ledger, plan_of(ledger_types(), []))
  select_field(tab, "Type T", "items")
  tab.click("Make it a total")
  expect tab.is_disabled("Save total") and tab.is_visible("This total counts no layouts.")
  tab.click(css("dialog label", text: "Type T"))
  tab.click(css("dialog label", text: "Type D"))
  tab.click("Save total")
  expect rule(tab) == "Total: the count of Type D and Type T lines"
  expect listed_totals(tab)
    == ["4 items (Type T) differs 02 3 -1", "7 items (Type T) differs 01 2 -1"]
}

test "a total is changed, unless that's canceled" {
  tab = changing_closing()
  tab.click("Remove term 2")
  tab.click("Cancel")
  expect counts(tab) == "5 agree, 1 differs, 0 unchecked"

  tab.click("Change total")
  tab.click("Remove term 2")
  tab.click("Values of term 2")
  tab.press("down")
  tab.click(css("[role=option]", text: "C"))
  tab.click("Save total")
  expect rule(tab)
    == "Total: the sum of opening (Type H), minus amount (Type D) where side is D or C"
  expect listed_totals(tab)[0] == "4 closing (Type T) differs 124.75 73.75 51.00"
}

test "a limit needs a value, and goes if its term moves to another layout" {
  tab = changing_closing()
  tab.type("Amount of term 2", "gross (Type Z)")
  expect tab.count(css(".values")) == 1
  tab.type("Lines of term 2", "where lines is")
  expect tab.is_disabled("Save total")
}

test "a term can be limited to the lines where its code is blank" {
  tab = open_planned(["D0000100C", "D0000020", "T010000020"], plan_of(ledger_types(), []))
  select_field(tab, "Type D", "side")
  tab.click("May be blank")
  select_field(tab, "Type T", "closing")
  tab.click("Make it a total")
  tab.type("Amount of term 1", "amount (Type D)")
  tab.type("Lines of term 1", "where side is")
  tab.click("Values of term 1")
  tab.press("down")
  tab.click(css("[role=option]", text: "(blank)"))
  tab.click("Save total")
  tab.reload()
  expect listed_totals(tab) == ["3 closing (Type T) agrees 0.20 0.20 0.00"]
}

test "keys in the dialog don't reach the sheet" {
  tab = changing_closing()
  tab.press_in("Sign of term 1", "delete")
  tab.press_in("Sign of term 1", "control+z")
  expect spans(tab).size == 2 and tab.is_visible("Save total")
  tab.press("escape")
  expect not tab.is_visible("Save total") and tab.value("Name") == "closing"
}

test "a total that's being drawn up is dropped if another tab changes the fields" {
  tab = changing_closing()
  other = open_tab("/")
  paint(other, "Erase", 2, 8)
  expect not tab.is_visible("Save total") and counts(tab) == counts(other)
}

test "a sum shows a boundary that's out by one, and follows its amount when that's mended" {
  tab = open_tab("/")
  open_painted(tab, ["D00025507", "D00010003", "T0003550"], "Marker", 1, 1)
  paint(tab, "Amount", 2, 9)
  open_type(tab, "Type T")
  paint(tab, "Amount", 2, 8)
  tab.click("Make it a total")
  tab.click("Save total")
  expect tab.is_visible("Every line fits a layout.")
  expect listed_totals(tab) == ["3 amount_2 (Type T) differs 35.50 355.10 -319.60"]

  select_field(tab, "Type D", "amount_2")
  tab.type("To", "8")
  tab.press("enter")
  expect listed_totals(tab) == ["3 amount_2 (Type T) agrees 35.50 35.50 0.00"]
  tab.type("Name", "paid")
  expect listed_totals(tab) == ["3 amount_2 (Type T) agrees 35.50 35.50 0.00"]
}

test "random use of totals never breaks the page" {
  set_time_limit(120s)
  tab = changing_closing()
  if each(true, false) {
    tab.click("Cancel")
    tab.click("List totals")
  }

  tab.run_random_steps(80)
}
