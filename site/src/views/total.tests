import test_tabs { BrowserTab, css }
import ../rules/ledger { ledger, ledger_plan, ledger_types, plan_of }
import ../steps { counts, open_planned, select_field }

with test_tabs

fn open_bare_ledger() -> BrowserTab { open_planned(ledger, plan_of(ledger_types(), [])) }

fn offers_for(tab: BrowserTab, layout: Str, name: Str) -> List<Text> {
  select_field(tab, layout, name)
  tab.texts(css(".offer"))
}

test "each panel of the ledger offers just its plain total, and none is made unasked" {
  tab = open_bare_ledger()
  expect offers_for(tab, "Type T", "items") == ["Use the count of Type D lines, which agrees"]
  expect offers_for(tab, "Type T", "closing") == []
  expect offers_for(tab, "Type Z", "lines") == ["Use the count of all layouts' lines, which agrees"]
  expect offers_for(tab, "Type Z", "gross") == ["Use the sum of amount (Type D), which agrees"]
  expect counts(tab) == ""
  tab.click("Export")
  expect tab.texts(css(".entry .name"))[5..] == ["table-type-z.csv", "unfit-lines.csv"]
}

test "an offer is taken with a click, and the total can be removed, and that undone" {
  tab = open_bare_ledger()
  select_field(tab, "Type T", "items")
  tab.click(css(".offer"))
  expect tab.texts(css(".total .rule")) == ["Total: the count of Type D lines"]
  expect counts(tab) == "2 agree, 0 differ, 0 unchecked" and tab.count(css(".offer")) == 0
  tab.click("Remove total")
  expect counts(tab) == "" and tab.count(css(".offer")) == 1
  tab.press("control+z")
  expect counts(tab) == "2 agree, 0 differ, 0 unchecked"
}

test "a panel gives its total in words, by the names that its fields have now" {
  tab = open_planned(ledger, ledger_plan())
  select_field(tab, "Type D", "side")
  expect tab.count(css(".total")) == 0
  tab.type("Name", "way")
  tab.type("Layout name", "Items")
  select_field(tab, "Type T", "closing")
  expect tab.texts(css(".total .rule")) == [
    "Total: the sum of opening (Type H), plus amount (Items) where way is C, minus amount (Items) where way is D",
  ]
}
