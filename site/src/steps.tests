// Steps that the page tests share. Columns count from 1, as they do on the page.
import test_tabs { BrowserTab, css, open_tab }
import ./rules/layout_file
import ./rules/plan { Plan }

pub fn point_at_column(tab: BrowserTab, column: Int) {
  tab.point_at(css(".ruler"), F64(column) * 11.0 - 5.0, 8.0)
}

pub fn sweep(tab: BrowserTab, first: Int, last: Int) {
  point_at_column(tab, first)
  tab.pointer_down()
  point_at_column(tab, last)
  tab.pointer_up()
}

pub fn paint(tab: BrowserTab, tool: Str, first: Int, last: Int) {
  tab.click(css(".tool[aria-label={tool}]"))
  sweep(tab, first, last)
}

pub fn spans(tab: BrowserTab) -> List<Text> { tab.texts(css(".tag .format")) }

pub fn type_tabs(tab: BrowserTab) -> List<Text> {
  counts = tab.texts(css("[role=tab] .count"))
  titles = tab.texts(css("[role=tab] .title"))
  List.filled_by(titles.size, index => "{titles[index]} ({counts[index]})")
}

pub fn open_type(tab: BrowserTab, title: Str) { tab.click(css("[role=tab] .title", text: title)) }

pub fn open_sample(tab: BrowserTab, text: Str) {
  tab.paste(css("h1"), text)
  tab.click("Open these lines")
}

pub fn drop_file(tab: BrowserTab, name: Str, bytes: [u8], media_type: Str = "text/plain") {
  tab.add_file(name, media_type, bytes)
  tab.drop_files(css(".sheet"), [name])
}

// A new tab, in which a file has been dropped and opened.
pub fn open_file(name: Str, text: Str, keeps_layouts: Bool = false) -> BrowserTab {
  tab = open_tab("/")
  drop_file(tab, name, text.bytes)
  if keeps_layouts {
    tab.click("Keep my layouts, and test these lines against them")
  }

  tab.click("Open these lines")
  tab
}

pub fn open_with_layouts(tab: BrowserTab, rows: [Text]) {
  tab.paste(css("h1"), rows.join("\n"))
  tab.click("Keep my layouts, and test these lines against them")
  tab.click("Open these lines")
}

pub fn open_painted(tab: BrowserTab, rows: [Text], tool: Str, first: Int, last: Int) {
  open_sample(tab, rows.join("\n"))
  paint(tab, tool, first, last)
}

pub fn parsed_values(tab: BrowserTab) -> List<Text> { tab.texts(css(".parsed .value")) }

pub fn load_layouts(tab: BrowserTab, text: Str, name: Str = "layouts.json") {
  drop_file(tab, name, text.bytes, media_type: "application/json")
}

// The text of the latest download that has this name.
pub fn downloaded(tab: BrowserTab, name: Str) -> Text {
  file = tab.downloads().last_where(file => file.name == name) else panic("no such download")
  file.text()
}

// Opens Export, downloads one file, and closes it again.
pub fn exported(tab: BrowserTab, name: Str) -> Text {
  tab.click("Export")
  tab.click(css(".entry .name", text: name))
  tab.click("Download this file")
  tab.click("Close")
  downloaded(tab, name)
}

pub fn open_planned(rows: [Text], plan: Plan) -> BrowserTab {
  tab = open_tab("/")
  open_sample(tab, rows.join("\n"))
  load_layouts(tab, layout_file.write(plan))
  tab
}

pub fn select_field(tab: BrowserTab, layout: Str, name: Str) {
  open_type(tab, layout)
  tab.click(css(".tag .name", text: name))
}

pub fn counts(tab: BrowserTab) -> Text { tab.texts(css(".counts .badge")).join(", ") }

// The rows in the list of totals, which is opened if need be.
pub fn listed_totals(tab: BrowserTab) -> List<Text> {
  if tab.is_visible("List totals") { tab.click("List totals") }
  tab.texts(css(".checks td")).chunks(6).map(cells => Text(cells.join(" ").trim()))
}
