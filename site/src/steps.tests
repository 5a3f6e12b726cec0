// What the page tests have in common. Positions on the sheet are in millimeters.
import json
import test_tabs { BrowserTab, css, open_blank_tab }
import ./rules/chart { Chart }

pub const storage_key = "dent-chart"

// The chart is put where earlier versions saved it, and stands in until the first change.
pub fn open_chart(saved: Chart) -> BrowserTab {
  tab = open_blank_tab()
  tab.store(:local, storage_key, json.encode(saved))
  tab.visit("/")
  tab
}

pub fn open_sized(width: Int, height: Int, has_touch: Bool = true) -> BrowserTab {
  tab = open_blank_tab()
  if has_touch { tab.add_touch_screen() }
  tab.resize(width, height)
  tab.visit("/")
  tab
}

pub fn open_on_desktop() -> BrowserTab { open_sized(1280, 800, has_touch: false) }

// This is none until the first change.
pub fn stored_chart(tab: BrowserTab) -> Chart? {
  json.decode<Chart>(try tab.stored(:unsent, storage_key))
}

// A tab that's asleep doesn't hear of the change.
pub fn save_in_another_tab(tab: BrowserTab, other: Chart, is_heard: Bool = true) {
  tab.store(:unsent, storage_key, json.encode(other), is_heard: is_heard)
}

pub fn open_file(tab: BrowserTab, contents: Str) {
  tab.add_file("mine.json", "application/json", contents.bytes)
  tab.type(css("input[type=file]"), "mine.json")
}

pub fn downloaded_chart(tab: BrowserTab) -> Text { download(tab, "The chart, to open later") }

// The spreadsheet's lines, without their quotation marks.
pub fn downloaded_spreadsheet(tab: BrowserTab) -> List<Text> {
  download(tab, "The register, as a spreadsheet").replace("\"", "").lines().map(line => "{line}")
}

fn download(tab: BrowserTab, choice: Str) -> Text {
  tab.click("Download")
  tab.click(choice)
  tab.downloads()[0].text()
}

pub fn point(tab: BrowserTab, x: Int, y: Int) { tab.point_at(css("#sheet"), F64(x), F64(y)) }

// Presses at the first point and moves through the rest, without letting go.
pub fn hold(tab: BrowserTab, path: [(Int, Int)]) {
  point(tab, path[0].0, path[0].1)
  tab.pointer_down()
  for (x, y) in path[1..] { point(tab, x, y) }
}

pub fn drag(tab: BrowserTab, path: [(Int, Int)]) {
  hold(tab, path)
  tab.pointer_up()
}

// Chooses an entry by its tag on the sheet.
pub fn pick(tab: BrowserTab, tag: Str) { tab.click(css("#sheet .tag", showing: tag)) }

// How many dents have each result.
pub data Counts {
  review: Int = 0,
  ordered: Int = 0,
  incomplete: Int = 0,
  accepted: Int = 0,
  pass: Int = 0,
  repaired: Int = 0,
}

pub const example_totals = Counts { review: 6, incomplete: 1, pass: 4 }

pub fn totals(tab: BrowserTab) -> Counts {
  shown = tab.texts(css(".side-panel .totals dd"))
  counts = shown.map(count => count.to_int() else panic("a total isn't a number"))
  [review, ordered, incomplete, accepted, pass, repaired] =
    counts[..] else panic("the six totals aren't showing")
  Counts { review, ordered, incomplete, accepted, pass, repaired }
}

// Such as "Dent D3". It's none while the panel shows no entry.
pub fn heading(tab: BrowserTab) -> Text? {
  found = tab.texts(css(".side-panel h2"))
  if found.is_empty() { none } else { found.join(" and ") }
}

pub fn verdict(tab: BrowserTab) -> Text { tab.texts(css(".banner [role=status]")).join("") }

pub fn checks(tab: BrowserTab) -> List<Text> { tab.texts(css(".checks li")) }

// The chosen entry's center and size.
pub fn bounds_fields(tab: BrowserTab) -> List<Text> {
  ["Aft of FR1", "Around from seam", "Size along", "Size around"].map(field => tab.value(field))
}

// Types in a field, and leaves it.
pub fn enter(tab: BrowserTab, field: Str, text: Str) {
  tab.type(field, text)
  tab.press("tab")
}

// How many millimeters of the sheet one pixel covers.
pub fn pixel(tab: BrowserTab) -> F64 {
  view_box = tab.attribute(css("#sheet"), "viewBox") else panic("the sheet has no view box")
  width = view_box.split(' ').list()[2].to_float() else panic("the view box has no width")
  width / tab.bounding_box(css("#sheet")).width
}
