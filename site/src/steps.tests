// What the page tests have in common. Positions on the sheet are in millimeters.
import json
import test_tabs { BrowserTab, css, open_blank_tab }
import ./rules/chart { Chart }

pub fn open_chart(saved: Chart) -> BrowserTab {
  tab = open_blank_tab()
  tab.store(:local, "dent-chart", json.encode(saved))
  tab.visit("/")
  tab
}

pub fn point(tab: BrowserTab, x: Int, y: Int) { tab.point_at(css("#sheet"), F64(x), F64(y)) }

// Presses at the first point and moves through the rest, without letting go.
pub fn hold(tab: BrowserTab, path: [(Int, Int)]) {
  point(tab, path[0].0, path[0].1)
  tab.pointer_down()
  for (x, y) in path[1..] { point(tab, x, y) }
}

pub fn drag(tab: BrowserTab, path: [(Int, Int)]) {
  hold(tab, path)
  tab.pointer_up()
}

// Chooses an entry by its tag on the sheet.
pub fn pick(tab: BrowserTab, tag: Str) { tab.click(css("#sheet .tag", showing: tag)) }

// How many dents need review, need a repair, lack a depth, are accepted, pass and are repaired.
pub fn totals(tab: BrowserTab) -> List<Text> { tab.texts(css(".side-panel .totals dd")) }

pub fn verdict(tab: BrowserTab) -> Text { tab.texts(css(".banner [role=status]")).join("") }

pub fn checks(tab: BrowserTab) -> List<Text> { tab.texts(css(".checks li")) }

// The chosen entry's center and size.
pub fn bounds_fields(tab: BrowserTab) -> List<Text> {
  ["Aft of FR1", "Around from seam", "Size along", "Size around"].map(field => tab.value(field))
}

// Types in a field, and leaves it.
pub fn enter(tab: BrowserTab, field: Str, text: Str) {
  tab.type(field, text)
  tab.press("tab")
}

// How many millimeters of the sheet one pixel covers.
pub fn pixel(tab: BrowserTab) -> F64 {
  view_box = tab.attribute(css("#sheet"), "viewBox") else panic("the sheet has no view box")
  width = view_box.split(' ').list()[2].to_float() else panic("the view box has no width")
  width / tab.bounding_box(css("#sheet")).width
}
