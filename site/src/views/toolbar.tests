import test_tabs { BrowserTab, css, open_blank_tab }

with test_tabs

fn open_sized(width: Int, height: Int, has_touch: Bool = true) -> BrowserTab {
  tab = open_blank_tab()
  if has_touch { tab.add_touch_screen() }
  tab.resize(width, height)
  tab.visit("/")
  tab
}

test "every tool is clear of the panel on a phone that's held sideways" {
  set_time_limit(180s)
  (width, height) = each((641, 360), (667, 375), (700, 375), (740, 360))
  tab = open_sized(width, height)
  panel = tab.bounding_box(css(".side-panel"))
  for tool in ["Select", "Dent", "Trace", "Repair"] {
    expect not tab.bounding_box(css(".tool", text: tool)).overlaps(panel)
  }

  tab.tap(css(".tool", text: "Repair"))
  tab.finger_down(css("#sheet"), 750.0, 1750.0)
  tab.finger_up()
  expect tab.texts(css(".side-panel h2")) == ["Repair R14"]
}
