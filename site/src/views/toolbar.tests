import test_tabs { BoundingBox, BrowserTab, css }
import ../steps { heading, open_sized }

with test_tabs

test "every tool is clear of the panel on a phone that's held sideways" {
  set_time_limit(180s)
  (width, height) = each((641, 360), (667, 375), (700, 375), (740, 360))
  tab = open_sized(width, height)
  panel = tab.bounding_box(css(".side-panel"))
  for tool in ["Select", "Dent", "Trace", "Repair"] {
    expect not tab.bounding_box(css(".tool", text: tool)).overlaps(panel)
  }

  tab.tap(css(".tool", text: "Repair"))
  tab.finger_down(css("#sheet"), 750.0, 1750.0)
  tab.finger_up()
  expect heading(tab) == "Repair R14"
}

fn holds(outer: BoundingBox, inner: BoundingBox) -> Bool {
  outer.x <= inner.x
    and outer.y <= inner.y
    and inner.x + inner.width <= outer.x + outer.width
    and inner.y + inner.height <= outer.y + outer.height
}

// Whether each button above the drawing is in the window, with no other button or part over it.
fn are_in_reach(tab: BrowserTab, width: Int, height: Int) -> Bool {
  window = BoundingBox { x: 0.0, y: 0.0, width: F64(width), height: F64(height) }
  buttons = tab.bounding_boxes(css(".toolbar button, .masthead button"))
  parts = buttons + tab.bounding_boxes(css(".side-panel, #board"))
  buttons.all(button => holds(window, button) and parts.count(part => part.overlaps(button)) == 1)
}

test "all four tools show at any width, and each button that shows is wholly in reach" {
  set_time_limit(300s)
  height = each(360, 900)
  tab = open_sized(320, height, has_touch: each(true, false))

  // The layout changes at multiples of 16 pixels, and is tightest just past them.
  for width in [320] + List.filled_by(40, i => 321 + i * 16) + [1280, 2560] {
    tab.resize(width, height)
    expect tab.texts(css(".tool")) == ["Select", "Dent", "Trace", "Repair"]
    expect (width, are_in_reach(tab, width, height)) == (width, true)
  }
}
