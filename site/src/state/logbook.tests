import test_tabs { BrowserTab, css, open_tab, role }

with test_tabs

// Reads the whole register, and goes back to the chart.
fn register(tab: BrowserTab) -> Text {
  tab.click(role(:tab, "Register"))
  shown = tab.screen()
  tab.click(role(:tab, "Chart"))
  shown
}

fn type_a_burst(tab: BrowserTab, place: Str) {
  if place is "Aircraft" | "Inspected by" {
    tab.click(role(:tab, "Register"))
  } else {
    tab.click(role(:tab, "Chart"))
    tab.press("escape")
    tab.click(css(".entries button", showing: "D2"))
  }

  if place == "the drawing" {
    for _ in 0..2 { tab.press_in(css("#sheet"), "left") }
  } else {
    tab.type(place, "12")
  }
}

test "each burst of typing is its own step to undo, however the one before was left" {
  set_time_limit(300s)
  tab = open_tab("/")
  untouched = register(tab)
  type_a_burst(tab, each("Depth (mm)", "Remarks", "the drawing", "Aircraft"))
  tab.press(each("tab", "escape"))
  between = register(tab)
  type_a_burst(tab, "Inspected by")
  expect register(tab) != between and between != untouched
  for earlier in [between, untouched] {
    tab.click("Undo")
    expect register(tab) == earlier
  }
}

// A test can't kill its browser, so this checks that the chart is in the area that outlasts that.
test "a change is saved where a crash can't take it" {
  tab = open_tab("/")
  type_a_burst(tab, "Aircraft")
  expect (tab.stored(:unsent, "dent-chart") else "").contains(`"aircraft":"12"`)
}
