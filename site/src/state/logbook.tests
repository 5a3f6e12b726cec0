import test_tabs { BrowserTab, css, open_tab, role }
import ../rules/shapes { chart_of, oval }
import ../steps {
  Counts, example_totals, open_chart, pick, save_in_another_tab, stored_chart, totals,
}

with test_tabs

// Reads the whole register, and goes back to the chart.
fn register(tab: BrowserTab) -> Text {
  tab.click(role(:tab, "Register"))
  shown = tab.screen()
  tab.click(role(:tab, "Chart"))
  shown
}

fn type_a_burst(tab: BrowserTab, place: Str) {
  if place is "Aircraft" | "Inspected by" {
    tab.click(role(:tab, "Register"))
  } else {
    tab.click(role(:tab, "Chart"))
    tab.press("escape")
    tab.click(css(".entries button", showing: "D2"))
  }

  if place == "the drawing" {
    for _ in 0..2 { tab.press_in(css("#sheet"), "left") }
  } else {
    tab.type(place, "12")
  }
}

test "each burst of typing is its own step to undo, however the one before was left" {
  set_time_limit(300s)
  tab = open_tab("/")
  untouched = register(tab)
  type_a_burst(tab, each("Depth (mm)", "Remarks", "the drawing", "Aircraft"))
  tab.press(each("tab", "escape"))
  between = register(tab)
  type_a_burst(tab, "Inspected by")
  expect register(tab) != between and between != untouched
  for earlier in [between, untouched] {
    tab.click("Undo")
    expect register(tab) == earlier
  }
}

// A test can't kill its browser, so this checks that the chart is in the area that outlasts that.
test "a change is saved where a crash can't take it" {
  tab = open_tab("/")
  type_a_burst(tab, "Aircraft")
  expect stored_chart(tab)?.aircraft == "12"
}

test "a chart that an earlier version saved still opens, and its changes are kept" {
  set_time_limit(120s)
  earlier_chart = chart_of([(oval(200, 950, 90, 90), none), (oval(1200, 950, 90, 90), 1.0)])
  tab = open_chart(earlier_chart)
  expect totals(tab) == Counts { incomplete: 1, pass: 1 }
  is_replaced = each(false, true)
  if is_replaced {
    for button in ["New", "Example chart", "Replace"] { tab.click(button) }
  } else {
    type_a_burst(tab, "Depth (mm)")
  }

  tab.reload()
  expect totals(tab)
    == if is_replaced { example_totals } else { Counts { review: 1, incomplete: 1 } }
  expect tab.browser_messages().is_empty()
}

test "a change that can't be saved is reported, and is saved with the next one that can" {
  set_time_limit(120s)
  tab = open_tab("/")
  tab.set_storage_full(true)
  type_a_burst(tab, "Depth (mm)")
  expect tab.has_text(role(:alert), "couldn't be saved")
  tab.set_storage_full(false)
  type_a_burst(tab, "Remarks")
  tab.reload()
  expect totals(tab) == Counts { review: 7, incomplete: 1, pass: 3 }
}

test "a tab that has been asleep doesn't erase what another has saved" {
  tab = open_tab("/")
  type_a_burst(tab, "Remarks")
  other = chart_of([(oval(200, 950, 90, 90), none)])
  save_in_another_tab(tab, other, is_heard: false)
  tab.click(each("Undo", "Delete"))
  tab.reload()
  expect totals(tab) == Counts { incomplete: 1 }
}

test "undoing a name leaves the depth that was typed before Escape" {
  tab = open_tab("/")
  pick(tab, "D2")
  tab.type("Depth (mm)", "3")
  tab.press("escape")
  tab.click(role(:tab, "Register"))
  tab.type("Inspected by", "Ines")
  tab.click(role(:tab, "Chart"))
  tab.click("Undo")
  expect totals(tab) == Counts { review: 7, incomplete: 1, pass: 3 }
}

test "two tabs keep each other's work, and can't undo it" {
  (first, second) = (open_tab("/"), open_tab("/"))
  pick(first, "D9")
  pick(second, "D3")
  first.type("Depth (mm)", "1")
  second.type("Depth (mm)", "1")
  expect first.is_disabled("Undo")
  pick(first, "D3")
  first.click("Delete")
  expect totals(second) == Counts { review: 5, pass: 5 }
}
