import test_tabs { css, open_tab, role }
import ../steps { Counts, bounds_fields, example_totals, hold, pick, totals }

with test_tabs

test "a dent can be marked, moved and deleted with the keys alone" {
  tab = open_tab("/")
  for name in ["d", "enter"] { tab.press(name) }
  expect tab.is_focused("Depth (mm)") and bounds_fields(tab) == ["3000", "2000", "80", "80"]
  for name in ["shift+right", "left", "up"] { tab.press_in(css("#sheet"), name) }
  expect bounds_fields(tab) == ["3045", "1995", "80", "80"]
  tab.press("delete")
  expect totals(tab) == example_totals
  tab.press("ctrl+z")
  tab.press("ctrl+z")
  pick(tab, "D14")
  expect bounds_fields(tab) == ["3000", "2000", "80", "80"]
}

test "a key in the middle of a drag takes back the drag, and nothing else" {
  set_time_limit(120s)
  tab = open_tab("/")
  pick(tab, "D2")
  tab.type("Depth (mm)", "1.3")
  hold(tab, [(1250, 1000), (1500, 1500)])
  expect tab.value("Aft of FR1") == "1500"
  tab.press(each("escape", "ctrl+z", "delete"))
  tab.pointer_up()
  expect tab.value("Aft of FR1") == "1250" and tab.value("Depth (mm)") == "1.3"
}

test "keys leave the chart alone from a field, and from the register" {
  tab = open_tab("/")
  pick(tab, "D2")
  tab.type("Remarks", "dirt?")
  tab.press("delete")
  expect tab.attribute("Select", "aria-pressed") == "true"
  tab.click(role(:tab, "Register"))
  tab.press("delete")
  expect tab.count(css(".register-table .entry-tag")) == 13
}

test "the Delete key deletes the chosen entry even while a menu is open" {
  tab = open_tab("/")
  pick(tab, "D2")
  tab.click("New")
  tab.press("delete")
  expect totals(tab) == Counts { review: 6, incomplete: 1, pass: 3 }
  expect tab.is_visible("Blank chart")
}
