import test_tabs { css, open_tab, role }
import ../steps { heading, pick }

with test_tabs

test "the keyboard goes from the list into an entry's panel, and back to that entry" {
  tab = open_tab("/")
  listed = css(".entries button", showing: "D3")
  tab.press_in(listed, "enter")
  tab.press("tab")
  expect heading(tab) == "Dent D3" and tab.is_focused(role(:button, "All entries"))
  tab.press("enter")
  expect tab.is_focused(listed)
}

test "whichever button opens an entry, Tab goes on in its panel" {
  set_time_limit(120s)
  tab = open_tab("/")
  pick(tab, "D4")
  button = each("Open D5", "Show D5 on the chart")
  if button != "Open D5" { tab.click(role(:tab, "Register")) }
  tab.press_in(button, "enter")
  tab.press("tab")
  expect heading(tab) == "Dent D5" and tab.is_focused(role(:button, "All entries"))
}

test "Escape in an entry's panel goes back to that entry in the list" {
  tab = open_tab("/")
  pick(tab, "D4")
  tab.press_in(each("Zoom to it", "Remarks"), "escape")
  expect tab.is_focused(css(".entries button", showing: "D4"))
}

test "no key on any button of an entry's panel lets the focus out of the side panel" {
  set_time_limit(300s)
  tab = open_tab("/")
  pick(tab, "D4")
  button = each("All entries", "Zoom to it", "Delete", "Open D4", "Open D6")
  tab.press_in(button, each("enter", "escape", "delete"))
  tab.press("tab")
  expect tab.count(css(".side-panel :focus")) == 1
}

test "choosing and leaving an entry on the drawing leaves the focus there" {
  tab = open_tab("/")
  pick(tab, "D4")
  expect tab.is_focused(css("#sheet"))
  tab.press("escape")
  expect tab.is_focused(css("#sheet")) and tab.count(css(".entries li")) == 13
}
