import test_tabs { css, open_tab, role }

with test_tabs

test "Help opens by its key or its button" {
  tab = open_tab("/")
  if each(true, false) { tab.press("?") } else { tab.click("Help") }
  expect tab.is_visible(role(:dialog, "How the chart works"))
  expect tab.has_text(role(:dialog), "the largest circle that fits inside it")
  tab.click("Close")
  expect tab.count(role(:dialog)) == 0
}

test "Help gives the rules for decisions, and the sign of each result" {
  tab = open_tab("/")
  tab.click("Help")
  for words in ["An acceptance needs every depth.", "A repair order never lapses", "△"] {
    expect tab.has_text(css("dialog"), words)
  }
}

test "Help says how to change an entry that was marked with the wrong tool" {
  tab = open_tab("/")
  tab.click("Help")
  expect tab.has_text(css("dialog"), "Change to a repair or Change to a dent keeps its number")
}

test "Help says how to trace a curved crease" {
  tab = open_tab("/")
  tab.click("Help")
  expect tab.has_text(
    css("dialog"),
    "ends are joined by a straight line, so a curved crease has to be traced out and back.",
  )
}
