import test_tabs { css, open_tab }

with test_tabs

test "the keyboard goes from the list into an entry's panel, and back to that entry" {
  tab = open_tab("/")
  listed = css(".entries button", showing: "D3")
  tab.press_in(listed, "enter")
  tab.press("tab")
  expect tab.texts(css(".side-panel h2")) == ["Dent D3"] and tab.is_focused("All entries")
  tab.press("enter")
  expect tab.is_focused(listed)
}
