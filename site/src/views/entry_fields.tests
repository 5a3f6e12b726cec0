import test_tabs { css, open_tab, role }
import ../steps { Counts, checks, enter, example_totals, open_on_desktop, pick, totals, verdict }

with test_tabs

test "the verdict follows the depth as it's typed" {
  tab = open_tab("/")
  pick(tab, "D9")
  tab.type("Depth (mm)", "2.01")
  expect verdict(tab) == "Engineer review The dent is too deep."
  tab.type("Depth (mm)", "2")
  expect verdict(tab) == "Within limits The dent meets every limit."
}

test "a depth that's cleared or mistyped takes the pass from its whole group" {
  tab = open_tab("/")
  pick(tab, "D7")
  for text in ["", "0", "-1", "1.1x", "1.105", "100"] {
    tab.type("Depth (mm)", "1")
    expect verdict(tab) == "Within limits The group meets every limit."
    tab.type("Depth (mm)", text)
    expect verdict(tab) == "Depth missing Measure the depth of D7."
    expect tab.value("Depth (mm)") == text
    expect (tab.attribute("Depth (mm)", "aria-invalid") == "true") == (text != "")
  }

  pick(tab, "D8")
  expect verdict(tab) == "Depth missing Measure the depth of D7."
  expect tab.value("Depth (mm)") == "0.90"
}

test "what's typed outlasts a reload, even if the field was never left" {
  tab = open_tab("/")
  pick(tab, "D9")
  tab.type("Depth (mm)", "1,5")
  tab.type("Remarks", "Gauge borrowed.")
  tab.reload()
  pick(tab, "D9")
  expect tab.value("Depth (mm)") == "1.50" and tab.value("Remarks") == "Gauge borrowed."
}

test "a burst of typing is one step to undo" {
  tab = open_tab("/")
  pick(tab, "D2")
  tab.type("Depth (mm)", "3.25")
  tab.type("Remarks", "Worse.")
  tab.click("Undo")
  expect tab.value("Remarks") == "Smooth, with the paint intact."
    and tab.value("Depth (mm)") == "3.25"
  tab.click("Undo")
  expect tab.value("Depth (mm)") == "1.20" and tab.is_disabled("Undo")
  tab.click("Redo")
  expect tab.value("Depth (mm)") == "3.25"
}

test "a dent can be placed and sized by numbers" {
  tab = open_tab("/")
  pick(tab, "D2")
  for (field, text) in [
    ("Aft of FR1", "1100"), ("Around from seam", "0"), ("Size along", "180"), ("Size around", "50"),
    ("Size along", "0"),
  ] {
    enter(tab, field, text)
  }

  expect checks(tab)[1..4] == [
    "✓ Span end to end 180 mm max 300",
    "✓ Width ÷ depth D2 is 50 mm wide 41 min 25",
    "! To rivets D2 to FR3 10 mm min 15",
  ]
}

test "a dent that's placed past the nose or the tail is moved back onto the skin" {
  tab = open_on_desktop()
  pick(tab, "D2")
  for (typed, shown, frame) in [("0", "70", "FR1"), ("6000", "5930", "FR13")] {
    enter(tab, "Aft of FR1", typed)
    expect tab.value("Aft of FR1") == shown
    expect checks(tab)[3] == "! To rivets D2 to {frame} 0 mm min 20"
    expect verdict(tab) == "Engineer review The dent is too near rivets."
  }
}

test "deleting the middle of a chain lets its ends pass" {
  tab = open_tab("/")
  pick(tab, "D5")
  tab.click("Delete")
  expect totals(tab) == Counts { review: 3, incomplete: 1, pass: 6 }
  tab.click("Undo")
  expect totals(tab) == example_totals
}
