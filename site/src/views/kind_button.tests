import json
import test_tabs { BrowserTab, css, open_tab, role, wait }
import ../rules/cases
import ../rules/chart { Chart }
import ../rules/example { example_chart }
import ../rules/shapes { chart_of, oval }
import ../steps {
  Counts, bounds_fields, checks, downloaded_chart, drag, heading, open_chart, pick,
  save_in_another_tab, stored_chart, totals, verdict,
}

with test_tabs

const to_repair = "Change to a repair"
const to_dent = "Change to a dent"

fn saved(tab: BrowserTab) -> Chart { stored_chart(tab) else panic("nothing is saved") }

fn drawn_corners(tab: BrowserTab, number: Int) -> List<Text> {
  points = tab.attribute(css("#sheet [data-turn='0'] [data-entry='{number}'] .outline"), "points")
  (points else panic("it isn't drawn")).split(' ').list().map(corner => "{corner}")
}

fn register_line(tab: BrowserTab, tag: Str) -> Text {
  tab.texts(css(".register-table tbody tr")).first_where(line => line.starts_with("{tag} "))
    else panic("there's no such line")
}

test "a changed dent stays chosen, and the totals, the register, a reload and a download follow" {
  set_time_limit(120s)
  tab = open_tab("/")
  pick(tab, "D12")
  tab.click(to_repair)
  expect heading(tab) == "Repair R12" and not tab.is_visible("Depth (mm)")
  expect bounds_fields(tab) == ["1490", "2500", "130", "100"]
  expect tab.value("Remarks") == "Air bridge canopy. Check the frame from inside."

  if each(false, true) { tab.reload() } else { tab.click("All entries") }
  expect totals(tab) == Counts { review: 5, incomplete: 1, pass: 4 }
  tab.click(role(:tab, "Register"))
  expect tab.count(css(".register-table tbody tr")) == 13
  expect register_line(tab, "R12").starts_with("R12 Old repair")
  expect register_line(tab, "R12")
    .ends_with("130 × 100 – – – Air bridge canopy. Check the frame from inside.")
  expect register_line(tab, "D2").contains(" 1410 R12 ")

  expect json.decode<Chart>(downloaded_chart(tab)).find(12)?.tag() == "R12"
  tab.click(role(:tab, "Chart"))
  tab.click("Dent")
  drag(tab, [(250, 2000)])
  expect heading(tab) == "Dent D14"
}

test "one Undo puts a changed dent back in its chain, with its depth" {
  set_time_limit(120s)
  tab = open_tab("/")
  pick(tab, "D5")
  tab.click(to_repair)
  for (tag, mm) in [("D4", 82), ("D6", 86)] {
    pick(tab, tag)
    expect verdict(tab) == "Engineer review The dent is too near a repair."
    expect checks(tab)[4] == "! To a repair {tag} to R5 {mm} mm min 100"
  }

  tab.click("Undo")
  pick(tab, "D5")
  expect tab.value("Depth (mm)") == "0.80"
  expect checks(tab)[1] == "! Span whole group 376 mm max 200"
}

test "a changed repair shows its new group at once, and is listed to be measured" {
  set_time_limit(120s)
  tab = open_tab("/")
  pick(tab, "R10")
  tab.click(to_dent)
  expect heading(tab) == "Dent D10" and tab.value("Depth (mm)") == ""
  expect bounds_fields(tab) == ["3150", "500", "200", "180"]
  expect verdict(tab) == "Engineer review The group is too large. Measure the depth of D10."
  expect tab.texts(css(".members button")) == ["D10", "D11"]
  expect checks(tab)[1] == "! Span whole group 340 mm max 300"
  tab.click(role(:tab, "Register"))
  expect tab.texts(css(".summary div")).last() == "To measure D9, D10"
}

test "the keyboard changes a dent and changes it back, and keeps its place in the panel" {
  set_time_limit(120s)
  tab = open_tab("/")
  tab.press_in(css("#entry-2"), "enter")
  for _ in 0..4 { tab.press("tab") }
  expect tab.is_focused(to_repair)
  tab.press("enter")
  expect heading(tab) == "Repair R2" and tab.is_focused(to_dent)
  tab.press("space")
  expect heading(tab) == "Dent D2" and tab.is_focused(to_repair)
  expect verdict(tab).starts_with("Depth missing") and tab.value("Depth (mm)") == ""

  for _ in 0..2 { tab.press("ctrl+z") }
  expect verdict(tab).starts_with("Within limits") and tab.value("Depth (mm)") == "1.20"
}

test "a trace is drawn as a rectangle and then an oval, and two Undos bring it back" {
  set_time_limit(120s)
  tab = open_tab("/")
  pick(tab, "D9")
  traced = drawn_corners(tab, 9)
  tab.press_in(to_repair, "enter")
  expect drawn_corners(tab, 9) == ["3150,3185", "3350,3185", "3350,3315", "3150,3315"]
  tab.press_in(to_dent, "enter")
  expect drawn_corners(tab, 9).size == 32
  for _ in 0..2 { tab.click("Undo") }
  expect drawn_corners(tab, 9) == traced and traced.size == 12
}

test "one Undo gives back exactly the chart that was there, with what had just been typed" {
  set_time_limit(180s)
  tab = open_chart(cases.decided_chart())
  (number, button) = each((3, to_repair), (9, to_repair), (10, to_dent), (14, to_dent))
  tab.click(css("#entry-{number}"))
  tab.type("Remarks", "Wrong tool.")
  before = saved(tab)
  tab.click(button)
  after = saved(tab)
  tab.click("Undo")
  expect saved(tab) == before and before != after
  tab.click("Redo")
  expect saved(tab) == after
}

test "a full chart allows a change" {
  set_time_limit(120s)
  tab = open_chart(
    chart_of(List.filled_by(200, i => (oval(1000 + i % 20 * 240, i / 20 * 400, 60, 60), none)))
  )
  tab.click(css("#entry-1"))
  tab.click(to_repair)
  expect heading(tab) == "Repair R1" and saved(tab).entries.size == 200
}

test "a double click changes an entry once, and doesn't just erase its depth" {
  tab = open_tab("/")
  pick(tab, "D2")
  tab.double_click(to_repair)
  expect heading(tab) == "Repair R2"
}

test "a finger changes an entry both ways on a phone" {
  set_time_limit(120s)
  tab = open_tab("/")
  tab.resize(375, 740)
  tab.tap(css("#entry-2"))
  for (button, expected) in [(to_repair, "Repair R2"), (to_dent, "Dent D2")] {
    // Sooner than this, a tap in the same place is dropped as half of a double tap.
    wait(1s)
    tab.tap(button)
    expect heading(tab) == expected and tab.count(css(".side-panel :focus")) == 1
    expect not tab.overflows_horizontally(css("html, .screen, .panel-body"))
  }
}

test "a dent that has an order says why it can't be changed, until that's withdrawn" {
  why = "Not while it has a repair order."
  tab = open_chart(cases.decided_chart())
  for tag in ["D5", "D4"] {
    pick(tab, tag)
    expect tab.is_disabled(to_repair) and tab.is_visible(why)
  }

  tab.click("Withdraw")
  expect not tab.is_visible(why)
  tab.click(to_repair)
  expect heading(tab) == "Repair R4"
}

test "a tab that has been asleep neither closes another's order nor reverses its change" {
  set_time_limit(120s)
  tab = open_tab("/")
  pick(tab, "D3")
  var other = example_chart()
  is_ordered = each(true, false)
  if is_ordered { cases.order(edit other, 3) } else { other.change_kind(3, :repair) }
  save_in_another_tab(tab, other, is_heard: false)
  tab.press_in(to_repair, "enter")
  expect saved(tab) == other and heading(tab) == if is_ordered { "Dent D3" } else { "Repair R3" }
  expect tab.count(css(".side-panel :focus:not(:disabled)")) == 1
}
