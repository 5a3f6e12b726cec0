import test_tabs { css, open_tab, role }
import ../steps { Counts, enter, example_totals, pick, totals, verdict }

with test_tabs

test "the spacing limit decides which dents are grouped" {
  tab = open_tab("/")
  tab.click(role(:tab, "Limits"))

  // The hail dents are 91 mm and 94 mm apart, and either pair alone is too large.
  enter(tab, "Spacing limit (mm)", "92")
  expect totals(tab) == Counts { review: 5, incomplete: 1, pass: 5 }
  enter(tab, "Spacing limit (mm)", "91")
  expect totals(tab) == Counts { review: 3, incomplete: 1, pass: 7 }
  tab.click("Restore the standard limits")
  expect totals(tab) == example_totals and tab.value("Spacing limit (mm)") == "100"
}

test "each cell of the table sets its own limit" {
  set_time_limit(120s)
  tab = open_tab("/")
  tab.click(role(:tab, "Limits"))
  for z, zone in Zone.all {
    for r, row in rows { enter(tab, "{row.title}, {zone.name}", "{z + 1}{r}") }
  }

  tab.reload()
  for (tag, z) in [("D4", 1), ("D2", 2), ("D7", 3)] {
    pick(tab, tag)
    expect tab.texts(css(".checks .figure small"))
      == ["max {z}0.00", "max {z}1", "min {z}2", "min {z}3", "min {z}4"]
  }

  tab.click(role(:tab, "Limits"))
  expect rows.map(row => tab.value("{row.title}, side")) == ["20.00", "21", "22", "23", "24"]
}

test "a limit that's blank or out of range is turned down" {
  set_time_limit(120s)
  tab = open_tab("/")
  tab.click(role(:tab, "Limits"))
  for text in ["", "0", "-3", "lots", "1001"] {
    enter(tab, "Spacing limit (mm)", text)
    enter(tab, "Max depth, side", text)
    expect tab.value("Spacing limit (mm)") == "100" and tab.value("Max depth, side") == "2.00"
  }

  expect tab.is_disabled("Undo")
}

test "the loosest limits don't pass a dent that has no depth" {
  tab = open_tab("/")
  tab.click(role(:tab, "Limits"))
  enter(tab, "Max depth, side", "99.99")
  enter(tab, "Min width ÷ depth, side", "0")
  expect totals(tab) == Counts { review: 5, incomplete: 1, pass: 5 }
  pick(tab, "D9")
  expect verdict(tab) == "Depth missing Measure the depth of D9."
}

test "no limit passes a dent on a door" {
  tab = open_tab("/")
  pick(tab, "D13")
  enter(tab, "Around from seam", "750")
  expect verdict(tab) == "Engineer review The dent is on a door or a window and too near rivets."
  tab.click(role(:tab, "Limits"))
  enter(tab, "Min to rivets, side", "0")
  pick(tab, "D13")
  expect verdict(tab) == "Engineer review The dent is on a door or a window."
}

test "a depth limit can have a comma, but not an exponent" {
  tab = open_tab("/")
  tab.click(role(:tab, "Limits"))
  for text in ["1,5", "1e1"] {
    enter(tab, "Max depth, side", text)
    expect totals(tab) == Counts { review: 7, incomplete: 1, pass: 3 }
  }
}

test "every field for a depth reads the same text as the same depth" {
  set_time_limit(180s)
  (text, depth): (Text, Text?) = each(
    ("0,75", "0.75"),
    (" .8", "0.80"),
    ("3.", "3.00"),
    ("2.5e-1", none),
    ("+1", none),
    ("1.505", none),
  )
  tab = open_tab("/")
  tab.click(css(".entries button", showing: "D9"))
  enter(tab, "Depth (mm)", text)
  tab.click(role(:tab, "Limits"))
  for zone in Zone.all { enter(tab, "Max depth, {zone.name}", text) }
  expect tab.has_text(css("body"), "0.01 to 99.99") == (depth is none)

  tab.click(role(:tab, "Register"))
  expect tab.texts(css("tr", showing: "D9"))[0].contains("200 × 130 {depth else "–"}")
  expect tab.texts(css(".limits-table tbody tr"))[0]
    == "Max depth {depth.map(it => "{it} {it} {it}") else "1.50 2.00 2.50"}"
}
