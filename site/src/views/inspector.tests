import test_tabs { css, open_tab, wait }
import ../rules/shapes { chart_of, disc, without_rivet_limit }
import ../steps { checks, drag, enter, example_totals, open_chart, pick, totals, verdict }

with test_tabs

test "the overview counts dents, and lists repairs too" {
  tab = open_tab("/")
  expect totals(tab) == example_totals
  expect tab.count(css(".entries li")) == 13
  expect tab.texts(css(".entries li"))[..3] == [
    "R1 Old repair FR6–FR7, S1R–S1L",
    "D2 Within limits FR3–FR4, S5R–S4R 1.20 mm deep",
    "D3 Engineer review FR10–FR11, S6R–S5R 3.40 mm deep",
  ]
}

test "a click on a dent shows where it is, and each figure against its limit" {
  tab = open_tab("/")
  drag(tab, [(3340, 500)])
  expect verdict(tab) == "Engineer review The dent is too near a repair."
  expect checks(tab) == [
    "✓ Depth D11 1.00 mm max 2.50",
    "✓ Span end to end 100 mm max 300",
    "✓ Width ÷ depth D11 is 90 mm wide 90 min 25",
    "✓ To rivets D11 to S6R 80 mm min 15",
    "! To a repair D11 to R10 40 mm min 60",
  ]
  expect tab.texts(css(".location"))
    == ["FR7–FR8, S7R–S6R The center is 340 mm aft of FR7, 125 mm from S7R toward S6R."]
}

test "a group shows the worst figure of any of its dents" {
  tab = open_tab("/")
  pick(tab, "D4")
  expect verdict(tab) == "Engineer review The group is too large."
  expect tab.texts(css(".members button")) == ["D4", "D5", "D6"]
  expect checks(tab) == [
    "✓ Depth D5 0.80 mm max 1.50",
    "! Span whole group 376 mm max 200",
    "✓ Width ÷ depth D5 is 70 mm wide 87 min 40",
    "✓ To rivets D4 to FR9 55 mm min 25",
    "✓ To a repair D4 to R1 1151 mm min 100",
  ]
}

test "the checks that need a depth aren't ticked without one" {
  tab = open_tab("/")
  tab.click(css("#sheet .tag", text: "D9 ?"))
  expect verdict(tab) == "Depth missing Measure the depth of D9."
  expect tab.texts(css(".checks .sign")) == ["?", "✓", "?", "✓", "✓"]
}

test "choosing from the list zooms in, and a click on bare skin goes back to the list" {
  tab = open_tab("/")
  tab.click(css(".entries button", showing: "D7"))
  wait(1s)
  expect tab.texts(css("#sheet .tag")) == ["D7 ✓", "D8 ✓"]
  drag(tab, [(2400, 250)])
  expect totals(tab) == example_totals
}

test "a dent on a door has a failed row, which goes when it's moved off" {
  tab = open_chart(without_rivet_limit(chart_of([(disc(750, 3000, 60), 0.5)])))
  pick(tab, "D1")
  expect verdict(tab) == "Engineer review The dent is on a door or a window."
  expect tab.texts(css(".checks .sign")) == ["✓", "✓", "✓", "✓", "✓", "!"]
  expect checks(tab)[5] == "! Door or window D1 is on it Cabin door not allowed"

  enter(tab, "Aft of FR1", "2500")
  enter(tab, "Around from seam", "2000")
  expect verdict(tab) == "Within limits The dent meets every limit."
  expect tab.texts(css(".checks .sign")) == ["✓", "✓", "✓", "✓", "✓"]
}
