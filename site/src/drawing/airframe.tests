import test_tabs { BrowserTab, css, open_tab }
import ../steps { drag, pick }

fn in_sight(tab: BrowserTab) -> List<Int> {
  List.filled_by(13, i => i + 1).filter(number => tab.count(css("[data-spot='{number}']")) > 0)
}

test "the aircraft rolls with the drawing, and hides what's on its far side" with test_tabs {
  tab = open_tab("/")
  expect in_sight(tab) == [1, 2, 4, 5, 6, 12, 13]

  // The repair reaches nine degrees to each side of the crown.
  expect tab.attribute(css("[data-spot='1']"), "points") == "2590,-100 2910,-100 2910,100 2590,100"
  drag(tab, [(250, 1000), (250, 2500)])
  expect in_sight(tab) == [2, 3, 7, 8, 10, 11]
}

test "the aircraft turns to face the chosen entry" with test_tabs {
  tab = open_tab("/")
  pick(tab, "D3")
  expect tab.attribute(css(".ring"), "cx") == "4750" and tab.attribute(css(".ring"), "cy") == "0"
}

test "seen from the left, the fin points up and the left wing is near" {
  expect turned(0, 2000, 3000.0).0 == -2000.0 and nearness(wing, 3000.0) > 0.0
}
