import test_tabs { css, open_tab, role }
import ../steps { enter, pick }

with test_tabs

test "the register has every entry, with those for an engineer first" {
  tab = open_tab("/")
  tab.click(role(:tab, "Register"))
  expect tab.texts(css(".summary dd")) == ["D3, D4, D5, D6, D11, D12", "D9", "D2, D7, D8, D13"]
  expect tab.texts(css(".register-table .entry-tag")).join(" ")
    == "D3 D4 D5 D6 D11 D12 D9 D2 D7 D8 D13 R1 R10"

  lines = tab.texts(css(".register-table tbody tr"))
  expect lines[1]
    == "D4 Engineer review The group is too large. FR9–FR10, S1L–S2L "
      + "90 mm aft of FR9, 95 mm from S1L toward S2L 70 × 70 0.60 55 FR9 1151 R1 G1 spans 376 Hail."
  expect lines[11]
    == "R1 Old repair FR6–FR7, S1R–S1L 250 mm aft of FR6, 125 mm from S1R "
      + "toward S1L 320 × 200 – – – Doubler over a lightning strike."
  expect lines[2].contains("0.80 60 S2L") and lines[9].contains("G2 spans 190")
}

test "the register follows the chart and the limits" {
  tab = open_tab("/")
  pick(tab, "D9")
  tab.type("Depth (mm)", "1.7")
  tab.click(role(:tab, "Limits"))
  enter(tab, "Max depth, side", "1.8")
  enter(tab, "Spacing limit (mm)", "60")
  tab.click(role(:tab, "Register"))
  expect tab.texts(css(".summary dd"))
    == ["D3, D11, D12, D13", "None", "D2, D4, D5, D6, D7, D8, D9"]
  expect tab.texts(css(".limits-table tbody tr")) == [
    "Max depth 1.50 1.80 2.50",
    "Max span 200 250 300",
    "Min width ÷ depth 40 30 25",
    "Min to rivets 25 20 15",
    "Min to a repair 100 80 60",
  ]
  expect tab.is_visible("Dents closer than 60 mm are assessed as one group.")
}

test "a line leads to its entry on the chart" {
  tab = open_tab("/")
  tab.click(role(:tab, "Register"))
  tab.click("Show D12 on the chart")
  expect tab.texts(css(".side-panel h2")) == ["Dent D12"]
}

test "printing from the chart's screen gives the register" {
  tab = open_tab("/")
  tab.click(role(:tab, "Register"))
  tab.type("Inspected by", "Ines")
  tab.click(role(:tab, "Chart"))
  expect tab.is_visible(css("#sheet")) and not tab.is_visible(css(".report"))
  tab.set_printing(true)
  expect not tab.is_visible(css("#sheet"))
  expect tab.texts(css(".register-table .entry-tag")).size == 13
  expect tab.value("Inspected by") == "Ines" and tab.value("Aircraft") == "Trainer 07"
  expect tab.has_text(css("hgroup"), "Mar 1, 2027")
}
