import test_tabs { BrowserTab, css, open_tab, role }
import ../rules/cases
import ../rules/chart { Entry }
import ../rules/deciding
import ../rules/decision { Signature }
import ../rules/example { example_chart }
import ../rules/shapes { box, chart_of, disc, without_rivet_limit }
import ../steps { downloaded_spreadsheet, enter, heading, open_chart, open_on_desktop, pick }

with test_tabs

test "the register has every entry, with those for an engineer first" {
  tab = open_tab("/")
  tab.click(role(:tab, "Register"))
  expect tab.texts(css(".summary div")) == [
    "! Engineer review (6) D3, D4, D5, D6, D11, D12",
    "✕ Repair required (0) None",
    "? Depth missing (1) D9",
    "△ Accepted (0) None",
    "✓ Within limits (4) D2, D7, D8, D13",
    "■ Repaired (0) None",
    "To measure D9",
  ]
  expect tab.texts(css(".register-table .entry-tag")).join(" ")
    == "D3 D4 D5 D6 D11 D12 D9 D2 D7 D8 D13 R1 R10"

  lines = tab.texts(css(".register-table tbody tr"))
  expect lines[1]
    == "D4 Engineer review The group is too large. The group spans 376 mm (crown max 200). "
      + "FR9–FR10, S1L–S2L "
      + "90 mm aft of FR9, 95 mm from S1L toward S2L 70 × 70 0.60 55 FR9 1151 R1 G1 spans 376 Hail."
  expect lines[11]
    == "R1 Old repair FR6–FR7, S1R–S1L 250 mm aft of FR6, 125 mm from S1R "
      + "toward S1L 320 × 200 – – – Doubler over a lightning strike."
  expect lines[2].contains("0.80 60 S2L") and lines[9].contains("G2 spans 190")
}

test "the register can be sorted by depth, and is printed whole in that order" {
  tab = open_on_desktop()
  tab.click(role(:tab, "Register"))
  tab.click(css(".register-table th button", text: "Depth"))
  for is_printing in [false, true] {
    tab.set_printing(is_printing)
    listed = tab.texts(css(".register-table .entry-tag"))
    expect listed[..10].join(" ") == "D6 D4 D12 D5 D8 D11 D7 D2 D13 D3"
    expect listed[10..].join(" ") == "R1 D9 R10"
  }
}

test "the register follows the chart and the limits" {
  tab = open_tab("/")
  pick(tab, "D9")
  tab.type("Depth (mm)", "1.7")
  tab.click(role(:tab, "Limits"))
  enter(tab, "Max depth, side", "1.8")
  enter(tab, "Spacing limit (mm)", "60")
  tab.click(role(:tab, "Register"))
  expect tab.texts(css(".summary dd"))
    == ["D3, D11, D12, D13", "None", "None", "None", "D2, D4, D5, D6, D7, D8, D9", "None", "None"]
  expect tab.texts(css(".limits-table tbody tr")) == [
    "Max depth 1.50 1.80 2.50",
    "Max span 200 250 300",
    "Min width ÷ depth 40 30 25",
    "Min to rivets 25 20 15",
    "Min to a repair 100 80 60",
  ]
  expect tab.is_visible("Dents closer than 60 mm are assessed as one group.")
}

test "the summary lists a dent that needs a depth, even in a group that has failed" {
  tab = open_tab("/")
  pick(tab, "D5")
  tab.type("Depth (mm)", "")
  if each(true, false) { tab.click(role(:tab, "Register")) } else { tab.set_printing(true) }
  expect tab.texts(css(".summary .to-measure")) == ["To measure D5, D9"]
  expect tab.texts(css(".summary .review dd")) == ["D3, D4, D5, D6, D11, D12"]
}

test "a line leads to its entry on the chart" {
  tab = open_tab("/")
  tab.click(role(:tab, "Register"))
  tab.click("Show D12 on the chart")
  expect heading(tab) == "Dent D12"
}

test "printing from the chart's screen gives the register" {
  tab = open_tab("/")
  tab.click(role(:tab, "Register"))
  tab.type("Inspected by", "Ines")
  tab.click(role(:tab, "Chart"))
  expect tab.is_visible(css("#sheet")) and not tab.is_visible(css(".report"))
  tab.set_printing(true)
  expect not tab.is_visible(css("#sheet"))
  expect tab.texts(css(".register-table .entry-tag")).size == 13
  expect tab.value("Inspected by") == "Ines" and tab.value("Aircraft") == "Trainer 07"
  expect tab.has_text(css("hgroup"), "Mar 1, 2027")
}

fn results(tab: BrowserTab) -> List<Text> {
  tab.texts(css(".register-table tbody tr > :nth-child(2)"))
}

test "a dent whose own figures are fine is told which neighbor fails its group" {
  tab = open_chart(chart_of([(disc(2140, 2000, 60), 0.5), (disc(2040, 2000, 60), 0.5)]))
  reason = "The group is too near rivets. D2 is 10 mm from FR5 (crown min 25)."
  saved = downloaded_spreadsheet(tab)
  expect saved[1].starts_with("D1,Engineer review,{reason},") and saved[1].contains(",0.50,95,")
  expect saved[2].starts_with("D2,Engineer review,{reason},")
  if each(true, false) { tab.click(role(:tab, "Register")) } else { tab.set_printing(true) }
  expect results(tab) == ["Engineer review {reason}", "Engineer review {reason}"]
  expect tab.texts(css(".register-table tbody tr"))[0].contains("60 × 60 0.50 95 ")
}

test "the register names the door that a dent is on" {
  tab = open_chart(without_rivet_limit(chart_of([(disc(750, 3000, 60), 0.5)])))
  tab.click(role(:tab, "Register"))
  expect results(tab) == ["Engineer review The dent is on a door or a window. D1 is on Cabin door."]
}

test "a dent on the border of two zones is told which one's limit it breaks" {
  tab = open_chart(without_rivet_limit(chart_of([(disc(1250, 1375, 100), 1.8)])))
  tab.click(role(:tab, "Register"))
  expect results(tab)
    == ["Engineer review The dent is too deep. D1 is 1.80 mm deep (crown max 1.50)."]
}

test "the longest reason is printed whole" {
  var made = chart_of([(disc(750, 3000, 60), 99.99), (disc(800, 3200, 400), none)])
  patch = box(700, 2900, 2000, 2000)
  _ = made.add(:repair, patch)
  made.update(Entry { number: 3, kind: :repair, outline: patch, remarks: "Doubler. ".repeat(30) })
  tab = open_chart(made)

  // These are the widths inside the margins of US Letter on its side, and of A4 upright.
  tab.resize(each(965, 703), 700)
  tab.set_printing(true)
  expect results(tab)[0]
    == "Engineer review The group is on a door or a window, too deep, too large, too sharp, "
      + "too near rivets and too near a repair. Measure the depth of D2. D1 is on Cabin door. "
      + "D1 is 99.99 mm deep (side max 2.00). The group spans 436 mm (side max 250). "
      + "D1's width ÷ depth is 0 (side min 30). D1 is 0 mm from Cabin door (side min 20). "
      + "D1 is 0 mm from R3 (side min 80)."
  expect not tab.overflows_horizontally(css("html, .register-table, .register-table td"))
  (reason, row) = (css(".register-table tbody small"), css(".register-table tbody tr"))
  (text, line) = (tab.bounding_boxes(reason)[0], tab.bounding_boxes(row)[0])
  expect text.y + text.height <= line.y + line.height
}

test "the register says when a minimum of 0 has switched a limit off" {
  tab = open_chart(chart_of([(disc(2500, 2000, 60), 0.5)]))
  expect tab.count(css(".limits-off")) == 0
  tab.click(role(:tab, "Limits"))
  expect tab.has_text(css(".side-panel"), "A minimum of 0 switches that limit off, even for a dent")
  for zone in ["crown", "side", "belly"] { enter(tab, "Min to rivets, {zone}", "0") }

  note = "The rivet limit is off for the crown, side and belly, where its minimum is 0."
  saved = downloaded_spreadsheet(tab)
  expect saved.size == 2
    and saved[0].ends_with("Repair date,Limits off")
    and saved[1].ends_with(note)
  if each(true, false) { tab.click(role(:tab, "Register")) } else { tab.set_printing(true) }
  expect tab.texts(css(".limits-off")) == [note]
  expect results(tab) == ["Within limits The dent meets every limit."]
}

test "printing with Help open gives the register, and none of the help" {
  tab = open_tab("/")
  tab.click("Help")
  tab.set_printing(true)
  expect not tab.is_visible(css("dialog"))
  expect tab.texts(css(".register-table .entry-tag")).size == 13
  tab.set_printing(false)
  expect tab.is_visible(css("dialog"))
}

test "whatever is open over the page, only the register is printed" {
  set_time_limit(180s)
  tab = open_chart(chart_of([(disc(2250, 2000, 60), 0.5)]))
  tab.click(role(:tab, each("Chart", "Register")))
  opened: List<Text> = each(["New", "Blank chart"], ["Help"], ["Download"])
  for button in opened { tab.click(button) }
  over_page = css("dialog, [role=menu], [role=tooltip]")
  expect tab.is_visible(over_page)
  tab.set_printing(true)
  expect not tab.is_visible(over_page)
  expect results(tab) == ["Within limits The dent meets every limit."]
}

fn decisions(tab: BrowserTab) -> List<Text> {
  tab.texts(css(".register-table tbody tr > :nth-child(3)"))
}

test "an accepted line gives its broken limit, and who accepted it, when and why" {
  var made = example_chart()
  cases.accept(edit made, 3)
  tab = open_chart(made)
  reason = "The dent is too deep. D3 is 3.40 mm deep (side max 2.00)."
  saved = downloaded_spreadsheet(tab)[3]
  expect saved.starts_with("D3,Accepted,{reason},")
  expect saved.ends_with(",Accept as is,ENG 12,2027-01-08,Inspect at each check,,")
  if each(true, false) { tab.click(role(:tab, "Register")) } else { tab.set_printing(true) }
  expect results(tab)[6] == "Accepted {reason}"
  expect decisions(tab)[6] == "Accept as is ENG 12, Jan 8, 2027 Inspect at each check"
  expect tab.texts(css(".summary .accepted")) == ["△ Accepted (1) D3"]
}

test "the register has the six results in order, and a repaired line has its patch and date" {
  tab = open_chart(cases.decided_chart())
  saved = downloaded_spreadsheet(tab)[5]
  expect saved.starts_with("D5,Repaired,The dent is covered by R14.,")
  expect saved.ends_with(",Repair required,ENG 12,2027-01-08,Inspect at each check,R14,2027-02-03")
  if each(true, false) { tab.click(role(:tab, "Register")) } else { tab.set_printing(true) }
  expect tab.texts(css(".register-table .entry-tag")).join(" ")
    == "D11 D12 D4 D6 D9 D3 D2 D7 D8 D13 D5 R1 R10 R14"
  expect tab.texts(css(".summary dd"))
    == ["D11, D12", "D4, D6", "D9", "D3", "D2, D7, D8, D13", "D5", "D9"]
  expect decisions(tab)[10]
    == "Repair required ENG 12, Jan 8, 2027 Inspect at each check Repaired by R14, Feb 3, 2027"
  expect tab.texts(css(".register-table tbody tr"))[10].contains(" 70 × 70 0.80 ")
}

test "a long stamp and a long note are printed within the page" {
  var made = cases.decided_chart()
  group = cases.group_of(made, 12)
  signature = Signature { engineer: "W".repeat(80), date: cases.day, note: "Note. ".repeat(60) }
  deciding.order_repair(edit made, group, signature)
  tab = open_chart(made)
  tab.resize(each(965, 703), 700)
  tab.set_printing(true)
  expect decisions(tab).any(cell => cell.contains(signature.engineer))
  expect not tab.overflows_horizontally(css("html, .register-table, .register-table td"))
}
