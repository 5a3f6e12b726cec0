import test_tabs { css, open_blank_tab, open_tab, role }
import ../rules/cases { decided_chart }
import ../rules/shapes { oval }
import ../steps { drag, enter, open_chart, pick, totals }

with test_tabs

test "a blank chart asks before it replaces work, keeps the limits, and can be undone" {
  tab = open_tab("/")
  tab.click(role(:tab, "Limits"))
  enter(tab, "Spacing limit (mm)", "99")
  for (answer, left) in [("Cancel", "6 0 1 0 4 0"), ("Replace", "0 0 0 0 0 0")] {
    tab.click("New")
    tab.click("Blank chart")
    tab.click(answer)
    expect totals(tab).join(" ") == left and tab.value("Spacing limit (mm)") == "99"
  }

  tab.click(role(:tab, "Register"))
  expect tab.is_visible("No damage has been recorded.")
  tab.click(role(:tab, "Chart"))
  tab.click("Undo")
  expect totals(tab) == ["6", "0", "1", "0", "4", "0"]
}

test "a downloaded chart opens in another browser" {
  tab = open_tab("/")
  pick(tab, "D9")
  tab.type("Depth (mm)", "1")
  tab.click("Download")
  tab.click("The chart, to open later")

  other = open_tab("/", browser: "other")
  other.add_file("mine.json", "application/json", tab.downloads()[0].body)
  other.type(css("input[type=file]"), "mine.json")
  expect totals(other) == ["6", "0", "0", "0", "5", "0"]
}

test "a file that isn't a chart changes nothing" {
  tab = open_tab("/")
  tab.add_file("odd.json", "application/json", each(`{}`, "hello").bytes)
  tab.type(css("input[type=file]"), "odd.json")
  expect tab.is_visible("That file isn't a dent chart, so nothing has changed.")
  expect totals(tab) == ["6", "0", "1", "0", "4", "0"]
}

test "the spreadsheet has the register's figures, and no live formula" {
  tab = open_tab("/")
  pick(tab, "D11")
  tab.type("Remarks", "=1+1")
  tab.click("Download")
  tab.click("The register, as a spreadsheet")
  lines = tab.downloads()[0].text().replace("\"", "").lines().map(line => "{line}")
  expect lines.size == 14
  expect lines[0].ends_with(
    "Depth (mm),To rivets (mm),Rivet row,To repair (mm),Repair,Group,Span (mm),Remarks,"
      + "Decision,Engineer,Decision date,Decision note,Repaired by,Repair date"
  )
  expect lines[11].starts_with(
    "D11,Engineer review,The dent is too near a repair. D11 is 40 mm from R10 (belly min 60).,FR7–FR8"
  )
  expect lines[11].ends_with("100 × 90,1.00,80,S6R,40,R10,Alone,100,'=1+1,,,,,,")
}

test "a saved chart that can't be read is reported" {
  tab = open_tab("/")
  tab.store(each(:local, :unsent), "dent-chart", "[broken")
  tab.reload()
  expect tab.has_text(css(".unreadable"), "couldn't be read")
}

test "a saved chart that can't be read can be downloaded from its warning" {
  tab = open_tab("/")
  tab.store(:unsent, "dent-chart", `{"entries": [`)
  tab.reload()
  expect totals(tab) == ["6", "0", "1", "0", "4", "0"]
  tab.click(css(".unreadable button"))
  expect tab.downloads().map(file => file.text()) == [`{"entries": [`]
}

test "the warning's download is the very text that was refused, wherever it was saved" {
  set_time_limit(180s)
  example = json.encode(example_chart())
  text = each(
    "\u{feff} \"é ÷ 🛩\"\r\n\t",
    example[..example.size - 1],
    example.replace(`"number":2,`, `"number": 1,`),
  )
  tab = open_tab("/")

  // An earlier version saved in :local, and may have left another chart there.
  tab.store(:local, "dent-chart", "[older")
  tab.store(each(:local, :unsent), "dent-chart", text)
  tab.reload()
  tab.click(css(".unreadable button"))
  expect tab.downloads()[0].body == text.bytes and tab.is_visible(css(".unreadable"))
}

test "a full chart says why it takes no more, and its register is whole" {
  set_time_limit(120s)
  var full = Chart()
  for i in 0..200 {
    _ = full.add(:dent, oval(1000 + i % 20 * 240, i / 20 * 400, 60, 60))
  }

  tab = open_blank_tab()
  tab.store(:local, "dent-chart", json.encode(full))
  tab.visit("/")
  tab.click("Dent")
  drag(tab, [(250, 2000)])
  expect tab.is_visible("A chart holds up to 200 entries.")
  tab.set_printing(true)
  expect tab.texts(css(".register-table .entry-tag")).size == 200
}

test "decisions outlast a reload and a download, and an edited depth isn't accepted" {
  set_time_limit(180s)
  tab = open_chart(decided_chart())
  pick(tab, "D9")
  tab.type("Remarks", "Saved again.")
  tab.reload()
  expect totals(tab) == ["2", "2", "1", "1", "4", "1"]
  tab.click("Download")
  tab.click("The chart, to open later")
  saved = tab.downloads()[0].text()
  expect json.decode<Chart>(saved).entries.map(entry => entry.decision)
    == decided_chart().entries.map(entry => entry.decision)

  // Only D3's own depth is followed by its remarks.
  (depth, expected) =
    each(("3.40", "2 2 1 1 4 1"), ("5.00", "3 2 1 0 4 1"), ("null", "2 2 2 0 4 1"))
  edited = saved.replace(`"depth":3.40,"remarks"`, "\"depth\":{depth},\"remarks\"")
  other = open_tab("/", browser: "other")
  other.add_file("mine.json", "application/json", edited.bytes)
  other.type(css("input[type=file]"), "mine.json")
  expect totals(other).join(" ") == expected
}
