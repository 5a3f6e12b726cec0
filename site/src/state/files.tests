import test_tabs { css, open_tab, role }
import ../rules/cases { decided_chart }
import ../rules/shapes { oval }
import ../steps {
  Counts, downloaded_chart, downloaded_spreadsheet, drag, enter, example_totals, open_chart,
  open_file, pick, storage_key, totals,
}

with test_tabs

test "a blank chart asks before it replaces work, keeps the limits, and can be undone" {
  tab = open_tab("/")
  tab.click(role(:tab, "Limits"))
  enter(tab, "Spacing limit (mm)", "99")
  for (answer, left) in [("Cancel", example_totals), ("Replace", Counts {})] {
    tab.click("New")
    tab.click("Blank chart")
    tab.click(answer)
    expect totals(tab) == left and tab.value("Spacing limit (mm)") == "99"
  }

  tab.click(role(:tab, "Register"))
  expect tab.is_visible("No damage has been recorded.")
  tab.click(role(:tab, "Chart"))
  tab.click("Undo")
  expect totals(tab) == example_totals
}

test "a downloaded chart opens in another browser" {
  tab = open_tab("/")
  pick(tab, "D9")
  tab.type("Depth (mm)", "1")
  saved = downloaded_chart(tab)

  other = open_tab("/", browser: "other")
  open_file(other, saved)
  expect totals(other) == Counts { review: 6, pass: 5 }
}

test "a file that isn't a chart changes nothing" {
  tab = open_tab("/")
  open_file(tab, each(`{}`, "hello"))
  expect tab.is_visible("That file isn't a dent chart, so nothing has changed.")
  expect totals(tab) == example_totals
}

test "the spreadsheet has the register's figures, and no live formula" {
  tab = open_tab("/")
  pick(tab, "D11")
  tab.type("Remarks", "=1+1")
  lines = downloaded_spreadsheet(tab)
  expect lines.size == 14
  expect lines[0].ends_with(
    "Depth (mm),To rivets (mm),Rivet row,To repair (mm),Repair,Group,Span (mm),Remarks,"
      + "Decision,Engineer,Decision date,Decision note,Repaired by,Repair date"
  )
  expect lines[11].starts_with(
    "D11,Engineer review,The dent is too near a repair. D11 is 40 mm from R10 (belly min 60).,FR7–FR8"
  )
  expect lines[11].ends_with("100 × 90,1.00,80,S6R,40,R10,Alone,100,'=1+1,,,,,,")
}

test "a saved chart that can't be read is reported" {
  tab = open_tab("/")
  tab.store(each(:local, :unsent), storage_key, "[broken")
  tab.reload()
  expect tab.has_text(css(".unreadable"), "couldn't be read")
}

test "a saved chart that can't be read can be downloaded from its warning" {
  tab = open_tab("/")
  tab.store(:unsent, storage_key, `{"entries": [`)
  tab.reload()
  expect totals(tab) == example_totals
  tab.click(css(".unreadable button"))
  expect tab.downloads().map(file => file.text()) == [`{"entries": [`]
}

test "the first change takes away the warning, and Undo doesn't bring it back" {
  tab = open_tab("/")
  tab.store(:unsent, storage_key, "[broken")
  tab.reload()
  pick(tab, "D2")
  expect tab.is_visible(css(".unreadable"))
  tab.type("Remarks", "x")
  tab.click("Undo")
  expect not tab.is_visible(css(".unreadable"))
}

test "the warning's download is the very text that was refused, wherever it was saved" {
  set_time_limit(180s)
  example = json.encode(example_chart())
  text = each(
    "\u{feff} \"é ÷ 🛩\"\r\n\t",
    example[..example.size - 1],
    example.replace(`"number":2,`, `"number": 1,`),
  )
  tab = open_tab("/")

  // An earlier version saved in :local, and may have left another chart there.
  tab.store(:local, storage_key, "[older")
  tab.store(each(:local, :unsent), storage_key, text)
  tab.reload()
  tab.click(css(".unreadable button"))
  expect tab.downloads()[0].body == text.bytes and tab.is_visible(css(".unreadable"))
}

test "a full chart says why it takes no more, and its register is whole" {
  set_time_limit(120s)
  var full = Chart()
  for i in 0..200 {
    _ = full.add(:dent, oval(1000 + i % 20 * 240, i / 20 * 400, 60, 60))
  }

  tab = open_chart(full)
  tab.click("Dent")
  drag(tab, [(250, 2000)])
  expect tab.is_visible("A chart holds up to 200 entries.")
  tab.set_printing(true)
  expect tab.texts(css(".register-table .entry-tag")).size == 200
}

test "decisions outlast a reload and a download, and an edited depth isn't accepted" {
  set_time_limit(180s)
  tab = open_chart(decided_chart())
  pick(tab, "D9")
  tab.type("Remarks", "Saved again.")
  tab.reload()
  decided = Counts { review: 2, ordered: 2, incomplete: 1, accepted: 1, pass: 4, repaired: 1 }
  expect totals(tab) == decided
  saved = downloaded_chart(tab)
  expect json.decode<Chart>(saved).entries.map(entry => entry.decision)
    == decided_chart().entries.map(entry => entry.decision)

  // Only D3's own depth is followed by its remarks.
  (depth, expected) = each(
    ("3.40", decided),
    ("5.00", Counts { ..decided, review: 3, accepted: 0 }),
    ("null", Counts { ..decided, incomplete: 2, accepted: 0 }),
  )
  edited = saved.replace(`"depth":3.40,"remarks"`, "\"depth\":{depth},\"remarks\"")
  other = open_tab("/", browser: "other")
  open_file(other, edited)
  expect totals(other) == expected
}
