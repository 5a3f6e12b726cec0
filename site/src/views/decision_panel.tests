import json
import test_tabs { BrowserTab, css, open_tab, role, wait }
import ../rules/cases
import ../rules/example { example_chart }
import ../steps {
  Counts, downloaded_chart, drag, enter, heading, hold, open_chart, open_file, open_on_desktop,
  pick, save_in_another_tab, totals, verdict,
}

with test_tabs

const name_field = "Engineer's name or stamp"

fn given(tab: BrowserTab) -> List<Text> { tab.texts(css(".decision .given")) }

fn decide(tab: BrowserTab, button: Str) {
  tab.type(name_field, "ENG 12")
  tab.click(role(:button, button))
}

test "only a group that's sent to an engineer offers a decision" {
  tab = open_tab("/")
  for (tag, count) in [("D2", 0), ("D9", 0), ("R10", 0), ("D3", 1)] {
    pick(tab, tag)
    expect tab.count(css(".decision")) == count
  }
}

test "an acceptance is recorded with its stamp, date and note, and is one step to undo" {
  tab = open_tab("/")
  pick(tab, "D3")
  expect tab.value("Date") == "2027-03-01"
  tab.type("Date", "2027-01-08")
  tab.type("Note (optional)", "Inspect at each check")
  decide(tab, "Accept as is")
  expect verdict(tab) == "Accepted The dent is too deep."
  expect given(tab) == ["Accept as is ENG 12, Jan 8, 2027 Inspect at each check"]
  tab.click("All entries")
  expect totals(tab) == Counts { review: 5, incomplete: 1, accepted: 1, pass: 4 }

  tab.click("Undo")
  pick(tab, "D3")
  expect verdict(tab) == "Engineer review The dent is too deep."
  expect given(tab).is_empty() and tab.is_disabled("Undo")
}

test "a blank name or an invalid date is refused, and its field says so" {
  set_time_limit(120s)
  tab = open_tab("/")
  pick(tab, "D3")
  (field, text, problem) = each(
    (name_field, "", "Enter a name or a stamp."),
    (name_field, " \u{a0}", "Enter a name or a stamp."),
    ("Date", "", "Enter a valid date."),
  )
  tab.type(name_field, "ENG 12")
  tab.type(field, text)
  tab.click(role(:button, each("Accept as is", "Repair required")))
  expect tab.is_visible(problem) and tab.is_focused(field)
  expect given(tab).is_empty() and tab.is_disabled("Undo")
}

test "the panel says that an acceptance has lapsed, until the depth is put back" {
  var made = example_chart()
  cases.accept(edit made, 3)
  tab = open_chart(made)
  pick(tab, "D3")
  tab.type("Depth (mm)", "3.39")
  expect verdict(tab)
    == "Engineer review The dent is too deep. The acceptance has lapsed. "
      + "What changed: a dent's depth."
  expect given(tab)[0].starts_with("Accept as is (lapsed) ENG 12")
  tab.type("Depth (mm)", "3.40")
  expect verdict(tab) == "Accepted The dent is too deep."
}

test "the panel names the dent whose missing depth stops an acceptance, and takes an order" {
  tab = open_tab("/")
  pick(tab, "D5")
  tab.type("Depth (mm)", "")
  tab.click("Open D4")
  expect tab.is_disabled("Accept as is")
  expect tab.is_visible("It can't be accepted while a depth is missing: D5.")
  decide(tab, "Repair required")
  expect tab.texts(css("#sheet .tag.ordered")) == ["D4 ✕", "D5 ✕", "D6 ✕"]
}

test "an order can be withdrawn once its group is within limits, in one step to undo" {
  var made = example_chart()
  cases.order(edit made, 4)
  made.limits.crown.max_span = 400
  cases.add_dent(edit made, 4090, 2310)
  tab = open_chart(made)
  pick(tab, "D6")
  tab.click("Open D14")
  expect given(tab) == ["No decision names D14 itself."] and not tab.is_visible(name_field)
  tab.click("Open D6")
  tab.click("Withdraw")
  expect verdict(tab) == "Within limits The group meets every limit."
  tab.click("Undo")
  expect tab.count(css("#sheet [data-turn='0'] .mark.ordered")) == 4 and tab.is_disabled("Undo")
}

test "the keyboard records and withdraws, and keeps its place in the panel" {
  tab = open_tab("/")
  pick(tab, "D3")
  tab.type(name_field, "ENG 12")
  tab.press("enter")
  expect given(tab).is_empty()

  // These keys would otherwise delete the dent, and take up a tool.
  for key in ["delete", "d"] { tab.press_in("Date", key) }
  tab.type("Date", "2027-01-08")
  tab.press_in("Note (optional)", "tab")
  tab.press("enter")
  expect verdict(tab).starts_with("Accepted") and tab.is_focused("Accept as is")
  tab.press_in("Withdraw", "enter")
  tab.press("tab")
  expect verdict(tab).starts_with("Engineer review") and tab.is_focused(name_field)
}

test "a tab that has been asleep doesn't accept damage that it hasn't shown" {
  tab = open_tab("/")
  pick(tab, "D3")
  var other = example_chart()
  cases.change(edit other, 3, it => it.depth = 3.9)
  save_in_another_tab(tab, other, is_heard: false)
  decide(tab, "Accept as is")
  expect tab.is_visible("Another tab has changed the chart. Check it, and try again.")
  expect given(tab).is_empty() and tab.value("Depth (mm)") == "3.90"
  expect tab.value(name_field) == "ENG 12"
}

test "a date that's half erased, or isn't in the calendar, is refused and not put right" {
  set_time_limit(120s)
  tab = open_tab("/")
  pick(tab, "D3")
  tab.type(name_field, "ENG 12")
  tab.focus("Date")
  keys: List<Text> = each(["backspace"], ["0", "2", "3", "0"])
  for key in keys { tab.press(key) }
  tab.click("Accept as is")
  expect tab.is_visible("Enter a valid date.") and given(tab).is_empty()
}

fn open_at_patched_d5() -> BrowserTab {
  tab = open_chart(cases.patched_chart())
  tab.click(css("#entry-5"))
  tab
}

test "only the dent that a patch covers offers to be marked, and its date has to be valid" {
  tab = open_at_patched_d5()
  for (tag, is_offered) in [("D4", false), ("D6", false), ("D5", true)] {
    tab.click("Open {tag}")
    expect tab.is_visible("Mark repaired") == is_offered
  }

  expect tab.value("Date repaired") == "2027-03-01"
  tab.type("Date repaired", "")
  tab.click("Mark repaired")
  expect tab.is_visible("Enter a valid date.") and tab.is_disabled("Undo")
}

test "the keyboard marks a dent repaired and takes that back, each in one step to undo" {
  tab = open_at_patched_d5()
  tab.type("Date repaired", "2027-02-03")
  tab.press_in("Mark repaired", "enter")
  expect verdict(tab) == "Repaired The dent is covered by R14."
  expect tab.texts(css(".marked")) == ["Marked repaired by R14, Feb 3, 2027"]
  expect given(tab)[0].starts_with("Repair required ENG 12") and tab.value("Depth (mm)") == "0.80"
  expect not tab.is_visible("Withdraw") and not tab.is_visible(name_field)

  tab.press("tab")
  expect tab.is_focused("Take back")
  tab.press("enter")
  expect verdict(tab).starts_with("Repair required")
  for result in ["Repaired", "Repair required"] {
    tab.click("Undo")
    expect verdict(tab).starts_with(result)
  }

  expect tab.is_disabled("Undo")
}

test "a finger can decide, mark and withdraw on a phone" {
  set_time_limit(120s)
  tab = open_at_patched_d5()
  tab.resize(375, 740)
  tab.type(name_field, "W".repeat(60))
  tab.tap("Accept as is")
  expect verdict(tab).starts_with("Accepted")
  expect not tab.overflows_horizontally(css("html, .screen, .panel-body"))
  tab.type(name_field, "ENG 12")
  for (button, result) in [
    ("Repair required", "Repair required"),
    ("Mark repaired", "Repaired"),
    ("Take back", "Repair required"),
    ("Withdraw", "Engineer review"),
  ] {
    // Sooner than this, a tap in the same place is dropped as half of a double tap.
    wait(1s)
    tab.tap(role(:button, button))
    expect verdict(tab).starts_with(result)
  }
}

// Puts D14 on R1, and orders its repair.
fn open_dented_patch() -> BrowserTab {
  tab = open_tab("/")
  tab.click("Dent")
  drag(tab, [(2750, 2000)])
  tab.type("Depth (mm)", "5")
  tab.type("Date", "2027-01-08")
  decide(tab, "Repair required")
  tab
}

fn cover_with_new_patch(tab: BrowserTab) {
  tab.click("Repair")
  drag(tab, [(2750, 2000)])
  for field in ["Size along", "Size around"] { enter(tab, field, "120") }
  tab.click("All entries")
  tab.click(css("#entry-14"))
}

fn mark_on(tab: BrowserTab, date: Str) {
  tab.type("Date repaired", date)
  tab.click("Mark repaired")
}

test "new damage on an old patch needs a new one, and a date that isn't before its order" {
  set_time_limit(120s)
  tab = open_dented_patch()
  expect not tab.is_visible("Mark repaired")
  expect tab.is_visible("It needs a new patch. One that's older than the dent can't repair it.")

  cover_with_new_patch(tab)
  mark_on(tab, "2027-01-07")
  expect tab.is_visible("A repair can't be dated before its order, which is Jan 8, 2027.")
  expect verdict(tab).starts_with("Repair required") and tab.is_focused("Date repaired")
  expect tab.count(css(".marked")) == 0
  mark_on(tab, "2027-01-08")
  expect verdict(tab) == "Repaired The dent is covered by R15."
}

test "a file whose mark names an old patch or an early date opens, with its order still open" {
  set_time_limit(180s)
  first = open_dented_patch()
  cover_with_new_patch(first)
  mark_on(first, "2027-01-08")
  saved = downloaded_chart(first)
  (mark, fault) = each(
    (`"patch":1,"date":"2027-01-08"`, "its patch isn't newer than the dent"),
    (`"patch":15,"date":"2027-01-07"`, "it's dated before the order"),
  )
  edited = saved.replace(`"patch":15,"date":"2027-01-08"`, mark)

  tab = open_tab("/", browser: "other")
  open_file(tab, edited)
  expect tab.count(css(".entries li")) == 15
  tab.click(role(:tab, "Register"))
  reason = "The mark on D14 doesn't count: {fault}."
  expect tab.has_text(css(".register-table tr", showing: "A repair is ordered for D14"), reason)
  tab.click("Show D14 on the chart")
  expect verdict(tab).starts_with("Repair required") and verdict(tab).ends_with(reason)
  expect given(tab) == ["Repair required ENG 12, Jan 8, 2027"]
  mark_on(tab, "2027-01-08")
  expect verdict(tab) == "Repaired The dent is covered by R15."
}

fn resize_along(tab: BrowserTab, tag: Str, along: Str) {
  pick(tab, tag)
  enter(tab, "Size along", along)
}

test "a new order removes a mark that had stopped counting, so its patch doesn't bring it back" {
  set_time_limit(120s)
  tab = open_on_desktop()
  pick(tab, "D3")
  tab.type("Date", "2027-01-08")
  decide(tab, "Repair required")
  tab.click("Repair")
  drag(tab, [(4750, 750)])
  pick(tab, "D3")
  mark_on(tab, "2027-01-08")
  expect verdict(tab) == "Repaired The dent is covered by R14."

  resize_along(tab, "R14", "180")
  pick(tab, "D3")
  ordered =
    "Repair required The dent is too deep and too near a repair. A repair is ordered for D3."
  expect verdict(tab)
    == "{ordered} The mark on D3 doesn't count: its patch is gone or doesn't cover it."
  expect tab.count(css(".marked")) == 1 and not tab.is_visible("Mark repaired")
  expect tab.is_visible(
    "It can be marked repaired once the rectangle around it lies wholly inside one new repair."
  )

  tab.type(name_field, "ENG 14")
  tab.type("Date", "2027-01-09")
  tab.click(role(:button, "Repair required"))
  expect given(tab) == ["Repair required ENG 14, Jan 9, 2027"] and tab.count(css(".marked")) == 0

  resize_along(tab, "R14", "200")
  pick(tab, "D3")
  expect verdict(tab) == ordered and tab.is_visible("Mark repaired")
}

test "a mark that has several faults is said to have the first: an old patch, then an early date" {
  set_time_limit(120s)
  (patch, day, fault) = each(
    (20, 7, "it's dated before the order"),
    (20, 8, "its patch is gone or doesn't cover it"),
    (1, 7, "its patch isn't newer than the dent"),
  )
  var made = example_chart()
  cases.write_mark(edit made, 3, patch, day)
  tab = open_on_desktop()
  open_file(tab, json.encode(made))
  pick(tab, "D3")
  expect verdict(tab)
    == "Repair required The dent is too deep. A repair is ordered for D3. "
      + "The mark on D3 doesn't count: {fault}."
}

fn typed(tab: BrowserTab) -> List<Text> {
  [name_field, "Date", "Note (optional)"].map(field => tab.value(field))
}

const half_typed: List<Text> = ["ENG 12", "2027-01-05", "Inspect at each check"]
const afresh: List<Text> = ["", "2027-03-01", ""]

fn type_half(tab: BrowserTab) {
  for i, field in [name_field, "Date", "Note (optional)"] { tab.type(field, half_typed[i]) }
}

fn look_away(tab: BrowserTab) {
  for name in ["Limits", "Damage", "Register", "Chart"] { tab.click(role(:tab, name)) }
}

test "a half-typed decision outlasts a look at Limits and the Register, for its own dent" {
  set_time_limit(120s)
  tab = open_tab("/")
  pick(tab, "D3")
  type_half(tab)
  look_away(tab)
  expect typed(tab) == half_typed
  expect verdict(tab).starts_with("Engineer review") and tab.is_disabled("Undo")
  if each(true, false) {
    tab.click("Accept as is")
    expect given(tab) == ["Accept as is ENG 12, Jan 5, 2027 Inspect at each check"]
  } else {
    pick(tab, "D12")
    expect typed(tab) == afresh
  }
}

test "a repair date outlasts a look away too, even an empty one" {
  set_time_limit(120s)
  tab = open_at_patched_d5()
  date = each("2027-02-03", "")
  tab.type("Date repaired", date)
  look_away(tab)
  expect tab.value("Date repaired") == date
  for tag in ["D4", "D5"] { tab.click("Open {tag}") }
  expect tab.value("Date repaired") == "2027-03-01"
}

// Each of these leaves D3 chosen, or chooses it again without leaving it.
type Detour =
  | limits
  | register
  | register_button
  | own_tag
  | undone_move
  | dropped_drag_of_another
  | refused_replacement
  | change_in_another_tab

test "what's typed stays for as long as its dent is chosen" {
  set_time_limit(300s)
  tab = open_tab("/")
  pick(tab, "D3")
  tab.type("Remarks", "Mine.")
  type_half(tab)
  match each(Detour.all) {
    :limits => for name in ["Limits", "Damage"] { tab.click(role(:tab, name)) }
    :register => for name in ["Register", "Chart"] { tab.click(role(:tab, name)) }
    :register_button => for target in [role(:tab, "Register"), "Show D3 on the chart"] {
      tab.click(target)
    }
    :own_tag => pick(tab, "D3")
    :undone_move => {
      enter(tab, "Aft of FR1", "4740")
      tab.click("Undo")
    }
    :dropped_drag_of_another => {
      hold(tab, [(1490, 2500), (1490, 2400)])
      expect heading(tab) == "Dent D12" and typed(tab) == afresh
      tab.press("escape")
      tab.pointer_up()
    }
    :refused_replacement => for button in ["New", "Blank chart", "Cancel"] { tab.click(button) }
    :change_in_another_tab => save_in_another_tab(tab, example_chart())
  }

  expect heading(tab) == "Dent D3" and typed(tab) == half_typed
}

// Each of these ends at a dent with the same number, which may be quite another one.
type Departure =
  | another_dent
  | list
  | deletion
  | reload
  | replacement
  | undone_replacement
  | replacement_in_another_tab

test "nothing that's typed stays once its dent is left, or its number means another" {
  set_time_limit(300s)
  var other = example_chart()
  cases.move(edit other, 3, -3000, 1000)
  tab = open_chart(other)
  for button in ["New", "Example chart", "Replace"] { tab.click(button) }
  wait(1s)
  pick(tab, "D3")
  type_half(tab)
  match each(Departure.all) {
    :another_dent => pick(tab, "D12")
    :list => tab.click("All entries")
    :deletion => for button in ["Delete", "Undo"] { tab.click(button) }
    :reload => tab.reload()
    :replacement => for button in ["New", "Example chart"] { tab.click(button) }
    :undone_replacement => tab.click("Undo")
    :replacement_in_another_tab => save_in_another_tab(tab, other)
  }

  pick(tab, "D3")
  expect typed(tab) == afresh
}

test "a dent that takes the number of one that was undone doesn't take what was typed for it" {
  set_time_limit(120s)
  tab = open_tab("/")
  tab.click("Dent")
  drag(tab, [(500, 2000)])
  type_half(tab)
  for button in ["Undo", "Dent"] { tab.click(button) }
  hold(tab, [(950, 1700), (1050, 1800)])
  expect heading(tab) == "Dent D14" and typed(tab) == afresh
  tab.pointer_up()
  expect typed(tab) == afresh
}

test "what's typed outlasts another tab's change to its dent's depth, but not to its outline" {
  set_time_limit(120s)
  (tab, other) = (open_on_desktop(), open_on_desktop())
  for each_tab in [tab, other] { pick(each_tab, "D3") }
  type_half(tab)
  if each(true, false) {
    other.type("Depth (mm)", "3.5")
    expect tab.value("Depth (mm)") == "3.50" and typed(tab) == half_typed
  } else {
    for x in ["4751", "4750"] {
      enter(other, "Aft of FR1", x)
      expect tab.value("Aft of FR1") == x and typed(tab) == afresh
    }
  }
}

test "a move in this tab isn't taken for another tab's change to the outline" {
  set_time_limit(120s)
  (tab, other) = (open_tab("/"), open_tab("/"))
  for each_tab in [tab, other] { pick(each_tab, "D3") }
  type_half(tab)
  enter(tab, "Aft of FR1", "4740")
  if each(true, false) { tab.click("Undo") }
  other.type("Depth (mm)", "3.5")
  expect tab.value("Depth (mm)") == "3.50" and typed(tab) == half_typed
}

test "Undo or Redo of a replacement starts afresh, even if both charts have the same dent" {
  set_time_limit(120s)
  var other = example_chart()
  other.remove(2)
  tab = open_chart(other)
  for button in ["New", "Example chart", "Replace"] { tab.click(button) }
  wait(1s)
  pick(tab, "D3")
  for button in ["Undo", "Redo"] {
    type_half(tab)
    tab.click(button)
    expect heading(tab) == "Dent D3" and typed(tab) == afresh
  }
}

test "recording a decision empties the name and the note, and keeps the date" {
  tab = open_on_desktop()
  pick(tab, "D3")
  type_half(tab)
  tab.click(role(:button, "Repair required"))
  expect given(tab) == ["Repair required ENG 12, Jan 5, 2027 Inspect at each check"]
  expect typed(tab) == ["", "2027-01-05", ""]
}

test "a date can be half erased, and then typed again a key at a time" {
  tab = open_tab("/")
  pick(tab, "D3")
  tab.focus("Date")
  for key in ["backspace", "1", "2", "0", "9", "2", "0", "2", "6"] { tab.press(key) }
  decide(tab, "Accept as is")
  expect given(tab) == ["Accept as is ENG 12, Dec 9, 2026"]
}
