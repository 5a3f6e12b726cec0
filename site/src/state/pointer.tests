import test_tabs { BrowserTab, css, open_tab, wait }
import ../rules/shapes { crawled }
import ../steps { bounds_fields, checks, drag, enter, heading, open_sized, pick, pixel, verdict }

with test_tabs

fn open_at_d2() -> BrowserTab {
  tab = open_tab("/")
  tab.click(css("#entry-2"))
  wait(1s)
  tab
}

// Traces a 600 mm circle beside D2, starting at this angle, and then a tail, a pixel at a time.
fn trace_with_tail(degrees: F64, tip: (Int, Int)) -> BrowserTab {
  tab = open_at_d2()
  tab.click("All entries")
  drag(tab, [(800, 1300), (800 + (300.0 * pixel(tab)).to_int_clamped(), 1300)])
  circle = List.filled_by(49, i => {
    angle = (degrees + F64(i) * 7.5).to_radians()
    (
      760 + (300.0 * angle.cos()).round().to_int_clamped(),
      1000 + (300.0 * angle.sin()).round().to_int_clamped(),
    )
  })

  tab.click("Trace")
  drag(tab, circle + crawled([circle[0], tip, circle[0]], pixel(tab)))
  tab.type("Depth (mm)", "1")
  tab
}

// The figure in one of the panel's rows.
fn millimeters(tab: BrowserTab, row: Int) -> Int {
  tab.texts(css(".checks .figure"))[row].cut(' ').0.to_int() else panic("that row has no figure")
}

test "a slowly traced tail brings the next dent into its group" {
  set_time_limit(180s)
  tab = trace_with_tail(0.0, (1120, 1000))
  expect tab.value("Size along").to_int() is some(657..=663)
  expect tab.texts(css(".members button")) == ["D2", "D14"]
  pick(tab, "D2")
  expect verdict(tab).starts_with("Engineer review")
}

test "a slowly traced tail that slants counts toward the span" {
  set_time_limit(180s)
  expect millimeters(trace_with_tail(45.0, (1015, 1255)), 1) is 658..=664
}

test "a triangle's tip is too near the rivets, however slowly it's traced" {
  set_time_limit(300s)
  tab = open_at_d2()
  tab.click("Delete")
  tab.click("Trace")
  triangle = [(1140, 1030), (1030, 970), (1210, 1107), (1140, 1030)]
  drag(tab, crawled(triangle, each(500.0, pixel(tab))))
  tab.type("Depth (mm)", "0.5")
  expect checks(tab)[3].contains("D14 to S4R") and millimeters(tab, 3) is 17..=19
  expect verdict(tab).starts_with("Engineer review")
}

test "a tail is kept that's traced first, while the press could still be a click" {
  tab = open_tab("/")
  tab.click("Trace")
  drag(tab, [(700, 1700), (680, 1700), (700, 1700), (800, 1700), (800, 1800), (700, 1800)])
  expect tab.value("Size along") == "120"
}

const zoom_in = "Nothing was marked. Zoom in, and drag all the way around the dent."

fn swipe(tab: BrowserTab, from: (F64, F64), to: (F64, F64)) {
  tab.finger_down(css("#sheet"), from.0, from.1)
  tab.finger_move(css("#sheet"), to.0, to.1)
  tab.finger_up()
}

fn has_marked_nothing(tab: BrowserTab) -> Bool {
  tab.count(css("#sheet [data-turn='0'] .mark")) == 13
    and tab.is_disabled("Undo")
    and tab.attribute("Trace", "aria-pressed") == "true"
    and tab.is_visible(zoom_in)
}

test "a crease that's too short to trace on a phone marks nothing, until it's zoomed in on" {
  set_time_limit(120s)
  tab = open_sized(390, 800)
  tab.tap("Trace")
  swipe(tab, (660.0, 2000.0), (850.0, 2000.0))
  expect has_marked_nothing(tab)

  tab.finger_down(css("#sheet"), 400.0, 2000.0)
  tab.finger_down(css("#sheet"), 1100.0, 2000.0, finger: 2)
  tab.finger_move(css("#sheet"), 4000.0, 2000.0, finger: 2)
  tab.finger_up()
  tab.finger_up(finger: 2)
  swipe(tab, (660.0, 2000.0), (850.0, 2000.0))
  expect heading(tab) == "Dent D14" and tab.value("Size along") == "190"
  tab.type("Depth (mm)", "1.4")
  expect verdict(tab) == "Engineer review The dent is too sharp."
}

test "a click with Trace marks nothing" {
  tab = open_tab("/")
  tab.click("Trace")
  drag(tab, [(750, 2000)])
  expect has_marked_nothing(tab)
}

fn size_note(tab: BrowserTab) -> Text { tab.texts(css(".usual-size")).join("") }

test "a click with Dent or Repair makes the usual size, and says so each time" {
  set_time_limit(120s)
  (tool, along, around) = each(("Dent", "80", "80"), ("Repair", "200", "150"))
  tab = open_tab("/")
  for x in [750, 1750] {
    tab.click(tool)
    drag(tab, [(x, 1750)])
    expect bounds_fields(tab) == ["{x}", "1750", along, around]
    expect size_note(tab)
      == "It was given the usual size, {along} × {around} mm. "
        + "Enter the measured one under Center and size."
    expect tool == "Repair" or tab.is_focused("Depth (mm)")
  }
}

test "a stroke of any length is marked as it was drawn, or else the page says that it wasn't" {
  set_time_limit(300s)
  tool = each("Trace", "Dent", "Repair")
  tab = open_sized(390, 800)
  for mm in [0, 60, 190, 230, 400] {
    tab.tap(tool)
    swipe(tab, (600.0, 1500.0), (600.0 + F64(mm), 1500.0))
    if tab.is_disabled("Undo") {
      expect tool == "Trace" and has_marked_nothing(tab)
      continue
    }

    is_as_drawn = bounds_fields(tab)[2..] == ["{mm}", "5"]
    expect if is_as_drawn { size_note(tab) == "" } else { tool != "Trace" and size_note(tab) != "" }
    tab.tap("Undo")
    wait(1s)
  }
}

test "the note on the usual size is in view on a phone" {
  set_time_limit(120s)
  tab = open_sized(390, 800)
  if each(true, false) { tab.resize(740, 360) }
  tab.tap(each("Dent", "Repair"))
  swipe(tab, (660.0, 2000.0), (850.0, 2000.0))
  (note, panel) = (tab.bounding_box(css(".usual-size")), tab.bounding_box(css(".panel-body")))
  expect panel.y <= note.y and note.y + note.height <= panel.y + panel.height
}

test "the note on the usual size goes once a size is entered, or another entry is chosen" {
  set_time_limit(120s)
  tab = open_tab("/")
  tab.click("Dent")
  drag(tab, [(750, 1750)])
  tab.type("Depth (mm)", "1")
  expect size_note(tab) != ""
  if each(true, false) { enter(tab, "Size around", "90") } else { pick(tab, "D2") }
  expect size_note(tab) == ""
}

test "Enter marks the usual size with any tool, and has nothing to say" {
  set_time_limit(120s)
  (key, along, around) = each(("d", "80", "80"), ("t", "80", "80"), ("r", "200", "150"))
  tab = open_tab("/")
  for name in [key, "enter"] { tab.press(name) }
  expect bounds_fields(tab) == ["3000", "2000", along, around]
  expect size_note(tab) == "" and not tab.is_visible(zoom_in)
}

test "a click that wavers doesn't move a dent" {
  tab = open_tab("/")
  drag(tab, [(1250, 1000), (1265, 1000)])
  expect heading(tab) == "Dent D2" and tab.is_disabled("Undo")
}
