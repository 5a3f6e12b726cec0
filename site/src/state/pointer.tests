// Every kind of press and drag on the sheet: marking, tracing, clicks, moving entries and the view.
import test_tabs { BrowserTab, css, open_tab, role, wait }
import ../rules/chart { Chart }
import ../rules/shapes { crawled }
import ../steps {
  Counts, bounds_fields, checks, drag, enter, example_totals, heading, hold, open_chart,
  open_on_desktop, open_sized, pick, pixel, stored_chart, totals, verdict,
}

with test_tabs

// Marking with Dent or Repair.

test "a new dent is located at once, and waits for its depth" {
  tab = open_tab("/")
  tab.click("Dent")
  drag(tab, [(650, 1690), (810, 1810)])
  expect heading(tab) == "Dent D14"
  expect bounds_fields(tab) == ["730", "1750", "160", "120"]
  expect tab.texts(css(".location strong")) == ["FR2–FR3, S2R–S1R"]
  expect verdict(tab) == "Depth missing Measure the depth of D14."
  expect tab.is_focused("Depth (mm)")
  tab.type("Depth (mm)", "1.5")
  expect verdict(tab) == "Within limits The dent meets every limit."
}

test "dents on opposite edges of the drawing are assessed together" {
  tab = open_tab("/")
  for y in [60, 3940] {
    tab.click("Dent")
    drag(tab, [(750, y)])
  }

  expect verdict(tab) == "Depth missing Measure the depth of D14 and D15."
  expect checks(tab)[1] == "✓ Span whole group 200 mm max 300"
}

test "a repair beside a dent that had passed sends it for review" {
  tab = open_tab("/")
  tab.click("Repair")
  drag(tab, [(1380, 900), (1600, 1100)])
  expect heading(tab) == "Repair R14"
  tab.click("All entries")
  expect totals(tab) == Counts { review: 7, incomplete: 1, pass: 3 }
}

test "an outline is assessed while it's drawn, but isn't saved until it's let go" {
  tab = open_tab("/")
  tab.click("Dent")
  hold(tab, [(650, 1700), (1100, 1800)])
  expect verdict(tab)
    == "Engineer review The dent is too large and too near rivets. Measure the depth of D14."
  expect stored_chart(tab) is none
}

test "a dent that's marked with a finger asks for its depth" {
  tab = open_tab("/")
  tab.tap("Dent")
  tab.finger_down(css("#sheet"), 650.0, 1700.0)
  if each(true, false) { tab.finger_move(css("#sheet"), 800.0, 1800.0) }
  tab.finger_up()
  expect tab.is_focused("Depth (mm)")
}

test "an interrupted touch, or a second finger, leaves no mark" {
  tab = open_tab("/")
  tab.click("Dent")
  tab.finger_down(css("#sheet"), 650.0, 1700.0)
  tab.finger_move(css("#sheet"), 900.0, 1850.0)
  expect tab.count(css("#sheet .tag")) == 14
  if each(true, false) {
    tab.cancel_touch()
  } else {
    tab.finger_down(css("#sheet"), 2000.0, 2200.0, finger: 2)
    tab.finger_up()
    tab.finger_up(finger: 2)
  }

  expect totals(tab) == example_totals and tab.is_disabled("Undo")
}

// Tracing.

test "a trace can run off the edge of the drawing" {
  tab = open_tab("/")
  tab.click("Trace")
  drag(tab, [(650, 60), (810, 60), (810, -60)])
  tab.type("Depth (mm)", "2")
  expect bounds_fields(tab) == ["730", "0", "160", "120"]
  expect checks(tab)[1..3]
    == ["✓ Span end to end 200 mm max 300", "✓ Width ÷ depth D14 is 79 mm wide 39 min 25"]
}

test "a trace stays within 1,000 mm of its start" {
  tab = open_on_desktop()
  tab.click("Trace")
  drag(tab, [(500, 1700), (2000, 1700), (2000, 1800), (500, 1800)])
  expect heading(tab) == "Dent D14" and bounds_fields(tab) == ["1000", "1750", "1000", "100"]
}

test "a bent crease is as sharp as its arms" {
  tab = open_chart(Chart())
  tab.click("Trace")
  drag(tab, [(2190, 1940), (2310, 1940), (2310, 1950), (2200, 1950), (2200, 2060), (2190, 2060)])
  tab.type("Depth (mm)", "1")
  expect verdict(tab) == "Engineer review The dent is too sharp."
  expect checks(tab)[2] == "! Width ÷ depth D1 is 11 mm wide 11 min 40"
}

test "a triangle is as wide as the circle inside it" {
  tab = open_chart(Chart())
  tab.click("Trace")
  drag(tab, [(2210, 1970), (2290, 1970), (2210, 2030)])
  tab.type("Depth (mm)", "1.1")
  expect verdict(tab) == "Engineer review The dent is too sharp."
  expect tab.texts(css(".checks small"))[4] is "D1 is 40 mm wide" | "D1 is 39 mm wide"
  tab.type("Depth (mm)", "0.9")
  expect verdict(tab) == "Within limits The dent meets every limit."
}

test "a trace that's one straight stroke has no width" {
  tab = open_chart(Chart())
  tab.click("Trace")
  drag(tab, [(2210, 1970), (2290, each(1970, 2030))])
  tab.type("Depth (mm)", "0.1")
  expect checks(tab)[2] == "! Width ÷ depth D1 is 0 mm wide 0 min 40"
}

fn open_at_d2() -> BrowserTab {
  tab = open_tab("/")
  tab.click(css("#entry-2"))
  wait(1s)
  tab
}

// Traces a 600 mm circle beside D2, starting at this angle, and then a tail, a pixel at a time.
fn trace_with_tail(degrees: F64, tip: (Int, Int)) -> BrowserTab {
  tab = open_at_d2()
  tab.click("All entries")
  drag(tab, [(800, 1300), (800 + (300.0 * pixel(tab)).to_int_clamped(), 1300)])
  circle = List.filled_by(49, i => {
    angle = (degrees + F64(i) * 7.5).to_radians()
    (
      760 + (300.0 * angle.cos()).round().to_int_clamped(),
      1000 + (300.0 * angle.sin()).round().to_int_clamped(),
    )
  })

  tab.click("Trace")
  drag(tab, circle + crawled([circle[0], tip, circle[0]], pixel(tab)))
  tab.type("Depth (mm)", "1")
  tab
}

// The figure in one of the panel's rows.
fn millimeters(tab: BrowserTab, row: Int) -> Int {
  tab.texts(css(".checks .figure"))[row].cut(' ').0.to_int() else panic("that row has no figure")
}

test "a slowly traced tail brings the next dent into its group" {
  set_time_limit(180s)
  tab = trace_with_tail(0.0, (1120, 1000))
  expect tab.value("Size along").to_int() is some(657..=663)
  expect tab.texts(css(".members button")) == ["D2", "D14"]
  pick(tab, "D2")
  expect verdict(tab).starts_with("Engineer review")
}

test "a slowly traced tail that slants counts toward the span" {
  set_time_limit(180s)
  expect millimeters(trace_with_tail(45.0, (1015, 1255)), 1) is 658..=664
}

test "a triangle's tip is too near the rivets, however slowly it's traced" {
  set_time_limit(300s)
  tab = open_at_d2()
  tab.click("Delete")
  tab.click("Trace")
  triangle = [(1140, 1030), (1030, 970), (1210, 1107), (1140, 1030)]
  drag(tab, crawled(triangle, each(500.0, pixel(tab))))
  tab.type("Depth (mm)", "0.5")
  expect checks(tab)[3].contains("D14 to S4R") and millimeters(tab, 3) is 17..=19
  expect verdict(tab).starts_with("Engineer review")
}

test "a tail is kept that's traced first, while the press could still be a click" {
  tab = open_tab("/")
  tab.click("Trace")
  drag(tab, [(700, 1700), (680, 1700), (700, 1700), (800, 1700), (800, 1800), (700, 1800)])
  expect tab.value("Size along") == "120"
}

// Clicks, and drags that are short enough to count as one.

const zoom_in = "Nothing was marked. Zoom in, and drag all the way around the dent."

fn swipe(tab: BrowserTab, from: (F64, F64), to: (F64, F64)) {
  tab.finger_down(css("#sheet"), from.0, from.1)
  tab.finger_move(css("#sheet"), to.0, to.1)
  tab.finger_up()
}

fn has_marked_nothing(tab: BrowserTab) -> Bool {
  tab.count(css("#sheet [data-turn='0'] .mark")) == 13
    and tab.is_disabled("Undo")
    and tab.attribute("Trace", "aria-pressed") == "true"
    and tab.is_visible(zoom_in)
}

test "a crease that's too short to trace on a phone marks nothing, until it's zoomed in on" {
  set_time_limit(120s)
  tab = open_sized(390, 800)
  tab.tap("Trace")
  swipe(tab, (660.0, 2000.0), (850.0, 2000.0))
  expect has_marked_nothing(tab)

  tab.finger_down(css("#sheet"), 400.0, 2000.0)
  tab.finger_down(css("#sheet"), 1100.0, 2000.0, finger: 2)
  tab.finger_move(css("#sheet"), 4000.0, 2000.0, finger: 2)
  tab.finger_up()
  tab.finger_up(finger: 2)
  swipe(tab, (660.0, 2000.0), (850.0, 2000.0))
  expect heading(tab) == "Dent D14" and tab.value("Size along") == "190"
  tab.type("Depth (mm)", "1.4")
  expect verdict(tab) == "Engineer review The dent is too sharp."
}

test "a click with Trace marks nothing" {
  tab = open_tab("/")
  tab.click("Trace")
  drag(tab, [(750, 2000)])
  expect has_marked_nothing(tab)
}

fn size_note(tab: BrowserTab) -> Text { tab.texts(css(".usual-size")).join("") }

test "a click with Dent or Repair makes the usual size, and says so each time" {
  set_time_limit(120s)
  (tool, along, around) = each(("Dent", "80", "80"), ("Repair", "200", "150"))
  tab = open_tab("/")
  for x in [750, 1750] {
    tab.click(tool)
    drag(tab, [(x, 1750)])
    expect bounds_fields(tab) == ["{x}", "1750", along, around]
    expect size_note(tab)
      == "It was given the usual size, {along} × {around} mm. "
        + "Enter the measured one under Center and size."
    expect tool == "Repair" or tab.is_focused("Depth (mm)")
  }
}

test "a stroke of any length is marked as it was drawn, or else the page says that it wasn't" {
  set_time_limit(300s)
  tool = each("Trace", "Dent", "Repair")
  tab = open_sized(390, 800)
  for mm in [0, 60, 190, 230, 400] {
    tab.tap(tool)
    swipe(tab, (600.0, 1500.0), (600.0 + F64(mm), 1500.0))
    if tab.is_disabled("Undo") {
      expect tool == "Trace" and has_marked_nothing(tab)
      continue
    }

    is_as_drawn = bounds_fields(tab)[2..] == ["{mm}", "5"]
    expect if is_as_drawn { size_note(tab) == "" } else { tool != "Trace" and size_note(tab) != "" }
    tab.tap("Undo")
    wait(1s)
  }
}

test "the note on the usual size is in view on a phone" {
  set_time_limit(120s)
  tab = open_sized(390, 800)
  if each(true, false) { tab.resize(740, 360) }
  tab.tap(each("Dent", "Repair"))
  swipe(tab, (660.0, 2000.0), (850.0, 2000.0))
  (note, panel) = (tab.bounding_box(css(".usual-size")), tab.bounding_box(css(".panel-body")))
  expect panel.y <= note.y and note.y + note.height <= panel.y + panel.height
}

test "the note on the usual size goes once a size is entered, or another entry is chosen" {
  set_time_limit(120s)
  tab = open_tab("/")
  tab.click("Dent")
  drag(tab, [(750, 1750)])
  tab.type("Depth (mm)", "1")
  expect size_note(tab) != ""
  if each(true, false) { enter(tab, "Size around", "90") } else { pick(tab, "D2") }
  expect size_note(tab) == ""
}

test "the note on the usual size outlasts a move and a look at Limits, but not leaving its entry" {
  set_time_limit(120s)
  tab = open_on_desktop()
  tab.click("Dent")
  drag(tab, [(750, 1750)])
  enter(tab, "Aft of FR1", "760")
  expect tab.value("Aft of FR1") == "760" and size_note(tab) != ""
  for name in ["Limits", "Damage"] { tab.click(role(:tab, name)) }
  expect size_note(tab) != ""
  tab.click("All entries")
  pick(tab, "D14")
  expect heading(tab) == "Dent D14" and size_note(tab) == ""
}

test "Enter marks the usual size with any tool, and has nothing to say" {
  set_time_limit(120s)
  (key, along, around) = each(("d", "80", "80"), ("t", "80", "80"), ("r", "200", "150"))
  tab = open_tab("/")
  for name in [key, "enter"] { tab.press(name) }
  expect bounds_fields(tab) == ["3000", "2000", along, around]
  expect size_note(tab) == "" and not tab.is_visible(zoom_in)
}

// Choosing, moving and resizing an entry.

test "dragging a dent out of a chain frees the others, as one step to undo" {
  tab = open_tab("/")
  drag(tab, [(4240, 2280), (4250, 2000), (4250, 1750)])
  expect bounds_fields(tab) == ["4250", "1750", "70", "70"]
  tab.click("All entries")
  expect totals(tab) == Counts { review: 3, incomplete: 1, pass: 7 }
  tab.click("Undo")
  expect totals(tab) == example_totals and tab.is_disabled("Undo")
}

test "a dent that's dragged off one edge comes back at the other" {
  tab = open_tab("/")
  drag(tab, [(1250, 1000), (1250, -40)])
  expect bounds_fields(tab) == ["1250", "3960", "140", "100"]
}

test "a click changes nothing, and a handle resizes" {
  tab = open_tab("/")
  drag(tab, [(2750, 2000)])
  expect tab.is_disabled("Undo")
  drag(tab, [(2930, 2120), (3030, 2180)])
  expect bounds_fields(tab) == ["2800", "2030", "420", "260"]
}

test "a click that wavers doesn't move a dent" {
  tab = open_tab("/")
  drag(tab, [(1250, 1000), (1265, 1000)])
  expect heading(tab) == "Dent D2" and tab.is_disabled("Undo")
}

test "a press chooses or marks something just where the skin shows" {
  set_time_limit(180s)
  (tool, chosen) = each(("Select", "Dent D7"), ("Dent", "Dent D14"))
  tab = open_tab("/")
  tab.resize(900, 1200)
  tab.click(tool)

  // These are a turn away from D3, R10, D13 and D9, and then past each end.
  for spot in [(4750, 4750), (3150, 4500), (5250, -1000), (3250, -750), (-90, 900), (6090, 900)] {
    drag(tab, [spot])
    expect heading(tab) is none
  }

  // D7 shows again in the faded strip past the seam.
  drag(tab, [(2250, 4080)])
  expect heading(tab) == chosen
}

test "a dent in the middle of a large patch can be clicked" {
  tab = open_tab("/")
  tab.click("Repair")
  drag(tab, [(400, 1500), (1200, 2100)])
  tab.click("Dent")
  drag(tab, [(800, 1800)])
  tab.click("All entries")
  drag(tab, [(800, 1800)])
  expect heading(tab) == "Dent D15"
}

test "a limit that has just been typed applies to the dent that's tapped next" {
  tab = open_tab("/")
  tab.click(role(:tab, "Limits"))
  tab.type("Max depth, side", "1")
  tab.finger_down(css("#sheet"), 1250.0, 1000.0)
  tab.finger_up()
  expect verdict(tab) == "Engineer review The dent is too deep."
}

test "what's typed in a field is kept, whatever a finger then does on the drawing" {
  set_time_limit(300s)
  (panel, field) = each(
    ("Limits", "Spacing limit (mm)"),
    ("Limits", "Max span, side"),
    ("Damage", "Size along"),
    ("Damage", "Remarks"),
  )

  // It taps another dent, taps bare skin, or drags the chosen dent.
  (x, y, slide) = each((4750.0, 750.0, 0.0), (250.0, 2000.0, 0.0), (1250.0, 1000.0, 500.0))
  tab = open_tab("/")
  pick(tab, "D2")
  tab.click(role(:tab, panel))
  tab.type(field, "180")
  tab.finger_down(css("#sheet"), x, y)
  tab.finger_move(css("#sheet"), x, y + slide)
  tab.finger_up()
  tab.reload()
  pick(tab, "D2")
  expect tab.value("Around from seam") == (1000.0 + slide).to_fixed(0)
  tab.click(role(:tab, panel))
  expect tab.value(field) == "180"
}

// Moving the view.

test "dragging the skin rolls the seam into the middle, and a button rolls it back" {
  tab = open_tab("/")
  drag(tab, [(250, 1000), (250, 3000)])
  expect tab.texts(css("#sheet .stringer-name"))[6..10] == ["S7L", "S8L", "S8R", "S7R"]
  tab.click("Zoom in")
  tab.click("Zoom in")
  expect tab.texts(css("#sheet .frame-name")) == ["FR6", "FR7", "FR8"]
  tab.click("Show the whole fuselage")
  wait(1s)
  expect tab.texts(css("#sheet .stringer-name"))[6..10] == ["S2R", "S1R", "S1L", "S2L"]
}

test "dragging the blank board below the skin doesn't move a dent" {
  tab = open_tab("/")
  tab.resize(900, 1200)
  drag(tab, [(1250, 5000), (1500, 5000)])
  expect tab.is_disabled("Undo") and totals(tab) == example_totals
}

test "the wheel and a pinch both zoom, and change nothing" {
  tab = open_tab("/")
  expect tab.is_disabled("Zoom out")
  if each(true, false) {
    tab.scroll_by(css("#sheet"), 0.0, -300.0)
  } else {
    tab.finger_down(css("#sheet"), 2750.0, 2000.0)
    tab.finger_down(css("#sheet"), 3300.0, 2000.0, finger: 2)
    tab.finger_move(css("#sheet"), 2200.0, 2000.0)
    tab.finger_up()
    tab.finger_up(finger: 2)
  }

  expect tab.is_enabled("Zoom out") and tab.is_disabled("Undo")
}
