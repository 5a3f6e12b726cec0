import test_tabs { css, open_tab, role, wait }
import ../rules/chart { Chart }
import ../steps { Counts, bounds_fields, checks, drag, example_totals, heading, hold, open_chart, pick, stored_chart, totals, verdict }

with test_tabs

test "a new dent is located at once, and waits for its depth" {
  tab = open_tab("/")
  tab.click("Dent")
  drag(tab, [(650, 1690), (810, 1810)])
  expect heading(tab) == "Dent D14"
  expect bounds_fields(tab) == ["730", "1750", "160", "120"]
  expect tab.texts(css(".location strong")) == ["FR2–FR3, S2R–S1R"]
  expect verdict(tab) == "Depth missing Measure the depth of D14."
  expect tab.is_focused("Depth (mm)")
  tab.type("Depth (mm)", "1.5")
  expect verdict(tab) == "Within limits The dent meets every limit."
}

test "dents on opposite edges of the drawing are assessed together" {
  tab = open_tab("/")
  for y in [60, 3940] {
    tab.click("Dent")
    drag(tab, [(750, y)])
  }

  expect verdict(tab) == "Depth missing Measure the depth of D14 and D15."
  expect checks(tab)[1] == "✓ Span whole group 200 mm max 300"
}

test "a trace can run off the edge of the drawing" {
  tab = open_tab("/")
  tab.click("Trace")
  drag(tab, [(650, 60), (810, 60), (810, -60)])
  tab.type("Depth (mm)", "2")
  expect bounds_fields(tab) == ["730", "0", "160", "120"]
  expect checks(tab)[1..3]
    == ["✓ Span end to end 200 mm max 300", "✓ Width ÷ depth D14 is 79 mm wide 39 min 25"]
}

test "a repair beside a dent that had passed sends it for review" {
  tab = open_tab("/")
  tab.click("Repair")
  drag(tab, [(1380, 900), (1600, 1100)])
  expect heading(tab) == "Repair R14"
  tab.click("All entries")
  expect totals(tab) == Counts { review: 7, incomplete: 1, pass: 3 }
}

test "an outline is assessed while it's drawn, but isn't saved until it's let go" {
  tab = open_tab("/")
  tab.click("Dent")
  hold(tab, [(650, 1700), (1100, 1800)])
  expect verdict(tab)
    == "Engineer review The dent is too large and too near rivets. Measure the depth of D14."
  expect stored_chart(tab) is none
}

test "an interrupted touch, or a second finger, leaves no mark" {
  tab = open_tab("/")
  tab.click("Dent")
  tab.finger_down(css("#sheet"), 650.0, 1700.0)
  tab.finger_move(css("#sheet"), 900.0, 1850.0)
  expect tab.count(css("#sheet .tag")) == 14
  if each(true, false) {
    tab.cancel_touch()
  } else {
    tab.finger_down(css("#sheet"), 2000.0, 2200.0, finger: 2)
    tab.finger_up()
    tab.finger_up(finger: 2)
  }

  expect totals(tab) == example_totals and tab.is_disabled("Undo")
}

test "dragging a dent out of a chain frees the others, as one step to undo" {
  tab = open_tab("/")
  drag(tab, [(4240, 2280), (4250, 2000), (4250, 1750)])
  expect bounds_fields(tab) == ["4250", "1750", "70", "70"]
  tab.click("All entries")
  expect totals(tab) == Counts { review: 3, incomplete: 1, pass: 7 }
  tab.click("Undo")
  expect totals(tab) == example_totals and tab.is_disabled("Undo")
}

test "a dent that's dragged off one edge comes back at the other" {
  tab = open_tab("/")
  drag(tab, [(1250, 1000), (1250, -40)])
  expect bounds_fields(tab) == ["1250", "3960", "140", "100"]
}

test "a click changes nothing, and a handle resizes" {
  tab = open_tab("/")
  drag(tab, [(2750, 2000)])
  expect tab.is_disabled("Undo")
  drag(tab, [(2930, 2120), (3030, 2180)])
  expect bounds_fields(tab) == ["2800", "2030", "420", "260"]
}

test "a close-up shows the measured gaps, each as long as its figure says" {
  tab = open_tab("/")
  (tag, along, figures) = each(("D8", 120.0, [30, 50]), ("D11", 100.0, [80, 40]))
  tab.click(css(".entries button", showing: tag))
  wait(1s)
  expect tab.texts(css(".dimension text")) == figures.map(mm => "{mm}")

  // The frame stands three pixels off each side of the dent.
  scale = ((tab.attribute(css(".chosen"), "width")?.to_float() else 0.0) - 6.0) / along
  for i, mm in figures {
    ends = tab.bounding_boxes(css(".dimension circle"))[2 * i..]
    expect (ends[0].x - ends[1].x).hypot(ends[0].y - ends[1].y).is_near(F64(mm) * scale, 0.5)
    expect ends[0].overlaps(tab.bounding_box(css("#sheet")))
  }
}

test "halos and links show the groups, and a link over the seam is drawn the short way" {
  tab = open_tab("/")
  turn = "#sheet [data-turn='0']"
  expect tab.count(css("{turn} .halo[stroke-width='100']")) == 8
  expect tab.count(css("{turn} .neighbors")) == 3
  ends = ["x1", "y1", "x2", "y2"].map(
    name => tab.attribute(css("{turn} .neighbors:last-child"), name) else ""
  )
  expect ends == ["2250", "25", "2250", "-25"]
}

test "the wheel and a pinch both zoom, and change nothing" {
  tab = open_tab("/")
  expect tab.is_disabled("Zoom out")
  if each(true, false) {
    tab.scroll_by(css("#sheet"), 0.0, -300.0)
  } else {
    tab.finger_down(css("#sheet"), 2750.0, 2000.0)
    tab.finger_down(css("#sheet"), 3300.0, 2000.0, finger: 2)
    tab.finger_move(css("#sheet"), 2200.0, 2000.0)
    tab.finger_up()
    tab.finger_up(finger: 2)
  }

  expect tab.is_enabled("Zoom out") and tab.is_disabled("Undo")
}

test "a limit that has just been typed applies to the dent that's tapped next" {
  tab = open_tab("/")
  tab.click(role(:tab, "Limits"))
  tab.type("Max depth, side", "1")
  tab.finger_down(css("#sheet"), 1250.0, 1000.0)
  tab.finger_up()
  expect verdict(tab) == "Engineer review The dent is too deep."
}

test "what's typed in a field is kept, whatever a finger then does on the drawing" {
  set_time_limit(300s)
  (panel, field) = each(
    ("Limits", "Spacing limit (mm)"),
    ("Limits", "Max span, side"),
    ("Damage", "Size along"),
    ("Damage", "Remarks"),
  )

  // It taps another dent, taps bare skin, or drags the chosen dent.
  (x, y, slide) = each((4750.0, 750.0, 0.0), (250.0, 2000.0, 0.0), (1250.0, 1000.0, 500.0))
  tab = open_tab("/")
  pick(tab, "D2")
  tab.click(role(:tab, panel))
  tab.type(field, "180")
  tab.finger_down(css("#sheet"), x, y)
  tab.finger_move(css("#sheet"), x, y + slide)
  tab.finger_up()
  tab.reload()
  pick(tab, "D2")
  expect tab.value("Around from seam") == (1000.0 + slide).to_fixed(0)
  tab.click(role(:tab, panel))
  expect tab.value(field) == "180"
}

test "a dent that's marked with a finger asks for its depth" {
  tab = open_tab("/")
  tab.tap("Dent")
  tab.finger_down(css("#sheet"), 650.0, 1700.0)
  if each(true, false) { tab.finger_move(css("#sheet"), 800.0, 1800.0) }
  tab.finger_up()
  expect tab.is_focused("Depth (mm)")
}

test "dragging the blank board below the skin doesn't move a dent" {
  tab = open_tab("/")
  tab.resize(900, 1200)
  drag(tab, [(1250, 5000), (1500, 5000)])
  expect tab.is_disabled("Undo") and totals(tab) == example_totals
}

test "a press chooses or marks something just where the skin shows" {
  set_time_limit(180s)
  (tool, chosen) = each(("Select", "Dent D7"), ("Dent", "Dent D14"))
  tab = open_tab("/")
  tab.resize(900, 1200)
  tab.click(tool)

  // These are a turn away from D3, R10, D13 and D9, and then past each end.
  for spot in [(4750, 4750), (3150, 4500), (5250, -1000), (3250, -750), (-90, 900), (6090, 900)] {
    drag(tab, [spot])
    expect heading(tab) is none
  }

  // D7 shows again in the faded strip past the seam.
  drag(tab, [(2250, 4080)])
  expect heading(tab) == chosen
}

test "a dent in the middle of a large patch can be clicked" {
  tab = open_tab("/")
  tab.click("Repair")
  drag(tab, [(400, 1500), (1200, 2100)])
  tab.click("Dent")
  drag(tab, [(800, 1800)])
  tab.click("All entries")
  drag(tab, [(800, 1800)])
  expect heading(tab) == "Dent D15"
}

test "a bent crease is as sharp as its arms" {
  tab = open_chart(Chart())
  tab.click("Trace")
  drag(tab, [(2190, 1940), (2310, 1940), (2310, 1950), (2200, 1950), (2200, 2060), (2190, 2060)])
  tab.type("Depth (mm)", "1")
  expect verdict(tab) == "Engineer review The dent is too sharp."
  expect checks(tab)[2] == "! Width ÷ depth D1 is 11 mm wide 11 min 40"
}

test "a triangle is as wide as the circle inside it" {
  tab = open_chart(Chart())
  tab.click("Trace")
  drag(tab, [(2210, 1970), (2290, 1970), (2210, 2030)])
  tab.type("Depth (mm)", "1.1")
  expect verdict(tab) == "Engineer review The dent is too sharp."
  expect tab.texts(css(".checks small"))[4] is "D1 is 40 mm wide" | "D1 is 39 mm wide"
  tab.type("Depth (mm)", "0.9")
  expect verdict(tab) == "Within limits The dent meets every limit."
}

test "a trace that's one straight stroke has no width" {
  tab = open_chart(Chart())
  tab.click("Trace")
  drag(tab, [(2210, 1970), (2290, each(1970, 2030))])
  tab.type("Depth (mm)", "0.1")
  expect checks(tab)[2] == "! Width ÷ depth D1 is 0 mm wide 0 min 40"
}
