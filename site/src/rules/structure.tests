import ./shapes { box, oval }

expect [0, 7, 8, 15, 16, -1].map(stringer_name) == ["S8R", "S1R", "S1L", "S8L", "S8R", "S8L"]

expect location(Bounds.at(1100, 1700, 80, 60)) == "FR3–FR4, S2R–S1R"
expect directions(Bounds.at(1100, 1700, 80, 60)) == "140 mm aft of FR3, 105 mm from S2R toward S1R"

test "an outline that crosses structure is located by what's on either side" {
  expect location(Bounds.at(1480, 1850, 80, 300)) == "FR3–FR5, S2R–S2L"
}

test "an outline that fills a bay is in that bay alone" {
  expect location(Bounds.at(5500, 125, 500, 250)) == "FR12–FR13, S8R–S7R"
}

test "both edges of the drawing are in the same bay" {
  expect location(Bounds.at(0, each(10, 3900, 3990), 40, 40)) == "FR1–FR2, S8L–S8R"
  expect directions(Bounds.at(0, 10, 40, 40)) == "20 mm aft of FR1, 155 mm from S8L toward S8R"
}

fn nearest(dent: Outline) -> Text {
  clearance = rivet_clearance(dent)
  "{clearance.gap.mm} to {clearance.name}"
}

expect nearest(oval(1100, 1700, 80, 60)) == "75 to S2R"
expect nearest(oval(1100, 1800, 80, 60)) == "15 to S1R"
expect nearest(oval(1012, 1700, 80, 60)) == "12 to FR3"
expect nearest(oval(1400, 1700, 80, 60)) == "20 to FR4"
expect nearest(oval(1480, 1700, 80, 60)) == "0 to FR4"
expect nearest(oval(1200, 3990, 80, 100)) == "35 to S8R"

test "windows and doors have rivet rows too" {
  expect nearest(box(1855, 1230, 40, 40)) == "10 to Window 1R"
  expect nearest(box(730, 2980, 40, 40)) == "0 to Cabin door"
}

test "a dent that's well inside a door has no clearance, and one beside it has its distance" {
  expect nearest(oval(5220, 720, 60, 60)) == "0 to Cargo door"
  expect nearest(box(5455, 720, 30, 60)) == "5 to Cargo door"
}

test "every door and window that's drawn is measured to" {
  for drawn in doors + windows {
    middle = oval(drawn.outline.bounds.center_x(), drawn.outline.bounds.center_y(), 10, 10)
    expect opening_under(middle) == drawn.name and nearest(middle) == "0 to {drawn.name}"
  }
}

test "a dent that's on a door and over a stringer is still said to be on the door" {
  dent = oval(720, 2850, 60, 60)
  expect nearest(dent) == "0 to S4L" and opening_under(dent) == "Cabin door"
}
