import test_tabs { BrowserTab, css, open_tab, wait }
import ../steps { checks, drag, hold, pick, pixel, verdict }

with test_tabs

fn open_at_d2() -> BrowserTab {
  tab = open_tab("/")
  tab.click(css("#entry-2"))
  wait(1s)
  tab
}

// Moves the pointer along each stroke, by `step` millimeters at a time.
fn crawl(tab: BrowserTab, path: [(Int, Int)], step: F64) {
  for i, (x, y) in path[1..] {
    (dx, dy) = (F64(x - path[i].0), F64(y - path[i].1))
    moves = (dx.hypot(dy) / step).ceil().to_int_clamped()
    for left in reverse 0..moves {
      part = F64(left) / F64(moves)
      tab.point_at(css("#sheet"), F64(x) - dx * part, F64(y) - dy * part)
    }
  }
}

// Traces a 600 mm circle beside D2, starting at this angle, and then a tail, a pixel at a time.
fn trace_with_tail(degrees: F64, tip: (Int, Int)) -> BrowserTab {
  tab = open_at_d2()
  tab.click("All entries")
  drag(tab, [(800, 1300), (800 + (300.0 * pixel(tab)).to_int_clamped(), 1300)])
  circle = List.filled_by(49, i => {
    angle = (degrees + F64(i) * 7.5).to_radians()
    (
      760 + (300.0 * angle.cos()).round().to_int_clamped(),
      1000 + (300.0 * angle.sin()).round().to_int_clamped(),
    )
  })

  tab.click("Trace")
  hold(tab, circle)
  crawl(tab, [circle[0], tip, circle[0]], pixel(tab))
  tab.pointer_up()
  tab.type("Depth (mm)", "1")
  tab
}

// The figure in one of the panel's rows.
fn millimeters(tab: BrowserTab, row: Int) -> Int {
  tab.texts(css(".checks .figure"))[row].cut(' ').0.to_int() else panic("that row has no figure")
}

test "a slowly traced tail brings the next dent into its group" {
  set_time_limit(180s)
  tab = trace_with_tail(0.0, (1120, 1000))
  expect tab.value("Size along").to_int() is some(657..=663)
  expect tab.texts(css(".members button")) == ["D2", "D14"]
  pick(tab, "D2")
  expect verdict(tab).starts_with("Engineer review")
}

test "a slowly traced tail that slants counts toward the span" {
  set_time_limit(180s)
  expect millimeters(trace_with_tail(45.0, (1015, 1255)), 1) is 658..=664
}

test "a triangle's tip is too near the rivets, however slowly it's traced" {
  set_time_limit(300s)
  tab = open_at_d2()
  tab.click("Delete")
  tab.click("Trace")
  hold(tab, [(1140, 1030)])
  crawl(tab, [(1140, 1030), (1030, 970), (1210, 1107), (1140, 1030)], each(500.0, pixel(tab)))
  tab.pointer_up()
  tab.type("Depth (mm)", "0.5")
  expect checks(tab)[3].contains("D14 to S4R") and millimeters(tab, 3) is 17..=19
  expect verdict(tab).starts_with("Engineer review")
}

test "a tail is kept that's traced first, while the press could still be a click" {
  tab = open_tab("/")
  tab.click("Trace")
  drag(tab, [(700, 1700), (680, 1700), (700, 1700), (800, 1700), (800, 1800), (700, 1800)])
  expect tab.value("Size along") == "120"
}
