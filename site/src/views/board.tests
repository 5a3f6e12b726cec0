// What the board draws. Presses and drags on it are tested in state/pointer.tests.
import test_tabs { css, open_tab, wait }

with test_tabs

test "a close-up shows the measured gaps, each as long as its figure says" {
  tab = open_tab("/")
  (tag, along, figures) = each(("D8", 120.0, [30, 50]), ("D11", 100.0, [80, 40]))
  tab.click(css(".entries button", showing: tag))
  wait(1s)
  expect tab.texts(css(".dimension text")) == figures.map(mm => "{mm}")

  // The frame stands three pixels off each side of the dent.
  scale = ((tab.attribute(css(".chosen"), "width")?.to_float() else 0.0) - 6.0) / along
  for i, mm in figures {
    ends = tab.bounding_boxes(css(".dimension circle"))[2 * i..]
    expect (ends[0].x - ends[1].x).hypot(ends[0].y - ends[1].y).is_near(F64(mm) * scale, 0.5)
    expect ends[0].overlaps(tab.bounding_box(css("#sheet")))
  }
}

test "halos and links show the groups, and a link over the seam is drawn the short way" {
  tab = open_tab("/")
  turn = "#sheet [data-turn='0']"
  expect tab.count(css("{turn} .halo[stroke-width='100']")) == 8
  expect tab.count(css("{turn} .neighbors")) == 3
  ends = ["x1", "y1", "x2", "y2"].map(
    name => tab.attribute(css("{turn} .neighbors:last-child"), name) else ""
  )
  expect ends == ["2250", "25", "2250", "-25"]
}
