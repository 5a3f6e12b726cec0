import ./example { example_chart }

test "the example's tags cover neither each other nor an outline" {
  view = Camera { width: 900.0, height: 640.0 }
  entries = example_chart().entries
  placed = place(entries, view)
  expect placed.size == entries.size
  for tag in placed {
    expect placed.count(other => other.area.overlaps(tag.area)) == 1
    expect not entries.any(entry => on_screen(entry.outline.bounds, view).overlaps(tag.area))
  }
}

test "in a close-up, a tag is in the middle of its outline" {
  entries = example_chart().entries
  view = Camera { width: 900.0, height: 640.0 }.close_up(entries[1].outline.bounds)
  area = place(entries, view)[0].area
  expect (area.x + area.width / 2.0).is_near(450.0, 0.01)
  expect (area.y + area.height / 2.0).is_near(320.0, 0.01)
}
