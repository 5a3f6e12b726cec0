import ./example { example_chart }

test "the example's tags cover neither each other nor an outline" {
  view = Camera { width: 900.0, height: 640.0 }
  entries = example_chart().entries
  placed = place(entries, view)
  expect placed.size == entries.size
  for tag in placed {
    expect placed.count(other => other.area.overlaps(tag.area)) == 1
    expect not entries.any(entry => on_screen(entry.outline.bounds, view).overlaps(tag.area))
  }
}
