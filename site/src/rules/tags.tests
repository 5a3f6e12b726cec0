import random
import ./example { example_chart }
import ./shapes { box }

test "the example's tags cover neither each other nor an outline" {
  view = Camera { width: 900.0, height: 640.0 }
  entries = example_chart().entries
  placed = place(entries, view)
  expect placed.size == entries.size
  for tag in placed {
    expect placed.count(other => other.area.overlaps(tag.area)) == 1
    expect not entries.any(entry => on_screen(entry.outline.bounds, view).overlaps(tag.area))
  }
}

test "in a close-up, a tag is in the middle of its outline" {
  entries = example_chart().entries
  view = Camera { width: 900.0, height: 640.0 }.close_up(entries[1].outline.bounds)
  area = place(entries, view)[0].area
  expect (area.x + area.width / 2.0).is_near(450.0, 0.01)
  expect (area.y + area.height / 2.0).is_near(320.0, 0.01)
}

fn share_covered(below: Area, above: Area) -> F64 {
  width = min(below.x + below.width, above.x + above.width) - max(below.x, above.x)
  height = min(below.y + below.height, above.y + above.height) - max(below.y, above.y)
  max(width, 0.0) * max(height, 0.0) / (below.width * below.height)
}

test "when one outline lies on another, both tags and most of each outline show" (seed: u64) {
  var rng = random.new(seed), made = chart.Chart()
  for _ in 0..2 {
    reach = [30, 150, 600][rng.below(3)]
    x = 3 + rng.below(reach)
    y = 3 + rng.below(reach)
    _ = made.add(:dent, box(3000 - x + rng.below(100), 2000 - y, 2 * x, 2 * y))
  }

  view = Camera { width: 900.0, height: 640.0 }
  placed = place(made.entries, view)
  expect not placed[0].area.overlaps(placed[1].area)
  for entry in made.entries {
    mark = on_screen(entry.outline.bounds, view)
    expect placed.all(tag => share_covered(mark, tag.area) <= 0.5)
  }
}
