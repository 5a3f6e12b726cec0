import random
import ./example { example_chart }
import ./chart { Chart }
import ./gap
import ./outline { Outline, Shape }
import ./shapes { box }

test "the example's tags cover neither each other nor an outline" {
  view = Camera { width: 900.0, height: 640.0 }
  entries = example_chart().entries
  placed = place(entries, view).tags
  expect placed.size == entries.size
  for tag in placed {
    expect placed.count(other => other.area.overlaps(tag.area)) == 1
    expect not entries.any(entry => on_screen(entry.outline.bounds, view).overlaps(tag.area))
  }
}

test "in a close-up, a tag is in the middle of its outline" {
  entries = example_chart().entries
  view = Camera { width: 900.0, height: 640.0 }.close_up(entries[1].outline.bounds)
  area = place(entries, view).tags[0].area
  expect (area.x + area.width / 2.0).is_near(450.0, 0.01)
  expect (area.y + area.height / 2.0).is_near(320.0, 0.01)
}

fn share_covered(below: Area, above: Area) -> F64 {
  width = min(below.x + below.width, above.x + above.width) - max(below.x, above.x)
  height = min(below.y + below.height, above.y + above.height) - max(below.y, above.y)
  max(width, 0.0) * max(height, 0.0) / (below.width * below.height)
}

test "when one outline lies on another, both tags and most of each outline show" (seed: u64) {
  var rng = random.new(seed), made = chart.Chart()
  for _ in 0..2 {
    reach = [30, 150, 600][rng.below(3)]
    x = 3 + rng.below(reach)
    y = 3 + rng.below(reach)
    _ = made.add(:dent, box(3000 - x + rng.below(100), 2000 - y, 2 * x, 2 * y))
  }

  view = Camera { width: 900.0, height: 640.0 }
  placed = place(made.entries, view).tags
  expect not placed[0].area.overlaps(placed[1].area)
  for entry in made.entries {
    footprint = on_screen(entry.outline.bounds, view)
    expect placed.all(tag => share_covered(footprint, tag.area) <= 0.5)
  }
}

const bent = Shape.traced([
  (-10_000, -10_000), (10_000, -10_000), (10_000, -9000),
  (-9000, -9000), (-9000, 10_000), (-10_000, 10_000),
])

// Outlines of every kind crowd around one place, which may be the seam or an end of the barrel.
fn crowd(edit rng: random.Rng) -> (Chart, Camera) {
  (x, y) = ([0, 3000, 6000][rng.below(3)], [0, 2000][rng.below(2)])
  var made = Chart()
  for _ in 0..1 + rng.below(40) {
    size = [40, 40, 40, 150, 900][rng.below(5)]
    (dx, dy) = (rng.below(1200) - 600, rng.below(1200) - 600)
    (along, around) = (5 + rng.below(size), 5 + rng.below(size))
    shape = [Shape.oval, Shape.rectangle, bent][rng.below(3)]
    outline = Outline { bounds: Bounds.centered(x + dx, y + dy, along, around), shape }
    _ = made.add(if rng.below(6) == 0 { :repair } else { :dent }, outline)
  }

  (width, height) = [(904.0, 665.0), (375.0, 280.0)][rng.below(2)]
  zoom = [1.0, 1.0, 3.0, 12.0][rng.below(4)]
  (made, Camera { width, height, x: F64(x), y: F64([y, 2000][rng.below(2)]), zoom }.settled())
}

// Whether any of the tag lies on the outline, in any of the turns that are drawn.
fn covers(tag: Tag, entry: Entry, view: Camera) -> Bool {
  (left, top) = view.to_skin(tag.area.x, tag.area.y)
  (right, bottom) = view.to_skin(tag.area.x + tag.area.width, tag.area.y + tag.area.height)
  (x, y) = (max(left, 0.0).ceil().to_int_clamped(), top.ceil().to_int_clamped())
  (u, v) = (min(right, 6000.0).floor().to_int_clamped(), bottom.floor().to_int_clamped())
  u - x >= 5 and gap.between(box(x, y, u - x, v - y), entry.outline, 1) is not none
}

test "in any crowd and any view, no tag covers another, or another entry's dent" (seed: u64) {
  var rng = random.new(seed)
  (made, view) = crowd(edit rng)
  chosen = each(none, some(1 + rng.below(made.entries.size)))
  layout = place(made.entries, view, chosen: chosen)
  for tag in layout.tags {
    expect layout.tags.count(other => other.area.overlaps(tag.area)) == 1
    expect 34.0 <= tag.area.x <= view.width - tag.area.width
    expect 26.0 <= tag.area.y <= view.height - tag.area.height
    if tag.number == chosen { continue }
    for entry in made.entries {
      if entry.kind == :dent and entry.number != tag.number { expect not covers(tag, entry, view) }
    }
  }

  clear = Area { x: 34.0, y: 26.0, width: view.width - 34.0, height: view.height - 26.0 }
  in_view = made.entries.filter(entry => on_screen(entry.outline.bounds, view).overlaps(clear))
  is_tagged = in_view.map(entry => layout.tags.any(tag => tag.number == entry.number))
  expect layout.left_off == is_tagged.count(it => not it)
  expect layout.tags.any(tag => tag.number == chosen) == in_view.any(it => it.number == chosen)
}

test "a dent on a larger one has its tag outside, with a line to it" {
  made = shapes.chart_of([(box(2700, 1700, 600, 600), none), (box(2980, 1980, 40, 40), none)])
  view = Camera { width: 900.0, height: 640.0 }
  tag = place(made.entries, view).tags[1]
  expect not tag.area.overlaps(on_screen(made.entries[0].outline.bounds, view))
  (x, y) = tag.points_at else panic("the tag has no line")

  // The larger one's tag is above, so this one is below, and points at its bottom edge.
  expect x.is_near(450.0, 0.01) and y.is_near(view.screen_y(2020.0), 0.01)
}

test "a dent in the hollow of a bent crease has its tag beside it" {
  crease = Outline { bounds: Bounds.at(2000, 1000, 2000, 2000), shape: bent }
  made = shapes.chart_of([(box(3300, 2300, 40, 40), none), (crease, none)])
  view = Camera { width: 900.0, height: 640.0 }
  layout = place(made.entries, view)
  expect layout.left_off == 0
  expect layout.tags[0].area.grown(4.0).overlaps(on_screen(made.entries[0].outline.bounds, view))
}
