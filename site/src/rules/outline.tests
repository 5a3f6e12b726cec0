import ./shapes { box, oval }

expect span([box(0, 0, 30, 40)]) == 50
expect span([box(0, 0, 30, 41)]) == 51
expect box(0, 0, 30, 40).width() == 30
expect oval(0, 0, 120, 60).width() == 60

test "an oval spans just its longer axis" (bounds: Bounds) {
  expect span([Outline { bounds, shape: :oval }]) == max(bounds.along, bounds.around)
}

test "a span is measured across the seam" {
  expect span([oval(100, 10, 40, 40), oval(100, 3950, 40, 40)]) == 100
}

test "a slanting crease is as narrow as it looks, and not as wide as its bounds" {
  // The long sides are 20 mm apart along each axis, which is 14.1 mm square on.
  shape = Shape.traced([(-10_000, -8000), (-8000, -10_000), (10_000, 8000), (8000, 10_000)])
  expect Outline { bounds: Bounds.at(0, 0, 100, 100), shape }.width() == 14
}

test "an outline with no area has no width" {
  shape = Shape.traced([(0, 0), (0, 0), (each(0, 500), 0)])
  expect Outline { bounds: Bounds.at(0, 0, 100, 100), shape }.width() == 0
}

test "no outline is wider than its bounds" (outline: Outline) {
  expect 0 <= outline.width() <= min(outline.bounds.along, outline.bounds.around)
}

test "a span matches a search of every pair of corners" (a: Outline, b: Outline, c: Outline) {
  corners = a.corners() + b.corners() + c.corners()
  var longest = 0.0
  for p in corners {
    for q in corners {
      dy = (F64(p.y - q.y) / 10.0 + 2000.0).floor_mod(4000.0) - 2000.0
      longest = max(longest, dy.hypot(F64(p.x - q.x) / 10.0))
    }
  }

  expect -0.000001 < F64(span([a, b, c])) - longest < 1.0
}
