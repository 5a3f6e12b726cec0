import random
import ./shapes { box, oval }

expect span([box(0, 0, 30, 40)]) == 50
expect span([box(0, 0, 30, 41)]) == 51
expect box(0, 0, 30, 40).width() == 30
expect oval(0, 0, 120, 60).width() == 60

test "an oval spans just its longer axis" (bounds: Bounds) {
  expect span([Outline { bounds, shape: :oval }]) == max(bounds.along, bounds.around)
}

test "a span is measured across the seam" {
  expect span([oval(100, 10, 40, 40), oval(100, 3950, 40, 40)]) == 100
}

test "a slanting crease is as narrow as it looks, and not as wide as its bounds" {
  // The long sides are 20 mm apart along each axis, which is 14.1 mm square on.
  shape = Shape.traced([(-10_000, -8000), (-8000, -10_000), (10_000, 8000), (8000, 10_000)])
  expect Outline { bounds: Bounds.at(0, 0, 100, 100), shape }.width() == 14
}

test "an outline with no area has no width" {
  shape = Shape.traced([(0, 0), (0, 0), (each(0, 500), 0)])
  expect Outline { bounds: Bounds.at(0, 0, 100, 100), shape }.width() == 0
}

test "no outline is wider than its bounds" (outline: Outline) {
  expect 0 <= outline.width() <= min(outline.bounds.along, outline.bounds.around)
}

test "a span matches a search of every pair of corners" (a: Outline, b: Outline, c: Outline) {
  corners = a.corners() + b.corners() + c.corners()
  var longest = 0.0
  for p in corners {
    for q in corners {
      dy = (F64(p.y - q.y) / 10.0 + 2000.0).floor_mod(4000.0) - 2000.0
      longest = max(longest, dy.hypot(F64(p.x - q.x) / 10.0))
    }
  }

  expect -0.000001 < F64(span([a, b, c])) - longest < 1.0
}

test "a trace's width matches a caliper that's laid along every pair of corners" (
  seed: u64,
  bounds: Bounds,
) {
  // A coarse grid gives corners that repeat, or lie in a line.
  var rng = random.new(seed)
  trace: Trace =
    List.filled_by(3 + rng.below(8), _ => (rng.below(9) * 2500 - half, rng.below(9) * 2500 - half))
  traced = Outline { bounds, shape: :traced(trace) }
  corners = traced.corners().map(corner => (F64(corner.x) / 10.0, F64(corner.y) / 10.0))
  var narrowest = F64.infinity()
  for (x, y) in corners {
    for (u, v) in corners {
      angle = (v - y).atan2(u - x)
      var low = F64.infinity(), high = -F64.infinity()
      for (p, q) in corners {
        height = q * angle.cos() - p * angle.sin()
        (low, high) = (min(low, height), max(high, height))
      }

      narrowest = min(narrowest, high - low)
    }
  }

  expect -0.000001 < narrowest - F64(traced.width()) < 1.0
}
