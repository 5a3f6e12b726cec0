import random
import ./shapes { box, oval }

expect span([box(0, 0, 30, 40)]) == 50
expect span([box(0, 0, 30, 41)]) == 51
expect box(0, 0, 30, 40).width() == 30
expect oval(0, 0, 120, 60).width() == 60

test "an oval spans just its longer axis" (bounds: Bounds) {
  expect span([Outline { bounds, shape: :oval }]) == max(bounds.along, bounds.around)
}

test "a span is measured across the seam" {
  expect span([oval(100, 10, 40, 40), oval(100, 3950, 40, 40)]) == 100
}

test "a slanting crease is as narrow as it looks, and not as wide as its bounds" {
  // The long sides are 20 mm apart along each axis, which is 14.1 mm square on.
  shape = Shape.traced([(-10_000, -8000), (-8000, -10_000), (10_000, 8000), (8000, 10_000)])
  expect Outline { bounds: Bounds.at(0, 0, 100, 100), shape }.width() == 14
}

test "an outline with no area has no width" {
  shape = Shape.traced([(0, 0), (0, 0), (each(0, 500), 0)])
  expect Outline { bounds: Bounds.at(0, 0, 100, 100), shape }.width() == 0
}

test "a trace that goes around twice is as wide as once, and one that goes back has no width" {
  (square, bounds) = (rectangle_trace, Bounds.at(0, 0, 100, 100))
  expect Outline { bounds, shape: :traced(square[..] + square[..]) }.width() == 100
  back = [square[0]] + square.reversed()
  expect Outline { bounds, shape: :traced(square[..] + back) }.width() == 0
}

test "a bent crease of any length is as wide as its elbow" {
  // The arms are a hundredth of its length wide, and the elbow is 1.17 times that.
  (length, elbow) = each((100, 1), (1000, 11), (2000, 23))
  shape = Shape.traced([
    (-10_000, -10_000), (10_000, -10_000), (10_000, -9800),
    (-9800, -9800), (-9800, 10_000), (-10_000, 10_000),
  ])
  expect elbow - 1 <= Outline { bounds: Bounds.at(0, 3950, length, length), shape }.width() <= elbow
}

test "no outline is wider than its bounds" (outline: Outline) {
  expect 0 <= outline.width() <= min(outline.bounds.along, outline.bounds.around)
}

test "a span matches a search of every pair of corners" (a: Outline, b: Outline, c: Outline) {
  corners = a.corners() + b.corners() + c.corners()
  var longest = 0.0
  for p in corners {
    for q in corners {
      dy = (F64(p.y - q.y) / 10.0 + 2000.0).floor_mod(4000.0) - 2000.0
      longest = max(longest, dy.hypot(F64(p.x - q.x) / 10.0))
    }
  }

  expect -0.000001 < F64(span([a, b, c])) - longest < 1.0
}

// Widths were once taken by caliper, so a dent that was too sharp by that is too sharp still.
test "a trace is no wider than a caliper that's laid along any pair of corners" (
  seed: u64,
  bounds: Bounds,
) {
  var rng = random.new(seed)
  traced = scribble(edit rng, bounds)
  corners = corners_in_mm(traced)
  var narrowest = F64.infinity()
  for (x, y) in corners {
    for (u, v) in corners {
      angle = (v - y).atan2(u - x)
      var low = F64.infinity(), high = -F64.infinity()
      for (p, q) in corners {
        height = q * angle.cos() - p * angle.sin()
        (low, high) = (min(low, height), max(high, height))
      }

      narrowest = min(narrowest, high - low)
    }
  }

  expect F64(traced.width()) < narrowest + 0.000001
}

// A coarse grid gives corners that repeat or lie in a line, and edges that cross or are retraced.
fn scribble(edit rng: random.Rng, bounds: Bounds) -> Outline {
  trace: Trace =
    List.filled_by(3 + rng.below(8), _ => (rng.below(9) * 2500 - half, rng.below(9) * 2500 - half))
  Outline { bounds, shape: :traced(trace) }
}

fn corners_in_mm(shape: Outline) -> List<(F64, F64)> {
  shape.corners().map(corner => (F64(corner.x) / 10.0, F64(corner.y) / 10.0))
}

// The diameter of the largest circle with this center. It's inside if the edges turn around it.
fn circle_at(x: F64, y: F64, corners: [(F64, F64)]) -> F64 {
  var radius = F64.infinity(), turned = 0.0
  for i, start in corners {
    end = corners[(i + 1) % corners.size]
    (ax, ay, bx, by) = (start.0 - x, start.1 - y, end.0 - x, end.1 - y)
    (cross, dot) = (ax * by - ay * bx, ax * bx + ay * by)
    turned += cross.atan2(dot)
    radius = min(radius, ax.hypot(ay))
    if dot < min(ax * ax + ay * ay, bx * bx + by * by) {
      radius = min(radius, cross.abs() / (ax - bx).hypot(ay - by))
    }
  }

  if turned.abs() > 3.0 { 2.0 * radius } else { 0.0 }
}

test "a trace's width matches a search of every center for the largest circle" (seed: u64) {
  set_time_limit(120s)
  var rng = random.new(seed)
  (along, around) = (5 + rng.below(36), 5 + rng.below(26))
  traced = scribble(edit rng, Bounds.at(100, 3990, along, around))
  corners = corners_in_mm(traced)
  var largest = 0.0
  for i in 0..=along * 3 {
    for j in 0..=around * 3 {
      largest = max(largest, circle_at(100.0 + F64(i) / 3.0, 3990.0 + F64(j) / 3.0, corners))
    }
  }

  // The best center is at most 0.24 mm from one that was tried.
  expect largest.floor() - 1.0 <= F64(traced.width()) <= largest + 0.48
}

test "a triangle of any size is as wide as its incircle" (
  bounds: Bounds,
  a: (Share, Share),
  b: (Share, Share),
  c: (Share, Share),
) {
  triangle = Outline { bounds, shape: :traced([a, b, c]) }
  [p, q, r] = corners_in_mm(triangle)[..] else panic("a triangle has three corners")
  area = ((q.0 - p.0) * (r.1 - p.1) - (q.1 - p.1) * (r.0 - p.0)).abs() / 2.0
  perimeter = [(p, q), (q, r), (r, p)].sum(((from, to)) => (from.0 - to.0).hypot(from.1 - to.1))
  diameter = 4.0 * area / max(perimeter, 0.1)
  expect diameter.floor() - 1.0 <= F64(triangle.width()) <= diameter + 0.000001
}

test "an oval is inside its true curve, by no more than README.md says" (bounds: Bounds) {
  corners = corners_in_mm(Outline { bounds, shape: :oval })
  (a, b) = (F64(bounds.along) / 2.0, F64(bounds.around) / 2.0)
  (x, y) = (F64(bounds.left) + a, F64(bounds.top) + b)
  expect corners.all(((u, v)) => ((u - x) / a).hypot((v - y) / b) <= 1.000001)

  // In each direction, this is how much farther the curve reaches than the corners do.
  for step in 0..256 {
    angle = (F64(step) * 360.0 / 256.0).to_radians()
    curve = (a * angle.cos()).hypot(b * angle.sin())
    expect corners.any(((u, v)) => {
      curve - (u - x) * angle.cos() - (v - y) * angle.sin() <= 0.005 * max(a, b) + 0.15
    })
  }
}
