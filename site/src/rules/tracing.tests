import random
import ./cases { draw }
import ./fuselage { Bounds }
import ./gap
import ./shapes { box, crawled, toward }

test "a long trace keeps the corners that matter" {
  across = List.filled_by(300, i => (1000 + i, 3900))
  down = List.filled_by(401, i => (1300, 3900 + i))
  triangle = draw(:freehand, across + down)
  expect triangle.bounds == Bounds.at(1000, 3900, 300, 400)
  expect outline.span([triangle]) == 500 and triangle.width() is 199 | 200
}

test "a long trace keeps a thin tail, which was traced out and back along one line" {
  tail = List.filled_by(21, i => (800 + i * 10, 1000))
  down = List.filled_by(60, i => (800, 1000 + i))
  across = List.filled_by(101, i => (800 - i, 1060))
  expect draw(:freehand, tail + tail.reversed() + down + across).bounds
    == Bounds.at(700, 1000, 300, 60)
}

test "a trace of a few straight strokes reaches the end of each, however slowly it's drawn" (
  seed: u64,
) {
  var rng = random.new(seed)
  var path: List<(Int, Int)> = [(3000, 3950), (3050, 3950), (3050, 4000)]
  var ends = copy path
  for _ in 0..rng.below(16) {
    dx = rng.below(5) - 2
    dy = rng.below(5) - 2
    (x, y) = path[path.size - 1]
    path.extend(List.filled_by(1 + rng.below(30), i => (x + i * dx, y + i * dy)))
    ends.push(path[path.size - 1])
  }

  made = draw(:freehand, path)
  for (x, y) in ends {
    expect gap.between(made, box(x - 3, y - 3, 6, 6), 1) is not none
  }
}

test "a trace that goes out, or out and back, along one line has no width" (
  step: (i8, i8),
  comes_back: Bool,
) {
  if step == (0, 0) { return }
  out = List.filled_by(each(2, 3, 8), i => (3000 + i * step.0, 3950 + i * step.1))
  expect draw(:freehand, if comes_back { out + out.reversed() } else { out }).width() == 0
}

test "a triangle keeps its tips at any speed" {
  triangle = [(1140, 1030), (1030, 970), (1210, 1107), (1140, 1030)]
  step = each(500.0, 2.0, 1.5, 1.4, 1.3, 1.2, 1.0, 0.5)
  expect draw(:freehand, crawled(triangle, step)).bounds == Bounds.at(1030, 970, 180, 137)
}

// How far the path strays from the outline's edges, or they from the path, in millimeters. The path
// mustn't start across the seam from the outline's top.
fn mismatch(path: [(Int, Int)], made: Outline) -> F64 {
  drawn_line = path.map(((x, y)) => outline.Point { x: x * 10, y: y * 10 })
  corners = made.corners()
  var squared = 0
  for spot in drawn_line { squared = max(squared, gap.to_edges(spot, corners).squared) }
  for i, a in corners {
    b = corners[(i + 1) % corners.size]
    middle = outline.Point { x: (a.x + b.x) / 2, y: (a.y + b.y) / 2 }
    squared = max(squared, gap.to_edges(middle, drawn_line).squared)
  }

  F64(squared).sqrt() / 10.0
}

fn some_speed(edit rng: random.Rng) -> F64 { [0.5, 1.0, 1.3, 2.0, 7.5, 500.0][rng.below(6)] }

test "a round dent keeps its tails, wherever they point and however slowly it's traced" (
  seed: u64,
) {
  set_time_limit(120s)
  var rng = random.new(seed)
  (radius, start) = (20 + rng.below(281), rng.below(360))
  var corners = List.filled_by(73, i => toward((3000, 2000), start + i * 5, radius))
  for _ in 0..=rng.below(4) {
    at = rng.below(corners.size)
    base = corners[at]
    corners.insert(at, toward(base, rng.below(360), 10 + rng.below(90)))
    corners.insert(at, base)
  }

  path = crawled(corners, some_speed(edit rng))
  made = draw(:freehand, path)
  expect mismatch(path, made) <= 5.0
  expect path.map(spot => spot.0).min() == made.bounds.left
  expect path.map(spot => spot.0).max() == made.bounds.right()
  expect path.map(spot => spot.1).min() == made.bounds.top
  expect path.map(spot => spot.1).max() == made.bounds.bottom()
}

// A comb is the hardest of these, since each of its sides has others that run beside it.
test "a shape of up to 44 straight sides keeps them all, however slowly it's traced" (seed: u64) {
  set_time_limit(120s)
  var rng = random.new(seed)
  (slant, is_comb) = (rng.below(360), rng.below(2) == 0)
  var corners: List<(Int, Int)> = [(3000, 2000)]
  for i in 0..43 - rng.below(3) * rng.below(20) {
    degrees = if is_comb { slant + [90, 0, -90, 0][i % 4] } else { rng.below(360) }
    corners.push(toward(corners[i], degrees, 10 + rng.below(if is_comb { 30 } else { 60 })))
  }

  path = crawled(corners, some_speed(edit rng))
  expect mismatch(path, draw(:freehand, path)) <= 2.0
}

test "a curved crease is narrow only if it's traced out and back, since its ends are joined" {
  out = List.filled_by(181, degrees => toward((750, 1960), degrees, 90))
  expect draw(:freehand, out).width() is 88..=90
  expect draw(:freehand, out + out.reversed()).width() <= 1
}
