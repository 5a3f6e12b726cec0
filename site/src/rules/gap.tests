import random
import ./outline { Shape }
import ./shapes { box, oval }

fn mm(a: Outline, b: Outline) -> Int { between(a, b, anywhere)?.mm else panic("there's no gap") }

expect mm(box(0, 0, 50, 50), box(80, 90, 50, 50)) == 50
expect mm(oval(0, 100, 50, 50), oval(80, 100, 50, 50)) == 30

test "outlines on opposite edges of the drawing are close" {
  expect mm(oval(100, 10, 40, 40), oval(100, 3935, 40, 40)) == 35
  expect mm(oval(100, 3935, 40, 40), oval(100, 10, 40, 40)) == 35
  expect mm(box(100, 3980, 40, 40), box(100, 25, 40, 40)) == 5
}

test "the nose doesn't wrap around to the tail" {
  expect mm(box(0, 0, 50, 50), box(5950, 0, 50, 50)) == 5900
}

test "a gap is between the outlines, and not their bounds" {
  // The circles' middles are 141.4 mm apart, and their bounds touch at a corner.
  expect mm(oval(0, 0, 100, 100), oval(100, 100, 100, 100)) == 41
}

test "outlines that touch, cross or enclose each other have no gap" {
  expect mm(box(0, 0, 50, 50), box(50, 10, 50, 20)) == 0
  expect mm(box(0, 100, 300, 20), box(100, 0, 20, 300)) == 0
  expect mm(box(0, 0, 300, 300), oval(100, 100, 20, 20)) == 0
  expect mm(oval(100, 20, 20, 20), box(0, 3900, 300, 300)) == 0
}

test "a corner is measured to the middle of an edge across the seam" {
  // The diamond's point is 30 mm from the bar, whose own corners are a meter away.
  diamond = Shape.traced([(0, -10_000), (10_000, 0), (0, 10_000), (-10_000, 0)])
  dent = Outline { bounds: Bounds.at(950, 20, 100, 100), shape: diamond }
  expect mm(dent, box(0, 3950, 2000, 40)) == 30
}

test "an outline in the hollow of another isn't taken to be inside it" {
  cup = Shape.traced([
    (-10_000, -10_000), (-5000, -10_000), (-5000, 5000), (5000, 5000),
    (5000, -10_000), (10_000, -10_000), (10_000, 10_000), (-10_000, 10_000),
  ])
  expect mm(box(180, 3950, 40, 40), Outline { bounds: Bounds.at(0, 3900, 400, 400), shape: cup })
    == 80
}

test "a trace that goes around twice encloses its middle" {
  square = [(-10_000, -10_000), (10_000, -10_000), (10_000, 10_000), (-10_000, 10_000)]
  twice = Outline {
    bounds: Bounds.at(0, 0, 400, 400),
    shape: :traced(List.filled_by(8, i => square[i % 4])),
  }

  expect mm(box(180, 180, 40, 40), twice) == 0
}

test "a gap that equals the reach is out of reach" {
  (a, b) = (box(0, 0, 50, 50), box(80, 90, 50, 50))
  expect between(a, b, 50) is none and between(a, b, 51) is not none
}

test "the nearest of several is found" {
  others = [box(500, 0, 50, 50), box(0, 3900, 50, 50), box(0, 200, 50, 50)]
  expect to_nearest(box(0, 0, 50, 50), others, anywhere) is some((1, Gap { mm: 50, .. }))
  expect to_nearest(box(0, 0, 50, 50), others, 50) is none
}

test "a gap is the same both ways, and wherever the seam is" (a: Outline, b: Outline, roll: u16) {
  rolled_a = Outline { ..a, bounds: a.bounds.moved(0, roll) }
  rolled_b = Outline { ..b, bounds: b.bounds.moved(0, roll) }
  expect mm(a, b) == mm(b, a)
  expect mm(a, b) == mm(rolled_a, rolled_b)
}

// Points along an outline's edges, in millimeters, each a fortieth of an edge from the next.
fn samples(shape: Outline) -> List<(F64, F64)> {
  corners = shape.corners()
  List.filled_by(corners.size * 40, n => {
    (p, q, t) = (corners[n / 40], corners[(n / 40 + 1) % corners.size], F64(n % 40) / 40.0)
    ((F64(p.x) + F64(q.x - p.x) * t) / 10.0, (F64(p.y) + F64(q.y - p.y) * t) / 10.0)
  })
}

fn scribble(edit rng: random.Rng, top: Int) -> Outline {
  trace: outline.Trace =
    List.filled_by(5, _ => (rng.below(20_001) - 10_000, rng.below(20_001) - 10_000))
  Outline { bounds: Bounds.at(rng.below(60), top, 40, 40), shape: Shape.traced(trace) }
}

test "a gap over the seam matches a search of the edges" (seed: u64) {
  var rng = random.new(seed)
  (above, below) = (3959 - rng.below(40), rng.below(40))
  a = scribble(edit rng, above)
  b = scribble(edit rng, below)
  targets = samples(b)
  var searched = F64.infinity()
  for (x, y) in samples(a) {
    for (u, v) in targets { searched = min(searched, (x - u).hypot(y - v - 4000.0)) }
  }

  // Rounding down loses under 1 mm, and a sample is at most 0.71 mm from the best point.
  expect -0.001 < searched - F64(mm(a, b)) < 1.71
}

// The claims take it that one corner tells whether an outline is inside another.
test "a gap doesn't depend on where a trace was begun, or which way it went" (seed: u64) {
  var rng = random.new(seed)
  large = Outline { ..scribble(edit rng, 0), bounds: Bounds.at(0, 3800, 400, 400) }
  bounds = Bounds.at(rng.below(400), 3800 + rng.below(400), 40, 40)
  small = Outline { ..scribble(edit rng, 0), bounds }
  :traced(trace) = small.shape else panic("a scribble is traced")
  for start in 0..5 {
    shape = Shape.traced(List.filled_by(5, i => trace[(start + 5 - i) % 5]))
    expect mm(Outline { bounds, shape }, large) == mm(small, large)
  }
}

test "the line that's drawn for a gap is as long as its figure" (a: Outline, b: Outline) {
  found = between(a, b, anywhere) else panic("there's no gap")
  drawn = F64(found.from.x - found.to.x).hypot(F64(found.from.y - found.to.y)) / 10.0

  // Its ends are rounded to a tenth of a millimeter each way.
  expect -0.15 < drawn - F64(found.mm) < 1.15
  expect outline.is_within(found.from, a.bounds)
}
