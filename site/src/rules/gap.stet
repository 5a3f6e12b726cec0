// The gap between two outlines is the shortest line on the skin from one to the other. It may cross
// the seam.
import ./fuselage { Bounds }
import ./outline { Outline, Point, full_turn, per_mm, side_of }

// `mm` is rounded down, so it's under a limit just when the exact gap is. `from` is on the first
// outline, and `to` is on the second, which may have been carried a turn around the barrel.
pub data Gap { mm: Int, from: Point, to: Point }

// No two places on the skin are this far apart.
pub const anywhere = fuselage.length + fuselage.girth

pub type Reach = Int where 0 <= it <= anywhere
pub type Turns = Int where -1 <= it <= 1

// Returns the gap if it's less than `reach`.
pub fn between(a: Outline, b: Outline, reach: Reach) -> Gap? {
  claim if result is some(found) { 0 <= found.mm < reach }

  // Outlines are never taken to be apart if two of their corners are close, whichever way around.
  claim every turns: Turns {
    if have_close_corners(a, b, turns, reach) { result is not none }
  }

  over_seam = shorter(flat_gap(a, b, -1, reach), flat_gap(a, b, 1, reach))
  shorter(flat_gap(a, b, 0, reach), over_seam)
}

// Returns the position of the nearest of `others`, if it's nearer than `reach`, and the gap to it.
pub fn to_nearest(from: Outline, others: [Outline], reach: Reach) -> (Size, Gap)? {
  claim if result is some((_, found)) { found.mm < reach }

  var nearest: (Size, Gap)? = none
  var limit = reach

  // With the likeliest first, the rest can usually be ruled out by their bounds.
  positions: List<Size> = List.filled_by(others.size, i => i)
  for i in positions.sorted_by(at => rough_distance(from.bounds, others[at].bounds)) {
    found = between(from, others[i], limit) else continue
    limit = found.mm
    nearest = (i, found)
  }

  nearest
}

fn rough_distance(a: Bounds, b: Bounds) -> Int {
  (a.center_x() - b.center_x()).abs() + fuselage.distance_around(a.center_y(), b.center_y())
}

spec fn have_close_corners(a: Outline, b: Outline, turns: Int, reach: Int) -> Bool {
  any p in a.corners() {
    any q in b.corners() {
      is_shorter(p.x - q.x, p.y - q.y - turns * full_turn, reach * per_mm)
    }
  }
}

spec fn is_shorter(dx: Int, dy: Int, length: Int) -> Bool {
  claim if result and length >= 0 { -length < dx < length and -length < dy < length }

  dx * dx + dy * dy < length * length
}

fn shorter(a: Gap?, b: Gap?) -> Gap? {
  first = a else return b
  if b is some(second) and second.mm < first.mm { second } else { first }
}

// The gap on the flat drawing, once `b` has been carried this many turns around the barrel.
fn flat_gap(a: Outline, b: Outline, turns: Turns, reach: Reach) -> Gap? {
  claim if result is some(found) { 0 <= found.mm < reach }
  claim if have_close_corners(a, b, turns, reach) { result is not none }

  // Most pairs are far apart, and their bounds are enough to show it.
  if bounds_gap(a.bounds, b.bounds, turns) >= reach { return none }

  carried = b.corners().map(corner => Point { x: corner.x, y: corner.y + turns * full_turn })
  line = shortest_line(a.corners(), carried)

  if line.squared >= (reach * per_mm) * (reach * per_mm) { return none }

  Gap { mm: line.squared.isqrt() / per_mm, from: line.from, to: line.to }
}

fn bounds_gap(a: Bounds, b: Bounds, turns: Turns) -> Int {
  shift = turns * fuselage.girth
  along = max(a.left - b.right(), b.left - a.right())
  around = max(a.top - b.bottom() - shift, b.top + shift - a.bottom())
  max(along, around)
}

// `squared` is the square of the length, rounded down.
data Line { squared: Size, from: Point, to: Point }

fn shortest_line(a: [Point], b: [Point]) -> Line {
  claim every p in a {
    every q in b { result.squared <= p.squared_distance(q) }
  }

  if shared_point(a, b) is some(point) { return Line { squared: 0, from: point, to: point } }

  (forth, back) = (corners_to_edges(a, b), corners_to_edges(b, a))
  if forth.squared <= back.squared { forth } else { Line { ..back, from: back.to, to: back.from } }
}

fn corners_to_edges(corners: [Point], polygon: [Point]) -> Line {
  claim every p in corners {
    every q in polygon { result.squared <= p.squared_distance(q) }
  }

  lines = corners.map(corner => to_edges(corner, polygon))
  lines.min_by(line => line.squared) else panic("an outline has no corners")
}

fn to_edges(from: Point, polygon: [Point]) -> Line {
  claim every corner in polygon { result.squared <= from.squared_distance(corner) }

  var best = Line { squared: from.squared_distance(polygon[0]), from, to: polygon[0] }
  for i, corner in polygon {
    squared = from.squared_distance(corner)
    if squared < best.squared { best = Line { squared, from, to: corner } }
    line = perpendicular(from, corner, polygon[(i + 1) % polygon.size]) else continue
    if line.squared < best.squared { best = line }
  }

  best
}

// Returns none if the perpendicular misses the edge.
fn perpendicular(from: Point, start: Point, end: Point) -> Line? {
  (dx, dy) = (end.x - start.x, end.y - start.y)
  whole = dx * dx + dy * dy
  part = (from.x - start.x) * dx + (from.y - start.y) * dy
  if not 0 < part < whole { return none }

  area = side_of(start, end, from)
  to = Point { x: start.x + dx * part / whole, y: start.y + dy * part / whole }
  squared = area.mul_div(area, whole, :down) else panic("a line is longer than the fuselage")
  Line { squared, from, to }
}

// If the polygons overlap, this returns a corner that's at or beside the overlap.
fn shared_point(a: [Point], b: [Point]) -> Point? {
  if encloses(b, a[0]) { return a[0] }
  if encloses(a, b[0]) { return b[0] }
  for i, p in a {
    q = a[(i + 1) % a.size]
    for j, r in b {
      s = b[(j + 1) % b.size]
      if separates(p, q, r, s) and separates(r, s, p, q) { return p }
    }
  }

  none
}

// Whether r and s are on opposite sides of the line through p and q.
fn separates(p: Point, q: Point, r: Point, s: Point) -> Bool {
  side_of(p, q, r).sign() * side_of(p, q, s).sign() < 0
}

// This counts windings, so a hand that goes around twice still encloses the middle.
fn encloses(polygon: [Point], point: Point) -> Bool {
  var windings = 0
  for i, start in polygon {
    end = polygon[(i + 1) % polygon.size]
    if start.y <= point.y < end.y and side_of(start, end, point) > 0 { windings += 1 }
    if end.y <= point.y < start.y and side_of(start, end, point) < 0 { windings -= 1 }
  }

  windings != 0
}
