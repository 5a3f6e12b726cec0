// The gap between two outlines is the shortest line on the skin from one to the other. It may cross
// the seam.
import ./edges
import ./fuselage { Bounds }
import ./outline { Outline, Point, full_turn, per_mm, side_of }
import ./polygons { Rectangle, after }

// `mm` is rounded down, so it's under a limit just when the exact gap is. `from` is on the first
// outline, and `to` is on the second, which may have been carried a turn around the barrel.
pub data Gap { mm: Int, from: Point, to: Point }

// No two places on the skin are this far apart.
pub const anywhere = fuselage.length + fuselage.girth

pub type Reach = Int where 0 <= it <= anywhere
pub type Turns = Int where -1 <= it <= 1

// Whether any place on one outline is under `mm` from the other, directly or across the seam.
pub spec fn are_closer(a: Outline, b: Outline, mm: Int) -> Bool {
  opaque

  are_closer_flat(a, b, -1, mm) or are_closer_flat(a, b, 0, mm) or are_closer_flat(a, b, 1, mm)
}

spec fn are_closer_flat(a: Outline, b: Outline, turns: Turns, mm: Int) -> Bool {
  opaque

  polygons.are_closer(a.corners(), carried(b, turns), (mm * per_mm) * (mm * per_mm))
}

// Whether this is the distance between the outlines, rounded down.
pub spec fn is_gap(a: Outline, b: Outline, figure: Int) -> Bool {
  every mm in 0..=anywhere { (figure < mm) == are_closer(a, b, mm) }
}

// Returns the gap if it's less than `reach`.
pub fn between(a: Outline, b: Outline, reach: Reach) -> Gap? {
  claim if result is some(found) { 0 <= found.mm < reach }

  // The figure is exact: it's under a limit just when the outlines are closer than that.
  claim every mm in 0..=reach {
    (result is some(found) and found.mm < mm) == are_closer(a, b, mm)
  }

  claim if result is some(found) { is_gap(a, b, found.mm) }

  over_seam = shorter(flat_gap(a, b, -1, reach), flat_gap(a, b, 1, reach))
  shorter(flat_gap(a, b, 0, reach), over_seam)
}

// Returns the position of the nearest of `others`, if it's nearer than `reach`, and the gap to it.
pub fn to_nearest(from: Outline, others: [Outline], reach: Reach) -> (Size, Gap)? {
  claim if result is some((_, found)) { found.mm < reach }

  // None of the others is nearer, and the gap is to the one that's named.
  claim every mm in 0..=reach {
    (result is some((_, found)) and found.mm < mm)
      == (any other in others { are_closer(from, other, mm) })
  }

  claim if result is some((i, found)) { i < others.size and is_gap(from, others[i], found.mm) }

  // Of those that are just as near, it's the first.
  claim if result is some((i, found)) {
    every earlier in 0..i { not are_closer(from, others[earlier], found.mm + 1) }
  }

  var nearest: (Size, Gap)? = none
  var limit = reach

  // With the likeliest first, the rest can usually be ruled out by their bounds.
  positions: List<Size> = List.filled_by(others.size, i => i)
  order = positions.sorted_by(at => rough_distance(from.bounds, others[at].bounds))
  for done, i in order {
    invariant if nearest is some((at, best)) {
      best.mm == limit and limit < reach and at < others.size and is_gap(from, others[at], limit)
    } else {
      limit == reach
    }

    invariant every earlier in order[..done] {
      every mm in 0..=limit { not are_closer(from, others[earlier], mm) }
    }

    invariant if nearest is some((at, _)) {
      every earlier in order[..done] {
        if earlier < at { not are_closer(from, others[earlier], limit + 1) }
      }
    }

    wins_a_tie = nearest is some((at, _)) and i < at
    found = between(from, others[i], if wins_a_tie { limit + 1 } else { limit }) else continue
    limit = found.mm
    nearest = (i, found)
  }

  nearest
}

fn rough_distance(a: Bounds, b: Bounds) -> Int {
  (a.center_x() - b.center_x()).abs() + fuselage.distance_around(a.center_y(), b.center_y())
}

fn shorter(a: Gap?, b: Gap?) -> Gap? {
  first = a else return b
  if b is some(second) and second.mm < first.mm { second } else { first }
}

// The gap on the flat drawing, once `b` has been carried this many turns around the barrel.
fn flat_gap(a: Outline, b: Outline, turns: Turns, reach: Reach) -> Gap? {
  claim if result is some(found) { 0 <= found.mm < reach }
  claim every mm in 0..=reach {
    (result is some(found) and found.mm < mm) == are_closer_flat(a, b, turns, mm)
  }

  claim every mm in reach..=anywhere {
    if result is not none { are_closer_flat(a, b, turns, mm) }
  }

  // Most pairs are far apart, and their bounds are enough to show it.
  if bounds_gap(a.bounds, b.bounds, turns) >= reach {
    prove every mm in 0..=reach { not are_closer_flat(a, b, turns, mm) } by {
      polygons.far_is_not_close(
        a.corners(),
        carried(b, turns),
        around(a.bounds, 0),
        around(b.bounds, turns),
        mm * per_mm,
      )
    }

    return none
  }

  segment = shortest_segment(a.corners(), carried(b, turns))
  whole_mm = to_whole_mm(segment.squared)
  if whole_mm >= reach { return none }

  Gap { mm: whole_mm, from: segment.from, to: segment.to }
}

fn to_whole_mm(squared: Size) -> Int {
  claim result >= 0
  claim every mm in 0..=anywhere { (result < mm) == (squared < (mm * per_mm) * (mm * per_mm)) }

  squared.isqrt() / per_mm
}

fn carried(shape: Outline, turns: Turns) -> List<Point> {
  // The claims above call this too, so they wouldn't notice a slip here.
  claim result.size == shape.corners().size
  claim every i, corner in shape.corners() {
    result[i].x == corner.x and result[i].y - corner.y == turns * fuselage.girth * per_mm
  }

  shape.corners().map(corner => Point { x: corner.x, y: corner.y + turns * full_turn })
}

spec fn around(bounds: Bounds, turns: Int) -> Rectangle {
  Rectangle {
    left: bounds.left * per_mm,
    right: bounds.right() * per_mm,
    top: bounds.top * per_mm + turns * full_turn,
    bottom: bounds.bottom() * per_mm + turns * full_turn,
  }
}

fn bounds_gap(a: Bounds, b: Bounds, turns: Turns) -> Int {
  shift = turns * fuselage.girth
  along = max(a.left - b.right(), b.left - a.right())
  around = max(a.top - b.bottom() - shift, b.top + shift - a.bottom())
  max(along, around)
}

// `squared` is the square of the length, rounded down.
pub data Segment { squared: Size, from: Point, to: Point }

fn shortest_segment(a: [Point], b: [Point]) -> Segment {
  claim every limit: Int { (result.squared < limit) == polygons.are_closer(a, b, limit) }

  prove every limit: Int {
    polygons.have_closer_edges(a, b, limit)
      == (polygons.has_near_corner(a, b, limit)
        or polygons.has_near_corner(b, a, limit)
        or (limit > 0 and polygons.cross(a, b)))
  } by {
    polygons.corners_and_crossings_decide(a, b, limit)
  }

  if shared_point(a, b) is some(point) { return Segment { squared: 0, from: point, to: point } }

  (forth, back) = (corners_to_edges(a, b), corners_to_edges(b, a))
  if forth.squared <= back.squared {
    forth
  } else {
    Segment { ..back, from: back.to, to: back.from }
  }
}

fn corners_to_edges(corners: [Point], polygon: [Point]) -> Segment {
  claim every limit: Int {
    (result.squared < limit) == polygons.has_near_corner(corners, polygon, limit)
  }

  segments = corners.map(corner => to_edges(corner, polygon))
  segments.min_by(segment => segment.squared) else panic("an outline has no corners")
}

pub fn to_edges(from: Point, polygon: [Point]) -> Segment {
  claim every limit: Int {
    (result.squared < limit) == polygons.is_near(from, polygon, limit)
  }

  var best = Segment { squared: from.squared_distance(polygon[0]), from, to: polygon[0] }
  for i, corner in polygon {
    invariant every limit: Int {
      if best.squared < limit { polygons.is_near(from, polygon, limit) }
    }

    invariant every j in 0..i { best.squared <= edges.squared_gap(from, polygon[j]) }
    invariant every limit: Int {
      every j in 0..i {
        if edges.is_alongside(from, polygon[j], after(polygon, j), limit) { best.squared < limit }
      }
    }

    squared = from.squared_distance(corner)
    if squared < best.squared { best = Segment { squared, from, to: corner } }
    segment = perpendicular(from, corner, polygon[(i + 1) % polygon.size]) else continue
    if segment.squared < best.squared { best = segment }
  }

  best
}

// Returns none if the perpendicular misses the edge.
fn perpendicular(from: Point, start: Point, end: Point) -> Segment? {
  claim every limit: Int {
    (result is some(segment) and segment.squared < limit)
      == edges.is_alongside(from, start, end, limit)
  }

  (dx, dy) = (end.x - start.x, end.y - start.y)
  whole = dx * dx + dy * dy
  part = (from.x - start.x) * dx + (from.y - start.y) * dy
  if not 0 < part < whole { return none }

  area = side_of(start, end, from)
  to = Point { x: start.x + dx * part / whole, y: start.y + dy * part / whole }
  Segment { squared: squared_height(area, whole), from, to }
}

fn squared_height(area: Int, squared_base: Int) -> Size {
  require squared_base > 0
  claim every limit: Int { (result < limit) == (area * area < limit * squared_base) }

  area.mul_div(area, squared_base, :down) else panic("a line is longer than the fuselage")
}

// If the polygons overlap, this returns a corner that's at or beside the overlap.
pub fn shared_point(a: [Point], b: [Point]) -> Point? {
  claim (result is not none)
    == (polygons.starts_inside(a, b) or polygons.starts_inside(b, a) or polygons.cross(a, b))

  if encloses(b, a[0]) { return a[0] }
  if encloses(a, b[0]) { return b[0] }
  for i, p in a {
    invariant every earlier in 0..i {
      every j in 0..b.size {
        not edges.cross(a[earlier], after(a, earlier), b[j], after(b, j))
      }
    }

    q = a[(i + 1) % a.size]
    for j, r in b {
      invariant every earlier in 0..j { not edges.cross(p, q, b[earlier], after(b, earlier)) }

      s = b[(j + 1) % b.size]
      prove q == after(a, i) and s == after(b, j)
      if separates(p, q, r, s) and separates(r, s, p, q) { return p }
    }
  }

  none
}

// Whether r and s are on opposite sides of the line through p and q.
fn separates(p: Point, q: Point, r: Point, s: Point) -> Bool {
  claim result == edges.are_opposite(edges.across(p, q, r), edges.across(p, q, s))

  side_of(p, q, r).sign() * side_of(p, q, s).sign() < 0
}

// This counts windings, so a hand that goes around twice still encloses the middle.
pub fn encloses(polygon: [Point], point: Point) -> Bool {
  claim result == (polygons.windings(polygon, point, polygon.size) != 0)

  var windings = 0
  for i, start in polygon {
    invariant windings == polygons.windings(polygon, point, i)

    end = polygon[(i + 1) % polygon.size]
    if start.y <= point.y < end.y and side_of(start, end, point) > 0 { windings += 1 }
    if end.y <= point.y < start.y and side_of(start, end, point) < 0 { windings -= 1 }
  }

  windings != 0
}
