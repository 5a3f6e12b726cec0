// What it means for two straight edges, p-q and r-s, to be close. Nothing here runs: it's what the
// claims about gaps are written in. Lengths are squared, so that they stay whole numbers.
import ./outline { Point }

part proofs/edges

// Names a place on each edge, by cutting both into `count` equal steps. The count has no limit.
pub spec data Steps { count: Int, first: Int, second: Int }

// Whether some place on one edge is closer than the limit to some place on the other.
pub spec fn are_closer(p: Point, q: Point, r: Point, s: Point, squared: Int) -> Bool {
  opaque

  any steps: Steps { are_closer_at(p, q, r, s, steps, squared) }
}

spec fn are_closer_at(p: Point, q: Point, r: Point, s: Point, steps: Steps, squared: Int) -> Bool {
  (count, first, second) = (steps.count, steps.first, steps.second)
  dx = partway(p.x, q.x, first, count) - partway(r.x, s.x, second, count)
  dy = partway(p.y, q.y, first, count) - partway(r.y, s.y, second, count)
  count > 0
    and 0 <= first <= count
    and 0 <= second <= count
    and squared_length(dx, dy) < squared * count * count
}

// The position after some of the steps, multiplied by their count.
spec fn partway(start: Int, end: Int, step: Int, count: Int) -> Int {
  start * count + (end - start) * step
}

spec fn squared_length(dx: Int, dy: Int) -> Int { dx * dx + dy * dy }

// The code can't try every place, and needn't: edges are close just when they cross, or when an end
// of one is near the other.
pub proof fn ends_and_crossings_decide(p: Point, q: Point, r: Point, s: Point, squared: Int) {
  claim are_closer(p, q, r, s, squared)
    == (has_near_end(p, q, r, s, squared) or (squared > 0 and cross(p, q, r, s)))

  prove every steps: Steps {
    if are_closer_at(p, q, r, s, steps, squared) {
      has_near_end(p, q, r, s, squared) or (squared > 0 and cross(p, q, r, s))
    }
  } by {
    close_places_are_found(p, q, r, s, steps, squared)
  }

  if has_near_end(p, q, r, s, squared) { near_ends_are_close(p, q, r, s, squared) }
  if squared > 0 and cross(p, q, r, s) { crossings_are_close(p, q, r, s, squared) }
}

// Edges aren't close if a band of this width lies between them.
pub proof fn far_is_not_close(p: Point, q: Point, r: Point, s: Point, width: Int) {
  require width >= 0
  require are_apart(p.x, q.x, r.x, s.x, width) or are_apart(p.y, q.y, r.y, s.y, width)
  claim not are_closer(p, q, r, s, width * width)

  prove every steps: Steps {
    if are_closer_at(p, q, r, s, steps, width * width) { false }
  } by {
    stay_apart(p.x, q.x, r.x, s.x, steps, width)
    stay_apart(p.y, q.y, r.y, s.y, steps, width)
  }
}

spec fn are_apart(p: Int, q: Int, r: Int, s: Int, width: Int) -> Bool {
  max(p, q) + width <= min(r, s) or max(r, s) + width <= min(p, q)
}

pub spec fn has_near_end(p: Point, q: Point, r: Point, s: Point, squared: Int) -> Bool {
  is_near(p, r, s, squared)
    or is_near(q, r, s, squared)
    or is_near(r, p, q, squared)
    or is_near(s, p, q, squared)
}

pub spec fn is_near(point: Point, start: Point, end: Point, squared: Int) -> Bool {
  squared_gap(point, start) < squared
    or squared_gap(point, end) < squared
    or is_alongside(point, start, end, squared)
}

// Whether the perpendicular from the point lands on the edge, and is shorter than the limit.
pub spec fn is_alongside(point: Point, start: Point, end: Point, squared: Int) -> Bool {
  opaque

  (whole, area) = (squared_gap(end, start), across(start, end, point))
  0 < along(start, end, point) < whole and area * area < squared * whole
}

pub spec fn cross(p: Point, q: Point, r: Point, s: Point) -> Bool {
  opaque

  are_opposite(across(p, q, r), across(p, q, s)) and are_opposite(across(r, s, p), across(r, s, q))
}

pub spec fn are_opposite(a: Int, b: Int) -> Bool { a < 0 < b or b < 0 < a }

pub spec fn squared_gap(a: Point, b: Point) -> Int { squared_length(a.x - b.x, a.y - b.y) }

// How far a point is along an edge, and off to its side. Both are multiplied by the edge's length.
spec fn along(start: Point, end: Point, point: Point) -> Int {
  (point.x - start.x) * (end.x - start.x) + (point.y - start.y) * (end.y - start.y)
}

pub spec fn across(start: Point, end: Point, point: Point) -> Int {
  (end.x - start.x) * (point.y - start.y) - (end.y - start.y) * (point.x - start.x)
}
