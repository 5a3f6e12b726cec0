// What it means for two polygons on the flat drawing to be close, and for a circle to fit in one.
// Nothing here runs.
import ./edges
import ./outline { Point }

part proofs/polygons

// Polygons whose edges don't meet are wholly inside or outside each other, so one corner tells.
pub spec fn are_closer(a: [Point], b: [Point], squared: Int) -> Bool {
  opaque

  have_closer_edges(a, b, squared) or (squared > 0 and (starts_inside(a, b) or starts_inside(b, a)))
}

pub spec fn have_closer_edges(a: [Point], b: [Point], squared: Int) -> Bool {
  any i in 0..a.size {
    any j in 0..b.size {
      edges.are_closer(a[i], after(a, i), b[j], after(b, j), squared)
    }
  }
}

// The other end of the edge that starts at this corner.
pub spec fn after(polygon: [Point], corner: Int) -> Point {
  opaque

  require 0 <= corner < polygon.size

  polygon[if corner + 1 == polygon.size { 0 } else { corner + 1 }]
}

pub spec fn starts_inside(inner: [Point], outer: [Point]) -> Bool {
  inner.size > 0 and windings(outer, inner[0], outer.size) != 0
}

// Whether some circle has its center inside the polygon, and no place on an edge within its radius.
pub spec fn has_room_for_circle(polygon: [Point], radius: Int) -> Bool {
  any center: Point { holds_circle(polygon, center, radius) }
}

pub spec fn holds_circle(polygon: [Point], center: Point, radius: Int) -> Bool {
  windings(polygon, center, polygon.size) != 0 and every i in 0..polygon.size {
    not edges.are_closer(center, center, polygon[i], after(polygon, i), radius * radius)
  }
}

// The code looks only at each edge's ends, and at the perpendicular to it, which is enough.
pub proof fn nearest_edge_decides(polygon: [Point], center: Point, radius: Int) {
  require windings(polygon, center, polygon.size) != 0
  require not is_near(center, polygon, radius * radius)
  claim holds_circle(polygon, center, radius)

  prove every i in 0..polygon.size {
    not edges.are_closer(center, center, polygon[i], after(polygon, i), radius * radius)
  } by {
    edges.ends_and_crossings_decide(center, center, polygon[i], after(polygon, i), radius * radius)
  }
}

// How often the first `count` edges wind around the point.
pub spec fn windings(polygon: [Point], point: Point, count: Int) -> Int {
  require 0 <= count <= polygon.size

  if count == 0 { return 0 }
  windings(polygon, point, count - 1)
    + passing(polygon[count - 1], after(polygon, count - 1), point)
}

// Which way an edge crosses the line that runs aft from the point, or 0 if it doesn't.
pub spec fn passing(start: Point, end: Point, point: Point) -> Int {
  direction = level(end, point) - level(start, point)
  side = edges.across(start, end, point)
  if (direction > 0 and side > 0) or (direction < 0 and side < 0) { direction } else { 0 }
}

spec fn level(corner: Point, point: Point) -> Int {
  if corner.y > point.y { 1 } else { 0 }
}

// The code looks only at corners and crossings, which is enough.
pub proof fn corners_and_crossings_decide(a: [Point], b: [Point], squared: Int) {
  claim have_closer_edges(a, b, squared)
    == (has_near_corner(a, b, squared)
      or has_near_corner(b, a, squared)
      or (squared > 0 and cross(a, b)))

  prove every i in 0..a.size {
    every j in 0..b.size {
      (p, q, r, s) = (a[i], after(a, i), b[j], after(b, j))
      edges.are_closer(p, q, r, s, squared)
        == (edges.has_near_end(p, q, r, s, squared) or (squared > 0 and edges.cross(p, q, r, s)))
    }
  } by {
    edges.ends_and_crossings_decide(a[i], after(a, i), b[j], after(b, j), squared)
  }
}

pub spec fn has_near_corner(corners: [Point], polygon: [Point], squared: Int) -> Bool {
  any corner in corners { is_near(corner, polygon, squared) }
}

pub spec fn is_near(point: Point, polygon: [Point], squared: Int) -> Bool {
  any i in 0..polygon.size { edges.is_near(point, polygon[i], after(polygon, i), squared) }
}

pub spec fn cross(a: [Point], b: [Point]) -> Bool {
  any i in 0..a.size {
    any j in 0..b.size { edges.cross(a[i], after(a, i), b[j], after(b, j)) }
  }
}

pub spec data Rectangle { left: Int, right: Int, top: Int, bottom: Int }

pub spec fn is_in(point: Point, rectangle: Rectangle) -> Bool {
  rectangle.left <= point.x <= rectangle.right and rectangle.top <= point.y <= rectangle.bottom
}

pub spec fn are_apart(a: Rectangle, b: Rectangle, length: Int) -> Bool {
  a.right + length <= b.left
    or b.right + length <= a.left
    or a.bottom + length <= b.top
    or b.bottom + length <= a.top
}

// Polygons aren't close if they fit in rectangles that are apart.
pub proof fn far_is_not_close(
  a: [Point],
  b: [Point],
  around_a: Rectangle,
  around_b: Rectangle,
  length: Int,
) {
  require every corner in a { is_in(corner, around_a) }
  require every corner in b { is_in(corner, around_b) }
  require length >= 0 and are_apart(around_a, around_b, length)
  claim not are_closer(a, b, length * length)

  prove every i in 0..a.size {
    every j in 0..b.size {
      not edges.are_closer(a[i], after(a, i), b[j], after(b, j), length * length)
    }
  } by {
    edges.far_is_not_close(a[i], after(a, i), b[j], after(b, j), length)
  }

  if length > 0 and a.size > 0 { outside_is_not_wound(b, around_b, a[0]) }
  if length > 0 and b.size > 0 { outside_is_not_wound(a, around_a, b[0]) }
}
