part of polygons

proof fn outside_is_not_wound(polygon: [Point], around: Rectangle, point: Point) {
  require (every corner in polygon { is_in(corner, around) }) and not is_in(point, around)
  claim windings(polygon, point, polygon.size) == 0

  winds_from_outside(polygon, around, point, polygon.size)
}

// From a point that's forward of the polygon, every crossing counts, and they cancel in pairs. From
// any other side, none does.
proof fn winds_from_outside(polygon: [Point], around: Rectangle, point: Point, count: Int) {
  require (every corner in polygon { is_in(corner, around) }) and not is_in(point, around)
  require 0 <= count <= polygon.size
  claim windings(polygon, point, count)
    == if count > 0 and point.x < around.left {
      level(after(polygon, count - 1), point) - level(polygon[0], point)
    } else {
      0
    }

  if count > 0 {
    winds_from_outside(polygon, around, point, count - 1)
    passes_to_one_side(polygon[count - 1], after(polygon, count - 1), point)
  }
}

proof fn passes_to_one_side(start: Point, end: Point, point: Point) {
  claim if point.x > max(start.x, end.x) { passing(start, end, point) == 0 }
  claim if point.x < min(start.x, end.x) {
    passing(start, end, point) == level(end, point) - level(start, point)
  }
}
