// The outline of a dent or a patch is a shape that's stretched to fill its bounds. So moving or
// resizing it changes only the bounds, and never wears the shape down.
import json { Json }
import ./circle
import ./fuselage { Bounds, Extent }
import ./polygons

// Corners are kept in tenths of a millimeter, so that an oval of any size has an exact middle.
pub const per_mm = 10
pub const full_turn = fuselage.girth * per_mm
pub const max_corners = 48

const half = 10_000

pub data Point { x: Int, y: Int }

// A place between two opposite edges of the bounds, where 0 is the middle.
pub type Share = Int where -half <= it <= half
pub type Trace = List<(Share, Share)> where 3 <= it.size <= max_corners
pub type Shape = oval | rectangle | traced(Trace)
pub Shape is Json

pub data Outline { bounds: Bounds, shape: Shape }
pub Outline is Json

// A line that encloses nothing. It slants, since a shape has to reach each side of its bounds.
pub const stroke = Shape.traced([(-half, -half), (half, half), (-half, -half)])

const rectangle_trace: Trace = [(-half, -half), (half, -half), (half, half), (-half, half)]
const oval_trace: Trace = List.filled_by(32, step => on_circle(F64(step) * 360.0 / 32.0))

fn on_circle(degrees: F64) -> (Share, Share) {
  angle = degrees.to_radians()
  (to_share(angle.cos()), to_share(angle.sin()))
}

// This rounds toward the middle, so that a 100 mm circle never measures more than 100 mm.
fn to_share(fraction: F64) -> Share { (fraction * F64(half)).trunc().to_int_clamped(-half, half) }

// Where a position lies between two edges.
pub fn share(position: Int, low: Int, high: Int) -> Share {
  require low <= position <= high and low < high

  (2 * position - low - high) * half / (high - low)
}

fn Shape.trace(self) -> Trace {
  match self {
    :oval => oval_trace
    :rectangle => rectangle_trace
    :traced(trace) => trace
  }
}

pub fn is_within(point: Point, bounds: Bounds) -> Bool {
  bounds.left * per_mm <= point.x <= bounds.right() * per_mm
    and bounds.top * per_mm <= point.y <= bounds.bottom() * per_mm
}

// The polygon that's both drawn and measured.
pub fn Outline.corners(self) -> List<Point> {
  claim result.size >= 3
  claim every corner in result { is_within(corner, @bounds) }

  @shape.trace().map(((x, y)) => Point {
    x: stretch(x, @bounds.left, @bounds.along),
    y: stretch(y, @bounds.top, @bounds.around),
  })
}

fn stretch(part: Share, start: Int, extent: Extent) -> Int {
  claim start * per_mm <= result <= (start + extent) * per_mm

  radius = extent * per_mm / 2
  start * per_mm + radius + part * radius / half
}

// Twice the area of the triangle, with a sign that says which side of a-b the point is on.
pub fn side_of(a: Point, b: Point, point: Point) -> Int {
  (b.x - a.x) * (point.y - a.y) - (b.y - a.y) * (point.x - a.x)
}

pub fn Point.squared_distance(self, other: Point) -> Int {
  (@x - other.x) * (@x - other.x) + (@y - other.y) * (@y - other.y)
}

// An oval or a rectangle is as wide as its shorter side, and a trace as the largest circle inside
// it.
pub fn Outline.width(self) -> Int {
  // A trace never measures wider than the largest circle inside it.
  claim if @shape is :traced(_) and result != 0 {
    polygons.has_room_for_circle(@corners(), result * per_mm / 2)
  }

  if @shape is not :traced(_) { return min(@bounds.along, @bounds.around) }

  circle.largest_in(@corners(), @bounds)
}

// Whether no two corners of the outlines are more than `mm` apart.
pub spec fn fit_within(outlines: [Outline], mm: Int) -> Bool {
  opaque

  all_fit(outlines, outlines.size, (mm * per_mm) * (mm * per_mm))
}

spec fn all_fit(outlines: [Outline], count: Int, squared: Int) -> Bool {
  require 0 <= count <= outlines.size

  every i in 0..count {
    every j in 0..=i {
      corners_fit(outlines[i].corners(), outlines[j].corners(), squared)
    }
  }
}

spec fn corners_fit(first: [Point], second: [Point], squared: Int) -> Bool {
  opaque

  every a in first {
    every b in second { squared_on_skin(a, b) <= squared }
  }
}

spec fn squared_on_skin(a: Point, b: Point) -> Int {
  opaque

  (a.x - b.x) * (a.x - b.x) + shorter_way(a.y - b.y) * shorter_way(a.y - b.y)
}

// No two corners are more than a turn and a half apart on the drawing.
spec fn shorter_way(dy: Int) -> Int {
  direct = max(dy, -dy)
  min(direct, max(direct - full_turn, full_turn - direct))
}

// The distance between the two corners that are farthest apart, each pair being measured the
// shorter way around the barrel. It's in millimeters, rounded up.
pub fn span(outlines: [Outline]) -> Int {
  claim every mm: Size { (result <= mm) == fit_within(outlines, mm) }

  var longest: Size = 0
  for i, a in outlines {
    for j, b in outlines[..i + 1] {
      invariant every mm: Size {
        limit = (mm * per_mm) * (mm * per_mm)
        (longest <= limit)
          == (all_fit(outlines, i, limit) and every earlier in 0..j {
            corners_fit(a.corners(), outlines[earlier].corners(), limit)
          })
      }

      longest = longer(longest, a, b)
    }
  }

  rounded_up(longest)
}

fn longer(longest: Size, a: Outline, b: Outline) -> Size {
  claim every mm: Size {
    limit = (mm * per_mm) * (mm * per_mm)
    (result <= limit) == (longest <= limit and corners_fit(a.corners(), b.corners(), limit))
  }

  // In a large group, the bounds show that most pairs can't be the longest.
  if squared_span_at_most(a.bounds, b.bounds) <= longest { return longest }
  max(longest, squared_span(a.corners(), b.corners()))
}

fn rounded_up(squared: Size) -> Int {
  claim every mm: Size { (result <= mm) == (squared <= (mm * per_mm) * (mm * per_mm)) }

  if squared == 0 { 0 } else { (squared - 1).isqrt() / per_mm + 1 }
}

fn squared_span(first: [Point], second: [Point]) -> Int {
  proved require every a in first {
    every b in second { max(a.y - b.y, b.y - a.y) <= full_turn * 3 / 2 }
  }

  claim corners_fit(first, second, result)
  claim result == 0 or any a in first {
    any b in second { squared_on_skin(a, b) == result }
  }

  var longest = 0
  for a in first {
    for b in second {
      one_way = (a.y - b.y).abs() % full_turn
      dy = min(one_way, full_turn - one_way)
      prove (a.x - b.x) * (a.x - b.x) + dy * dy == squared_on_skin(a, b)
      longest = max(longest, (a.x - b.x) * (a.x - b.x) + dy * dy)
    }
  }

  longest
}

fn squared_span_at_most(a: Bounds, b: Bounds) -> Int {
  claim every p: Point {
    every q: Point {
      if is_within(p, a) and is_within(q, b) { squared_on_skin(p, q) <= result }
    }
  }

  along = max(a.right() - b.left, b.right() - a.left) * per_mm
  around = (fuselage.distance_around(a.top, b.top) + max(a.around, b.around)) * per_mm
  prove every p: Point {
    every q: Point {
      if is_within(p, a) and is_within(q, b) {
        squared_on_skin(p, q) <= along * along + around * around
      }
    }
  } by {
    product_grows(max(p.x - q.x, q.x - p.x), max(p.x - q.x, q.x - p.x), along, along)
    product_grows(shorter_way(p.y - q.y), shorter_way(p.y - q.y), around, around)
  }

  along * along + around * around
}
