// Finds the largest circle that fits inside a polygon. A search in floats proposes centers, and
// each is then measured exactly. So a slip in the search could only make the answer too small.
import ./fuselage { Bounds }
import ./gap
import ./outline { Point, per_mm }
import ./polygons

// The search ends when no circle could be this many millimeters wider than its answer. Under 2, the
// answer is at most 1 short of the true diameter rounded down. Near 1, the search takes far longer.
const max_shortfall = 1.5

// The diameter in millimeters, rounded down. It may be 1 less than that, but is never more.
pub fn largest_in(polygon: [Point], bounds: Bounds) -> Int {
  claim result == 0 or polygons.has_room_for_circle(polygon, result * per_mm / 2)

  sides = List.filled_by(polygon.size, i => Side(polygon[i], polygon[(i + 1) % polygon.size]))

  // One square covers the bounds. Each that might hold a better center is cut into four, and so on.
  var centers: List<Point> = [
    Point { x: bounds.center_x() * per_mm, y: (bounds.top + bounds.around / 2) * per_mm },
  ]
  var half_side = 1, largest = 0
  while half_side < max(bounds.along, bounds.around).ceil_div(2) * per_mm { half_side *= 2 }
  loop {
    squares = centers.map(center => Square(center, F64(half_side), sides))
    best = squares.max_by(square => square.radius) else return largest
    largest = max(largest, diameter_at(best.center, polygon))
    wanted = (F64(largest) + max_shortfall) * F64(per_mm) / 2.0
    half_side /= 2
    centers = squares
      .filter(square => square.radius_at_most >= wanted)
      .flat_map(square => quarters(square.center, half_side))
  }
}

fn diameter_at(center: Point, polygon: [Point]) -> Int {
  claim result == 0 or polygons.holds_circle(polygon, center, result * per_mm / 2)

  if not gap.encloses(polygon, center) { return 0 }
  diameter = gap.to_edges(center, polygon).squared.isqrt() * 2 / per_mm
  proof polygons.nearest_edge_decides(polygon, center, diameter * per_mm / 2)
  diameter
}

fn quarters(center: Point, step: Int) -> List<Point> {
  [(-step, -step), (step, -step), (-step, step), (step, step)].map(((dx, dy)) => Point {
    x: center.x + dx,
    y: center.y + dy,
  })
}

// `radius` is that of the circle at the center, and is negative outside the polygon. No circle
// that's centered anywhere in the square has more than `radius_at_most`.
data Square { center: Point, radius: F64, radius_at_most: F64 }

fn Square.new(center: Point, half_side: F64, sides: [Side]) -> Square {
  (x, y) = (F64(center.x), F64(center.y))
  var least = F64.infinity(), windings = 0
  for side in sides {
    least = min(least, side.squared_distance(x, y))
    windings += side.passing(x, y)
  }

  radius = if windings == 0 { -least.sqrt() } else { least.sqrt() }
  Square { center, radius, radius_at_most: radius + half_side * F64(2).sqrt() }
}

data Side { x: F64, y: F64, dx: F64, dy: F64 }

fn Side.new(start: Point, end: Point) -> Side {
  Side { x: F64(start.x), y: F64(start.y), dx: F64(end.x - start.x), dy: F64(end.y - start.y) }
}

fn Side.squared_distance(self, x: F64, y: F64) -> F64 {
  (dx, dy) = (x - @x, y - @y)
  (along, whole) = (dx * @dx + dy * @dy, @dx * @dx + @dy * @dy)
  part = if along <= 0.0 { 0.0 } else if along >= whole { 1.0 } else { along / whole }
  (dx - part * @dx) * (dx - part * @dx) + (dy - part * @dy) * (dy - part * @dy)
}

// Which way this crosses the line that runs aft from a place, or 0 if it doesn't.
fn Side.passing(self, x: F64, y: F64) -> Int {
  across = @dx * (y - @y) - @dy * (x - @x)
  if @y <= y < @y + @dy and across > 0.0 { return 1 }
  if @y + @dy <= y < @y and across < 0.0 { -1 } else { 0 }
}
