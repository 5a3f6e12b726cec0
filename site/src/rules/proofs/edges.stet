part of edges

// If two places are close, the edges cross or have a near end.
proof fn close_places_are_found(
  p: Point,
  q: Point,
  r: Point,
  s: Point,
  steps: Steps,
  squared: Int,
) {
  require are_closer_at(p, q, r, s, steps, squared)
  claim squared > 0
  claim has_near_end(p, q, r, s, squared) or cross(p, q, r, s)

  if not are_opposite(across(p, q, r), across(p, q, s)) {
    on_one_side(p, q, r, s, steps, squared)
  } else if not are_opposite(across(r, s, p), across(r, s, q)) {
    on_one_side(r, s, p, q, Steps { ..steps, first: steps.second, second: steps.first }, squared)
  }
}

proof fn on_one_side(p: Point, q: Point, r: Point, s: Point, steps: Steps, squared: Int) {
  require are_closer_at(p, q, r, s, steps, squared)
  require not are_opposite(across(p, q, r), across(p, q, s))
  claim has_near_end(p, q, r, s, squared)

  if leads_away(across(p, q, r), across(p, q, s)) {
    leading_away(p, q, r, s, steps, squared)
  } else {
    leading_away(p, q, s, r, Steps { ..steps, second: steps.count - steps.second }, squared)
  }
}

spec fn leads_away(start: Int, end: Int) -> Bool { 0 <= start <= end or end <= start <= 0 }

// Going back along r-s brings a place no farther from the line through p and q. It either gets to
// r while it's still beside p-q, or passes one of that edge's ends.
proof fn leading_away(p: Point, q: Point, r: Point, s: Point, steps: Steps, squared: Int) {
  require are_closer_at(p, q, r, s, steps, squared)
  require leads_away(across(p, q, r), across(p, q, s))
  claim is_near(p, r, s, squared) or is_near(q, r, s, squared) or is_alongside(r, p, q, squared)

  if along(p, q, r) <= 0 {
    passing_an_end(p, q, r, s, steps, squared)
  } else if along(q, p, r) <= 0 {
    passing_an_end(q, p, r, s, Steps { ..steps, first: steps.count - steps.first }, squared)
  } else {
    stays_by_the_line(p, q, r, s, steps, 0, 1, squared)
  }
}

proof fn passing_an_end(p: Point, q: Point, r: Point, s: Point, steps: Steps, squared: Int) {
  require are_closer_at(p, q, r, s, steps, squared)
  require leads_away(across(p, q, r), across(p, q, s)) and along(p, q, r) <= 0
  claim is_near(p, r, s, squared)

  (count, step) = (steps.count, steps.second)
  (dx, dy) = (q.x - p.x, q.y - p.y)
  (from, to) = (along(p, q, r), along(p, q, s))
  if partway(from, to, step, count) <= 0 {
    (x, y) = offset(p, r, s, step, count)
    start_is_nearest(x, y, dx, dy, steps.first)
    near_a_place(p, r, s, step, count, squared)
  } else {
    // This is the place that's level with p.
    (x, y) = offset(p, r, s, -from, to - from)
    prove dx != 0 or dy != 0
    stays_by_the_line(p, q, r, s, steps, -from, to - from, squared)
    height = partway(across(p, q, r), across(p, q, s), -from, to - from)
    splits(x, y, dx, dy, 0, height)
    near_a_place(p, r, s, -from, to - from, squared)
  }
}

// From a point to a place on an edge, multiplied by the count of steps.
spec fn offset(point: Point, start: Point, end: Point, step: Int, count: Int) -> (Int, Int) {
  (
    partway(start.x, end.x, step, count) - point.x * count,
    partway(start.y, end.y, step, count) - point.y * count,
  )
}

spec fn is_close_at(
  point: Point,
  start: Point,
  end: Point,
  step: Int,
  count: Int,
  squared: Int,
) -> Bool {
  (x, y) = offset(point, start, end, step, count)
  count > 0 and 0 <= step <= count and squared_length(x, y) < squared * count * count
}

// A place on r-s that's before the close one is within the limit of the line through p and q.
proof fn stays_by_the_line(
  p: Point,
  q: Point,
  r: Point,
  s: Point,
  steps: Steps,
  step: Int,
  count: Int,
  squared: Int,
) {
  require are_closer_at(p, q, r, s, steps, squared) and squared_gap(q, p) > 0
  require leads_away(across(p, q, r), across(p, q, s))
  require count > 0 and step >= 0 and step * steps.count <= steps.second * count

  spec height = partway(across(p, q, r), across(p, q, s), step, count)
  claim height * height < squared * squared_gap(q, p) * count * count

  (from, to) = (across(p, q, r), across(p, q, s))
  x = partway(r.x, s.x, steps.second, steps.count) - partway(p.x, q.x, steps.first, steps.count)
  y = partway(r.y, s.y, steps.second, steps.count) - partway(p.y, q.y, steps.first, steps.count)
  later = partway(from, to, steps.second, steps.count)
  side_is_shorter(x, y, q.x - p.x, q.y - p.y, later, squared * steps.count * steps.count)
  grows(from, to, step, count, steps.second, steps.count)
  smaller_fraction(height, count, later, steps.count, squared * squared_gap(q, p))
}

// No place on an edge is nearer to a point than an end or the foot of the perpendicular.
proof fn near_a_place(point: Point, start: Point, end: Point, step: Int, count: Int, squared: Int) {
  require is_close_at(point, start, end, step, count, squared)
  claim is_near(point, start, end, squared)

  (dx, dy) = (end.x - start.x, end.y - start.y)
  if along(start, end, point) <= 0 {
    behind(point.x - start.x, point.y - start.y, dx, dy, step, count, squared)
  } else if along(end, start, point) <= 0 {
    behind(point.x - end.x, point.y - end.y, -dx, -dy, count - step, count, squared)
  } else {
    area = across(start, end, point)
    (x, y) = offset(point, start, end, step, count)
    side_is_shorter(x, y, dx, dy, -area * count, squared * count * count)
  }
}

// The other way around: a near end or a crossing gives two places that are close.
proof fn near_ends_are_close(p: Point, q: Point, r: Point, s: Point, squared: Int) {
  require has_near_end(p, q, r, s, squared)
  claim are_closer(p, q, r, s, squared)

  if is_near(p, r, s, squared) {
    (second, count) = near_place(p, r, s, squared)
    prove are_closer_at(p, q, r, s, Steps { count, first: 0, second }, squared)
  } else if is_near(q, r, s, squared) {
    (second, count) = near_place(q, r, s, squared)
    prove are_closer_at(p, q, r, s, Steps { count, first: count, second }, squared)
  } else if is_near(r, p, q, squared) {
    (first, count) = near_place(r, p, q, squared)
    prove are_closer_at(p, q, r, s, Steps { count, first, second: 0 }, squared)
  } else {
    (first, count) = near_place(s, p, q, squared)
    prove are_closer_at(p, q, r, s, Steps { count, first, second: count }, squared)
  }
}

// The step and the count of a place that the point is close to.
spec fn near_place(point: Point, start: Point, end: Point, squared: Int) -> (Int, Int) {
  opaque

  require is_near(point, start, end, squared)
  claim is_close_at(point, start, end, result.0, result.1, squared)

  if squared_gap(point, start) < squared { return (0, 1) }
  if squared_gap(point, end) < squared { return (1, 1) }
  (step, count, area) =
    (along(start, end, point), squared_gap(end, start), across(start, end, point))
  (dx, dy) = offset(point, start, end, step, count)
  proof splits(dx, dy, end.x - start.x, end.y - start.y, 0, -area * count)
  proof scales(area * area, squared * count, count * count)
  proof scales(squared_length(dx, dy), squared * count * count, count)
  (step, count)
}

proof fn crossings_are_close(p: Point, q: Point, r: Point, s: Point, squared: Int) {
  require squared > 0 and cross(p, q, r, s)
  claim are_closer(p, q, r, s, squared)

  (first, second) = (-across(r, s, p), across(p, q, r))
  count = across(p, q, r) - across(p, q, s)
  prove count == across(r, s, q) - across(r, s, p)
  if count > 0 {
    meeting(p, q, r, s, Steps { count, first, second }, squared)
  } else {
    meeting(p, q, r, s, Steps { count: -count, first: -first, second: -second }, squared)
  }
}

proof fn meeting(p: Point, q: Point, r: Point, s: Point, steps: Steps, squared: Int) {
  require squared > 0 and 0 < steps.first < steps.count and 0 < steps.second < steps.count
  require partway(p.x, q.x, steps.first, steps.count)
    == partway(r.x, s.x, steps.second, steps.count)
  require partway(p.y, q.y, steps.first, steps.count)
    == partway(r.y, s.y, steps.second, steps.count)
  claim are_closer(p, q, r, s, squared)
}

// The rest is algebra.

proof fn stay_apart(p: Int, q: Int, r: Int, s: Int, steps: Steps, width: Int) {
  require width >= 0 and 0 <= steps.first <= steps.count and 0 <= steps.second <= steps.count

  spec distance = partway(p, q, steps.first, steps.count) - partway(r, s, steps.second, steps.count)
  claim distance * distance >= 0
  claim if are_apart(p, q, r, s, width) {
    distance * distance >= width * width * steps.count * steps.count
  }

  if max(p, q) + width <= min(r, s) {
    squares_grow(width * steps.count, -distance)
  } else if max(r, s) + width <= min(p, q) {
    squares_grow(width * steps.count, distance)
  }
}

proof fn behind(x: Int, y: Int, dx: Int, dy: Int, step: Int, count: Int, squared: Int) {
  require count > 0 and step >= 0 and x * dx + y * dy <= 0
  require squared_length(x * count - dx * step, y * count - dy * step) < squared * count * count
  claim squared_length(x, y) < squared
}

proof fn start_is_nearest(x: Int, y: Int, dx: Int, dy: Int, step: Int) {
  require step >= 0 and x * dx + y * dy <= 0
  claim squared_length(x, y) <= squared_length(x - dx * step, y - dy * step)
}

// Pythagoras, for the parts of (x, y) that are along and across (dx, dy).
proof fn splits(x: Int, y: Int, dx: Int, dy: Int, ahead: Int, aside: Int) {
  require ahead == x * dx + y * dy and aside == dx * y - dy * x
  claim squared_length(x, y) * squared_length(dx, dy) == ahead * ahead + aside * aside
}

proof fn side_is_shorter(x: Int, y: Int, dx: Int, dy: Int, aside: Int, limit: Int) {
  require squared_length(x, y) < limit and squared_length(dx, dy) > 0 and aside == dx * y - dy * x
  claim aside * aside < limit * squared_length(dx, dy)

  splits(x, y, dx, dy, x * dx + y * dy, aside)
}

proof fn grows(from: Int, to: Int, step: Int, count: Int, later: Int, later_count: Int) {
  require leads_away(from, to) and count > 0 and later_count > 0
  require step >= 0 and step * later_count <= later * count
  claim leads_away(
    partway(from, to, step, count) * later_count,
    partway(from, to, later, later_count) * count,
  )
}

proof fn smaller_fraction(a: Int, a_count: Int, b: Int, b_count: Int, limit: Int) {
  require a_count > 0 and b_count > 0 and leads_away(a * b_count, b * a_count)
  require b * b < limit * b_count * b_count
  claim a * a < limit * a_count * a_count

  squares_grow(a * b_count, b * a_count)
  scales(b * b, limit * b_count * b_count, a_count * a_count)
}

proof fn squares_grow(a: Int, b: Int) {
  require leads_away(a, b)
  claim a * a <= b * b
}

proof fn scales(a: Int, b: Int, factor: Int) {
  require factor > 0
  claim (a < b) == (a * factor < b * factor)
}
