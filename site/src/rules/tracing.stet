// Turns the path that the pointer took into a traced outline. A path is a ring, since its ends are
// joined by a straight line.
import ./fuselage { max_extent }
import ./outline { Outline, max_corners }
import ./spots { Spot, spanning }

pub fn outline_of(path: [Spot]) -> Outline {
  chosen = corners(path.map(spot => spot.kept_near(path[0], max_extent / 2)))
  var low = chosen[0], high = chosen[0]
  for spot in chosen {
    low = Spot { x: min(low.x, spot.x), y: min(low.y, spot.y) }
    high = Spot { x: max(high.x, spot.x), y: max(high.y, spot.y) }
  }

  bounds = spanning(low, high)
  if low.x == high.x or low.y == high.y { return Outline { bounds, shape: outline.stroke } }

  var trace =
    chosen.map(spot => (outline.share(spot.x, low.x, high.x), outline.share(spot.y, low.y, high.y)))

  // A polygon needs a third corner, so a single stroke goes back to its start.
  if trace.size == 2 { trace.push(trace[0]) }
  Outline { bounds, shape: :traced(trace) }
}

// A straight edge between two of a path's positions, which go on around the ring past its end. Of
// the spots that it skips, `farthest` is the one that it misses by most. `miss` is squared.
data Edge { from: Int, to: Int, farthest: Int, miss: F64 }

// Whether the corners are spots of the path, and have the same rectangle around them.
spec fn reach_as_far(corners: [Spot], path: [Spot]) -> Bool {
  (every corner in corners { path.has(corner) }) and every spot in path {
    (any corner in corners { corner.x <= spot.x })
      and (any corner in corners { corner.x >= spot.x })
      and (any corner in corners { corner.y <= spot.y })
      and any corner in corners { corner.y >= spot.y }
  }
}

spec fn keep_outermost(corners: [Spot], path: [Spot]) -> Bool {
  (every corner in corners { path.has(corner) })
    and every end in outermost(path) { corners.has(path[end]) }
}

// Chooses the outline's corners from the whole of the path.
fn corners(path: [Spot]) -> List<Spot> {
  require path.size > 0
  claim result.size <= max_corners and reach_as_far(result, path)

  if path.size <= max_corners { return path }

  // Some corners turn out not to be needed once others have been found, so this finds too many.
  found = most_telling(path, 2 * max_corners)
  kept = without_slightest(found, max_corners)
  proof the_outermost_reach_far_enough(found, path)
  kept
}

proof fn the_outermost_reach_far_enough(corners: [Spot], path: [Spot]) {
  require keep_outermost(corners, path)
  claim reach_as_far(corners, path)
}

// Starts with the outermost spots, and keeps adding the one that the outline so far misses by most.
fn most_telling(path: [Spot], count: Int) -> List<Spot> {
  claim keep_outermost(result, path)

  ends = outermost(path)
  var edges = List.filled_by(ends.size, i => {
    edge(path, ends[i], ends.get(i + 1) else (ends[0] + path.size))
  })

  prove every i, end in ends { edges[i].from == end }
  while edges.size < count {
    invariant every end in ends {
      any kept in edges { kept.from == end }
    }

    at = positions(edges.size).max_by(i => edges[i].miss) else panic("there are no edges")
    worst = edges[at]
    if worst.miss == 0.0 { break }
    edges[at] = edge(path, worst.from, worst.farthest)
    edges.insert(at + 1, edge(path, worst.farthest, worst.to))
  }

  edges.map(kept => path[kept.from % path.size])
}

// Keeps dropping the corner whose loss matters least. That goes by all of the spots that the new
// edge would skip, so a tail can't be worn away a little at a time.
fn without_slightest(spots: [Spot], count: Int) -> List<Spot> {
  claim result.size <= count and keep_outermost(result, spots)

  ends = outermost(spots)
  var kept = positions(spots.size)
  while kept.size > count {
    invariant every end in ends { kept.has(end) }

    slightest = positions(kept.size).filter(i => not ends.has(kept[i])).min_by(i => {
      before = if i > 0 { kept[i - 1] } else { kept[kept.size - 1] - spots.size }
      edge(spots, before, kept.get(i + 1) else (kept[0] + spots.size)).miss
    }) else panic("every corner is outermost")

    _ = kept.remove(slightest)
  }

  kept.map(i => spots[i])
}

// The positions, in order, of a spot on each side of the rectangle around them all. An entry's size
// and its gaps to frames and stringers go by these.
fn outermost(spots: [Spot]) -> List<Int> {
  claim every i in result { 0 <= i < spots.size }
  claim every spot in spots {
    (any i in result { spots[i].x <= spot.x })
      and (any i in result { spots[i].x >= spot.x })
      and (any i in result { spots[i].y <= spot.y })
      and any i in result { spots[i].y >= spot.y }
  }

  all = positions(spots.size)
  sides = [
    all.min_by(i => spots[i].x), all.max_by(i => spots[i].x),
    all.min_by(i => spots[i].y), all.max_by(i => spots[i].y),
  ]
  all.filter(i => sides.has(i))
}

fn positions(count: Size) -> List<Int> { List.filled_by(count, i => i) }

fn edge(path: [Spot], from: Int, to: Int) -> Edge {
  claim result.from == from

  (start, end) = (path[from.floor_mod(path.size)], path[to.floor_mod(path.size)])
  var found = Edge { from, to, farthest: from, miss: 0.0 }
  for i in from + 1..to {
    miss = squared_miss(path[i.floor_mod(path.size)], start, end)
    if miss > found.miss { found = Edge { from, to, farthest: i, miss } }
  }

  found
}

// How far an edge misses a spot. It goes by the edge itself and not by its line, which a tail may
// lie along.
fn squared_miss(spot: Spot, start: Spot, end: Spot) -> F64 {
  (dx, dy) = (F64(end.x - start.x), F64(end.y - start.y))
  (x, y) = (F64(spot.x - start.x), F64(spot.y - start.y))
  (along, across, squared_length) = (x * dx + y * dy, x * dy - y * dx, dx * dx + dy * dy)
  if along <= 0.0 { return x * x + y * y }
  if along >= squared_length { return (x - dx) * (x - dx) + (y - dy) * (y - dy) }
  across * across / squared_length
}
