// What a drag on the sheet does to the chart. The same code gives the preview and the result.
import ./chart { Chart, Kind }
import ./fuselage { Bounds, Extent, length, max_extent, min_extent }
import ./outline { Outline, Shape }

// A place under the pointer, in millimeters. `y` isn't wrapped, so a drag can cross the seam.
pub data Spot { x: Int, y: Int }

// A click with a pen makes an outline of its usual size.
pub table Pen | kind: Kind | along: Extent | around: Extent {
  oval        | :dent      | 80            | 80
  freehand    | :dent      | 80            | 80
  patch       | :repair    | 200           | 150
}

pub type Job = draw(Pen)

pub type Gesture { job: Job, path: List<Spot> }
  claim 1 <= @path.size <= outline.max_corners

pub fn Gesture.new(job: Job, start: Spot) -> Gesture { Gesture { job, path: [start] } }

pub fn Gesture.extend(edit self, spot: Spot) {
  if @path.last() == spot { return }
  if @path.size == outline.max_corners { _ = @path.remove(slightest_bend(@path)) }
  @path.push(spot)
}

// The spot whose loss would change the path's area least. It's never one of the ends.
fn slightest_bend(path: [Spot]) -> Int {
  List.filled_by(path.size - 2, i => i + 1).min_by(i => {
    (a, b, c) = (path[i - 1], path[i], path[i + 1])
    ((b.x - a.x) * (c.y - a.y) - (b.y - a.y) * (c.x - a.x)).abs()
  }) else panic("the path has no bends")
}

// Returns the number of the entry that's made or changed, or none if that can't be done.
pub fn Gesture.apply(self, edit target: Chart) -> Int? {
  match @job {
    :draw(pen) => target.add(pen.kind, drawn(pen, @path))
  }
}

fn drawn(pen: Pen, path: [Spot]) -> Outline {
  (start, end) = (path[0], path[path.size - 1])
  shape: Shape = if pen == :patch { :rectangle } else { :oval }
  if path.size == 1 {
    return Outline { bounds: Bounds.centered(start.x, start.y, pen.along, pen.around), shape }
  }

  if pen == :freehand { traced(path) } else { Outline { bounds: spanning(start, end), shape } }
}

fn traced(path: [Spot]) -> Outline {
  spots = path.map(spot => spot.kept_near(path[0], max_extent / 2))
  var low = spots[0], high = spots[0]
  for spot in spots {
    low = Spot { x: min(low.x, spot.x), y: min(low.y, spot.y) }
    high = Spot { x: max(high.x, spot.x), y: max(high.y, spot.y) }
  }

  bounds = spanning(low, high)
  if spots.size < 3 or low.x == high.x or low.y == high.y {
    return Outline { bounds, shape: :oval }
  }

  trace =
    spots.map(spot => (outline.share(spot.x, low.x, high.x), outline.share(spot.y, low.y, high.y)))
  Outline { bounds, shape: :traced(trace) }
}

// The bounds that have one corner at the anchor, and the opposite one as near to `far` as it can
// be.
fn spanning(anchor: Spot, far: Spot) -> Bounds {
  corner = far.kept_near(anchor, max_extent)
  along = (corner.x - anchor.x).abs().clamp(min_extent, max_extent)
  around = (corner.y - anchor.y).abs().clamp(min_extent, max_extent)
  Bounds.at(min(anchor.x, corner.x), min(anchor.y, corner.y), along, around)
}

fn Spot.kept_near(self, anchor: Spot, reach: Int) -> Spot {
  Spot {
    x: @x.clamp(anchor.x - reach, anchor.x + reach).clamp(0, length),
    y: @y.clamp(anchor.y - reach, anchor.y + reach),
  }
}
