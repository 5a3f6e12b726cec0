// What a drag on the sheet does to the chart. The same code gives the preview and the result.
import ./chart { Chart, Kind }
import ./fuselage { Bounds, Extent }
import ./outline { Outline, Shape }
import ./spots { Spot, spanning }
import ./tracing

// A pen has a usual size, for an outline that's placed and not drawn.
pub table Pen | kind: Kind | along: Extent | around: Extent {
  oval        | :dent      | 80            | 80
  freehand    | :dent      | 80            | 80
  patch       | :repair    | 200           | 150
}

pub table Corner | is_right: Bool | is_bottom: Bool {
  top_left       | false          | false
  top_right      | true           | false
  bottom_left    | false          | true
  bottom_right   | true           | true
}

pub type Job = draw(Pen) | place(Pen) | move(number: Int) | resize(number: Int, corner: Corner)

pub type Gesture { pub readonly job: Job, path: List<Spot> }
  claim @path.size >= 1

pub fn Gesture.new(job: Job, start: Spot) -> Gesture { Gesture { job, path: [start] } }

pub fn Gesture.extend(edit self, spot: Spot) {
  // No spot is forgotten, since there's no telling which ones matter until the drag ends.
  claim @path == if (old @path).last() == spot { old @path } else { old @path + [spot] }

  if @path.last() != spot { @path.push(spot) }
}

// What the press does if it has gone too short a way to be told from a click. With Trace, that's
// nothing, since any outline but the one that was meant could pass.
pub fn Gesture.as_click(self) -> Gesture? {
  claim (result is none) == (@job == :draw(:freehand))

  match @job {
    :draw(:freehand) => none
    :draw(pen) => Gesture(:place(pen), @path[0])
    else => Gesture(@job, @path[0])
  }
}

// Returns the number of the entry that's made or changed, or none if that can't be done.
pub fn Gesture.apply(self, edit target: Chart) -> Int? {
  // No drag loses a decision.
  claim every i, entry in (old target).entries { target.entries.get(i)?.decision == entry.decision }

  // Whatever is drawn with Trace is a trace, however short its path is.
  claim if @job == :draw(:freehand) and result is not none {
    target.entries.last()?.outline.shape is some(:traced(_))
  }

  end = @path[@path.size - 1]
  (dx, dy) = (end.x - @path[0].x, end.y - @path[0].y)
  match @job {
    :draw(pen) => target.add(pen.kind, drawn(pen, @path))
    :place(pen) => target.add(pen.kind, placed(pen, end))
    :move(number) => reshape(edit target, number, bounds => bounds.moved(dx, dy))
    :resize(number, corner) =>
      reshape(edit target, number, bounds => resized(bounds, corner, dx, dy))
  }
}

fn reshape(edit target: Chart, number: Int, new_bounds: fn(Bounds) -> Bounds) -> Int? {
  var entry = try target.find(number)
  entry.outline.bounds = new_bounds(entry.outline.bounds)
  target.update(entry)
  number
}

fn resized(bounds: Bounds, corner: Corner, dx: Int, dy: Int) -> Bounds {
  held = corner_of(bounds, corner.is_right, corner.is_bottom)
  opposite = corner_of(bounds, not corner.is_right, not corner.is_bottom)
  spanning(opposite, Spot { x: held.x + dx, y: held.y + dy })
}

fn corner_of(bounds: Bounds, is_right: Bool, is_bottom: Bool) -> Spot {
  Spot {
    x: if is_right { bounds.right() } else { bounds.left },
    y: if is_bottom { bounds.bottom() } else { bounds.top },
  }
}

fn plain_shape(pen: Pen) -> Shape {
  if pen == :patch { :rectangle } else { :oval }
}

fn placed(pen: Pen, at: Spot) -> Outline {
  Outline { bounds: Bounds.centered(at.x, at.y, pen.along, pen.around), shape: plain_shape(pen) }
}

fn drawn(pen: Pen, path: [Spot]) -> Outline {
  if pen == :freehand { return tracing.outline_of(path) }
  Outline { bounds: spanning(path[0], path[path.size - 1]), shape: plain_shape(pen) }
}
