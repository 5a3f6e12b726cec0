// Short ways for tests to write outlines, charts and the paths of a pointer.
import ./chart { Chart, Entry }
import ./fuselage { Bounds, Extent }
import ./limits { Depth }
import ./outline { Outline }

pub fn box(left: Int, top: Int, along: Extent, around: Extent) -> Outline {
  Outline { bounds: Bounds.at(left, top, along, around), shape: :rectangle }
}

pub fn oval(left: Int, top: Int, along: Extent, around: Extent) -> Outline {
  Outline { bounds: Bounds.at(left, top, along, around), shape: :oval }
}

pub fn disc(x: Int, y: Int, size: Extent) -> Outline {
  Outline { bounds: Bounds.centered(x, y, size, size), shape: :oval }
}

pub fn without_rivet_limit(take made: Chart) -> Chart {
  for zone in fuselage.Zone.all { made.limits.for_zone(zone).min_to_rivets = 0 }
  made
}

pub fn chart_of(dents: [(Outline, Depth?)]) -> Chart {
  var made = Chart()
  for (outline, depth) in dents {
    number = made.add(:dent, outline) else panic("the chart is full")
    made.update(Entry { number, kind: :dent, outline, depth })
  }

  made
}

// The whole millimeters that a pointer reports as it goes along each stroke, `step` at a time.
pub fn crawled(corners: [(Int, Int)], step: F64) -> List<(Int, Int)> {
  var path: List<(Int, Int)> = [corners[0]]
  for i, (x, y) in corners[1..] {
    (dx, dy) = (F64(x - corners[i].0), F64(y - corners[i].1))
    moves = (dx.hypot(dy) / step).ceil().to_int_clamped()
    for left in reverse 0..moves {
      part = F64(left) / F64(moves)
      path.push((x - whole(dx * part), y - whole(dy * part)))
    }
  }

  path
}

// The place that's this far from another, in this direction.
pub fn toward(from: (Int, Int), degrees: Int, mm: Int) -> (Int, Int) {
  angle = F64(degrees).to_radians()
  (from.0 + whole(F64(mm) * angle.cos()), from.1 + whole(F64(mm) * angle.sin()))
}

fn whole(mm: F64) -> Int { mm.round().to_int_clamped() }
