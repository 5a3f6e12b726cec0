// Short ways for tests to write outlines and charts.
import ./chart { Chart, Entry }
import ./fuselage { Bounds, Extent }
import ./limits { Depth }
import ./outline { Outline }

pub fn box(left: Int, top: Int, along: Extent, around: Extent) -> Outline {
  Outline { bounds: Bounds.at(left, top, along, around), shape: :rectangle }
}

pub fn oval(left: Int, top: Int, along: Extent, around: Extent) -> Outline {
  Outline { bounds: Bounds.at(left, top, along, around), shape: :oval }
}

pub fn disc(x: Int, y: Int, size: Extent) -> Outline {
  Outline { bounds: Bounds.centered(x, y, size, size), shape: :oval }
}

pub fn without_rivet_limit(take made: Chart) -> Chart {
  for zone in fuselage.Zone.all { made.limits.for_zone(zone).min_to_rivets = 0 }
  made
}

pub fn chart_of(dents: [(Outline, Depth?)]) -> Chart {
  var made = Chart()
  for (outline, depth) in dents {
    number = made.add(:dent, outline) else panic("the chart is full")
    made.update(Entry { number, kind: :dent, outline, depth })
  }

  made
}
