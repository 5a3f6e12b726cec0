// Remembers the widths of a chart's dents. A trace's takes a search, which is too slow to repeat
// for the whole chart at each key.
import ./chart { Chart }
import ./outline { Outline }

pub type Widths { known: Map<Outline, Int> }
  claim every shape, width in @known { width == shape.width() }

pub fn Widths.new() -> Widths { Widths { known: Map() } }

pub fn Widths.of(self, shape: Outline) -> Int {
  claim result == shape.width()

  @known.get(shape) else shape.width()
}

// Has just this chart's dents, and measures only those that are new or have changed.
pub fn Widths.updated(self, chart: Chart) -> Widths {
  var known = Map<Outline, Int>()
  for entry in chart.entries {
    if entry.kind == :dent { known[entry.outline] = @of(entry.outline) }
  }

  Widths { known }
}
