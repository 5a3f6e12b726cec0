// Short ways for tests to write outlines.
import ./fuselage { Bounds, Extent }
import ./outline { Outline }

pub fn box(left: Int, top: Int, along: Extent, around: Extent) -> Outline {
  Outline { bounds: Bounds.at(left, top, along, around), shape: :rectangle }
}

pub fn oval(left: Int, top: Int, along: Extent, around: Extent) -> Outline {
  Outline { bounds: Bounds.at(left, top, along, around), shape: :oval }
}
