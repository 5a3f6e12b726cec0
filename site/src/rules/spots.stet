// Places under the pointer, and the bounds that they mark out on the skin.
import ./fuselage { Bounds, length, max_extent, min_extent }

// These are millimeters. `y` isn't wrapped, so a drag can cross the seam.
pub data Spot { x: Int, y: Int }

// The nearest spot on the skin that's within `reach` of the anchor each way.
pub fn Spot.kept_near(self, anchor: Spot, reach: Int) -> Spot {
  Spot {
    x: @x.clamp(anchor.x - reach, anchor.x + reach).clamp(0, length),
    y: @y.clamp(anchor.y - reach, anchor.y + reach),
  }
}

// The bounds that have one corner at the anchor, and the opposite one as near to `far` as it can
// be.
pub fn spanning(anchor: Spot, far: Spot) -> Bounds {
  corner = far.kept_near(anchor, max_extent)
  along = (corner.x - anchor.x).abs().clamp(min_extent, max_extent)
  around = (corner.y - anchor.y).abs().clamp(min_extent, max_extent)
  Bounds.at(min(anchor.x, corner.x), min(anchor.y, corner.y), along, around)
}
