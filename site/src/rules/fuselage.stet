// The invented fuselage is a plain barrel, which is cut along its keel and laid flat.
//
// Lengths are whole millimeters. `x` runs aft from the first frame. `y` starts at the cut, which is
// called the seam, and goes up the right side, over the crown and down the left side.
import json { Json }

pub const length = 6000
pub const girth = 4000
pub const crown_y = girth / 2

pub const min_extent = 5
pub const max_extent = girth / 2

pub type X = Int where 0 <= it <= length, "Enter a whole number from 0 to 6000."
pub type Y = Int where 0 <= it < girth, "Enter a whole number from 0 to 3999."
pub type Extent = Int where min_extent <= it <= max_extent, "Enter a whole number from 5 to 2000."

// A rectangle of skin. If it lies over the seam, its bottom is beyond `girth`.
pub data Bounds { left: X, top: Y, along: Extent, around: Extent } where left + along <= length
pub Bounds is Json

pub fn Bounds.right(self) -> Int { @left + @along }
pub fn Bounds.bottom(self) -> Int { @top + @around }
pub fn Bounds.center_x(self) -> X { @left + @along / 2 }
pub fn Bounds.center_y(self) -> Y { (@top + @around / 2) % girth }

// Bounds of this size, which stop at the ends of the barrel and wrap around it.
pub fn Bounds.at(left: Int, top: Int, along: Extent, around: Extent) -> Bounds {
  Bounds { left: left.clamp(0, length - along), top: top.floor_mod(girth), along, around }
}

pub fn Bounds.centered(x: Int, y: Int, along: Extent, around: Extent) -> Bounds {
  Bounds.at(x - along / 2, y - around / 2, along, around)
}

pub fn Bounds.moved(self, dx: Int, dy: Int) -> Bounds {
  Bounds.at(@left + dx, @top + dy, @along, @around)
}

// How far apart two lengthwise lines are, by the shorter way around the barrel.
pub fn distance_around(a: Int, b: Int) -> Int {
  claim every turns: Int { result <= max(a - b + turns * girth, b - a - turns * girth) }
  claim result >= 0 and ((a - b + result) % girth == 0 or (a - b - result) % girth == 0)

  one_way = (a - b).floor_mod(girth)
  min(one_way, girth - one_way)
}

// Each zone has limits of its own. It runs between two distances from the crown, on both sides.
pub table Zone | label: Str | from: Int | to: Int {
  crown        | "Crown"    | 0         | 625
  side         | "Side"     | 625       | 1375
  belly        | "Belly"    | 1375      | 2000
}

// A line on the border of two zones is in both.
pub fn Zone.holds(self, y: Int) -> Bool { @from <= distance_around(y, crown_y) <= @to }

pub fn Bounds.touches(self, zone: Zone) -> Bool {
  claim every y in @top..=@bottom() {
    if zone.holds(y) { result }
  }

  claim if result {
    any y in @top..=@bottom() { zone.holds(y) }
  }

  // Bounds that don't start in the zone come into it at one of these borders.
  prove zone.holds(crown_y - zone.to) and zone.holds(crown_y + zone.from)
  prove zone.holds(crown_y - zone.to + girth)

  (upper, lower) = (distance_around(@top, crown_y), distance_around(@bottom(), crown_y))
  nearest = if @top <= crown_y <= @bottom() { 0 } else { min(upper, lower) }
  farthest = if @bottom() >= girth { girth / 2 } else { max(upper, lower) }
  nearest <= zone.to and zone.from <= farthest
}

pub proof fn no_skin_is_without_a_zone(bounds: Bounds) {
  claim bounds.touches(:crown) or bounds.touches(:side) or bounds.touches(:belly)
}
