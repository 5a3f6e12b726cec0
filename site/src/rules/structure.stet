// What lies under the skin. Frames are the rings, and stringers are the lengthwise ribs. A row of
// rivets runs along each of them, and around each window and door.
import ./fuselage { Bounds, Extent }
import ./gap { Gap }
import ./outline { Outline, Point, Trace, per_mm }

pub const frame_pitch = 500
pub const stringer_pitch = 250
pub const frame_count = fuselage.length / frame_pitch + 1
pub const stringer_count = fuselage.girth / stringer_pitch

pub fn frame_x(index: Int) -> Int { index * frame_pitch }
pub fn frame_name(index: Int) -> Text { "FR{index + 1}" }

// The seam is halfway between two stringers. An index may count past it, in either direction.
pub fn stringer_y(index: Int) -> Int { index * stringer_pitch + stringer_pitch / 2 }

// Stringers are numbered down each side from the crown.
pub fn stringer_name(index: Int) -> Text {
  from_crown = index.floor_mod(stringer_count) - stringer_count / 2
  if from_crown < 0 { "S{-from_crown}R" } else { "S{from_crown + 1}L" }
}

// These give the last frame or stringer that isn't past the position.
pub fn frame_before(x: Int) -> Int { x.floor_div(frame_pitch) }
pub fn stringer_before(y: Int) -> Int { (y - stringer_pitch / 2).floor_div(stringer_pitch) }

pub data Opening { name: Text, outline: Outline }

const cut_corners: Trace = [
  (-7500, -10_000), (7500, -10_000), (10_000, -8000), (10_000, 8000),
  (7500, 10_000), (-7500, 10_000), (-10_000, 8000), (-10_000, -8000),
]

pub const doors: List<Opening> = [
  opening("Cabin door", 750, 2990, 400, 900),
  opening("Cargo door", 5250, 750, 400, 620),
]

pub const windows: List<Opening> = window_row("R", 1250) + window_row("L", 2750)
pub const openings = doors + windows
const opening_outlines = openings.map(each_one => each_one.outline)

fn opening(name: Str, x: Int, y: Int, along: Extent, around: Extent) -> Opening {
  bounds = Bounds.centered(x, y, along, around)
  Opening { name, outline: Outline { bounds, shape: :traced(cut_corners) } }
}

fn window_row(side: Str, y: Int) -> List<Opening> {
  List.filled_by(7, i => opening("Window {i + 1}{side}", 1750 + frame_x(i), y, 190, 170))
}

pub spec fn is_near_opening(dent: Outline, mm: Int) -> Bool {
  any other in opening_outlines { gap.are_closer(dent, other, mm) }
}

// The name of the first door or window that any part of the dent touches.
pub fn opening_under(dent: Outline) -> Text? {
  claim (result is not none) == is_near_opening(dent, 1)

  found = opening_outlines.find_where(other => gap.between(dent, other, 1) is not none)
  openings[try found].name
}

// The nearest two frames that have the whole of the bounds between them.
pub fn frames_around(bounds: Bounds) -> (Int, Int) {
  claim frame_x(result.0) <= bounds.left < frame_x(result.0) + frame_pitch
  claim frame_x(result.1) - frame_pitch < bounds.right() <= frame_x(result.1)

  (frame_before(bounds.left), frame_before(bounds.right() - 1) + 1)
}

pub fn stringers_around(bounds: Bounds) -> (Int, Int) {
  claim stringer_y(result.0) <= bounds.top < stringer_y(result.0) + stringer_pitch
  claim stringer_y(result.1) - stringer_pitch < bounds.bottom() <= stringer_y(result.1)

  (stringer_before(bounds.top), stringer_before(bounds.bottom() - 1) + 1)
}

// Such as "FR3–FR4, S2R–S1R".
pub fn location(bounds: Bounds) -> Text {
  (fore, aft) = frames_around(bounds)
  (first, last) = stringers_around(bounds)
  "{frame_name(fore)}–{frame_name(aft)}, {stringer_name(first)}–{stringer_name(last)}"
}

// How to find the center with a tape measure.
pub fn directions(bounds: Bounds) -> Text {
  (x, y) = (bounds.center_x(), bounds.center_y())
  (frame, stringer) = (frame_before(x), stringer_before(y))
  aft = "{x - frame_x(frame)} mm aft of {frame_name(frame)}"
  around = "{y - stringer_y(stringer)} mm from {stringer_name(stringer)}"
  "{aft}, {around} toward {stringer_name(stringer + 1)}"
}

// The gap to something, and that thing's name.
pub data Clearance { name: Text, gap: Gap }

// Whether a rivet row is under `mm` from the dent.
pub spec fn is_near_rivets(dent: Outline, mm: Int) -> Bool {
  opaque

  is_near_frame(dent.bounds, mm) or is_near_stringer(dent.bounds, mm) or is_near_opening(dent, mm)
}

spec fn is_near_frame(bounds: Bounds, mm: Int) -> Bool {
  any frame in 0..frame_count { is_near(frame_x(frame), bounds.left, bounds.right(), mm) }
}

// The stringers are counted past the seam, both ways.
spec fn is_near_stringer(bounds: Bounds, mm: Int) -> Bool {
  any stringer in -stringer_count..2 * stringer_count {
    is_near(stringer_y(stringer), bounds.top, bounds.bottom(), mm)
  }
}

spec fn is_near(row: Int, low: Int, high: Int, mm: Int) -> Bool {
  mm > 0 and low - mm < row < high + mm
}

// A dent that's on a door or a window has no clearance, however far inside its edge it is.
pub fn rivet_clearance(dent: Outline) -> Clearance {
  claim every mm in 0..=gap.anywhere { (result.gap.mm < mm) == is_near_rivets(dent, mm) }

  (frame, stringer) = (frame_clearance(dent), stringer_clearance(dent))
  row = if frame.gap.mm <= stringer.gap.mm { frame } else { stringer }
  (index, nearer) = gap.to_nearest(dent, opening_outlines, row.gap.mm) else return row
  Clearance { name: openings[index].name, gap: nearer }
}

fn frame_clearance(dent: Outline) -> Clearance {
  claim every mm in 0..=gap.anywhere { (result.gap.mm < mm) == is_near_frame(dent.bounds, mm) }

  (left, right) = (dent.bounds.left, dent.bounds.right())
  frame = frame_before((left + right + frame_pitch) / 2)
  x = frame_x(frame)
  from = nearest_corner(dent, corner => (corner.x - x * per_mm).abs())
  to = Point { x: x * per_mm, y: from.y }
  Clearance { name: frame_name(frame), gap: Gap { mm: outside(x, left, right), from, to } }
}

fn stringer_clearance(dent: Outline) -> Clearance {
  claim every mm in 0..=gap.anywhere { (result.gap.mm < mm) == is_near_stringer(dent.bounds, mm) }

  (top, bottom) = (dent.bounds.top, dent.bounds.bottom())
  stringer = stringer_before((top + bottom + stringer_pitch) / 2)
  y = stringer_y(stringer)
  from = nearest_corner(dent, corner => (corner.y - y * per_mm).abs())
  to = Point { x: from.x, y: y * per_mm }
  Clearance { name: stringer_name(stringer), gap: Gap { mm: outside(y, top, bottom), from, to } }
}

// How far a position is outside a range.
fn outside(position: Int, low: Int, high: Int) -> Int {
  max(0, max(low - position, position - high))
}

fn nearest_corner(dent: Outline, distance: fn(Point) -> Int) -> Point {
  dent.corners().min_by(distance) else panic("an outline has no corners")
}
