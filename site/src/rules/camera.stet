// Which part of the skin is in view. The view stops at the ends of the barrel, but it can roll
// around it without end.
import ./fuselage { Bounds }

pub const max_zoom = 24.0

const length = F64(fuselage.length)
const girth = F64(fuselage.girth)

// This many pixels are kept clear around the whole sheet, for the rulers.
pub const margin = 54.0

// The rulers cover this many pixels along the top and the left of the view.
pub const top_ruler = 26.0
pub const side_ruler = 34.0

// One turn of the skin is clear. This much more shows past each edge of it, faded.
pub const fade_mm = 190.0

// `x` and `y` are the millimeters at the middle of a frame that's `width` by `height` pixels.
pub data Camera {
  width: F64,
  height: F64,
  x: F64 = length / 2.0,
  y: F64 = girth / 2.0,
  zoom: F64 = 1.0,
}

// How many millimeters one pixel covers.
pub fn Camera.pixel(self) -> F64 { max(length / room(@width), girth / room(@height)) / @zoom }

fn room(pixels: F64) -> F64 { max(pixels - 2.0 * margin, 100.0) }

pub fn Camera.left(self) -> F64 { @x - @width / 2.0 * @pixel() }
pub fn Camera.top(self) -> F64 { @y - @height / 2.0 * @pixel() }

pub fn Camera.to_skin(self, x: F64, y: F64) -> (F64, F64) {
  (@left() + x * @pixel(), @top() + y * @pixel())
}

// Whether there's skin at this place, and not the blank board around it.
pub fn Camera.has_skin_at(self, x: Int, y: Int) -> Bool {
  0 <= x <= fuselage.length and (F64(y) - @y).abs() <= girth / 2.0 + fade_mm
}

pub fn Camera.screen_x(self, x: F64) -> F64 { (x - @left()) / @pixel() }
pub fn Camera.screen_y(self, y: F64) -> F64 { (y - @top()) / @pixel() }

pub fn Camera.whole(self) -> Camera { Camera { width: @width, height: @height } }

// The nearest allowed view to this one.
pub fn Camera.settled(self) -> Camera {
  reach = min(room(@width) / 2.0 * @pixel(), length / 2.0)
  Camera { ..self, x: @x.clamp(reach, length - reach), y: @y.floor_mod(girth) }
}

pub fn Camera.panned(self, dx: F64, dy: F64) -> Camera {
  Camera { ..self, x: @x - dx * @pixel(), y: @y - dy * @pixel() }.settled()
}

// Zooms, keeping what's under this pixel where it is.
pub fn Camera.zoomed(self, factor: F64, x: F64, y: F64) -> Camera {
  next = Camera { ..self, zoom: (@zoom * factor).clamp(1.0, max_zoom) }
  (before, after) = (@to_skin(x, y), next.to_skin(x, y))
  Camera { ..next, x: @x + before.0 - after.0, y: @y + before.1 - after.1 }.settled()
}

// A view of the bounds, with enough around them to show the nearest frames.
pub fn Camera.close_up(self, bounds: Bounds) -> Camera {
  along = F64(bounds.along) + min(900.0, 1.5 * room(@width))
  around = F64(bounds.around) + min(500.0, 1.5 * room(@height))
  wanted = max(along / room(@width), around / room(@height))
  zoom = (@whole().pixel() / wanted).clamp(1.0, max_zoom)
  Camera { ..self, x: F64(bounds.center_x()), y: F64(bounds.center_y()), zoom }.settled()
}

// The view that's this part of the way to the target, rolling by the shorter way.
pub fn Camera.toward(self, target: Camera, part: F64) -> Camera {
  if part >= 1.0 { return target }
  roll = (target.y - @y + girth / 2.0).floor_mod(girth) - girth / 2.0
  zoom = 1.0 / ((1.0 - part) / @zoom + part / target.zoom)
  Camera { ..self, x: @x + (target.x - @x) * part, y: @y + roll * part, zoom }.settled()
}

// How many turns around the barrel bring the bounds nearest to the middle of the view.
pub fn Camera.turns_to(self, bounds: Bounds) -> Int {
  ((@y - F64(bounds.top + bounds.around / 2)) / girth).round().to_int_clamped(-1, 1)
}
