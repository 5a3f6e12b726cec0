// Finds a place on the screen for each entry's tag, where it covers as little as it can.
import ./camera { Camera }
import ./chart { Entry }
import ./fuselage { Bounds, girth }

const tag_height = 18.0
const padding = 3.0

// A rectangle of pixels.
pub data Area { x: F64, y: F64, width: F64, height: F64 }

pub data Tag { key number: Int, text: Text, area: Area }

fn Area.overlaps(self, other: Area) -> Bool {
  @x < other.x + other.width
    and other.x < @x + @width
    and @y < other.y + other.height
    and other.y < @y + @height
}

pub fn on_screen(bounds: Bounds, camera: Camera) -> Area {
  Area {
    x: camera.screen_x(F64(bounds.left)),
    y: camera.screen_y(F64(bounds.top + camera.turns_to(bounds) * girth)),
    width: F64(bounds.along) / camera.pixel(),
    height: F64(bounds.around) / camera.pixel(),
  }
}

pub fn place(entries: [Entry], camera: Camera) -> List<Tag> {
  frame = Area { x: 0.0, y: 0.0, width: camera.width, height: camera.height }
  var taken =
    entries.flat_map(entry => with_repeats(on_screen(entry.outline.bounds, camera), camera))
  var placed = List<Tag>()
  for entry in entries {
    owner = on_screen(entry.outline.bounds, camera)
    if not owner.overlaps(frame) { continue }
    text = entry.tag()
    area = best_place(owner, 22.0 + 7.0 * F64(text.size), taken)
    taken.push(area)
    placed.push(Tag { number: entry.number, text, area })
  }

  placed
}

// An outline near one edge of the sheet also shows past the other.
fn with_repeats(area: Area, camera: Camera) -> List<Area> {
  [-girth, 0, girth].map(shift => Area { ..area, y: area.y + F64(shift) / camera.pixel() })
}

fn is_on_ruler(area: Area) -> Bool { area.y < camera.margin / 2.0 }

fn Area.has_room_for_tag(self, width: F64) -> Bool {
  @width > width + padding and @height > 2.0 * tag_height
}

// A tag goes inside its outline if it fits and hides nothing small, which keeps it off the
// dimension lines of a close-up.
fn best_place(owner: Area, width: F64, taken: [Area]) -> Area {
  x = owner.x + (owner.width - width) / 2.0
  y = owner.y + (owner.height - tag_height) / 2.0
  inside = Area { x, y, width, height: tag_height }
  if owner.has_room_for_tag(width)
      and taken.all(other => other.has_room_for_tag(width) or not other.overlaps(inside)) {
    return inside
  }

  (above, below) = (owner.y - padding - tag_height, owner.y + owner.height + padding)
  (left, right) = (owner.x - padding - width, owner.x + owner.width + padding)
  corners = [
    (x, above), (x, below), (right, y), (left, y),
    (right, above), (left, above), (right, below), (left, below),
  ]
  choices = corners.map(corner => Area { ..inside, x: corner.0, y: corner.1 })
  choices.min_by(choice => (is_on_ruler(choice), taken.count(other => other.overlaps(choice))))
    else panic("a tag has nowhere to go")
}
