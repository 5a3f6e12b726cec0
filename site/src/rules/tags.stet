// Finds a place on the screen for each entry's tag, where it hides no other tag and no other dent.
// A tag that has no such place is left off.
import ./camera { Camera, side_ruler, top_ruler }
import ./chart { Entry }
import ./fuselage { Bounds, girth }
import ./gap
import ./outline { Point, per_mm }

const tag_height = 18.0

// A tag is tried at each of these distances from its outline.
const padding = 3.0
const distances = [padding, 24.0, 48.0, 96.0]

// It keeps farther from other outlines than from its own, so that it's plain whose it is.
const outline_clearance = 2.0 * padding
const tag_clearance = 2.0

// A rectangle of pixels.
pub data Area { x: F64, y: F64, width: F64, height: F64 }

// A tag that isn't on its outline has a line from its middle to `points_at`.
pub data Tag { key number: Int, text: Text, area: Area, points_at: (F64, F64)? }

// `left_off` counts the entries that are in view and have no tag.
pub data Layout { tags: List<Tag>, left_off: Int }

fn Area.right(self) -> F64 { @x + @width }
fn Area.bottom(self) -> F64 { @y + @height }
pub fn Area.middle(self) -> (F64, F64) { (@x + @width / 2.0, @y + @height / 2.0) }

fn Area.between(a: (F64, F64), b: (F64, F64)) -> Area {
  Area { x: min(a.0, b.0), y: min(a.1, b.1), width: (a.0 - b.0).abs(), height: (a.1 - b.1).abs() }
}

fn Area.overlaps(self, other: Area) -> Bool {
  @x < other.right() and other.x < @right() and @y < other.bottom() and other.y < @bottom()
}

fn Area.grown(self, by: F64) -> Area {
  Area { x: @x - by, y: @y - by, width: @width + 2.0 * by, height: @height + 2.0 * by }
}

fn Area.cut_to(self, frame: Area) -> Area {
  Area.between(
    (max(@x, frame.x), max(@y, frame.y)),
    (min(@right(), frame.right()), min(@bottom(), frame.bottom())),
  )
}

fn Area.moved_into(self, frame: Area) -> Area {
  x = max(min(@x, frame.right() - @width), frame.x)
  Area { ..self, x, y: max(min(@y, frame.bottom() - @height), frame.y) }
}

fn Area.has_room_for_tag(self, width: F64) -> Bool {
  @width > width + padding and @height > 2.0 * tag_height
}

pub fn on_screen(bounds: Bounds, camera: Camera) -> Area {
  drawn_at(bounds, camera.turns_to(bounds), camera)
}

fn drawn_at(bounds: Bounds, turns: Int, camera: Camera) -> Area {
  Area {
    x: camera.screen_x(F64(bounds.left)),
    y: camera.screen_y(F64(bounds.top + turns * girth)),
    width: F64(bounds.along) / camera.pixel(),
    height: F64(bounds.around) / camera.pixel(),
  }
}

// An outline as it's drawn. One that's near an edge of the sheet is also drawn past the other.
data Footprint { entry: Entry, turns: Int, area: Area, corners: List<Point>, camera: Camera }

fn footprints_in(frame: Area, entries: [Entry], camera: Camera) -> List<Footprint> {
  var footprints = List<Footprint>()
  for entry in entries {
    for turns in -1..=1 {
      area = drawn_at(entry.outline.bounds, turns, camera)
      if not area.overlaps(frame) { continue }
      footprints.push(Footprint { entry, turns, area, corners: entry.outline.corners(), camera })
    }
  }

  footprints
}

fn Footprint.to_point(self, x: F64, y: F64) -> Point {
  (along, around) = @camera.to_skin(x, y)
  Point {
    x: (along * F64(per_mm)).to_int_clamped(),
    y: ((around - F64(@turns * girth)) * F64(per_mm)).to_int_clamped(),
  }
}

// A large trace may leave most of its bounds bare, so that goes by the outline itself.
fn Footprint.is_under(self, area: Area) -> Bool {
  if not @area.overlaps(area) { return false }
  if @entry.outline.shape is not :traced(_) or not @area.has_room_for_tag(area.width) {
    return true
  }

  (a, b) = (@to_point(area.x, area.y), @to_point(area.right(), area.bottom()))
  gap.shared_point([a, Point { x: b.x, y: a.y }, b, Point { x: a.x, y: b.y }], @corners) is not none
}

// The corner, or the middle of an edge, that's nearest to this pixel.
fn Footprint.nearest_to(self, pixel: (F64, F64)) -> (F64, F64) {
  from = @to_point(pixel.0, pixel.1)
  middles = List.filled_by(@corners.size, i => {
    (a, b) = (@corners[i], @corners[(i + 1) % @corners.size])
    Point { x: (a.x + b.x) / 2, y: (a.y + b.y) / 2 }
  })

  found = (middles + @corners).min_by(point => from.squared_distance(point))
    else panic("an outline has no corners")
  (
    @camera.screen_x(F64(found.x) / F64(per_mm)),
    @camera.screen_y(F64(found.y) / F64(per_mm) + F64(@turns * girth)),
  )
}

fn Footprint.tag_at(self, area: Area) -> Tag {
  points_at = if @is_under(area) { none } else { some(@nearest_to(area.middle())) }
  Tag { number: @entry.number, text: @entry.tag(), area, points_at }
}

// The rectangle around the tag's line, or a point if it has none.
fn Tag.line(self) -> Area { Area.between(@area.middle(), @points_at else @area.middle()) }

fn Tag.clashes_with(self, other: Tag) -> Bool {
  @area.grown(tag_clearance).overlaps(other.area)
    or @line().overlaps(other.area)
    or other.line().overlaps(@area)
}

pub fn place(entries: [Entry], camera: Camera, chosen: Int? = none) -> Layout {
  frame = Area.between((side_ruler, top_ruler), (camera.width, camera.height))
  footprints = footprints_in(frame, entries, camera)
  owners = footprints.filter(it => it.turns == camera.turns_to(it.entry.outline.bounds))
  var tags = List<Tag>()
  for owner in owners {
    if free_place(owner, frame, footprints, tags) is some(tag) { tags.push(tag) }
  }

  // This comes last, so that choosing an entry doesn't move the other tags.
  if owners.first_where(footprint => footprint.entry.number == chosen) is some(owner)
      and not tags.any(tag => tag.number == chosen) {
    forced = least_bad_place(owner, frame, footprints, tags)
    tags.retain(tag => not tag.clashes_with(forced))
    tags.push(forced)
  }

  Layout { tags, left_off: owners.size - tags.size }
}

// A tag's line crosses no outline either, except those that its own lies on.
fn free_place(owner: Footprint, frame: Area, footprints: [Footprint], tags: [Tag]) -> Tag? {
  for area in choices(owner, frame) {
    if tags.any(other => other.area.overlaps(area)) { continue }
    if footprints.any(it => is_in_the_way(it, area, owner, outline_clearance)) { continue }
    tag = owner.tag_at(area)
    line = tag.line()
    if tags.any(other => other.clashes_with(tag)) { continue }
    if footprints.all(it => not it.is_under(line) or it.area.overlaps(owner.area)) { return tag }
  }

  none
}

fn least_bad_place(owner: Footprint, frame: Area, footprints: [Footprint], tags: [Tag]) -> Tag {
  options = choices(owner, frame).map(area => owner.tag_at(area))
  options.min_by(tag => {
    covered = footprints.count(footprint => is_in_the_way(footprint, tag.area, owner, 1.0))
    (covered, tags.count(other => other.clashes_with(tag)))
  }) else panic("a tag has nowhere to go")
}

// A tag may lie on its own outline, or on the patch beneath that, if it leaves most of it showing.
fn is_in_the_way(footprint: Footprint, area: Area, owner: Footprint, clearance: F64) -> Bool {
  is_own = footprint.entry.number == owner.entry.number
  if not footprint.is_under(if is_own { area } else { area.grown(clearance) }) { return false }
  is_beneath = footprint.entry.kind == :repair and footprint.area.overlaps(owner.area)
  not ((is_own or is_beneath) and footprint.area.has_room_for_tag(area.width))
}

// The best comes first. Inside its outline, a tag is off the dimension lines of a close-up.
fn choices(owner: Footprint, frame: Area) -> List<Area> {
  (seen, width) = (owner.area.cut_to(frame), 22.0 + 7.0 * F64(owner.entry.tag().size))
  (x, y) = (seen.middle().0 - width / 2.0, seen.middle().1 - tag_height / 2.0)
  var corners = List<(F64, F64)>()
  if seen.has_room_for_tag(width) { corners.push((x, y)) }
  for distance in distances {
    (above, below) = (seen.y - distance - tag_height, seen.bottom() + distance)
    (left, right) = (seen.x - distance - width, seen.right() + distance)
    corners.extend([
      (x, above), (x, below), (right, y), (left, y),
      (right, above), (left, above), (right, below), (left, below),
    ])
  }

  corners.map(
    corner => Area { x: corner.0, y: corner.1, width, height: tag_height }.moved_into(frame)
  )
}
