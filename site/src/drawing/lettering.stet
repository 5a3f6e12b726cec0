// The words on the sheet. They're in pixels.
import ../rules/assessment { Assessment }
import ../rules/camera { Camera }
import ../rules/fuselage { girth, length }
import ../rules/tags { Layout }
import ./marks { tone }

pub view Tags(layout: Layout, assessed: Assessment, on.touch: Int) {
  for tag in layout.tags {
    (x2, y2) = tag.points_at else continue
    (x1, y1) = tag.area.middle()
    <line class="leader {tone(assessed.status_on(tag.number))}" x1={x1} y1={y1} x2={x2} y2={y2}/>
  }
  for tag in layout.tags {
    status = assessed.status_on(tag.number)
    <g
      class="tag {tone(status)}"
      transform="translate({tag.area.x} {tag.area.y})"
      on.pointerdown={on.touch(tag.number)}
    >
      <rect width={tag.area.width} height={tag.area.height} rx="4"/>
      <text x={tag.area.width / 2.0} y={tag.area.height / 2.0}>
        if status is some(given) { "{tag.text} {given.sign}" } else { {tag.text} }
      </text>
    </g>
  }
}

// This goes below the sheet, where it can't hide anything.
pub view LeftOff(layout: Layout) {
  if layout.left_off > 0 {
    <strong class="left-off">
      "{layout.left_off.with_noun("tag", "tags")} left off for lack of room"
    </strong>
  }
}

pub view Bearings(camera: Camera) {
  middle = camera.height / 2.0
  tail_x = camera.screen_x(F64(length))

  <text class="bearing" transform="translate({camera.screen_x(0.0) - 12.0} {middle}) rotate(-90)">
    "Nose"
  </text>
  <text class="bearing" transform="translate({tail_x + 16.0} {middle}) rotate(90)">"Tail"</text>
}

pub view SeamName(camera: Camera) {
  // A small sheet has no room for it.
  if F64(length) / camera.pixel() < 600.0 { return }

  x = min(camera.screen_x(F64(length)), camera.width) - 200.0

  for (y, inward) in [(0, 9.0), (girth, -9.0)] key y {
    <text class="seam-name" x={x} y={camera.screen_y(F64(y)) + inward}>
      "Keel seam: the two edges join here"
    </text>
  }
}
