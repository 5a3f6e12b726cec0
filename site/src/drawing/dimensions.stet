// The lines along which the chosen dent's gaps were measured. They're in pixels.
import ../rules/assessment { Assessment }
import ../rules/camera { Camera }
import ../rules/fuselage { girth }
import ../rules/gap { Gap }
import ../rules/survey { Dent }
import ./skin { to_mm }

// A line to a repair that's farther than this would only clutter the drawing.
const max_repair_mm = 600

// From farther off, the figures would hide the dents.
const min_zoom = 3.0

// A line that's shorter than this has its figure past its end.
const min_pixels = 34.0

pub view Dimensions(assessed: Assessment, number: Int, camera: Camera) {
  group = assessed.group_with(number) else return
  dent = group.dents.first_where(member => member.entry.number == number) else return

  <Dimension owner={dent} measured={dent.rivets.gap} camera={camera}/>
  if dent.repair is some(repair)
      and repair.gap.mm < max(max_repair_mm, group.allowed.min_to_repair) {
    <Dimension owner={dent} measured={repair.gap} camera={camera}/>
  }
  for i, pair in assessed.neighbors key i {
    first = assessed.dents[pair.first]
    if group.has(first.entry.number) {
      <Dimension owner={first} measured={pair.gap} camera={camera}/>
    }
  }
}

// `owner` is the dent that the gap starts from.
view Dimension(owner: Dent, measured: Gap, camera: Camera) {
  shift = F64(camera.turns_to(owner.entry.outline.bounds) * girth)
  (x1, x2) = (camera.screen_x(to_mm(measured.from.x)), camera.screen_x(to_mm(measured.to.x)))
  y1 = camera.screen_y(to_mm(measured.from.y) + shift)
  y2 = camera.screen_y(to_mm(measured.to.y) + shift)

  if measured.mm > 0 {
    <g class="dimension">
      <line x1={x1} y1={y1} x2={x2} y2={y2}/>
      <circle cx={x1} cy={y1} r="2"/>
      <circle cx={x2} cy={y2} r="2"/>
      if camera.zoom >= min_zoom {
        pixels = F64(measured.mm) / camera.pixel()
        part = if pixels >= min_pixels { 0.5 } else { 1.0 + 14.0 / pixels }
        <text x={x1 + (x2 - x1) * part} y={y1 + (y2 - y1) * part}>{measured.mm}</text>
      }
    </g>
  }
}
