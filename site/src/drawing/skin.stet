// The bare skin, and the structure beneath it. This is drawn in millimeters.
import ../rules/fuselage { Zone, crown_y, girth, length }
import ../rules/outline { Outline }
import ../rules/structure

// One turn of the barrel, from seam to seam.
pub view Skin() {
  for zone in Zone.all {
    height = zone.to - zone.from
    <rect class="zone {zone.name}" y={crown_y - zone.to} width={length} height={height}/>
    <rect class="zone {zone.name}" y={crown_y + zone.from} width={length} height={height}/>
  }
  for index in 0..structure.stringer_count {
    y = structure.stringer_y(index)
    <line class="stringer" x2={length} y1={y} y2={y}/>
    <line class="rivets" x2={length} y1={y} y2={y}/>
  }
  for index in 0..structure.frame_count {
    x = structure.frame_x(index)
    <line class="frame" x1={x} x2={x} y2={girth}/>
    <line class="rivets" x1={x} x2={x} y2={girth}/>
  }
  for window in structure.windows key window.name {
    <polygon class="window" points={points(window.outline)}/>
  }
  for door in structure.doors key door.name {
    bounds = door.outline.bounds
    <polygon class="door" points={points(door.outline)}/>
    <polygon class="rivets" points={points(door.outline)}/>
    <text
      class="stencil"
      transform="translate({bounds.center_x()} {bounds.center_y()}) rotate(-90)"
    >
      {door.name}
    </text>
  }
  for (zone, y) in stencils key y {
    <text class="stencil" x={length - structure.frame_pitch / 2} y={y}>{zone.label}</text>
  }
}

const stencils: List<(Zone, Int)> = [
  (:belly, 250), (:side, 1000), (:crown, 2000), (:side, 3000), (:belly, 3750),
]

pub fn to_mm(tenths: Int) -> F64 { F64(tenths) / F64(outline.per_mm) }

pub fn points(shape: Outline) -> Text {
  shape.corners().map(corner => "{to_mm(corner.x)},{to_mm(corner.y)}").join(" ")
}
