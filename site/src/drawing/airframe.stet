// The skin rolled back up into an aircraft, to show where the flat drawing's marks really are. The
// aircraft is turned so that the line of skin at `facing` is nearest to the viewer.
import ../rules/assessment { Assessment }
import ../rules/chart { Chart }
import ../rules/fuselage { Zone, crown_y, girth, length }
import ../rules/outline { Outline }
import ../rules/structure
import ./marks { tone }
import ./skin { to_mm }

const radius = 637.0

// A flat surface is a list of corners, each as how far it is aft, to the left and up.
type Surface = List<(Int, Int, Int)>

const wing: Surface = [(2150, 500, -400), (3250, 4300, -50), (3950, 4300, -50), (3950, 500, -400)]
const tailplane: Surface = [(7300, 0, 150), (8250, 1700, 250), (8700, 1700, 250), (8450, 0, 150)]
const fin: Surface = [(6700, 0, 500), (8050, 0, 2150), (8650, 0, 2150), (8300, 0, 200)]
const surfaces = [wing, mirrored(wing), tailplane, mirrored(tailplane), fin]
const windshield: Surface = [(-1150, 30, 400), (-1050, 340, 230), (-650, 500, 260), (-800, 30, 520)]

fn mirrored(surface: Surface) -> Surface { surface.map(((aft, left, up)) => (aft, -left, up)) }

pub view Airframe(chart: Chart, assessed: Assessment, facing: F64, chosen: Int? = none) {
  <svg
    class="airframe"
    viewBox="-2150 -2300 11300 4600"
    role="img"
    aria-label="The damage on the aircraft"
  >
    <Surfaces facing={facing} are_near={false}/>
    <Body facing={facing}/>
    <Surfaces facing={facing} are_near={true}/>
    for entry in chart.entries {
      bounds = entry.outline.bounds
      if is_near(bounds.center_y(), facing) {
        <polygon
          class="spot {tone(assessed.status_on(entry.number))}"
          data-spot={entry.number}
          points={wrapped(entry.outline, facing)}
        />
        if chosen == entry.number {
          <circle
            class="ring"
            cx={bounds.center_x()}
            cy={height(F64(bounds.center_y()), facing)}
            r="400"
          />
        }
      }
    }
  </svg>
}

view Body(facing: F64) {
  <path
    class="cone"
    d="M 0 {-radius} C -900 {-radius} -1750 -260 -1750 0 S -900 {radius} 0 {radius} Z"
  />
  <path
    class="cone"
    d="M {length} {-radius} Q 7000 {-radius} 8700 -90 V 90 Q 7000 {radius} {length} {radius} Z"
  />
  for index in 0..structure.stringer_count {
    (from, to) = (structure.stringer_y(index), structure.stringer_y(index + 1))
    zone = Zone.all.first_where(it => it.holds((from + to) / 2)) else continue
    if is_near(from, facing) or is_near(to, facing) {
      top = height(F64(from), facing)
      <rect
        class="strip {zone.name}"
        y={top}
        width={length}
        height={height(F64(to), facing) - top}
      />
    }
  }
  for index in 0..structure.frame_count {
    <path class="hoop" d="M {structure.frame_x(index)} {-radius} V {radius}"/>
  }
  for opening in structure.openings key opening.name {
    if is_near(opening.outline.bounds.center_y(), facing) {
      <polygon class="opening" points={wrapped(opening.outline, facing)}/>
    }
  }
  for i, pane in [windshield, mirrored(windshield)] key i {
    if nearness(pane, facing) > 0.0 { <polygon class="glass" points={projected(pane, facing)}/> }
  }
}

view Surfaces(facing: F64, are_near: Bool) {
  for i, surface in surfaces key i {
    if (nearness(surface, facing) > radius / 2.0) == are_near {
      <polygon class="surface" points={projected(surface, facing)}/>
    }
  }
}

// How many degrees a line of skin is turned away from the viewer, from -180 to 180.
fn degrees(y: F64, facing: F64) -> F64 {
  ((y - facing) / F64(girth) * 360.0 + 180.0).floor_mod(360.0) - 180.0
}

fn is_near(y: Int, facing: F64) -> Bool { degrees(F64(y), facing).abs() <= 90.0 }

// Where a line of skin is drawn. One that's out of sight is pressed against the silhouette.
fn height(y: F64, facing: F64) -> F64 {
  radius * degrees(y, facing).clamp(-90.0, 90.0).to_radians().sin()
}

fn wrapped(shape: Outline, facing: F64) -> Text {
  shape.corners().map(at => "{to_mm(at.x)},{height(to_mm(at.y), facing).round()}").join(" ")
}

// Returns how far down the picture a point is, and how far toward the viewer.
fn turned(left: Int, up: Int, facing: F64) -> (F64, F64) {
  roll = degrees(facing, F64(crown_y)).to_radians()
  (F64(left) * roll.cos() - F64(up) * roll.sin(), F64(up) * roll.cos() + F64(left) * roll.sin())
}

fn projected(surface: Surface, facing: F64) -> Text {
  surface.map(((aft, left, up)) => "{aft},{turned(left, up, facing).0.round()}").join(" ")
}

fn nearness(surface: Surface, facing: F64) -> F64 {
  surface.sum(((_, left, up)) => turned(left, up, facing).1) / F64(surface.size)
}
