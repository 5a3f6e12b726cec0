// The chart that a first visit opens with. Between them, its entries show most of the rules.
import ./chart { Chart, Entry, Kind }
import ./fuselage { Bounds, Extent }
import ./limits { Depth }
import ./outline { Outline, Shape, Trace }

const scuff: Trace = [
  (-10_000, 1500), (-8500, -4000), (-5000, -7500), (-500, -6500), (3500, -10_000), (8000, -8000),
  (10_000, -2500), (8500, 3500), (4000, 6000), (-500, 7000), (-4500, 10_000), (-8500, 7500),
]

pub fn example_chart() -> Chart {
  var made = Chart()
  made.aircraft = "Trainer 07"
  add(
    edit made,
    :repair,
    at(2750, 2000, 320, 200, shape: :rectangle),
    none,
    "Doubler over a lightning strike.",
  )
  add(edit made, :dent, at(1250, 1000, 140, 100), 1.2, "Smooth, with the paint intact.")
  add(edit made, :dent, at(4750, 750, 190, 130), 3.4, "Struck by a belt loader.")
  add(edit made, :dent, at(4090, 2220, 70, 70), 0.6, "Hail.")
  add(edit made, :dent, at(4240, 2280, 70, 70), 0.8, "Hail. Links the dents on either side.")
  add(edit made, :dent, at(4395, 2225, 70, 70), 0.5, "Hail.")
  add(edit made, :dent, at(2250, 60, 110, 70), 1.1, "Runway stone, right of the keel.")
  add(edit made, :dent, at(2250, 3940, 120, 70), 0.9, "Runway stone, left of the keel.")
  add(
    edit made,
    :dent,
    at(3250, 3250, 200, 130, shape: :traced(scuff)),
    none,
    "The depth gauge was out for calibration.",
  )
  add(
    edit made,
    :repair,
    at(3150, 500, 200, 180, shape: :rectangle),
    none,
    "Patch over blended corrosion.",
  )
  add(edit made, :dent, at(3340, 500, 100, 90), 1.0, "Jack slipped beside the old patch.")
  add(
    edit made,
    :dent,
    at(1490, 2500, 130, 100),
    0.7,
    "Air bridge canopy. Check the frame from inside.",
  )
  add(edit made, :dent, at(5250, 3000, 160, 120), 1.9, "Edge of a work stand.")
  made
}

fn at(x: Int, y: Int, along: Extent, around: Extent, shape: Shape = :oval) -> Outline {
  Outline { bounds: Bounds.centered(x, y, along, around), shape }
}

fn add(edit made: Chart, kind: Kind, outline: Outline, depth: Depth?, remarks: Str) {
  number = made.add(kind, outline) else panic("the example is too long")
  made.update(Entry { number, kind, outline, depth, remarks })
}
