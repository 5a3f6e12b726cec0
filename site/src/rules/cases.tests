// Short ways for tests to change a chart, and to record decisions on it.
import time
import ./assessment { assess }
import ./chart { Chart, Entry }
import ./deciding
import ./decision { Decision, Mark, Signature }
import ./example { example_chart }
import ./fuselage { Extent }
import ./gesture { Gesture, Job, Pen }
import ./limits { Depth }
import ./outline { Outline }
import ./register { Line }
import ./shapes { box, disc, oval }
import ./spots { Spot }
import ./survey { Group }

pub const day = time.Date { year: 2027, month: 1, day: 8 }
pub const stamp = Signature { engineer: "ENG 12", date: day, note: "Inspect at each check" }

pub fn group_of(made: Chart, number: Int) -> Group {
  assess(made).group_with(number) else panic("that dent is in no group")
}

// A row of dents on the border between the belly and the side.
pub fn row_on_border(depths: [Depth?]) -> Group {
  dents = List.filled_by(depths.size, i => {
    outline = oval(100 + 30 * i, 600, 60, 60)
    survey.measure(Entry { number: i + 1, kind: :dent, outline, depth: depths[i] }, [])
  })

  survey.assess_together(dents, limits.standard)
}

pub fn accept(edit made: Chart, number: Int) {
  group = group_of(made, number)
  deciding.accept(edit made, group, stamp)
}

pub fn order(edit made: Chart, number: Int) {
  group = group_of(made, number)
  deciding.order_repair(edit made, group, stamp)
}

pub fn withdraw(edit made: Chart, number: Int) {
  group = group_of(made, number)
  deciding.withdraw(edit made, group)
}

pub fn mark(edit made: Chart, number: Int) { deciding.mark_repaired(edit made, number, day) }

// Gives the dent an order of 8 January and a mark on this day of January, as an edited file could.
pub fn write_mark(edit made: Chart, number: Int, patch: Int, day_of_month: Int) {
  date = day.plus_days(day_of_month - day.day) else panic("there's no such day")
  ordered = Decision { signature: stamp, ruling: :repair(Mark { patch, date }) }
  change(edit made, number, it => it.decision = copy ordered)
}

pub fn change(edit made: Chart, number: Int, make_change: fn(edit Entry)) {
  var entry = made.find(number) else panic("there's no such entry")
  make_change(edit entry)
  made.update(entry)
}

pub fn move(edit made: Chart, number: Int, dx: Int, dy: Int) {
  change(edit made, number, it => it.outline.bounds = it.outline.bounds.moved(dx, dy))
}

// A 40 × 40 oval, with its center here.
pub fn add_dent(edit made: Chart, x: Int, y: Int, depth: Depth? = 0.3) {
  number = made.add(:dent, disc(x, y, 40)) else panic("the chart is full")
  change(edit made, number, it => it.depth = depth)
}

pub fn add_repair(edit made: Chart, x: Int, y: Int, along: Extent, around: Extent) {
  _ = made.add(:repair, box(x - along / 2, y - around / 2, along, around))
}

pub fn line_of(made: Chart, number: Int) -> Line {
  register.lines(made, assess(made)).first_where(line => line.number == number)
    else panic("there's no such line")
}

pub fn results(made: Chart, numbers: [Int]) -> List<Text> {
  numbers.map(number => line_of(made, number).result())
}

// The example, in which D4, D5 and D6 have an order, and R14 lies over D5.
pub fn patched_chart() -> Chart {
  var made = example_chart()
  order(edit made, 4)
  add_repair(edit made, 4240, 2280, 120, 120)
  made
}

// The example with each of the six results. D3 is accepted, and D5 is repaired by R14.
pub fn decided_chart() -> Chart {
  var made = patched_chart()
  accept(edit made, 3)
  deciding.mark_repaired(edit made, 5, time.Date { year: 2027, month: 2, day: 3 })
  made
}

// Drags along the path, and returns the outline that this makes or changes.
pub fn perform(edit target: Chart, job: Job, path: [(Int, Int)]) -> Outline {
  var made = Gesture(job, Spot { x: path[0].0, y: path[0].1 })
  for (x, y) in path { made.extend(Spot { x, y }) }
  number = made.apply(edit target) else panic("the gesture did nothing")
  target.find(number)?.outline else panic("the entry is missing")
}

pub fn draw(pen: Pen, path: [(Int, Int)]) -> Outline {
  var blank = Chart()
  perform(edit blank, :draw(pen), path)
}
