import random
import ./assessment
import ./cases { row_on_border }
import ./limits { Depth }
import ./reason
import ./shapes { chart_of, disc, without_rivet_limit }
import ./structure

expect heading(row_on_border([1.0])) == "Strictest of the side and belly limits"

test "a known depth isn't ticked while a neighbor's is missing" {
  found = of(row_on_border([none, 1.0]))
  expect found.map(check => check.measured) == ["1.00 mm", "90 mm", "60", "0 mm", "No repairs"]
  expect found.map(check => check.outcome) == [:incomplete, :pass, :incomplete, :review, :pass]
}

test "a group's verdict is that of its worst row, on or around any door or window" (seed: u64) {
  var rng = random.new(seed)
  near = structure.openings[rng.below(structure.openings.size)].outline.bounds
  depths: List<Depth?> = [0.3, 0.3, 0.3, 3.0, none]
  var made = chart_of(List.filled_by(1 + rng.below(3), _ => {
    x = near.left - 80 + rng.below(160)
    y = near.top + rng.below(near.around)
    (disc(x, y, 30), depths[rng.below(depths.size)])
  }))

  if rng.below(4) > 0 { made = without_rivet_limit(made) }

  for group in assessment.assess(made).groups {
    expect of(group).map(check => Int(check.outcome)).min() == Int(group.verdict)
  }
}

test "of several dents on windows, the panel and the register name the same one" {
  var made = chart_of([1540, 2160, 1750].map(x => (disc(x, 1250, 60), 0.5)))
  made.limits.spacing = 400
  group = assessment.assess(made).groups[0]
  expect of(group)[5..].map(check => (check.source, check.measured))
    == [("D2 is on it", "Window 2R")]
  expect reason.in_full(group, made.limits).contains(". D2 is on Window 2R. The group spans")
}
