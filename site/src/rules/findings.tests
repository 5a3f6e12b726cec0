import random
import ./assessment
import ./limits { Depth }
import ./shapes { chart_of, disc, oval, without_rivet_limit }
import ./structure

// A row of dents on the border between the belly and the side.
fn row_on_border(depths: [Depth?]) -> Group {
  dents = List.filled_by(depths.size, i => {
    outline = oval(100 + 30 * i, 600, 60, 60)
    survey.measure(Entry { number: i + 1, kind: :dent, outline, depth: depths[i] }, [])
  })

  survey.assess_together(dents, limits.standard)
}

expect limits_used(row_on_border([1.0])) == "Strictest of the side and belly limits"

test "a reason gives every fault, and says which depths are missing" {
  expect reason(row_on_border([3.0, none]))
    == "The group is too deep, too sharp and too near rivets. Measure the depth of D2."
  expect reason(row_on_border([none, none, none, 1.0, none, none, none]))
    == "The group is too near rivets. Measure the depth of 6 of its dents."
}

test "a known depth isn't ticked while a neighbor's is missing" {
  found = checks(row_on_border([none, 1.0]))
  expect found.map(check => check.measured) == ["1.00 mm", "90 mm", "60", "0 mm", "No repairs"]
  expect found.map(check => check.outcome) == [:incomplete, :pass, :incomplete, :review, :pass]
}

test "a group's verdict is that of its worst row, on or around any door or window" (seed: u64) {
  var rng = random.new(seed)
  near = structure.openings[rng.below(structure.openings.size)].outline.bounds
  depths: List<Depth?> = [0.3, 0.3, 0.3, 3.0, none]
  var made = chart_of(List.filled_by(1 + rng.below(3), _ => {
    x = near.left - 80 + rng.below(160)
    y = near.top + rng.below(near.around)
    (disc(x, y, 30), depths[rng.below(depths.size)])
  }))

  if rng.below(4) > 0 { made = without_rivet_limit(made) }

  for group in assessment.assess(made).groups {
    expect checks(group).map(check => Int(check.outcome)).min() == Int(group.verdict)
  }
}

test "a full reason gives each figure after the whole of the reason" {
  expect full_reason(row_on_border([none, 2.4, 3.0, 3.0]), limits.standard)
    == "The group is too deep, too sharp and too near rivets. Measure the depth of D1. "
      + "D3 is 3.00 mm deep (side max 2.00). D3's width ÷ depth is 20 (side min 30). "
      + "D1 is 0 mm from S6R (side min 20)."
}

test "of several dents on windows, the panel and the register name the same one" {
  var made = chart_of([1540, 2160, 1750].map(x => (disc(x, 1250, 60), 0.5)))
  made.limits.spacing = 400
  group = assessment.assess(made).groups[0]
  expect checks(group)[5..].map(check => (check.source, check.measured))
    == [("D2 is on it", "Window 2R")]
  expect full_reason(group, made.limits).contains(". D2 is on Window 2R. The group spans")
}

test "each minimum of 0 is said to be off in its own zones, and a maximum of 0 isn't" {
  var table = limits.standard
  table.crown.max_span = 0
  expect limits_off(table) == ""
  table.belly.min_ratio = 0
  table.crown.min_to_repair = 0
  table.side.min_to_repair = 0
  expect limits_off(table)
    == "The sharpness limit is off for the belly, where its minimum is 0. "
      + "The repair limit is off for the crown and side, where its minimum is 0."
}
