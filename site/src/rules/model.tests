// A slow register for charts of rectangles, written from SPEC.md and README.md. It calls none of
// the code that it checks, and none of the definitions that the claims use.
import random
import ./assessment
import ./chart { Chart, Entry }
import ./fuselage { Bounds }
import ./limits { Depth, Hundredths, Limits }
import ./register
import ./shapes { box }

pub fn gap_between(first: Entry, second: Entry) -> Int {
  (a, b) = (first.outline.bounds, second.outline.bounds)
  along = max(0, max(a.left - b.left - b.along, b.left - a.left - a.along))
  var around = 4000
  for top in [b.top - 4000, b.top, b.top + 4000] {
    around = min(around, max(0, max(a.top - top - b.around, top - a.top - a.around)))
  }

  (along * along + around * around).isqrt()
}

pub fn chain_of(dent: Entry, made: Chart) -> List<Entry> {
  var chain: List<Entry> = [dent]
  loop {
    longer = made.entries.filter(other => {
      other.kind == :dent and chain.any(link => gap_between(link, other) < made.limits.spacing)
    })

    if longer.size == chain.size { return longer }
    chain = longer
  }
}

fn span_of(chain: [Entry]) -> Int {
  var corners = List<(Int, Int)>(), span = 0
  for dent in chain {
    Bounds { left, top, along, around } = dent.outline.bounds
    corners.extend([
      (left, top),
      (left + along, top),
      (left, top + around),
      (left + along, top + around),
    ])
  }

  for (x, y) in corners {
    for (u, v) in corners {
      dy = (y - v + 2000).floor_mod(4000) - 2000
      while span * span < (x - u) * (x - u) + dy * dy { span += 1 }
    }
  }

  span
}

fn to_rivets(dent: Entry) -> Int {
  Bounds { left, top, along, around } = dent.outline.bounds
  var least = 500
  for x in left..=left + along { least = min(least, min(x % 500, 500 - x % 500)) }
  for y in top..=top + around { least = min(least, (y % 250 - 125).abs()) }
  least
}

// The nearest stringer that's at `y` or beyond it, going this way.
fn stringer_from(y: Int, step: Int) -> Text {
  if y.floor_mod(250) != 125 { return stringer_from(y + step, step) }
  from_crown = y.floor_mod(4000) - 2000
  "S{from_crown.abs() / 250 + 1}{if from_crown < 0 { "R" } else { "L" }}"
}

fn location_of(entry: Entry) -> Text {
  Bounds { left, top, along, around } = entry.outline.bounds
  frames = "FR{left / 500 + 1}–FR{(left + along).ceil_div(500) + 1}"
  "{frames}, {stringer_from(top, -1)}–{stringer_from(top + around, 1)}"
}

fn to_repair(dent: Entry, made: Chart) -> Int? {
  made.entries.filter(other => other.kind == :repair).map(other => gap_between(dent, other)).min()
}

// The S3 stringers are at 1375 and 2625, and the S6s are at 625 and 3375.
pub fn limits_under(chain: [Entry], made: Chart) -> List<(Text, Limits)> {
  rows = chain.flat_map(dent => {
    List.filled_by(dent.outline.bounds.around + 1, i => (dent.outline.bounds.top + i) % 4000)
  })

  var found = List<(Text, Limits)>()
  if rows.any(y => y is 1375..=2625) { found.push(("crown", made.limits.crown)) }
  if rows.any(y => y is 625..=1375 | 2625..=3375) { found.push(("side", made.limits.side)) }
  if rows.any(y => y <= 625 or y >= 3375) { found.push(("belly", made.limits.belly)) }
  found
}

// Each fault's words, and whether the chain has it.
pub fn faults_of(chain: [Entry], made: Chart) -> List<(Text, Bool)> {
  (applied, span) = (limits_under(chain, made).map(zone => zone.1), span_of(chain))
  var is_deep = false, is_sharp = false, is_by_rivets = false, is_by_repair = false
  for dent in chain {
    depth = dent.depth?.units else 0
    width = min(dent.outline.bounds.along, dent.outline.bounds.around)
    for allowed in applied {
      if depth > allowed.max_depth.units { is_deep = true }
      if width * 100 < allowed.min_ratio * depth { is_sharp = true }
      if to_rivets(dent) < allowed.min_to_rivets { is_by_rivets = true }
      if to_repair(dent, made) is some(mm) and mm < allowed.min_to_repair { is_by_repair = true }
    }
  }

  [
    ("too deep", is_deep),
    ("too large", applied.any(allowed => span > allowed.max_span)),
    ("too sharp", is_sharp),
    ("too near rivets", is_by_rivets),
    ("too near a repair", is_by_repair),
  ]
}

// A frame is named ahead of a stringer that's just as near.
fn rivet_row(dent: Entry) -> Text {
  Bounds { left, top, along, .. } = dent.outline.bounds
  gap = to_rivets(dent)
  for x in left - gap..=left + along + gap {
    if x % 500 == 0 { return "FR{x / 500 + 1}" }
  }

  stringer_from(top - gap, 1)
}

// Every dent is tried against every limit of every zone. Of the breaches of one limit, the one that
// goes farthest past it is given, and then the one with the lowest numbers and the first zone.
fn causes_of(chain: [Entry], made: Chart) -> List<Text> {
  span = span_of(chain)
  var breaches = List<(Int, Int, Text)>()
  for dent in chain {
    (tag, rivets) = ("D{dent.number}", to_rivets(dent))
    for (zone, allowed) in limits_under(chain, made) {
      Limits { max_depth, max_span, min_ratio, min_to_rivets, min_to_repair } = allowed
      if dent.depth is some(depth) {
        words = "{tag} is {depth} mm deep ({zone} max {max_depth})."
        breaches.push((0, depth.units - max_depth.units, words))
        ratio = min(dent.outline.bounds.along, dent.outline.bounds.around) * 100 / depth.units
        breaches.push(
          (2, min_ratio - ratio, "{tag}'s width ÷ depth is {ratio} ({zone} min {min_ratio}).")
        )
      }

      whole = if chain.size > 1 { "The group" } else { tag }
      breaches.push((1, span - max_span, "{whole} spans {span} mm ({zone} max {max_span})."))
      by_rivets = "{tag} is {rivets} mm from {rivet_row(dent)} ({zone} min {min_to_rivets})."
      breaches.push((3, min_to_rivets - rivets, by_rivets))
      for repair in made.entries.filter(other => other.kind == :repair) {
        mm = gap_between(dent, repair)
        by_repair = "{tag} is {mm} mm from R{repair.number} ({zone} min {min_to_repair})."
        breaches.push((4, min_to_repair - mm, by_repair))
      }
    }
  }

  breaches.retain(breach => breach.1 > 0)
  breaches.sort_by(breach => -breach.1)
  [0, 1, 2, 3, 4].filter_map(limit => breaches.first_where(breach => breach.0 == limit)?.2)
}

pub fn some_limits(edit rng: random.Rng) -> Limits {
  Limits {
    max_depth: Depth(Hundredths.units(150 + rng.below(100))),
    max_span: 100 + rng.below(500),
    min_ratio: rng.below(20),
    min_to_rivets: max(0, rng.below(40) - 20),
    min_to_repair: rng.below(100),
  }
}

// The entries crowd around the seam or a border of two zones, clear of the doors and windows.
pub fn crowded_chart(seed: u64) -> Chart {
  var rng = random.new(seed), made = Chart()
  made.limits.spacing = 1 + rng.below(200)
  made.limits.crown = some_limits(edit rng)
  made.limits.side = some_limits(edit rng)
  made.limits.belly = some_limits(edit rng)
  middle = [0, 0, 625, 1375, 2625, 3375][rng.below(6)]
  for _ in 0..rng.below(13) {
    (left, top) = (1000 + rng.below(460), middle - 400 + rng.below(700))
    along = 5 + rng.below(95)
    outline = box(left, top, along, 5 + rng.below(95))
    kind: chart.Kind = if rng.below(4) == 0 { :repair } else { :dent }
    depth = if rng.below(6) == 0 { none } else { Depth.of(Hundredths.units(1 + rng.below(180))) }
    number = made.add(kind, outline) else panic("the chart is full")
    made.update(Entry { number, kind, outline, depth })
  }

  made.remove(rng.below(13))
  made
}

// With one depth and one set of limits, dents and zones tie.
fn evened(take made: Chart) -> Chart {
  made.limits.side = made.limits.crown
  made.limits.belly = made.limits.crown
  for entry in copy made.entries {
    made.update(Entry { ..entry, depth: entry.depth.map(_ => 2.4) })
  }

  made
}

test "the register agrees with a slow one" (seed: u64) {
  made = each(crowded_chart(seed), evened(crowded_chart(seed)))
  lines = register.lines(made, assessment.assess(made))
  expect lines.map(line => line.number) == made.entries.map(entry => entry.number)
  for i, entry in made.entries {
    line = lines[i]
    expect line.location == location_of(entry)
    if entry.kind == :repair {
      expect line.result() == "Old repair" and line.depth is none
      continue
    }

    chain = chain_of(entry, made)
    expect line.span == span_of(chain) and line.depth == entry.depth
    expect line.to_rivets == to_rivets(entry) and line.to_repair == to_repair(entry, made)
    if chain.size == 1 {
      expect line.group == "Alone"
    } else {
      expect lines.filter(other => other.group == line.group).map(other => other.number)
        == chain.map(link => link.number)
    }

    (faults, lacks_depth) = (faults_of(chain, made), chain.any(link => link.depth is none))
    for (words, is_found) in faults { expect line.reason.contains(words) == is_found }
    expect line.reason.contains("Measure the depth") == lacks_depth

    // The causes come last, and nothing else has a limit in parentheses.
    causes = causes_of(chain, made)
    expect line.reason.ends_with(causes.join(" "))
    expect line.reason.bytes.count(byte => byte == '(') == causes.size
    if faults.any(fault => fault.1) {
      expect line.result() == "Engineer review"
    } else {
      expect line.result() == if lacks_depth { "Depth missing" } else { "Within limits" }
    }
  }
}

test "the crowded charts have chains with every verdict, and each fault by itself" {
  charts = List.filled_by(100, seed => crowded_chart(u64(seed)))
  groups = charts.flat_map(made => assessment.assess(made).groups)
  expect Set.of(groups.filter(group => group.dents.size > 2).map(group => group.verdict)).size == 3
  expect Set.of(groups.filter(group => group.broken.size == 1).map(group => group.broken[0])).size
    == 5
}
