// Assesses a whole chart. All that the page says about a dent comes from here.
import ./chains
import ./chart { Chart, Entry }
import ./gap { Gap }
import ./limits { Spacing }
import ./patches
import ./standing { Standing }
import ./status { Status }
import ./survey { Dent, Group }
import ./widths { Widths }

// Two dents that are closer than the spacing limit, by their positions in the list of dents.
pub data Neighbors { first: Size, second: Size, gap: Gap }

// For each dent, `group_of` has the position of its group, and of that group's standing.
// Those that have been repaired are only in `repaired`.
pub type Assessment {
  pub readonly dents: List<Dent>,
  pub readonly neighbors: List<Neighbors>,
  pub readonly groups: List<Group>,
  pub readonly group_of: List<Int>,
  pub readonly standings: List<Standing>,
  pub readonly repaired: List<Entry>,
}
  claim every later in 0..@dents.size {
    every earlier in 0..later { @dents[earlier].entry.number < @dents[later].entry.number }
  }
  // Each group has just the dents that `group_of` puts in it.
  claim @group_of.size == @dents.size and @standings.size == @groups.size
  claim every position in @group_of { 0 <= position < @groups.size }
  claim every i, dent in @dents { @groups[@group_of[i]].dents.has(dent) }
  claim every position, group in @groups {
    chains.are_all_labeled(group.dents, @dents, @group_of, position)
  }

// Whether every two dents that are closer than the spacing limit are in the same part.
spec fn keeps_neighbors_together(parts: [Int], dents: [Dent], spacing: Spacing) -> Bool {
  every j in 0..dents.size {
    every i in 0..j {
      if gap.are_closer(dents[i].entry.outline, dents[j].entry.outline, spacing) {
        parts.get(i) == parts.get(j)
      }
    }
  }
}

// What's in `known` only saves time.
pub fn assess(chart: Chart, known: Widths = Widths()) -> Assessment {
  // No dent is left out.
  claim result.dents.map(dent => dent.entry)
    == chart.entries.filter(entry => patches.is_unrepaired(entry, chart.entries))
  claim result.repaired == chart.entries.filter(entry => patches.is_repaired(entry, chart.entries))

  // Each dent's figures are those of its outline.
  claim every dent in result.dents {
    survey.is_measured(dent, chart.entries.filter(entry => entry.kind == :repair))
  }

  // Close dents are in one group, and therefore so is a chain of them. No group could be smaller.
  claim keeps_neighbors_together(result.group_of, result.dents, chart.limits.spacing)
  claim every parts: List<Int> {
    if keeps_neighbors_together(parts, result.dents, chart.limits.spacing) {
      chains.splits_no_group(parts, result.group_of)
    }
  }

  // Each group is judged by its own figures, and neither a fault nor a missing depth yields a pass.
  claim every group in result.groups {
    survey.has_its_span(group) and group.verdict == survey.deserved_verdict(group, chart.limits)
  }

  // A verdict doesn't say which limits are broken or what they are, and an acceptance records both.
  claim every group in result.groups {
    survey.lists_its_faults(group, chart.limits) and survey.has_its_limits(group, chart.limits)
  }

  // Each group's result is what its verdict and its decisions come to.
  claim every i, group in result.groups {
    standing.is_deserved(
      result.standings[i],
      group,
      chart.entries.filter(entry => entry.kind == :repair),
    )
  }

  repairs = chart.entries.filter(entry => entry.kind == :repair)
  repaired = chart.entries.filter(entry => patches.is_repaired(entry, chart.entries))
  entries = chart.entries.filter(entry => patches.is_unrepaired(entry, chart.entries))
  dents = entries.map(entry => survey.measure(entry, repairs, known: known))
  neighbors = find_neighbors(dents, chart.limits.spacing)
  labels = chains.labels(dents.size, neighbors.map(pair => (pair.first, pair.second)))
  (members, group_of) = chains.gather(dents, labels)
  groups = members.map(together => survey.assess_together(together, chart.limits))
  standings = groups.map(group => standing.of(group, repairs))
  Assessment { dents, neighbors, groups, group_of, standings, repaired }
}

pub proof fn without_decisions_the_verdicts_stand(chart: Chart, known: Widths) {
  require every entry in chart.entries { entry.decision is none }
  claim if assess(chart, known: known) returns assessed {
    assessed.repaired.is_empty() and every i, group in assessed.groups {
      assessed.standings[i].status == status.of(group.verdict)
    }
  }

  if assess(chart, known: known) returns assessed {
    prove every dent in assessed.dents { dent.entry.decision is none } by {
      prove assessed.dents.map(each_one => each_one.entry).has(dent.entry)
    }

    prove every group in assessed.groups {
      every dent in group.dents { dent.entry.decision is none }
    }
  }
}

fn gap_under(spacing: Spacing, a: Dent, b: Dent) -> Gap? {
  gap.between(a.entry.outline, b.entry.outline, spacing)
}

// Whether `pairs` has each neighbor of dent `second` that's among the first `count` dents.
spec fn lists(
  pairs: [Neighbors],
  dents: [Dent],
  spacing: Spacing,
  second: Int,
  count: Int,
) -> Bool {
  require 0 <= count <= second < dents.size

  every first in 0..count {
    if gap.are_closer(dents[first].entry.outline, dents[second].entry.outline, spacing) {
      any pair in pairs { pair.first == first and pair.second == second }
    }
  }
}

fn find_neighbors(dents: [Dent], spacing: Spacing) -> List<Neighbors> {
  claim every j in 0..dents.size { lists(result, dents, spacing, j, j) }
  claim every pair in result {
    pair.first < pair.second < dents.size
      and gap_under(spacing, dents[pair.first], dents[pair.second]) == pair.gap
      and gap.are_closer(dents[pair.first].entry.outline, dents[pair.second].entry.outline, spacing)
  }

  var pairs = List<Neighbors>()
  for second in 0..dents.size {
    for first in 0..second {
      invariant every j in 0..second { lists(pairs, dents, spacing, j, j) }
      invariant lists(pairs, dents, spacing, second, first)

      found = gap_under(spacing, dents[first], dents[second]) else continue
      pairs.push(Neighbors { first, second, gap: found })
    }
  }

  pairs
}

// The dents that have this result, in the chart's order.
pub fn Assessment.judged(self, wanted: Status) -> List<Entry> {
  claim result
    == if wanted == :repaired {
      @repaired
    } else {
      @dents.map(dent => dent.entry).filter(entry => @status_on(entry.number) == wanted)
    }

  if wanted == :repaired { return @repaired }
  var found = List<Entry>()
  for i, dent in @dents {
    if @standings[@group_of[i]].status == wanted { found.push(dent.entry) }
  }

  found
}

// The dents that still need a depth, whatever their groups' verdicts.
pub fn Assessment.to_measure(self) -> List<Entry> {
  claim every entry: Entry {
    result.has(entry) == (entry.depth is none and any dent in @dents { dent.entry == entry })
  }

  @dents.map(dent => dent.entry).filter(entry => entry.depth is none)
}

// These return none for a repair or a repaired dent, which aren't assessed.
pub fn Assessment.group_with(self, number: Int) -> read Group? {
  claim (result is none) == (every dent in @dents { dent.entry.number != number })
  claim every i, dent in @dents {
    if dent.entry.number == number { result == @groups[@group_of[i]] }
  }

  @groups.first_where(group => group.has(number))
}

pub fn Assessment.standing_on(self, number: Int) -> read Standing? {
  claim (result is none) == (every dent in @dents { dent.entry.number != number })
  claim every i, dent in @dents {
    if dent.entry.number == number { result == @standings[@group_of[i]] }
  }

  @standings[@group_of[try @dents.find_where(dent => dent.entry.number == number)]]
}

// This is none only for a repair.
pub fn Assessment.status_on(self, number: Int) -> Status? {
  claim if every dent in @dents { dent.entry.number != number } {
    result
      == if any entry in @repaired { entry.number == number } {
        some(Status.repaired)
      } else {
        none
      }
  }

  claim every i, dent in @dents {
    if dent.entry.number == number { result == @standings[@group_of[i]].status }
  }

  if @standing_on(number) is some(found) { return found.status }
  if @repaired.any(entry => entry.number == number) { :repaired } else { none }
}
