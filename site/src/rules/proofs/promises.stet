part of promises

// Whether these are the chart's assessment, and the lines that are made from it.
spec fn is_register(chart: Chart, known: Widths, assessed: Assessment, lines: List<Line>) -> Bool {
  assess(chart, known: known) returns _
    and identical(assess(chart, known: known), assessed)
    and register.lines(chart, assessed) returns _
    and identical(register.lines(chart, assessed), lines)
}

proof fn each_line_has_its_result(
  chart: Chart,
  known: Widths,
  assessed: Assessment,
  lines: List<Line>,
) {
  require is_register(chart, known, assessed, lines)
  claim every i, entry in chart.entries {
    if not patches.is_unrepaired(entry, chart.entries) {
      lines[i].status == if entry.kind == :dent { some(Status.repaired) } else { none }
    }
  }

  claim every i, entry in chart.entries {
    if patches.is_unrepaired(entry, chart.entries) {
      lines[i].status
        == assessed.standings[assessed.group_of[position_of(assessed, chart, i)]].status
    }
  }

  prove every i, entry in chart.entries {
    if not patches.is_unrepaired(entry, chart.entries) {
      lines[i].status == if entry.kind == :dent { some(Status.repaired) } else { none }
    }
  } by {
    the_rest_are_not_assessed(assessed, chart, i)
  }
}

proof fn neighbors_share_a_result(
  chart: Chart,
  known: Widths,
  assessed: Assessment,
  lines: List<Line>,
) {
  require is_register(chart, known, assessed, lines)
  claim judges_neighbors_alike(lines, chart)

  each_line_has_its_result(chart, known, assessed, lines)
}

proof fn no_missing_depth_passes(
  chart: Chart,
  known: Widths,
  assessed: Assessment,
  lines: List<Line>,
) {
  require is_register(chart, known, assessed, lines)
  claim passes_no_missing_depth(lines, chart)

  each_line_has_its_result(chart, known, assessed, lines)
  prove every i, entry in chart.entries {
    if lines[i].status is some(:pass | :accepted) { entry.depth is not none }
  } by {
    spec at = position_of(assessed, chart, i)
    spec group = assessed.groups[assessed.group_of[at]]
    prove group.dents.has(assessed.dents[at])
    prove group.verdict == survey.deserved_verdict(group, chart.limits)
  }
}

proof fn known_faults_are_referred(
  chart: Chart,
  known: Widths,
  assessed: Assessment,
  lines: List<Line>,
) {
  require is_register(chart, known, assessed, lines)
  claim refers_known_faults(lines, chart)

  each_line_has_its_result(chart, known, assessed, lines)
  prove every i, entry in chart.entries {
    if patches.is_unrepaired(entry, chart.entries) and needs_engineer(entry, chart) {
      is_referred(lines[i].status, chart)
    }
  } by {
    spec at = position_of(assessed, chart, i)
    spec group = assessed.group_of[at]
    a_fault_is_the_groups(chart, assessed.dents[at], assessed.groups[group])
    members_are_on_the_chart(assessed, chart, group)
    only_a_decision_ends_a_review(chart, assessed.groups[group], assessed.standings[group])
  }
}

proof fn acceptances_are_as_recorded(
  chart: Chart,
  known: Widths,
  assessed: Assessment,
  lines: List<Line>,
) {
  require is_register(chart, known, assessed, lines)
  claim accepts_only_what_was_recorded(lines, chart)

  each_line_has_its_result(chart, known, assessed, lines)
  spec repairs = chart.entries.filter(entry => entry.kind == :repair)
  prove every i, entry in chart.entries {
    if lines[i].status == :accepted { is_as_recorded(entry) }
  } by {
    spec at = position_of(assessed, chart, i)
    spec group = assessed.groups[assessed.group_of[at]]
    an_acceptance_names_each_member(group, repairs, assessed.dents[at], assessed.dents[at])
  }

  prove every j, second in chart.entries {
    every i, first in chart.entries {
      if i < j and are_neighbors(first, second, chart) and lines[i].status == :accepted {
        names(first, second) and names(second, first)
      }
    }
  } by {
    spec a = position_of(assessed, chart, i)
    spec b = position_of(assessed, chart, j)
    prove a < b
    prove assessed.group_of[a] == assessed.group_of[b]
    spec group = assessed.groups[assessed.group_of[a]]
    an_acceptance_names_each_member(group, repairs, assessed.dents[a], assessed.dents[b])
    an_acceptance_names_each_member(group, repairs, assessed.dents[b], assessed.dents[a])
  }
}

spec fn has_the_dents(assessed: Assessment, chart: Chart) -> Bool {
  assessed.dents.map(dent => dent.entry)
    == chart.entries.filter(entry => patches.is_unrepaired(entry, chart.entries))
}

// Where the chart's entry `i` is among the dents.
spec fn position_of(assessed: Assessment, chart: Chart, i: Int) -> Int {
  opaque

  require has_the_dents(assessed, chart)
  require 0 <= i < chart.entries.size and patches.is_unrepaired(chart.entries[i], chart.entries)
  claim 0 <= result < assessed.dents.size and assessed.dents[result].entry == chart.entries[i]

  prove chart.entries
    .filter(entry => patches.is_unrepaired(entry, chart.entries))
    .has(chart.entries[i])

  assessed.dents.map(dent => dent.entry).find(chart.entries[i]) else 0
}

proof fn the_rest_are_not_assessed(assessed: Assessment, chart: Chart, i: Int) {
  require has_the_dents(assessed, chart)
  require 0 <= i < chart.entries.size and not patches.is_unrepaired(chart.entries[i], chart.entries)
  claim every dent in assessed.dents { dent.entry.number != chart.entries[i].number }
}

proof fn a_fault_is_the_groups(chart: Chart, dent: Dent, group: Group) {
  require survey.is_measured(dent, chart.entries.filter(entry => entry.kind == :repair))
  require group.dents.has(dent) and needs_engineer(dent.entry, chart)
  claim survey.deserves_review(group, chart.limits)

  // A dent on an opening is at fault in any zone, and it's in at least one.
  fuselage.no_skin_is_without_a_zone(dent.entry.outline.bounds)

  // Each fault of the outline shows in the figures that were measured from it.
  prove every zone: Zone {
    if dent.opening is not none or breaks(chart.limits.for_zone(zone), dent.entry, chart) {
      verdict.is_at_fault(dent.reading(), group.span, chart.limits.for_zone(zone))
    }
  }
}

proof fn members_are_on_the_chart(assessed: Assessment, chart: Chart, position: Int) {
  require has_the_dents(assessed, chart) and 0 <= position < assessed.groups.size
  claim every dent in assessed.groups[position].dents { chart.entries.has(dent.entry) }
}

proof fn an_acceptance_names_each_member(group: Group, repairs: [Entry], dent: Dent, other: Dent) {
  require standing.is_accepted(group, repairs) and group.dents.has(dent) and group.dents.has(other)
  claim is_as_recorded(dent.entry) and names(dent.entry, other.entry)
}

proof fn only_a_decision_ends_a_review(chart: Chart, group: Group, given: standing.Standing) {
  require standing.is_deserved(given, group, chart.entries.filter(entry => entry.kind == :repair))
  require group.verdict == :review and every dent in group.dents { chart.entries.has(dent.entry) }
  claim is_referred(given.status, chart)
}
