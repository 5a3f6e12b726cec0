part of promises

spec fn has_the_dents(assessed: Assessment, chart: Chart) -> Bool {
  assessed.dents.map(dent => dent.entry)
    == chart.entries.filter(entry => patches.is_unrepaired(entry, chart.entries))
}

// Where the chart's entry `i` is among the dents.
spec fn position_of(assessed: Assessment, chart: Chart, i: Int) -> Int {
  opaque

  require has_the_dents(assessed, chart)
  require 0 <= i < chart.entries.size and patches.is_unrepaired(chart.entries[i], chart.entries)
  claim 0 <= result < assessed.dents.size and assessed.dents[result].entry == chart.entries[i]

  prove chart.entries
    .filter(entry => patches.is_unrepaired(entry, chart.entries))
    .has(chart.entries[i])

  assessed.dents.map(dent => dent.entry).find(chart.entries[i]) else 0
}

proof fn the_rest_are_not_assessed(assessed: Assessment, chart: Chart, i: Int) {
  require has_the_dents(assessed, chart)
  require 0 <= i < chart.entries.size and not patches.is_unrepaired(chart.entries[i], chart.entries)
  claim every dent in assessed.dents { dent.entry.number != chart.entries[i].number }
}

proof fn a_fault_is_the_groups(chart: Chart, dent: Dent, group: Group) {
  require survey.is_measured(dent, chart.entries.filter(entry => entry.kind == :repair))
  require group.dents.has(dent) and needs_engineer(dent.entry, chart)
  claim survey.deserves_review(group, chart.limits)

  // A dent on an opening is at fault in any zone, and it's in at least one.
  fuselage.no_skin_is_without_a_zone(dent.entry.outline.bounds)

  // Each fault of the outline shows in the figures that were measured from it.
  prove every zone: Zone {
    if dent.opening is not none or breaks(chart.limits.for_zone(zone), dent.entry, chart) {
      verdict.is_at_fault(dent.reading(), group.span, chart.limits.for_zone(zone))
    }
  }
}

proof fn members_are_on_the_chart(assessed: Assessment, chart: Chart, position: Int) {
  require has_the_dents(assessed, chart) and 0 <= position < assessed.groups.size
  claim every dent in assessed.groups[position].dents { chart.entries.has(dent.entry) }
}

proof fn an_acceptance_names_each_member(group: Group, repairs: [Entry], dent: Dent, other: Dent) {
  require standing.is_accepted(group, repairs) and group.dents.has(dent) and group.dents.has(other)
  claim is_as_recorded(dent.entry) and names(dent.entry, other.entry)
}

proof fn only_a_decision_ends_a_review(chart: Chart, group: Group, given: standing.Standing) {
  require standing.is_deserved(given, group, chart.entries.filter(entry => entry.kind == :repair))
  require group.verdict == :review and every dent in group.dents { chart.entries.has(dent.entry) }
  claim is_referred(given.status, chart)
}
