part of promises

spec fn has_the_dents(assessed: Assessment, chart: Chart) -> Bool {
  assessed.dents.map(dent => dent.entry) == chart.entries.filter(entry => entry.kind == :dent)
}

// Where the chart's entry `i` is among the dents.
spec fn position_of(assessed: Assessment, chart: Chart, i: Int) -> Int {
  opaque

  require has_the_dents(assessed, chart)
  require 0 <= i < chart.entries.size and chart.entries[i].kind == :dent
  claim 0 <= result < assessed.dents.size and assessed.dents[result].entry == chart.entries[i]

  prove chart.entries.filter(entry => entry.kind == :dent).has(chart.entries[i])

  assessed.dents.map(dent => dent.entry).find(chart.entries[i]) else 0
}

proof fn a_repair_is_not_assessed(assessed: Assessment, chart: Chart, i: Int) {
  require has_the_dents(assessed, chart)
  require 0 <= i < chart.entries.size and chart.entries[i].kind == :repair
  claim every dent in assessed.dents { dent.entry.number != chart.entries[i].number }
}

proof fn a_fault_is_the_groups(chart: Chart, dent: Dent, group: Group) {
  require survey.is_measured(dent, chart.entries.filter(entry => entry.kind == :repair))
  require group.dents.has(dent) and needs_engineer(dent.entry, chart)
  claim survey.deserves_review(group, chart.limits)

  fuselage.no_skin_is_without_a_zone(dent.entry.outline.bounds)
  prove every zone: Zone {
    if dent.opening is not none or breaks(chart.limits.for_zone(zone), dent.entry, chart) {
      verdict.is_at_fault(dent.reading(), group.span, chart.limits.for_zone(zone))
    }
  }
}
