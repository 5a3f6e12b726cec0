// What someone who reads the register can rely on. These claims go from the chart that was entered
// to the lines that are printed, and name none of the measurements or groups in between.
import ./assessment { Assessment, assess }
import ./chart { Chart, Entry }
import ./fuselage { Zone }
import ./gap
import ./limits { Limits }
import ./outline
import ./register { Line }
import ./status
import ./structure
import ./survey { Dent, Group }
import ./verdict
import ./widths { Widths }

part proofs/promises

pub proof fn the_register_can_be_trusted(chart: Chart, known: Widths) {
  claim if assess(chart, known: known) returns assessed {
    if register.lines(chart, assessed) returns lines {
      lists_each_entry(lines, chart)
        and judges_neighbors_alike(lines, chart)
        and passes_no_missing_depth(lines, chart)
        and refers_known_faults(lines, chart)
    }
  }

  if assess(chart, known: known) returns assessed {
    if register.lines(chart, assessed) returns lines {
      prove every i, entry in chart.entries {
        if entry.kind == :repair { lines[i].status is none }
      } by {
        a_repair_is_not_assessed(assessed, chart, i)
      }

      prove every i, entry in chart.entries {
        if entry.kind == :dent {
          lines[i].status == status.of(
            assessed.groups[assessed.group_of[position_of(assessed, chart, i)]].verdict
          )
        }
      }

      prove every j, second in chart.entries {
        every i, first in chart.entries {
          if i < j and are_neighbors(first, second, chart) { lines[i].status == lines[j].status }
        }
      } by {
        prove position_of(assessed, chart, i) < position_of(assessed, chart, j)
        prove assessed.group_of[position_of(assessed, chart, i)]
          == assessed.group_of[position_of(assessed, chart, j)]
      }

      prove every i, entry in chart.entries {
        if entry.kind == :dent and needs_engineer(entry, chart) { lines[i].status == :review }
      } by {
        spec at = position_of(assessed, chart, i)
        a_fault_is_the_groups(chart, assessed.dents[at], assessed.groups[assessed.group_of[at]])
      }
    }
  }
}

// Every dent has a verdict, and no repair does.
spec fn lists_each_entry(lines: [Line], chart: Chart) -> Bool {
  lines.size == chart.entries.size and every i, entry in chart.entries {
    lines[i].number == entry.number and (lines[i].status is none) == (entry.kind == :repair)
  }
}

// So a whole chain has one verdict, and can't pass while any of its dents has no depth.
spec fn judges_neighbors_alike(lines: [Line], chart: Chart) -> Bool {
  require lines.size == chart.entries.size

  every j, second in chart.entries {
    every i, first in chart.entries {
      if i < j and are_neighbors(first, second, chart) { lines[i].status == lines[j].status }
    }
  }
}

spec fn are_neighbors(a: Entry, b: Entry, chart: Chart) -> Bool {
  a.kind == :dent and b.kind == :dent and gap.are_closer(a.outline, b.outline, chart.limits.spacing)
}

spec fn passes_no_missing_depth(lines: [Line], chart: Chart) -> Bool {
  require lines.size == chart.entries.size

  every i, entry in chart.entries {
    if lines[i].status == :pass { entry.depth is not none }
  }
}

spec fn refers_known_faults(lines: [Line], chart: Chart) -> Bool {
  require lines.size == chart.entries.size

  every i, entry in chart.entries {
    if entry.kind == :dent and needs_engineer(entry, chart) { lines[i].status == :review }
  }
}

spec fn needs_engineer(dent: Entry, chart: Chart) -> Bool {
  opaque

  structure.is_near_opening(dent.outline, 1) or any zone: Zone {
    dent.outline.bounds.touches(zone) and breaks(chart.limits.for_zone(zone), dent, chart)
  }
}

spec fn breaks(allowed: Limits, dent: Entry, chart: Chart) -> Bool {
  (dent.depth is some(depth)
      and (depth > allowed.max_depth
        or dent.outline.width() * 100 < allowed.min_ratio * depth.units))
    or structure.is_near_rivets(dent.outline, allowed.min_to_rivets)
    or any other in chart.entries {
      other.kind == :repair and gap.are_closer(dent.outline, other.outline, allowed.min_to_repair)
    }
}
