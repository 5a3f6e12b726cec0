// What someone who reads the register can rely on. These claims go from the chart that was entered
// to the lines that are printed, and name none of the measurements or groups in between.
import ./assessment { Assessment, assess }
import ./chart { Chart, Entry, Kind }
import ./fuselage { Zone }
import ./gap
import ./limits { Limits }
import ./outline
import ./patches
import ./register { Line }
import ./standing
import ./status { Status }
import ./structure
import ./survey { Dent, Group }
import ./verdict
import ./widths { Widths }

part proofs/promises

pub proof fn the_register_can_be_trusted(chart: Chart, known: Widths) {
  claim if assess(chart, known: known) returns assessed {
    if register.lines(chart, assessed) returns lines {
      lists_each_entry(lines, chart)
        and judges_neighbors_alike(lines, chart)
        and passes_no_missing_depth(lines, chart)
        and refers_known_faults(lines, chart)
        and accepts_only_what_was_recorded(lines, chart)
        and keeps_orders_open(lines, chart)
        and takes_no_old_work_for_a_repair(lines, chart)
    }
  }

  if assess(chart, known: known) returns assessed {
    if register.lines(chart, assessed) returns lines {
      each_line_has_its_result(chart, known, assessed, lines)
      neighbors_share_a_result(chart, known, assessed, lines)
      no_missing_depth_passes(chart, known, assessed, lines)
      known_faults_are_referred(chart, known, assessed, lines)
      acceptances_are_as_recorded(chart, known, assessed, lines)
    }
  }
}

// Every dent has a result, and no repair does.
spec fn lists_each_entry(lines: [Line], chart: Chart) -> Bool {
  lines.size == chart.entries.size and every i, entry in chart.entries {
    lines[i].number == entry.number and (lines[i].status is none) == (entry.kind == :repair)
  }
}

// So a whole chain has one result, and can't pass while any of its dents has no depth.
spec fn judges_neighbors_alike(lines: [Line], chart: Chart) -> Bool {
  require lines.size == chart.entries.size

  every j, second in chart.entries {
    every i, first in chart.entries {
      if i < j and are_neighbors(first, second, chart) { lines[i].status == lines[j].status }
    }
  }
}

spec fn are_neighbors(a: Entry, b: Entry, chart: Chart) -> Bool {
  patches.is_unrepaired(a, chart.entries)
    and patches.is_unrepaired(b, chart.entries)
    and gap.are_closer(a.outline, b.outline, chart.limits.spacing)
}

spec fn passes_no_missing_depth(lines: [Line], chart: Chart) -> Bool {
  require lines.size == chart.entries.size

  every i, entry in chart.entries {
    if lines[i].status is some(:pass | :accepted) { entry.depth is not none }
  }
}

spec fn refers_known_faults(lines: [Line], chart: Chart) -> Bool {
  require lines.size == chart.entries.size

  every i, entry in chart.entries {
    if patches.is_unrepaired(entry, chart.entries) and needs_engineer(entry, chart) {
      is_referred(lines[i].status, chart)
    }
  }
}

// It's waiting for an engineer, or one has decided.
spec fn is_referred(given: Status?, chart: Chart) -> Bool {
  given == :review
    or (given is some(:ordered | :accepted)
      and any entry in chart.entries { entry.decision is not none })
}

// Since it holds for each dent of a chain, no part of the damage has changed or been added.
spec fn accepts_only_what_was_recorded(lines: [Line], chart: Chart) -> Bool {
  require lines.size == chart.entries.size

  every i, entry in chart.entries {
    if lines[i].status == :accepted { is_as_recorded(entry) }
  }
    and every j, second in chart.entries {
      every i, first in chart.entries {
        if i < j and are_neighbors(first, second, chart) and lines[i].status == :accepted {
          names(first, second) and names(second, first)
        }
      }
    }
}

spec fn is_as_recorded(dent: Entry) -> Bool {
  dent.acceptance() is some(recorded)
    and recorded.outline == dent.outline
    and dent.depth == recorded.depth
}

spec fn names(dent: Entry, other: Entry) -> Bool {
  dent.acceptance() is some(recorded) and recorded.basis.dents.has(other.number)
}

// Nothing closes an order but its own mark, under a patch that covers the dent.
spec fn keeps_orders_open(lines: [Line], chart: Chart) -> Bool {
  require lines.size == chart.entries.size

  every i, entry in chart.entries {
    is_closed = patches.is_repaired(entry, chart.entries)
    (lines[i].status == :repaired) == is_closed
      and if entry.kind == :dent and entry.has_order() and not is_closed {
        lines[i].status == :ordered
      }
  }
}

// A patch that was there before the damage didn't repair it, and nor did work before its order.
spec fn takes_no_old_work_for_a_repair(lines: [Line], chart: Chart) -> Bool {
  require lines.size == chart.entries.size

  every i, entry in chart.entries {
    if lines[i].status == :repaired {
      entry.decision is some(order)
        and order.ruling is :repair(some(mark))
        and mark.patch > entry.number
        and mark.date >= order.signature.date
    }
  }
}

spec fn needs_engineer(dent: Entry, chart: Chart) -> Bool {
  opaque

  structure.is_near_opening(dent.outline, 1) or any zone: Zone {
    dent.outline.bounds.touches(zone) and breaks(chart.limits.for_zone(zone), dent, chart)
  }
}

spec fn breaks(allowed: Limits, dent: Entry, chart: Chart) -> Bool {
  (dent.depth is some(depth)
      and (depth > allowed.max_depth
        or dent.outline.width() * 100 < allowed.min_ratio * depth.units))
    or structure.is_near_rivets(dent.outline, allowed.min_to_rivets)
    or any other in chart.entries {
      other.kind == :repair and gap.are_closer(dent.outline, other.outline, allowed.min_to_repair)
    }
}

// Changing any entry to a repair or a dent is no way to be rid of an order, or to get a pass.
pub proof fn a_change_of_kind_hides_nothing(before: Chart, number: Int, kind: Kind, known: Widths) {
  claim if with_kind(before, number, kind) returns after {
    if assess(after, known: known) returns assessed {
      if register.lines(after, assessed) returns lines {
        lines.size == before.entries.size and every i, entry in before.entries {
          (if entry.kind == :dent and entry.has_order() {
            lines[i].status is some(:ordered | :repaired)
          }) and if entry.kind == :repair { lines[i].status is not some(:pass | :accepted) }
        }
      }
    }
  }

  if with_kind(before, number, kind) returns after { the_register_can_be_trusted(after, known) }
}

spec fn with_kind(before: Chart, number: Int, kind: Kind) -> Chart {
  var after = before
  after.change_kind(number, kind)
  after
}
