// Measures dents, and assesses a group of them as one.
import ./chart { Entry }
import ./fuselage { Zone }
import ./gap
import ./limits { Limits }
import ./outline
import ./structure { Clearance }
import ./verdict { Reading, Rule, Verdict }
import ./widths { Widths }

// A dent with its measurements. `repair` is the nearest one, if the chart has any.
// `opening` names the door or window that it's on.
pub data Dent { entry: Entry, width: Size, rivets: Clearance, repair: Clearance?, opening: Text? }

// The dent's clearance is under a limit just when one of the repairs is closer than that.
spec fn has_nearest_repair(dent: Dent, repairs: [Entry]) -> Bool {
  every mm in 0..=gap.anywhere {
    (dent.repair is some(nearest) and nearest.gap.mm < mm)
      == (any repair in repairs { gap.are_closer(dent.entry.outline, repair.outline, mm) })
  }
}

// Each of the dent's figures is that of its outline.
pub spec fn is_measured(dent: Dent, repairs: [Entry]) -> Bool {
  opaque

  shape = dent.entry.outline
  has_nearest_repair(dent, repairs)
    and (dent.opening is not none) == structure.is_near_opening(shape, 1)
    and dent.width == shape.width()
    and every mm in 0..=gap.anywhere {
      (dent.rivets.gap.mm < mm) == structure.is_near_rivets(shape, mm)
    }
}

pub fn measure(entry: Entry, repairs: [Entry], known: Widths = Widths()) -> Dent {
  claim result.entry == entry
  claim is_measured(result, repairs)
  claim if result.repair is some(nearest) {
    any repair in repairs {
      repair.tag() == nearest.name and gap.is_gap(entry.outline, repair.outline, nearest.gap.mm)
    }
  }

  nearest = gap.to_nearest(entry.outline, repairs.map(repair => repair.outline), gap.anywhere)
  Dent {
    entry,
    width: known.of(entry.outline),
    rivets: structure.rivet_clearance(entry.outline),
    repair: nearest.map(((i, found)) => Clearance { name: repairs[i].tag(), gap: found }),
    opening: structure.opening_under(entry.outline),
  }
}

pub fn Dent.reading(self) -> Reading {
  Reading {
    depth: @entry.depth,
    width: @width,
    to_rivets: @rivets.gap.mm,
    to_repair: @repair?.gap.mm,
    is_on_opening: @opening is not none,
  }
}

pub fn Dent.touches(self, zone: Zone) -> Bool { @entry.outline.bounds.touches(zone) }

pub fn zones_under(dents: [Dent]) -> List<Zone> {
  Zone.all.filter(zone => dents.any(dent => dent.touches(zone)))
}

// `allowed` has the strictest limits of the zones that the dents touch.
pub data Group {
  dents: List<Dent>,
  span: Int,
  zones: List<Zone>,
  allowed: Limits,
  broken: List<Rule>,
  verdict: Verdict,
}

pub fn Group.has(self, number: Int) -> Bool { @dents.any(dent => dent.entry.number == number) }

pub fn Group.unmeasured(self) -> List<Dent> { @dents.filter(dent => dent.entry.depth is none) }

// The tag of the first dent that's on a door or a window, and that opening's name.
pub fn Group.first_on_opening(self) -> (Text, Text)? {
  dent = try @dents.first_where(each_one => each_one.opening is not none)
  (dent.entry.tag(), try dent.opening)
}

// Some dent is at fault by the limits of a zone that one of them touches.
pub spec fn deserves_review(group: Group, table: limits.Table) -> Bool {
  any zone: Zone {
    (any dent in group.dents { dent.touches(zone) }) and any dent in group.dents {
      verdict.is_at_fault(dent.reading(), group.span, table.for_zone(zone))
    }
  }
}

pub spec fn deserved_verdict(group: Group, table: limits.Table) -> Verdict {
  if deserves_review(group, table) { return :review }
  if any dent in group.dents { dent.entry.depth is none } { :incomplete } else { :pass }
}

// Some dent breaks the rule in a zone that one of them touches.
pub spec fn breaks(group: Group, rule: Rule, table: limits.Table) -> Bool {
  any zone: Zone {
    (any dent in group.dents { dent.touches(zone) }) and any dent in group.dents {
      rule.is_broken(dent.reading(), group.span, table.for_zone(zone))
    }
  }
}

pub spec fn lists_its_faults(group: Group, table: limits.Table) -> Bool {
  opaque

  every rule: Rule { group.broken.has(rule) == breaks(group, rule, table) }
}

pub spec fn has_its_limits(group: Group, table: limits.Table) -> Bool {
  group.allowed == table.strictest(zones_under(group.dents))
}

pub spec fn has_its_span(group: Group) -> Bool {
  opaque

  outlines = group.dents.map(dent => dent.entry.outline)
  every mm: Size { (group.span <= mm) == outline.fit_within(outlines, mm) }
}

pub fn assess_together(take dents: List<Dent>, table: limits.Table) -> Group {
  claim result.dents == old dents and has_its_span(result)
  claim result.verdict == deserved_verdict(result, table)
  claim lists_its_faults(result, table) and has_its_limits(result, table)

  zones = zones_under(dents)
  allowed = table.strictest(zones)
  span = outline.span(dents.map(dent => dent.entry.outline))
  readings = dents.map(dent => dent.reading())
  broken = verdict.broken_rules(readings, span, allowed)
  prove every rule: Rule {
    broken.has(rule) == (any dent in dents { rule.is_broken(dent.reading(), span, allowed) })
  }

  prove every rule: Rule {
    every dent in dents {
      rule.is_broken(dent.reading(), span, allowed)
        == (any zone in zones { rule.is_broken(dent.reading(), span, table.for_zone(zone)) })
    }
  }

  Group { dents, span, zones, allowed, broken, verdict: verdict.judge(readings, span, allowed) }
}
