// Finds the figure that breaks each limit, the dent that has it and the zone that sets the limit.
import ./fuselage { Zone }
import ./limits { Limits }
import ./survey { Dent, Group }
import ./verdict { Rule }

// A depth, and a limit on one, are in hundredths of a millimeter.
pub data Cause { rule: Rule, dent: Dent, figure: Int, zone: Zone, limit: Int }

pub fn of(group: Group, table: limits.Table) -> List<Cause> {
  // Every figure really breaks the limit beside it, and no broken limit is left out.
  claim every cause in result { is_true(cause, group, table) }
  claim every rule: Rule {
    (any cause in result { cause.rule == rule }) == survey.breaks(group, rule, table)
  }

  claim every cause in result {
    is_worst(cause.dent, group, cause.rule) and is_strictest(cause.zone, group, cause.rule, table)
  }

  Rule.all.filter_map(rule => cause_of(group, rule, table))
}

spec fn is_true(cause: Cause, group: Group, table: limits.Table) -> Bool {
  opaque

  (rule, allowed) = (cause.rule, table.for_zone(cause.zone))
  group.dents.has(cause.dent)
    and (any dent in group.dents { dent.touches(cause.zone) })
    and cause.figure == figure(cause.dent, group, rule)
    and cause.limit == limit(allowed, rule)
    and (if rule is :depth | :span {
      cause.figure > cause.limit
    } else {
      cause.figure < cause.limit
    })
    and rule.is_broken(cause.dent.reading(), group.span, allowed)
}

// Whether no dent has a worse figure, or the same one and a lower number.
spec fn is_worst(dent: Dent, group: Group, rule: Rule) -> Bool {
  opaque

  figure(dent, group, rule) is some(worst) and every other in group.dents {
    if figure(other, group, rule) is some(found) {
      if found == worst {
        dent.entry.number <= other.entry.number
      } else {
        rule.is_maximum == (found < worst)
      }
    }
  }
}

// Whether no zone that the group touches has a stricter limit, or the same one and comes first.
spec fn is_strictest(zone: Zone, group: Group, rule: Rule, table: limits.Table) -> Bool {
  opaque

  every other: Zone {
    (strictest, found) = (limit(table.for_zone(zone), rule), limit(table.for_zone(other), rule))
    if any dent in group.dents { dent.touches(other) } {
      if found == strictest {
        Int(zone) <= Int(other)
      } else {
        rule.is_maximum == (found > strictest)
      }
    }
  }
}

fn cause_of(group: Group, rule: Rule, table: limits.Table) -> Cause? {
  claim (result is not none) == survey.breaks(group, rule, table)
  claim if result is some(cause) {
    cause.rule == rule
      and is_true(cause, group, table)
      and is_worst(cause.dent, group, rule)
      and is_strictest(cause.zone, group, rule, table)
  }

  (dent, found) = try worst(group, rule)
  zone = try strictest_zone(group, rule, table)
  allowed = table.for_zone(zone)
  if not rule.is_broken(dent.reading(), group.span, allowed) { return none }
  Cause { rule, dent, figure: found, zone, limit: limit(allowed, rule) }
}

// The dent that has the worst figure, and that figure. It's none if no dent has one.
pub fn worst(group: Group, rule: Rule) -> (Dent, Int)? {
  claim if result is some((dent, found)) {
    group.dents.has(dent) and found == figure(dent, group, rule) and is_worst(dent, group, rule)
  } else {
    every dent in group.dents { figure(dent, group, rule) is none }
  }

  dent = try group.dents.min_by(each_one => {
    found = figure(each_one, group, rule)
    (found is none, rank(rule, found else 0), each_one.entry.number)
  })

  (dent, try figure(dent, group, rule))
}

fn strictest_zone(group: Group, rule: Rule, table: limits.Table) -> Zone? {
  claim if result is some(zone) {
    (any dent in group.dents { dent.touches(zone) }) and is_strictest(zone, group, rule, table)
  } else {
    every zone: Zone {
      every dent in group.dents { not dent.touches(zone) }
    }
  }

  survey.zones_under(group.dents)
    .min_by(zone => (-rank(rule, limit(table.for_zone(zone), rule)), Int(zone)))
}

// This grows as a figure gets better, or a limit stricter.
fn rank(rule: Rule, amount: Int) -> Int {
  if rule.is_maximum { -amount } else { amount }
}

// A span is the whole group's, so all of its dents have the same one.
fn figure(dent: Dent, group: Group, rule: Rule) -> Int? {
  match rule {
    :depth => dent.entry.depth?.units
    :span => group.span
    :ratio => dent.reading().ratio()
    :rivets => dent.rivets.gap.mm
    :repair => dent.repair?.gap.mm
  }
}

pub fn limit(allowed: Limits, rule: Rule) -> Int {
  match rule {
    :depth => allowed.max_depth.units
    :span => allowed.max_span
    :ratio => allowed.min_ratio
    :rivets => allowed.min_to_rivets
    :repair => allowed.min_to_repair
  }
}
