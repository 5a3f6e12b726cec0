// The panel's rows, which show each of a group's worst figures beside its limit.
import ./causes
import ./survey { Group }
import ./verdict { Rule, Verdict }
import ./wording

// A row of the panel. `source` says where its worst figure comes from. The row for a door or a
// window has no rule, since no limit applies there.
pub data Check { rule: Rule?, measured: Text, source: Text, limit: Text, outcome: Verdict }

pub fn Check.label(self) -> Text { @rule?.label else "Door or window" }

pub fn of(group: Group) -> List<Check> {
  spec is_on_opening = any dent in group.dents { dent.opening is not none }
  claim result.filter_map(check => check.rule) == Rule.all
  claim (any check in result { check.rule is none }) == is_on_opening

  // The panel never ticks a broken limit, or one that needs a depth which is missing.
  claim every check in result {
    (check.outcome == :review) == (if check.rule is some(rule) { group.broken.has(rule) })
  }

  // Whatever sends a group to an engineer shows as a failed row.
  claim (any check in result { check.outcome == :review })
    == (not group.broken.is_empty() or is_on_opening)

  claim every check in result {
    if check.rule is some(:depth | :ratio) and check.outcome == :pass {
      every dent in group.dents { dent.entry.depth is not none }
    }
  }

  var rows = Rule.all.map(rule => {
    (measured, source) = figure_and_source(group, rule) else (copy unknown(rule), "")
    Check {
      rule,
      measured,
      source,
      limit: wording.bound(causes.limit(group.allowed, rule), rule),
      outcome: outcome(group, rule),
    }
  })

  // Each rule's row is at its own position.
  prove if group.broken.first() is some(rule) { rows[Int(rule)].outcome == :review }

  if group.first_on_opening() is some((tag, opening)) {
    source = "{tag} is on it"
    rows.push(Check {
      rule: none,
      measured: opening,
      source,
      limit: "not allowed",
      outcome: :review,
    })
  }

  rows
}

table unknown(rule: Rule) -> Text {
  :repair => "No repairs"
  else    => "Unknown"
}

fn figure_and_source(group: Group, rule: Rule) -> (Text, Text)? {
  (dent, figure) = try causes.worst(group, rule)
  (tag, mm) = (dent.entry.tag(), "{wording.amount(figure, rule)} mm")
  match rule {
    :depth => (mm, tag)
    :span => (mm, if group.dents.size > 1 { "whole group" } else { "end to end" })
    :ratio => ("{figure}", "{tag} is {dent.width} mm wide")
    :rivets | :repair => (mm, "{tag} to {wording.nearest(dent, rule)}")
  }
}

fn outcome(group: Group, rule: Rule) -> Verdict {
  if group.broken.has(rule) { return :review }
  if rule is :depth | :ratio and not group.unmeasured().is_empty() { :incomplete } else { :pass }
}

pub fn heading(group: Group) -> Text {
  zones = wording.zones(group.zones)
  if group.zones.size > 1 {
    "Strictest of the {zones} limits"
  } else {
    "Against the {zones} limits"
  }
}
