// Puts a group's assessment into words.
import ./causes { Cause }
import ./chart { Entry, Kind }
import ./decision { Mark }
import ./fuselage { Zone }
import ./limits { Hundredths, Limits }
import ./patches
import ./standing { Standing }
import ./status { Status }
import ./survey { Dent, Group }
import ./verdict { Rule, Verdict }

// The register repeats a group's reason on each of its lines, so that can't list many dents.
const max_named = 5

// A row of the panel. `source` says where its worst figure comes from. The row for a door or a
// window has no rule, since no limit applies there.
pub data Check { rule: Rule?, measured: Text, source: Text, limit: Text, outcome: Verdict }

pub fn Check.label(self) -> Text { @rule?.label else "Door or window" }

pub fn checks(group: Group) -> List<Check> {
  spec is_on_opening = any dent in group.dents { dent.opening is not none }
  claim result.filter_map(check => check.rule) == Rule.all
  claim (any check in result { check.rule is none }) == is_on_opening

  // The panel never ticks a broken limit, or one that needs a depth which is missing.
  claim every check in result {
    (check.outcome == :review) == (if check.rule is some(rule) { group.broken.has(rule) })
  }

  // Whatever sends a group to an engineer shows as a failed row.
  claim (any check in result { check.outcome == :review })
    == (not group.broken.is_empty() or is_on_opening)

  claim every check in result {
    if check.rule is some(:depth | :ratio) and check.outcome == :pass {
      every dent in group.dents { dent.entry.depth is not none }
    }
  }

  var rows = Rule.all.map(rule => {
    (measured, source) = worst(group, rule) else (copy unknown(rule), "")
    Check {
      rule,
      measured,
      source,
      limit: bound(causes.limit(group.allowed, rule), rule),
      outcome: outcome(group, rule),
    }
  })

  // Each rule's row is at its own position.
  prove if group.broken.first() is some(rule) { rows[Int(rule)].outcome == :review }

  if first_on_opening(group) is some((tag, opening)) {
    source = "{tag} is on it"
    rows.push(Check {
      rule: none,
      measured: opening,
      source,
      limit: "not allowed",
      outcome: :review,
    })
  }

  rows
}

// The tag of the first dent that's on a door or a window, and that opening's name.
fn first_on_opening(group: Group) -> (Text, Text)? {
  dent = try group.dents.first_where(each_one => each_one.opening is not none)
  (dent.entry.tag(), try dent.opening)
}

table unknown(rule: Rule) -> Text {
  :repair => "No repairs"
  else    => "Unknown"
}

fn worst(group: Group, rule: Rule) -> (Text, Text)? {
  (dent, figure) = try causes.worst(group, rule)
  (tag, mm) = (dent.entry.tag(), "{written(figure, rule)} mm")
  match rule {
    :depth => (mm, tag)
    :span => (mm, if group.dents.size > 1 { "whole group" } else { "end to end" })
    :ratio => ("{figure}", "{tag} is {dent.width} mm wide")
    :rivets | :repair => (mm, "{tag} to {nearest(dent, rule)}")
  }
}

// The rivet row or the repair that the dent's clearance is measured to.
fn nearest(dent: Dent, rule: Rule) -> Text {
  if rule == :rivets { return dent.rivets.name }
  dent.repair?.name else panic("a clearance to a repair has no repair")
}

pub fn limit(allowed: Limits, rule: Rule) -> Text { written(causes.limit(allowed, rule), rule) }

fn written(amount: Int, rule: Rule) -> Text {
  if rule == :depth { "{Hundredths.units(amount)}" } else { "{amount}" }
}

// Such as "max 1.50".
fn bound(amount: Int, rule: Rule) -> Text {
  "{if rule.is_maximum { "max" } else { "min" }} {written(amount, rule)}"
}

fn outcome(group: Group, rule: Rule) -> Verdict {
  if group.broken.has(rule) { return :review }
  if rule is :depth | :ratio and not unmeasured(group).is_empty() { :incomplete } else { :pass }
}

fn unmeasured(group: Group) -> List<Dent> { group.dents.filter(dent => dent.entry.depth is none) }

pub fn tags(entries: [Entry]) -> Text {
  if entries.is_empty() { "None" } else { entries.map(entry => entry.tag()).join(", ") }
}

// Why the group has its verdict, in a sentence or two.
pub fn reason(group: Group) -> Text {
  subject = if group.dents.size > 1 { "The group" } else { "The dent" }
  if group.verdict == :pass { return "{subject} meets every limit." }

  var faults = group.broken.map(rule => "{rule.fault}")
  if group.dents.any(dent => dent.opening is not none) { faults.insert(0, "on a door or a window") }

  var sentences = List<Text>()
  if not faults.is_empty() { sentences.push("{subject} is {in_words(faults)}.") }

  missing = unmeasured(group)
  if not missing.is_empty() { sentences.push("Measure the depth of {some_of(missing)}.") }
  sentences.join(" ")
}

fn some_of(dents: [Dent]) -> Text {
  if dents.size > max_named { return "{dents.size} of its dents" }
  in_words(dents.map(dent => dent.entry.tag()))
}

table why_not_counted(fault: patches.Fault) -> Str {
  :old_patch  => "its patch isn't newer than the dent"
  :early_date => "it's dated before the order"
  :uncovered  => "its patch is gone or doesn't cover it"
}

// The sentences that follow a reason, if an order holds the group or an acceptance has lapsed.
pub fn on_decisions(group: Group, standing: Standing, entries: [Entry]) -> List<Text> {
  var sentences = List<Text>()
  ordered = group.dents.filter(dent => dent.entry.has_order())
  if not ordered.is_empty() {
    sentences.push("A repair is ordered for {some_of(ordered)}.")
  }

  for fault in patches.Fault.all {
    marked = ordered.filter(dent => {
      dent.entry.mark() is some(mark) and patches.fault_in(mark, dent.entry, entries) == fault
    })

    if not marked.is_empty() {
      sentences.push("The mark on {some_of(marked)} doesn't count: {why_not_counted(fault)}.")
    }
  }

  if not standing.lapse.is_empty() {
    changes = standing.lapse.map(change => "{change.words}").join("; ")
    sentences.push("The acceptance has lapsed. What changed: {changes}.")
  }

  sentences
}

pub fn patch_tag(mark: Mark) -> Text { "{Kind.repair.letter}{mark.patch}" }

pub fn repaired_reason(mark: Mark) -> Text { "The dent is covered by {patch_tag(mark)}." }

pub fn refusal(group: Group) -> Text {
  missing = tags(unmeasured(group).map(dent => dent.entry))
  "It can't be accepted while a depth is missing: {missing}."
}

// Such as "Accept as is (lapsed)". It's empty if the dent has no decision of its own.
pub fn own_decision(dent: Entry, given: Status?) -> Text {
  label = dent.decision?.ruling.label() else ""
  if dent.acceptance() is none or given == :accepted { label } else { "{label} (lapsed)" }
}

// The reason, and then the figures behind it, for someone who has only the register.
pub fn full_reason(group: Group, table: limits.Table) -> Text {
  var sentences: List<Text> = [reason(group)]
  if first_on_opening(group) is some((tag, opening)) { sentences.push("{tag} is on {opening}.") }
  for cause in causes.of(group, table) { sentences.push(describe(cause, group)) }
  sentences.join(" ")
}

fn describe(cause: Cause, group: Group) -> Text {
  (tag, figure) = (cause.dent.entry.tag(), written(cause.figure, cause.rule))
  fact = match cause.rule {
    :depth => "{tag} is {figure} mm deep"
    :span => "{if group.dents.size > 1 { "The group" } else { tag }} spans {figure} mm"
    :ratio => "{tag}'s width ÷ depth is {figure}"
    :rivets | :repair => "{tag} is {figure} mm from {nearest(cause.dent, cause.rule)}"
  }

  "{fact} ({cause.zone.name} {bound(cause.limit, cause.rule)})."
}

pub fn limits_used(group: Group) -> Text {
  zones = names_of(group.zones)
  if group.zones.size > 1 {
    "Strictest of the {zones} limits"
  } else {
    "Against the {zones} limits"
  }
}

// A sentence for each minimum that's 0 in some zone. It's empty if there's none.
pub fn limits_off(table: limits.Table) -> Text {
  var sentences = List<Text>()
  for rule in Rule.all {
    if rule.is_maximum { continue }
    zones = Zone.all.filter(zone => causes.limit(table.for_zone(zone), rule) == 0)
    if zones.is_empty() { continue }
    sentences.push(
      "The {rule.noun} limit is off for the {names_of(zones)}, where its minimum is 0."
    )
  }

  sentences.join(" ")
}

fn names_of(zones: [Zone]) -> Text { in_words(zones.map(zone => "{zone.name}")) }

// Such as "a, b and c".
fn in_words(items: [Text]) -> Text {
  if items.size < 2 { return items.join("") }
  "{items[..items.size - 1].join(", ")} and {items[items.size - 1]}"
}

expect in_words(["a"]) == "a"
expect in_words(["a", "b", "c"]) == "a, b and c"
