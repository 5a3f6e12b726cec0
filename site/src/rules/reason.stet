// Says why a group has its verdict, by the limits alone.
import ./causes { Cause }
import ./limits
import ./survey { Group }
import ./wording

// A sentence or two, for the panel.
pub fn in_brief(group: Group) -> Text {
  subject = if group.dents.size > 1 { "The group" } else { "The dent" }
  if group.verdict == :pass { return "{subject} meets every limit." }

  var faults = group.broken.map(rule => "{rule.fault}")
  if group.dents.any(dent => dent.opening is not none) { faults.insert(0, "on a door or a window") }

  var sentences = List<Text>()
  if not faults.is_empty() { sentences.push("{subject} is {wording.in_words(faults)}.") }

  missing = group.unmeasured()
  if not missing.is_empty() {
    sentences.push("Measure the depth of {wording.some_of(missing)}.")
  }

  sentences.join(" ")
}

// The reason, and then the figures behind it, for someone who has only the register.
pub fn in_full(group: Group, table: limits.Table) -> Text {
  var sentences: List<Text> = [in_brief(group)]
  if group.first_on_opening() is some((tag, opening)) { sentences.push("{tag} is on {opening}.") }
  for cause in causes.of(group, table) { sentences.push(describe(cause, group)) }
  sentences.join(" ")
}

fn describe(cause: Cause, group: Group) -> Text {
  (tag, figure) = (cause.dent.entry.tag(), wording.amount(cause.figure, cause.rule))
  fact = match cause.rule {
    :depth => "{tag} is {figure} mm deep"
    :span => "{if group.dents.size > 1 { "The group" } else { tag }} spans {figure} mm"
    :ratio => "{tag}'s width ÷ depth is {figure}"
    :rivets | :repair => "{tag} is {figure} mm from {wording.nearest(cause.dent, cause.rule)}"
  }

  "{fact} ({cause.zone.name} {wording.bound(cause.limit, cause.rule)})."
}
