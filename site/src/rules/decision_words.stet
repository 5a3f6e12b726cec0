// Puts decisions and repair marks into words.
import ./chart { Entry, Kind }
import ./decision { Mark }
import ./patches
import ./standing { Standing }
import ./status { Status }
import ./survey { Dent, Group }
import ./wording

// The sentences that follow a reason, if an order holds the group or an acceptance has lapsed.
pub fn on_group(group: Group, standing: Standing, entries: [Entry]) -> List<Text> {
  var sentences = List<Text>()
  ordered = group.dents.filter(dent => dent.entry.has_order())
  if not ordered.is_empty() {
    sentences.push("A repair is ordered for {wording.some_of(ordered)}.")
  }

  faults = ordered.map(dent => patches.fault_in(try dent.entry.mark(), dent.entry, entries))
  for fault in patches.Fault.all {
    var marked = List<Dent>()
    for i, dent in ordered {
      if faults[i] == fault { marked.push(dent) }
    }

    if marked.is_empty() { continue }
    sentences.push("The mark on {wording.some_of(marked)} doesn't count: {why_not_counted(fault)}.")
  }

  if not standing.lapse.is_empty() {
    changes = standing.lapse.map(change => "{change.words}").join("; ")
    sentences.push("The acceptance has lapsed. What changed: {changes}.")
  }

  sentences
}

table why_not_counted(fault: patches.Fault) -> Str {
  :old_patch  => "its patch isn't newer than the dent"
  :early_date => "it's dated before the order"
  :uncovered  => "its patch is gone or doesn't cover it"
}

pub fn patch_tag(mark: Mark) -> Text { "{Kind.repair.letter}{mark.patch}" }

pub fn repaired_reason(mark: Mark) -> Text { "The dent is covered by {patch_tag(mark)}." }

pub fn why_not_accepted(group: Group) -> Text {
  missing = wording.tags(group.unmeasured().map(dent => dent.entry))
  "It can't be accepted while a depth is missing: {missing}."
}

// Such as "Accept as is (lapsed)". It's empty if the dent has no decision of its own.
pub fn own_decision(dent: Entry, given: Status?) -> Text {
  label = dent.decision?.ruling.label() else ""
  if dent.acceptance() is none or given == :accepted { label } else { "{label} (lapsed)" }
}
