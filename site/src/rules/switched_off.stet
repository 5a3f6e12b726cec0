// A minimum of 0 switches its limit off, and the register has to say so.
import ./causes
import ./fuselage { Zone }
import ./limits
import ./verdict { Rule }
import ./wording

// A sentence for each minimum that's 0 in some zone. It's empty if there's none.
pub fn note(table: limits.Table) -> Text {
  var sentences = List<Text>()
  for rule in Rule.all {
    if rule.is_maximum { continue }
    zones = Zone.all.filter(zone => causes.limit(table.for_zone(zone), rule) == 0)
    if zones.is_empty() { continue }
    sentences.push(
      "The {rule.noun} limit is off for the {wording.zones(zones)}, where its minimum is 0."
    )
  }

  sentences.join(" ")
}
