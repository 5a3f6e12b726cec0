// How figures, entries and lists are written, wherever they're shown.
import ./causes
import ./chart { Entry }
import ./fuselage { Zone }
import ./limits { Hundredths, Limits }
import ./survey { Dent }
import ./verdict { Rule }

// The register repeats a group's reason on each of its lines, so that can't list many dents.
const max_named = 5

// A depth is given in hundredths, and written with its decimals.
pub fn amount(figure: Int, rule: Rule) -> Text {
  if rule == :depth { "{Hundredths.units(figure)}" } else { "{figure}" }
}

pub fn limit_amount(allowed: Limits, rule: Rule) -> Text {
  amount(causes.limit(allowed, rule), rule)
}

// Such as "max 1.50".
pub fn bound(figure: Int, rule: Rule) -> Text {
  "{if rule.is_maximum { "max" } else { "min" }} {amount(figure, rule)}"
}

// The rivet row or the repair that the dent's clearance is measured to.
pub fn nearest(dent: Dent, rule: Rule) -> Text {
  if rule == :rivets { return dent.rivets.name }
  dent.repair?.name else panic("a clearance to a repair has no repair")
}

pub fn tags(entries: [Entry]) -> Text {
  if entries.is_empty() { "None" } else { entries.map(entry => entry.tag()).join(", ") }
}

// Names the dents, or counts them if there are many.
pub fn some_of(dents: [Dent]) -> Text {
  if dents.size > max_named { return "{dents.size} of its dents" }
  in_words(dents.map(dent => dent.entry.tag()))
}

pub fn zones(named: [Zone]) -> Text { in_words(named.map(zone => "{zone.name}")) }

// Such as "a, b and c".
pub fn in_words(items: [Text]) -> Text {
  if items.size < 2 { return items.join("") }
  "{items[..items.size - 1].join(", ")} and {items[items.size - 1]}"
}

expect in_words(["a"]) == "a"
expect in_words(["a", "b", "c"]) == "a, b and c"
