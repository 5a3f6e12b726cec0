// The limits table. Its figures are made up, and belong to no real aircraft.
import json { Json }
import ./fuselage { Zone }

pub type Hundredths = Decimal(2)

// Zero isn't a depth, so that it can't be typed for "not measured" and then pass.
pub type Depth = Hundredths where 0 < it < 100, "Enter 0.01 to 99.99."

// Reads a depth as a person might type it, such as "1.5", "1,5" or ".8".
pub fn read_depth(text: Str) -> Depth? {
  plain = text.trim().replace(",", ".")

  // The decimal reader would also take an exponent.
  if not plain.bytes.all(byte => byte is '0'..='9' | '.') { return none }
  (whole, fraction) = plain.cut('.')
  Depth.of(try Hundredths.read("0{whole}.{(fraction else "").pad_end(2, fill: '0')}"))
}

expect ["1.5", " 1,5", ".8", "2."].map(text => read_depth(text)?.units) == [150, 150, 80, 200]
expect read_depth(each("", ".", "0", "-1", "1.505", "1.5.", "1e1", "100", "deep")) is none

// Keeping this under a third of the girth means that a chain of dents which goes right around the
// barrel is always over the limit on its span, though that's measured by the shorter way.
pub const max_limit = 1000

pub type Limit = Int where 0 <= it <= max_limit, "Enter a whole number from 0 to 1000."

// This can't be zero, since dents that touch are always one group.
pub type Spacing = Int where 1 <= it <= max_limit, "Enter a whole number from 1 to 1000."

// `min_ratio` is a dent's width over its depth. The rest are millimeters.
pub data Limits {
  max_depth: Depth,
  max_span: Limit,
  min_ratio: Limit,
  min_to_rivets: Limit,
  min_to_repair: Limit,
}

pub Limits is Json

pub data Table { spacing: Spacing, crown: Limits, side: Limits, belly: Limits }
pub Table is Json

pub const standard = Table {
  spacing: 100,
  crown: Limits {
    max_depth: 1.5,
    max_span: 200,
    min_ratio: 40,
    min_to_rivets: 25,
    min_to_repair: 100,
  },
  side: Limits {
    max_depth: 2.0,
    max_span: 250,
    min_ratio: 30,
    min_to_rivets: 20,
    min_to_repair: 80,
  },
  belly: Limits {
    max_depth: 2.5,
    max_span: 300,
    min_ratio: 25,
    min_to_rivets: 15,
    min_to_repair: 60,
  },
}

pub fn Table.for_zone(self, zone: Zone) -> edit Limits {
  match zone {
    :crown => @crown
    :side => @side
    :belly => @belly
  }
}

// Takes each limit from whichever of the zones has it strictest.
pub fn Table.strictest(self, zones: [Zone]) -> Limits {
  claim every zone in zones { is_as_strict(result, @for_zone(zone)) }

  // No limit is stricter than all of the zones have it.
  claim if not zones.is_empty() {
    (any zone in zones { @for_zone(zone).max_depth == result.max_depth })
      and (any zone in zones { @for_zone(zone).max_span == result.max_span })
      and (any zone in zones { @for_zone(zone).min_ratio == result.min_ratio })
      and (any zone in zones { @for_zone(zone).min_to_rivets == result.min_to_rivets })
      and (any zone in zones { @for_zone(zone).min_to_repair == result.min_to_repair })
  }

  var allowed = loosest
  for zone in zones { allowed = allowed.tightened(@for_zone(zone)) }
  allowed
}

const loosest = Limits {
  max_depth: 99.99,
  max_span: max_limit,
  min_ratio: 0,
  min_to_rivets: 0,
  min_to_repair: 0,
}

pub spec fn is_as_strict(a: Limits, b: Limits) -> Bool {
  a.max_depth <= b.max_depth
    and a.max_span <= b.max_span
    and a.min_ratio >= b.min_ratio
    and a.min_to_rivets >= b.min_to_rivets
    and a.min_to_repair >= b.min_to_repair
}

fn Limits.tightened(self, other: Limits) -> Limits {
  Limits {
    max_depth: min(@max_depth, other.max_depth),
    max_span: min(@max_span, other.max_span),
    min_ratio: max(@min_ratio, other.min_ratio),
    min_to_rivets: max(@min_to_rivets, other.min_to_rivets),
    min_to_repair: max(@min_to_repair, other.min_to_repair),
  }
}
