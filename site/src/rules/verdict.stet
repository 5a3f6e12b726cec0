// Judges a group of dents by its measurements. A dent with no neighbors is a group of one.
import json { Json }
import ./limits { Depth, Limits }

// What's known about one dent, in millimeters. `to_repair` is none if the chart has no repairs.
pub data Reading {
  depth: Depth?,
  width: Size,
  to_rivets: Int,
  to_repair: Int?,
  is_on_opening: Bool,
}

// The width over the depth, rounded down. A sharp dent has a low ratio.
pub fn Reading.ratio(self) -> Int? { @width * 100 / (try @depth).units }

// What the limits say, whatever an engineer has decided.
pub type Verdict = review | incomplete | pass

// The five limits, with all of the words for each. `noun` goes in "the … limit".
pub table Rule | label: Str      | noun: Str   | fault: Str          | is_maximum: Bool {
  depth        | "Depth"         | "depth"     | "too deep"          | true
  span         | "Span"          | "span"      | "too large"         | true
  ratio        | "Width ÷ depth" | "sharpness" | "too sharp"         | false
  rivets       | "To rivets"     | "rivet"     | "too near rivets"   | false
  repair       | "To a repair"   | "repair"    | "too near a repair" | false
}

pub Rule is Json

// Such as "Max depth".
pub fn Rule.title(self) -> Text {
  "{if @is_maximum { "Max" } else { "Min" }} {@label.lower_ascii()}"
}

pub fn Rule.is_broken(self, dent: Reading, span: Int, allowed: Limits) -> Bool {
  match self {
    :depth => dent.depth is some(depth) and depth > allowed.max_depth
    :span => span > allowed.max_span
    :ratio => dent.ratio() is some(ratio) and ratio < allowed.min_ratio
    :rivets => dent.to_rivets < allowed.min_to_rivets
    :repair => dent.to_repair is some(mm) and mm < allowed.min_to_repair
  }
}

// The rules that any of the dents is known to break. `span` is that of the whole group.
pub fn broken_rules(dents: [Reading], span: Int, allowed: Limits) -> List<Rule> {
  Rule.all.filter(rule => dents.any(dent => rule.is_broken(dent, span, allowed)))
}

pub spec fn is_acceptable(dent: Reading, span: Int, allowed: Limits) -> Bool {
  dent.depth is some(depth)
    and depth <= allowed.max_depth
    and dent.width * 100 / depth.units >= allowed.min_ratio
    and span <= allowed.max_span
    and dent.to_rivets >= allowed.min_to_rivets
    and (dent.to_repair else allowed.min_to_repair) >= allowed.min_to_repair
    and not dent.is_on_opening
}

// What's known about the dent is already enough to rule out a pass.
pub spec fn is_at_fault(dent: Reading, span: Int, allowed: Limits) -> Bool {
  dent.is_on_opening
    or span > allowed.max_span
    or dent.to_rivets < allowed.min_to_rivets
    or (dent.to_repair else allowed.min_to_repair) < allowed.min_to_repair
    or (dent.depth is some(depth)
      and (depth > allowed.max_depth or dent.width * 100 < allowed.min_ratio * depth.units))
}

// A broken limit outranks a missing depth, since no measurement could then save the group.
pub fn judge(dents: [Reading], span: Int, allowed: Limits) -> Verdict {
  claim (result == :review) == (any dent in dents { is_at_fault(dent, span, allowed) })
  claim (result == :pass) == (every dent in dents { is_acceptable(dent, span, allowed) })
  claim every dent in dents {
    if dent.depth is none { result != :pass }
  }

  claim if result == :incomplete {
    any dent in dents { dent.depth is none }
  }

  // The limits are for plain skin, so none of them can pass a dent on a door or a window.
  if dents.any(dent => dent.is_on_opening) { return :review }
  if not broken_rules(dents, span, allowed).is_empty() { return :review }
  if dents.any(dent => dent.depth is none) { :incomplete } else { :pass }
}
