// A chart is all that a person has entered. It's what gets saved, and what Undo steps through.
import json { Json }
import ./decision { Acceptance, Decision, Mark }
import ./limits { Depth }
import ./outline { Outline, Shape }

// The whole chart is assessed again as an outline is dragged, so it can't grow without limit.
pub const max_entries = 200
const max_number = 999_999

pub table Kind | label: Str | letter: Str {
  dent         | "Dent"     | "D"
  repair       | "Repair"   | "R"
}

pub Kind is Json

pub data Entry {
  key number: Int,
  kind: Kind,
  outline: Outline,
  depth: Depth? = none,
  remarks: Text = "",
  decision: Decision? = none,
}

pub Entry is Json

pub fn Entry.tag(self) -> Text { "{@kind.letter}{@number}" }

pub fn Entry.has_order(self) -> Bool { @decision?.ruling is some(:repair(_)) }

pub fn Entry.mark(self) -> Mark? {
  if @decision?.ruling is some(:repair(mark)) { mark } else { none }
}

pub fn Entry.acceptance(self) -> read Acceptance? {
  if @decision is some(given) and given.ruling is :accept(recorded) { recorded } else { none }
}

// A repair has no result, so changing a dent to one would close its order. That goes for a repaired
// dent too, whose order has to reopen if its patch goes.
pub fn Entry.can_change_kind(self) -> Bool { @kind == :repair or not @has_order() }

pub spec fn Entry.is_same_damage(self, other: Entry) -> Bool {
  @number == other.number
    and @kind == other.kind
    and @outline == other.outline
    and @depth == other.depth
    and @remarks == other.remarks
}

type Number = Int where 1 <= it <= max_number

pub type Chart {
  pub aircraft: Text = "",
  pub inspector: Text = "",
  pub limits: limits.Table,
  pub readonly entries: List<Entry>,
  next_number: Number,
}
  claim @entries.size <= max_entries
  // No two entries share a number.
  // allow(slow-guard): The claim above keeps the list short.
  claim every later in 0..@entries.size {
    every earlier in 0..later { @entries[earlier].number < @entries[later].number }
  }
  claim every entry in @entries { 1 <= entry.number < @next_number }

pub Chart is Json

pub fn Chart.new() -> Chart {
  Chart { limits: limits.standard, entries: [], next_number: 1 }
}

pub fn Chart.find(self, number: Int) -> Entry? {
  @entries.first_where(entry => entry.number == number)
}

spec fn have_same_heading_and_limits(a: Chart, b: Chart) -> Bool {
  a.aircraft == b.aircraft and a.inspector == b.inspector and a.limits == b.limits
}

// Returns the new entry's number, or none if the chart is full. A dent starts with no depth.
pub fn Chart.add(edit self, kind: Kind, outline: Outline) -> Int? {
  claim (result is none) == (old @entries.size == max_entries or old @next_number == max_number)
  claim have_same_heading_and_limits(self, old self)
  claim if result is some(added) {
    added == old @next_number
      and @next_number == added + 1
      and @entries == old @entries + [Entry { number: added, kind, outline, depth: none }]
  } else {
    identical(self, old self)
  }

  number = @next_number
  if @entries.size == max_entries or number == max_number { return none }
  @entries.push(Entry { number, kind, outline })
  @next_number += 1
  number
}

// Replaces the entry that has the same number, if there still is one.
pub fn Chart.update(edit self, entry: Entry) {
  claim @entries
    == (old @entries).map(other => if other.number == entry.number { entry } else { other })
  claim @next_number == old @next_number and have_same_heading_and_limits(self, old self)

  position = @entries.find_where(other => other.number == entry.number) else return
  @entries[position] = entry
}

// Makes an entry a rectangular repair or an oval dent, unless it's of that kind already. It keeps
// any acceptance, which can stand again if all that it recorded is put back.
pub fn Chart.change_kind(edit self, number: Int, kind: Kind) {
  claim @entries.size == old @entries.size
  claim every i, was in old @entries {
    now = @entries[i]
    is_ordered_dent = was.kind == :dent and was.has_order()
    if was.number == number and was.kind != kind and not is_ordered_dent {
      now.kind == kind
        and now.outline.shape == (if kind == :dent { Shape.oval } else { Shape.rectangle })
        and now.depth is none
        and now.number == was.number
        and now.outline.bounds == was.outline.bounds
        and now.remarks == was.remarks
        and now.decision == was.decision
    } else {
      now == was
    }
  }

  claim @next_number == old @next_number and have_same_heading_and_limits(self, old self)

  var entry = @find(number) else return
  if entry.kind == kind or not entry.can_change_kind() { return }
  entry.kind = kind
  entry.outline.shape = if kind == :dent { :oval } else { :rectangle }
  entry.depth = none
  @update(entry)
}

pub fn Chart.set_decisions(edit self, decision_on: fn(Entry) -> Decision?) {
  claim @entries == (old @entries).map(entry => Entry { ..entry, decision: decision_on(entry) })
  claim @next_number == old @next_number and have_same_heading_and_limits(self, old self)

  @entries = @entries.map(entry => Entry { ..entry, decision: decision_on(entry) })
}

// The number isn't used again, so an old printout can't be taken to mean another dent.
pub fn Chart.remove(edit self, number: Int) {
  claim every entry in old @entries { @entries.has(entry) == (entry.number != number) }
  claim every entry in @entries { (old @entries).has(entry) }
  claim @next_number == old @next_number and have_same_heading_and_limits(self, old self)

  position = @entries.find_where(entry => entry.number == number) else return
  _ = @entries.remove(position)
}
