// What the decisions on a group's dents come to, as things are now.
import ./causes
import ./chart { Entry }
import ./decision { Acceptance, Basis, Breach, Patch }
import ./gap
import ./status { Status }
import ./survey { Group }

// What can make an acceptance lapse. The last is when it was withdrawn or replaced for one dent,
// while that was out of the group.
pub table Change | words: Str {
  dents          | "which dents are in the group"
  outline        | "a dent's outline"
  depth          | "a dent's depth"
  limits         | "which limits are broken"
  limit_value    | "a broken limit's value"
  repairs        | "which repairs are too near"
  repair_outline | "the outline of a repair that's too near"
  holders        | "which of its dents still have it"
}

// `lapse` is empty unless one of the dents has an acceptance that doesn't stand.
pub data Standing { status: Status, lapse: List<Change> = [] }

pub fn basis_of(group: Group, repairs: [Entry]) -> Basis {
  claim is_basis(result, group, repairs)

  too_near = repairs.filter(repair => is_too_near(repair, group))
  Basis {
    dents: group.dents.map(dent => dent.entry.number),
    breaches: group.broken.map(rule => Breach { rule, limit: causes.limit(group.allowed, rule) }),
    repairs: too_near.map(repair => Patch { number: repair.number, outline: repair.outline }),
  }
}

fn is_too_near(repair: Entry, group: Group) -> Bool {
  claim result == any dent in group.dents {
    gap.are_closer(dent.entry.outline, repair.outline, group.allowed.min_to_repair)
  }

  group.dents.any(dent => {
    gap.between(dent.entry.outline, repair.outline, group.allowed.min_to_repair) is not none
  })
}

// Whether the basis has just the group's dents, the limits that it breaks and the repairs that are
// too near it.
pub spec fn is_basis(basis: Basis, group: Group, repairs: [Entry]) -> Bool {
  too_near = repairs.filter(repair => is_too_near(repair, group))
  basis.dents == group.dents.map(dent => dent.entry.number)
    and basis.breaches
      == group.broken.map(rule => Breach { rule, limit: causes.limit(group.allowed, rule) })
    and basis.repairs
      == too_near.map(repair => Patch { number: repair.number, outline: repair.outline })
}

// Every dent has the one engineer's acceptance, and all that it recorded is still so.
pub spec fn is_accepted(group: Group, repairs: [Entry]) -> Bool {
  group.dents.size > 0 and every dent in group.dents {
    dent.entry.acceptance() is some(recorded)
      and recorded.outline == dent.entry.outline
      and dent.entry.depth == recorded.depth
      and is_basis(recorded.basis, group, repairs)
      and dent.entry.decision?.signature == group.dents[0].entry.decision?.signature
  }
}

pub spec fn is_deserved(given: Standing, group: Group, repairs: [Entry]) -> Bool {
  deserved = if any dent in group.dents { dent.entry.has_order() } {
    Status.ordered
  } else if is_accepted(group, repairs) {
    Status.accepted
  } else {
    status.of(group.verdict)
  }

  has_lapsed = not is_accepted(group, repairs)
    and any dent in group.dents { dent.entry.acceptance() is not none }

  given.status == deserved and given.lapse.is_empty() != has_lapsed
}

pub fn of(group: Group, repairs: [Entry]) -> Standing {
  claim is_deserved(result, group, repairs)

  is_ordered = group.dents.any(dent => dent.entry.has_order())
  otherwise = if is_ordered { Status.ordered } else { status.of(group.verdict) }
  if group.dents.all(dent => dent.entry.acceptance() is none) {
    return Standing { status: otherwise }
  }

  lapse = changes(group, basis_of(group, repairs))
  Standing { status: if lapse.is_empty() { :accepted } else { otherwise }, lapse }
}

fn changes(group: Group, now: Basis) -> List<Change> {
  is_shared = group.dents.all(dent => {
    dent.entry.acceptance() is not none
      and dent.entry.decision?.signature == group.dents[0].entry.decision?.signature
  })

  Change.all.filter(change => group.dents.any(dent => {
    dent.entry.acceptance() is some(recorded) and change.shows(recorded, dent.entry, now, is_shared)
  }))
}

fn Change.shows(self, recorded: Acceptance, dent: Entry, now: Basis, is_shared: Bool) -> Bool {
  was = recorded.basis
  match self {
    :dents => was.dents != now.dents
    :outline => dent.outline != recorded.outline
    :depth => dent.depth != recorded.depth
    :limits => was.breaches.map(breach => breach.rule) != now.breaches.map(breach => breach.rule)
    :limit_value => was.breaches.any(a => now.breaches.any(b => a.rule == b.rule and a != b))
    :repairs => was.repairs.map(patch => patch.number) != now.repairs.map(patch => patch.number)
    :repair_outline => was.repairs != now.repairs
      and was.repairs.any(a => now.repairs.any(b => a.number == b.number and a != b))
    :holders => was.dents == now.dents and not is_shared
  }
}
