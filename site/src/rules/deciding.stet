// Records decisions on a chart, and takes them off. A group comes from that chart's assessment.
import time
import ./chart { Chart, Entry }
import ./decision { Acceptance, Decision, Mark, Signature }
import ./patches
import ./standing
import ./survey { Group }

// A decision that's already there doesn't stop another from replacing it.
pub fn can_decide(group: Group) -> Bool { group.verdict == :review }

pub fn can_accept(group: Group) -> Bool {
  can_decide(group) and group.dents.all(dent => dent.entry.depth is not none)
}

// Whether the charts differ in nothing but the decisions of the group's dents.
spec fn differ_only_in_decisions(before: Chart, after: Chart, group: Group) -> Bool {
  after.limits == before.limits
    and after.entries.size == before.entries.size
    and every i, entry in before.entries {
      after.entries[i].is_same_damage(entry)
        and (group.has(entry.number) or after.entries[i].decision == entry.decision)
    }
}

pub fn accept(edit target: Chart, group: Group, signature: Signature) {
  claim differ_only_in_decisions(old target, target, group)
  claim if group.verdict == :review and every dent in group.dents { dent.entry.depth is not none } {
    every entry in target.entries {
      if any dent in group.dents { dent.entry.is_same_damage(entry) } {
        entry.decision?.signature == signature
          and entry.acceptance() is some(recorded)
          and recorded.outline == entry.outline
          and entry.depth == recorded.depth
          and standing.is_basis(
            recorded.basis,
            group,
            (old target).entries.filter(other => other.kind == :repair),
          )
      }
    }
  } else {
    identical(target, old target)
  }

  if not can_accept(group) { return }
  basis = standing.basis_of(group, target.entries.filter(entry => entry.kind == :repair))
  target.set_decisions(entry => if group.has(entry.number) and entry.depth is some(depth) {
    Decision { signature, ruling: :accept(Acceptance { outline: entry.outline, depth, basis }) }
  } else {
    entry.decision
  })
}

pub fn order_repair(edit target: Chart, group: Group, signature: Signature) {
  claim differ_only_in_decisions(old target, target, group)
  claim if group.verdict == :review {
    every entry in target.entries {
      if group.has(entry.number) {
        entry.decision == Decision { signature, ruling: :repair(none) }
      }
    }
  } else {
    identical(target, old target)
  }

  if not can_decide(group) { return }
  order = Decision { signature, ruling: :repair(none) }
  target.set_decisions(entry => if group.has(entry.number) { order } else { entry.decision })
}

pub fn withdraw(edit target: Chart, group: Group) {
  claim differ_only_in_decisions(old target, target, group)
  claim every entry in target.entries {
    if group.has(entry.number) { entry.decision is none }
  }

  target.set_decisions(entry => if group.has(entry.number) { none } else { entry.decision })
}

// Whether the charts differ in nothing but the mark on this dent's order.
spec fn differ_only_in_mark(before: Chart, after: Chart, number: Int) -> Bool {
  after.limits == before.limits
    and after.entries.size == before.entries.size
    and every i, entry in before.entries {
      now = after.entries[i]
      now == entry
        or (entry.number == number
          and now.is_same_damage(entry)
          and entry.has_order()
          and now.has_order()
          and now.decision?.signature == entry.decision?.signature)
    }
}

pub fn mark_repaired(edit target: Chart, number: Int, date: time.Date) {
  claim differ_only_in_mark(old target, target, number)
  claim every i, dent in (old target).entries {
    if dent.number == number {
      attempt = patches.new_mark(dent, date, old target)
      target.entries[i].mark() == if attempt is :allowed(mark) { some(mark) } else { dent.mark() }
    }
  }

  dent = target.find(number) else return
  if patches.new_mark(dent, date, target) is :allowed(mark) { set_mark(edit target, number, mark) }
}

pub fn take_back_mark(edit target: Chart, number: Int) {
  claim differ_only_in_mark(old target, target, number)
  claim every dent in target.entries {
    if dent.number == number { dent.mark() is none }
  }

  set_mark(edit target, number, none)
}

fn set_mark(edit target: Chart, number: Int, mark: Mark?) {
  target.set_decisions(entry => if entry.number == number and entry.has_order() {
    entry.decision.map(order => Decision { ..order, ruling: :repair(mark) })
  } else {
    entry.decision
  })
}
