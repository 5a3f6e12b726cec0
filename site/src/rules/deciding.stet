// Records decisions on a chart, and takes them off. A group comes from that chart's assessment.
import ./chart { Chart }
import ./decision { Acceptance, Decision, Signature }
import ./standing
import ./survey { Group }

// A decision that's already there doesn't stop another from replacing it.
pub fn can_decide(group: Group) -> Bool { group.verdict == :review }

pub fn can_accept(group: Group) -> Bool {
  can_decide(group) and group.dents.all(dent => dent.entry.depth is not none)
}

// Whether the charts differ in nothing but the decisions of the group's dents.
spec fn differ_only_in_decisions(before: Chart, after: Chart, group: Group) -> Bool {
  after.limits == before.limits
    and after.entries.size == before.entries.size
    and every i, entry in before.entries {
      after.entries[i].is_same_damage(entry)
        and (group.has(entry.number) or after.entries[i].decision == entry.decision)
    }
}

pub fn accept(edit target: Chart, group: Group, signature: Signature) {
  claim differ_only_in_decisions(old target, target, group)
  claim if group.verdict == :review and every dent in group.dents { dent.entry.depth is not none } {
    every entry in target.entries {
      if any dent in group.dents { dent.entry.is_same_damage(entry) } {
        entry.decision?.signature == signature
          and entry.acceptance() is some(recorded)
          and recorded.outline == entry.outline
          and entry.depth == recorded.depth
          and standing.is_basis(
            recorded.basis,
            group,
            (old target).entries.filter(other => other.kind == :repair),
          )
      }
    }
  } else {
    identical(target, old target)
  }

  if not can_accept(group) { return }
  basis = standing.basis_of(group, target.entries.filter(entry => entry.kind == :repair))
  target.set_decisions(entry => if group.has(entry.number) and entry.depth is some(depth) {
    Decision { signature, ruling: :accept(Acceptance { outline: entry.outline, depth, basis }) }
  } else {
    entry.decision
  })
}

pub fn order_repair(edit target: Chart, group: Group, signature: Signature) {
  claim differ_only_in_decisions(old target, target, group)
  claim if group.verdict == :review {
    every entry in target.entries {
      if group.has(entry.number) { entry.has_order() and entry.decision?.signature == signature }
    }
  } else {
    identical(target, old target)
  }

  if not can_decide(group) { return }
  order = Decision { signature, ruling: :repair }
  target.set_decisions(entry => if group.has(entry.number) { order } else { entry.decision })
}

pub fn withdraw(edit target: Chart, group: Group) {
  claim differ_only_in_decisions(old target, target, group)
  claim every entry in target.entries {
    if group.has(entry.number) { entry.decision is none }
  }

  target.set_decisions(entry => if group.has(entry.number) { none } else { entry.decision })
}
