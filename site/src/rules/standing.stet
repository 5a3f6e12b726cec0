// What the decisions on a group's dents come to, as things are now.
import ./status { Status }
import ./survey { Group }

pub data Standing { status: Status }

pub spec fn deserved_status(group: Group) -> Status {
  if any dent in group.dents { dent.entry.has_order() } { return :ordered }
  status.of(group.verdict)
}

pub fn of(group: Group) -> Standing {
  claim result.status == deserved_status(group)

  is_ordered = group.dents.any(dent => dent.entry.has_order())
  Standing { status: if is_ordered { :ordered } else { status.of(group.verdict) } }
}
