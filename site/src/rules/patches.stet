// Whether a patch covers a dent, and so whether a dent that's marked repaired counts as that.
import time
import ./chart { Entry }
import ./fuselage { Bounds, girth }

pub fn covers(patch: Entry, dent: Entry) -> Bool {
  claim result
    == (patch.kind == :repair
      and patch.outline.shape == :rectangle
      and lies_inside(dent.outline.bounds, patch.outline.bounds))

  (inner, outer) = (dent.outline.bounds, patch.outline.bounds)
  patch.kind == :repair
    and patch.outline.shape == :rectangle
    and outer.left <= inner.left
    and inner.right() <= outer.right()
    and (inner.top - outer.top).floor_mod(girth) + inner.around <= outer.around
}

// The edges may meet. A patch that lies over the seam reaches into the next turn.
spec fn lies_inside(inner: Bounds, outer: Bounds) -> Bool {
  outer.left <= inner.left and inner.right() <= outer.right() and any turns in 0..=1 {
    outer.top <= inner.top + turns * girth and inner.bottom() + turns * girth <= outer.bottom()
  }
}

// Numbers are given out in order, so a patch with a lower one was there before the damage.
pub fn is_newer(patch: Int, dent: Entry) -> Bool { patch > dent.number }

pub fn is_before_order(date: time.Date, dent: Entry) -> Bool {
  dent.decision is some(order) and date < order.signature.date
}

fn can_close(patch: Entry, dent: Entry) -> Bool {
  is_newer(patch.number, dent) and covers(patch, dent)
}

// Only the patch that the mark names will do. A mark from a file may break any of these rules.
pub fn is_repaired(dent: Entry, entries: [Entry]) -> Bool {
  claim result
    == (dent.kind == :dent
      and dent.mark() is some(mark)
      and not is_before_order(mark.date, dent)
      and any patch in entries { patch.number == mark.patch and can_close(patch, dent) })

  mark = dent.mark() else return false
  dent.kind == :dent
    and not is_before_order(mark.date, dent)
    and entries.any(patch => patch.number == mark.patch and can_close(patch, dent))
}

// Whether this is a dent that's still to be assessed.
pub fn is_unrepaired(dent: Entry, entries: [Entry]) -> Bool {
  dent.kind == :dent and not is_repaired(dent, entries)
}

// The lowest-numbered patch that covers the dent, and is newer than it.
pub fn first_over(dent: Entry, entries: [Entry]) -> Entry? {
  claim if result is some(first) {
    entries.has(first) and can_close(first, dent) and every patch in entries {
      if can_close(patch, dent) { first.number <= patch.number }
    }
  } else {
    every patch in entries { not can_close(patch, dent) }
  }

  entries.filter(patch => can_close(patch, dent)).min_by(patch => patch.number)
}
