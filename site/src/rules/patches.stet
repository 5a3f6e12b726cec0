// Whether a patch covers a dent, and so whether a dent that's marked repaired counts as that.
import ./chart { Entry }
import ./fuselage { Bounds, girth }

pub fn covers(patch: Entry, dent: Entry) -> Bool {
  claim result
    == (patch.kind == :repair
      and patch.outline.shape == :rectangle
      and lies_inside(dent.outline.bounds, patch.outline.bounds))

  (inner, outer) = (dent.outline.bounds, patch.outline.bounds)
  patch.kind == :repair
    and patch.outline.shape == :rectangle
    and outer.left <= inner.left
    and inner.right() <= outer.right()
    and (inner.top - outer.top).floor_mod(girth) + inner.around <= outer.around
}

// The edges may meet. A patch that lies over the seam reaches into the next turn.
spec fn lies_inside(inner: Bounds, outer: Bounds) -> Bool {
  outer.left <= inner.left and inner.right() <= outer.right() and any turns in 0..=1 {
    outer.top <= inner.top + turns * girth and inner.bottom() + turns * girth <= outer.bottom()
  }
}

// Only the patch that the mark names will do.
pub fn is_repaired(dent: Entry, entries: [Entry]) -> Bool {
  claim result
    == (dent.kind == :dent
      and dent.mark() is some(mark)
      and any patch in entries { patch.number == mark.patch and covers(patch, dent) })

  mark = dent.mark() else return false
  dent.kind == :dent and entries.any(patch => patch.number == mark.patch and covers(patch, dent))
}

// Whether this is a dent that's still to be assessed.
pub fn is_unrepaired(dent: Entry, entries: [Entry]) -> Bool {
  dent.kind == :dent and not is_repaired(dent, entries)
}

// The lowest-numbered patch that covers the dent.
pub fn first_over(dent: Entry, entries: [Entry]) -> Entry? {
  claim if result is some(first) {
    entries.has(first) and covers(first, dent) and every patch in entries {
      if covers(patch, dent) { first.number <= patch.number }
    }
  } else {
    every patch in entries { not covers(patch, dent) }
  }

  entries.filter(patch => covers(patch, dent)).min_by(patch => patch.number)
}
