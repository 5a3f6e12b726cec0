// The rules for marking a dent repaired. `fault_in` has them all, and judges both a mark that's on
// the chart and one that's about to be made.
import time
import ./chart { Chart, Entry }
import ./decision { Mark }
import ./fuselage { Bounds, girth }

pub fn covers(patch: Entry, dent: Entry) -> Bool {
  claim result
    == (patch.kind == :repair
      and patch.outline.shape == :rectangle
      and lies_inside(dent.outline.bounds, patch.outline.bounds))

  (inner, outer) = (dent.outline.bounds, patch.outline.bounds)
  patch.kind == :repair
    and patch.outline.shape == :rectangle
    and outer.left <= inner.left
    and inner.right() <= outer.right()
    and (inner.top - outer.top).floor_mod(girth) + inner.around <= outer.around
}

// The edges may meet. A patch that lies over the seam reaches into the next turn.
spec fn lies_inside(inner: Bounds, outer: Bounds) -> Bool {
  outer.left <= inner.left and inner.right() <= outer.right() and any turns in 0..=1 {
    outer.top <= inner.top + turns * girth and inner.bottom() + turns * girth <= outer.bottom()
  }
}

// Numbers are given out in order, so a patch with a lower one was there before the damage.
spec fn can_close(patch: Entry, dent: Entry) -> Bool {
  patch.number > dent.number and covers(patch, dent)
}

spec fn is_before_order(date: time.Date, dent: Entry) -> Bool {
  dent.decision is some(order) and date < order.signature.date
}

// Only the patch that the mark names will do.
spec fn counts(mark: Mark, dent: Entry, entries: [Entry]) -> Bool {
  not is_before_order(mark.date, dent)
    and any patch in entries { patch.number == mark.patch and can_close(patch, dent) }
}

pub type Fault = old_patch | early_date | uncovered

// The first rule that the mark breaks, or none if it counts. A mark from a file may break any.
pub fn fault_in(mark: Mark, dent: Entry, entries: [Entry]) -> Fault? {
  claim (result is none) == counts(mark, dent, entries)

  if mark.patch <= dent.number { return :old_patch }
  if dent.decision is some(order) and mark.date < order.signature.date { return :early_date }
  is_covered = entries.any(patch => patch.number == mark.patch and covers(patch, dent))
  if is_covered { none } else { :uncovered }
}

pub fn is_repaired(dent: Entry, entries: [Entry]) -> Bool {
  claim result == (dent.kind == :dent and dent.mark() is some(mark) and counts(mark, dent, entries))

  dent.kind == :dent and dent.mark() is some(mark) and fault_in(mark, dent, entries) is none
}

// Whether this is a dent that's still to be assessed.
pub fn is_unrepaired(dent: Entry, entries: [Entry]) -> Bool {
  dent.kind == :dent and not is_repaired(dent, entries)
}

pub type Attempt = allowed(Mark) | refused(Fault) | no_open_order

// What would come of marking the dent repaired on this date. It takes the lowest-numbered patch
// with which the mark would count. If there's none, the fault is that of the newest one over it.
pub fn new_mark(dent: Entry, date: time.Date, chart: Chart) -> Attempt {
  claim (result == :no_open_order) == not (dent.has_order() and is_unrepaired(dent, chart.entries))
  claim if result is :allowed(mark) {
    mark.date == date and counts(mark, dent, chart.entries) and every patch in chart.entries {
      if can_close(patch, dent) { mark.patch <= patch.number }
    }
  }

  claim if result is :refused(_) {
    is_before_order(date, dent) or every patch in chart.entries { not can_close(patch, dent) }
  }

  if not dent.has_order() or not is_unrepaired(dent, chart.entries) { return :no_open_order }
  var fault = Fault.uncovered
  for patch in chart.entries {
    if not covers(patch, dent) { continue }
    mark = Mark { patch: patch.number, date }
    fault = fault_in(mark, dent, chart.entries) else return :allowed(mark)
  }

  :refused(fault)
}
