// The entry that the person is working on.
import ./draft
import ./logbook
import ./viewport

var number: Int? = none

pub live entry = draft.shown.find(draft.number else @number else 0)

pub fn choose(chosen: Int) { @number = chosen }
pub fn clear() { @number = none }

// Chooses an entry, and brings it into close view.
pub fn go_to(chosen: Int) {
  found = logbook.saved.find(chosen) else return
  choose(chosen)
  viewport.show(found.outline.bounds)
}

pub fn delete() {
  chosen = @number.take() else return
  logbook.change(chart => chart.remove(chosen))
}
