// The chart as it's shown. That includes a drag that's under way, which isn't saved until it ends.
import ../rules/assessment { assess }
import ../rules/chart { Chart }
import ../rules/gesture { Gesture }
import ./session

var current: Gesture? = none

live dragged = with_drag(session.book.saved, @current)

pub live is_open = @current is not none
pub live shown = @dragged.0
pub live number = @dragged.1

pub live assessed = if @is_open {
  assess(@shown, known: session.known_widths)
} else {
  session.assessed
}

fn with_drag(take chart: Chart, pending: Gesture?) -> (Chart, Int?) {
  changed = if pending is some(drag) { drag.apply(edit chart) } else { none }
  (chart, changed)
}

pub fn show(drag: Gesture) { @current = drag }
pub fn discard() { @current = none }

// Saves the drag, and returns the number of the entry that it made or changed.
pub fn keep(drag: Gesture) -> Int? {
  discard()
  var changed: Int? = none
  session.book.change(chart => changed = drag.apply(edit chart))
  changed
}
