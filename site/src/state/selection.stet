// The entry that the person is working on, and what the side panel shows.
import ./draft
import ./logbook
import ./viewport

pub table Panel | label: Str {
  damage        | "Damage"
  limits        | "Limits"
}

pub var panel = Panel.damage
var number: Int? = none

pub live entry = draft.shown.find(draft.number else @number else 0)

pub fn open(wanted: Panel) { @panel = wanted }

pub fn choose(chosen: Int) {
  logbook.end_typing()
  @number = chosen
  @panel = :damage
}

pub fn clear() { @number = none }

// Chooses an entry, and brings it into close view.
pub fn go_to(chosen: Int) {
  found = logbook.saved.find(chosen) else return
  choose(chosen)
  viewport.show(found.outline.bounds)
}

// The button that opens or leaves an entry's panel goes as it's pressed, so it passes the focus on.
pub fn focus_panel() { Window.focus("entry-heading") }

pub fn focus_in_list() {
  if @number is some(chosen) { Window.focus("entry-{chosen}") }
}

pub fn delete() {
  chosen = @number.take() else return
  logbook.change(chart => chart.remove(chosen))
}
