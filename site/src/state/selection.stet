// The entry that the person is working on, and what the side panel shows.
import ../rules/chart { Entry }
import ./decision_form
import ./preview
import ./session
import ./viewport

pub table Panel | label: Str {
  damage        | "Damage"
  limits        | "Limits"
}

pub var panel = Panel.damage
var number: Int? = none

// The chosen entry, if a click has just made it.
var clicked: Entry? = none

pub live entry = preview.shown.find(preview.number else @number else 0)

pub live has_usual_size = @entry is some(now)
  and @clicked is some(made)
  and now.number == made.number
  and now.outline.bounds.along == made.outline.bounds.along
  and now.outline.bounds.around == made.outline.bounds.around

pub fn open(wanted: Panel) { @panel = wanted }

pub fn choose(chosen: Int) {
  session.book.end_typing()
  if @number != chosen { clear() }
  @number = chosen
  @panel = :damage
}

pub fn choose_new(made: Int, was_click: Bool) {
  choose(made)
  @clicked = if was_click { session.book.saved.find(made) } else { none }
}

pub fn clear() {
  (@number, @clicked) = (none, none)
  decision_form.leave_dent()
}

// Chooses an entry, and brings it into close view.
pub fn go_to(chosen: Int) {
  found = session.book.saved.find(chosen) else return
  choose(chosen)
  viewport.show(found.outline.bounds)
}

// The button that opens or leaves an entry's panel goes as it's pressed, so it passes the focus on.
pub fn focus_panel() { Window.focus("entry-heading") }

pub fn focus_in_list() {
  if @number is some(chosen) { Window.focus("entry-{chosen}") }
}

pub fn delete() {
  chosen = @number else return
  clear()
  session.book.change(chart => chart.remove(chosen))
}
