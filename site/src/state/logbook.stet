// The chart, which is saved in the browser at every change, and its history for Undo.
import storage
import extra/undo { History }
import ../rules/assessment { assess }
import ../rules/chart { Chart, Entry }
import ../rules/example { example_chart }
import ../rules/widths { Widths }
import ./decision_form

const key = "dent-chart"

// The edition changes when the whole chart is replaced, after which its numbers mean other entries.
data Version { chart: Chart, edition: Int }

var history = History<Version>.new(max_steps: 200)
var edition = 0

// What's typed in one field without leaving it is one step for Undo.
var is_typing = false

// The area is the one that outlasts a crash of the browser. Undo would erase what another tab has
// done, so such a change clears the history.
live store =
  storage.slot(key, example_chart(), area: :unsent, on.outside_change: follow_outside_change())

// Earlier versions saved the chart here. It stands in until the first change.
live earlier = storage.slot(key, example_chart())
live is_stored = @store.found is not none or @store.is_unreadable

pub live saved = if @is_stored { @store.value } else { @earlier.value }
pub var known_widths = Widths().updated(@saved)
var last_seen = copy @saved
pub live assessed = assess(@saved, known: @known_widths)
pub live is_unreadable = if @is_stored { @store.is_unreadable } else { @earlier.is_unreadable }
pub live can_undo = @history.can_undo()
pub live can_redo = @history.can_redo()

// The text that's saved, whether or not it can be read as a chart.
pub fn saved_text() -> Text? {
  Storage.get(if @is_stored { :unsent } else { :local }, key)
}

pub fn change(make_change: fn(edit Chart), is_keystroke: Bool = false) {
  // A tab that has been asleep may not have heard of another's changes.
  @store.read_again()
  var next = copy @saved
  make_change(edit next)
  if next == @saved { return }

  if not (is_keystroke and @is_typing) {
    @history.record(Version { chart: @saved, edition: @edition })
  }

  @is_typing = is_keystroke
  save(next)
}

pub fn replace(next: Chart) {
  change(it => it = copy next)
  @edition += 1
}

pub fn change_entry(number: Int, make_change: fn(edit Entry), is_keystroke: Bool = false) {
  change(chart => {
    var entry = chart.find(number) else return
    make_change(edit entry)
    chart.update(entry)
  }, is_keystroke: is_keystroke)
}

pub fn end_typing() { @is_typing = false }

pub fn step_back() { travel(is_back: true) }
pub fn step_forward() { travel(is_back: false) }

fn travel(is_back: Bool) {
  @store.read_again()
  end_typing()
  var next = Version { chart: @saved, edition: @edition }
  has_moved = if is_back { @history.undo(edit next) } else { @history.redo(edit next) }
  if not has_moved { return }

  decision_form.forget_unless(
    number => next.edition == @edition and next.chart.find(number) is not none
  )
  @edition = next.edition
  save(next.chart)
}

fn save(next: Chart) {
  @known_widths = @known_widths.updated(next)
  @last_seen = next
  @store.set(next)
}

fn follow_outside_change() {
  // Another tab may have replaced the chart, so only its outline can tell that a dent is the same.
  decision_form.forget_unless(
    number => @saved.find(number)?.outline == @last_seen.find(number)?.outline
  )
  @last_seen = @saved
  @known_widths = @known_widths.updated(@saved)
  @history.clear()
  end_typing()
}
