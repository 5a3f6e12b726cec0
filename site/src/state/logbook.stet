// The chart, which is saved in the browser at every change, and its history for Undo.
import storage
import extra/undo { History }
import ../rules/chart { Chart, Entry }
import ../rules/example { example_chart }

const key = "dent-chart"

// How the chart came to change. Undoing or redoing a step has the same cause as the step had.
pub type Cause = edited | replaced | other_tab

// Two steps have a replacement between them if their counts differ. The charts can't show that.
data Step { chart: Chart, replacements: Int }

// `on.change` is called as soon as `saved` has the new chart.
pub helper open(on.change: Cause) {
  var history = History<Step>.new(max_steps: 200)
  var replacements = 0

  // What's typed in one field without leaving it is one step for Undo.
  var is_typing = false

  // The area is the one that outlasts a crash of the browser.
  live store =
    storage.slot(key, example_chart(), area: :unsent, on.outside_change: follow_other_tab())

  // Earlier versions saved the chart here. It stands in until the first change.
  live earlier = storage.slot(key, example_chart())
  live is_stored = @store.found is not none or @store.is_unreadable

  pub live saved = if @is_stored { @store.value } else { @earlier.value }
  pub live is_unreadable = if @is_stored { @store.is_unreadable } else { @earlier.is_unreadable }
  pub live can_undo = @history.can_undo()
  pub live can_redo = @history.can_redo()

  // The text that's saved, whether or not it can be read as a chart.
  pub fn saved_text() -> Text? {
    Storage.get(if @is_stored { :unsent } else { :local }, key)
  }

  pub fn change(make_change: fn(edit Chart), is_keystroke: Bool = false) {
    take_step(make_change, :edited, is_keystroke)
  }

  pub fn replace(next: Chart) {
    take_step(it => it = copy next, :replaced, false)
    @replacements += 1
  }

  pub fn change_entry(number: Int, make_change: fn(edit Entry), is_keystroke: Bool = false) {
    change(chart => {
      var entry = chart.find(number) else return
      make_change(edit entry)
      chart.update(entry)
    }, is_keystroke: is_keystroke)
  }

  pub fn end_typing() { @is_typing = false }

  pub fn step_back() { travel(is_back: true) }
  pub fn step_forward() { travel(is_back: false) }

  fn take_step(make_change: fn(edit Chart), cause: Cause, is_keystroke: Bool) {
    // A tab that has been asleep may not have heard of another's changes.
    @store.read_again()
    var next = copy @saved
    make_change(edit next)
    if next == @saved { return }

    if not (is_keystroke and @is_typing) {
      @history.record(Step { chart: @saved, replacements: @replacements })
    }

    @is_typing = is_keystroke
    save(next, cause)
  }

  fn travel(is_back: Bool) {
    @store.read_again()
    end_typing()
    var step = Step { chart: @saved, replacements: @replacements }
    has_moved = if is_back { @history.undo(edit step) } else { @history.redo(edit step) }
    if not has_moved { return }

    cause: Cause = if step.replacements == @replacements { :edited } else { :replaced }
    @replacements = step.replacements
    save(step.chart, cause)
  }

  fn save(next: Chart, cause: Cause) {
    @store.set(next)
    on.change(cause)
  }

  // Undo would erase what another tab has done, so such a change clears the history.
  fn follow_other_tab() {
    @history.clear()
    end_typing()
    on.change(:other_tab)
  }
}
