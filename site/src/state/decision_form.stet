// What has been typed for the chosen dent's decision, and not yet recorded. It outlasts the panel,
// and is given out only for the dent that it was typed for. It's forgotten when that dent is left,
// or when the chart changes so that its number may mean another dent.
import time
import ../rules/chart { Chart }
import ../rules/outline { Outline }
import ./logbook { Cause }

// An invalid date is entered as none.
pub type Day = today | entered(time.Date?)

pub fn Day.date(self, today: time.Date?) -> time.Date? {
  if self is :entered(date) { date } else { today }
}

pub data Fields {
  engineer: Text = "",
  date: Day = :today,
  note: Text = "",
  repair_date: Day = :today,
}

// `outline` is the dent's, as this tab last saw it saved.
data Form { number: Int, outline: Outline?, fields: Fields }

var kept: Form? = none

pub fn fields_for(number: Int) -> Fields {
  if @kept is some(form) and form.number == number { form.fields } else { Fields {} }
}

pub fn change(saved: Chart, number: Int, make_change: fn(edit Fields)) {
  var fields = fields_for(number)
  make_change(edit fields)
  @kept = Form { number, outline: saved.find(number)?.outline, fields }
}

pub fn leave_dent() { @kept = none }

pub fn follow(saved: Chart, cause: Cause) {
  form = copy @kept else return
  outline = saved.find(form.number)?.outline
  @kept = if is_same_dent(cause, form.outline, outline) { Form { ..form, outline } } else { none }
}

// Whether a number means the same dent after a change, given its outline before and after.
fn is_same_dent(cause: Cause, before: Outline?, after: Outline?) -> Bool {
  match cause {
    // Undoing a dent's creation frees its number.
    :edited => after is not none
    :replaced => false

    // That tab may have replaced the chart, so only the outline can tell.
    :other_tab => after == before
  }
}
