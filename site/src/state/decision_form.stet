// What has been typed for the chosen dent's decision, and not yet recorded. It outlasts the panel,
// and is given out only for the dent that it was typed for.
import time

// An invalid date is entered as none.
pub type Day = today | entered(time.Date?)

pub fn Day.date(self, today: time.Date?) -> time.Date? {
  if self is :entered(date) { date } else { today }
}

pub data Fields {
  engineer: Text = "",
  date: Day = :today,
  note: Text = "",
  repair_date: Day = :today,
}

// The dent's number, and its fields.
var kept: (Int, Fields)? = none

pub fn fields_for(number: Int) -> Fields {
  if @kept is some((owner, fields)) and owner == number { fields } else { Fields {} }
}

pub fn change(number: Int, make_change: fn(edit Fields)) {
  var fields = fields_for(number)
  make_change(edit fields)
  @kept = (number, fields)
}

pub fn forget() { @kept = none }

// For when the chart has changed in a way that could give the dent's number to another.
pub fn forget_unless(is_same_dent: fn(Int) -> Bool) {
  if @kept is some((owner, _)) and not is_same_dent(owner) { forget() }
}
