// Records decisions, each as one step for Undo. A dent stands for the group that it's in.
import time
import widgets/toasts
import ../rules/chart { Chart }
import ../rules/deciding
import ../rules/decision { Signature }
import ../rules/survey { Group }
import ./session

pub fn accept(number: Int, signature: Signature) -> Bool {
  change_group(number, (chart, group) => deciding.accept(edit chart, group, signature))
}

pub fn order_repair(number: Int, signature: Signature) -> Bool {
  change_group(number, (chart, group) => deciding.order_repair(edit chart, group, signature))
}

pub fn withdraw(number: Int) {
  _ = change_group(number, (chart, group) => deciding.withdraw(edit chart, group))
}

pub fn mark_repaired(number: Int, date: time.Date) {
  _ = change_as_seen(chart => deciding.mark_repaired(edit chart, number, date))
}

pub fn take_back_mark(number: Int) {
  _ = change_as_seen(chart => deciding.take_back_mark(edit chart, number))
}

fn change_group(number: Int, make_change: fn(edit Chart, Group)) -> Bool {
  group = copy session.assessed.group_with(number) else return false
  change_as_seen(chart => make_change(edit chart, group))
}

// A tab that has been asleep may show an old chart, and nobody should sign for what they can't see.
// Then this changes nothing, and returns false.
fn change_as_seen(make_change: fn(edit Chart)) -> Bool {
  seen = copy session.book.saved
  var is_current = false
  session.book.change(chart => {
    is_current = chart == seen
    if is_current { make_change(edit chart) }
  })

  if not is_current {
    toasts.show("Another tab has changed the chart. Check it, and try again.", kind: :warning)
  }

  is_current
}
