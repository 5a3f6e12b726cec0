import json
import ./assessment { assess }
import ./cases { accept, add_dent, add_repair, change, move, order, results }
import ./chart { Chart }
import ./example { example_chart }

fn accepted(number: Int) -> Chart {
  var made = example_chart()
  accept(edit made, number)
  made
}

fn standing_on(made: Chart, number: Int) -> (Status, List<Change>) {
  found = assess(made).standing_on(number) else panic("that dent is in no group")
  (found.status, found.lapse)
}

test "an acceptance outlasts new remarks, another zone's limit and a repair that's far enough" {
  var made = accepted(3)
  change(edit made, 3, it => it.remarks = "Looked at again.")
  made.limits.crown.max_depth = 1.0
  made.limits.side.max_span = 240
  made.limits.spacing = 90
  add_repair(edit made, 4750, each(960, 945), 100, 100)
  expect standing_on(made, 3) == (:accepted, [])
}

test "an acceptance lapses at any other depth, and stands again at its own" {
  var made = accepted(3)
  change(edit made, 3, it => it.depth = 3.39)
  expect standing_on(made, 3) == (:review, [:depth])
  change(edit made, 3, it => it.depth = none)
  expect standing_on(made, 3) == (:incomplete, [:depth, :limits])
  change(edit made, 3, it => it.depth = 3.4)
  expect standing_on(made, 3) == (:accepted, [])
}

test "an acceptance lapses if its dent moves, or has another shape in the same place" {
  var made = accepted(3)
  if each(true, false) {
    move(edit made, 3, 1, 0)
  } else {
    change(edit made, 3, it => it.outline.shape = :rectangle)
  }

  expect standing_on(made, 3) == (:review, [:outline])
}

test "an acceptance lapses if its broken limit changes, even so that the dent passes" {
  var made = accepted(3)
  made.limits.side.max_depth = 3.0
  expect standing_on(made, 3) == (:review, [:limit_value])
  made.limits.side.max_depth = 4.0
  expect standing_on(made, 3) == (:pass, [:limits])
}

test "an acceptance lapses if a repair comes too near" {
  var made = accepted(3)
  add_repair(edit made, 4750, 930, 100, 100)
  expect standing_on(made, 3) == (:review, [:limits, :repairs])
}

test "an acceptance goes by every repair that's too near, and not just the nearest" {
  var made = accepted(11)
  add_repair(edit made, 3490, 500, 100, 100)
  expect standing_on(made, 11) == (:review, [:repairs])
  accept(edit made, 11)
  expect standing_on(made, 11) == (:accepted, [])
  move(edit made, 14, 0, 1)
  expect standing_on(made, 11) == (:review, [:repair_outline])
}

test "an acceptance lapses while another dent is in the group" {
  var made = accepted(3)
  add_dent(edit made, 4920, 750)

  // Together they're too large as well.
  expect standing_on(made, each(3, 14)) == (:review, [:dents, :limits])
  made.remove(14)
  expect standing_on(made, 3) == (:accepted, [])
}

test "a change to one dent makes its whole group's acceptance lapse" {
  var made = accepted(4)
  expect results(made, [4, 5, 6]) == List.filled(3, "Accepted")
  change(edit made, 6, it => it.depth = 0.4)
  expect standing_on(made, each(4, 5, 6)) == (:review, [:depth])
}

test "an acceptance that was taken from one dent doesn't stand when that dent comes back" {
  var made = accepted(4)
  move(edit made, 6, 605, 0)
  is_ordered = each(true, false)
  if is_ordered { order(edit made, 6) } else { cases.withdraw(edit made, 6) }
  move(edit made, 6, -605, 0)
  expect standing_on(made, 4) == (if is_ordered { :ordered } else { :review }, [:holders])
}

test "a dent on a door can be accepted, though it breaks no limit" {
  var made = example_chart()
  made.limits.side.min_to_rivets = 0
  add_dent(edit made, 750, 3000)
  accept(edit made, 14)
  expect standing_on(made, 14) == (:accepted, [])
}

test "a file whose dent was edited by hand doesn't open as accepted" {
  saved = json.encode(accepted(3))
  expect standing_on(json.decode<Chart>(saved), 3) == (:accepted, [])

  // Only the dent's own depth is followed by its remarks.
  own = `"depth":3.40,"remarks"`
  edited = each(`"depth":5.00,"remarks"`, `"depth":null,"remarks"`, `"remarks"`)
  expect standing_on(json.decode<Chart>(saved.replace(own, edited)), 3).0 != :accepted
}

test "a file can't record an acceptance of a missing depth" {
  expect json.try_decode<Chart>(json.encode(accepted(3)).replace(`"depth":3.40,`, "")) is none
}

test "an acceptance that's copied to another dent doesn't cover it" {
  var made = accepted(3)
  copied = made.find(3)?.decision
  change(edit made, 12, it => it.decision = copy copied)
  expect results(made, [3, 12]) == ["Accepted", "Engineer review"]
}
