import json
import ./cases { add_dent, change, move, order, results }
import ./example { example_chart }

fn decided(made: Chart) -> List<Int> {
  made.entries.filter(entry => entry.decision is not none).map(entry => entry.number)
}

expect decided(example_chart()).is_empty()

test "a dent that's within limits, or only lacks its depth, takes no decision" {
  var made = example_chart()
  number = each(2, 9)
  order(edit made, number)
  cases.accept(edit made, number)
  expect made == example_chart()
}

test "a group that lacks a depth can't be accepted, but its repair can be ordered" {
  var made = example_chart()
  change(edit made, 5, it => it.depth = none)
  cases.accept(edit made, 4)
  expect decided(made).is_empty()
  order(edit made, 4)
  expect results(made, [4, 5, 6]) == List.filled(3, "Repair required")
}

test "a decision replaces the earlier ones of its own dents, and no others" {
  var made = example_chart()
  order(edit made, 3)
  order(edit made, 4)
  cases.accept(edit made, 6)
  expect results(made, [3, 4, 5]) == ["Repair required", "Accepted", "Accepted"]
  order(edit made, 5)
  expect results(made, [4, 6]) == ["Repair required", "Repair required"]
}

test "an order outlasts a change of limits, and holds a dent that joins later" {
  var made = example_chart()
  order(edit made, 4)
  made.limits.crown.max_span = 400
  expect results(made, [4, 5, 6]) == List.filled(3, "Repair required")

  add_dent(edit made, 4090, 2310)
  expect results(made, [14]) == ["Repair required"] and decided(made) == [4, 5, 6]

  cases.withdraw(edit made, 6)
  expect results(made, [4, 5, 6, 14]) == List.filled(4, "Within limits")
  expect decided(made).is_empty()
}

test "an order goes with a dent that leaves the group, and is withdrawn from that dent alone" {
  var made = example_chart()
  order(edit made, 4)
  move(edit made, 6, 400, 0)
  change(edit made, 6, it => it.depth = none)
  made.remove(5)
  expect results(made, [4, 6]) == ["Repair required", "Repair required"]
  cases.withdraw(edit made, 6)
  expect results(made, [4, 6]) == ["Repair required", "Depth missing"]
}

test "a chart that was saved before there were decisions opens with none, and its old results" {
  saved = `{"aircraft":"","inspector":"","limits":{"spacing":100,`
    + `"crown":{"max_depth":1.50,"max_span":200,"min_ratio":40,"min_to_rivets":25,"min_to_repair":100},`
    + `"side":{"max_depth":2.00,"max_span":250,"min_ratio":30,"min_to_rivets":20,"min_to_repair":80},`
    + `"belly":{"max_depth":2.50,"max_span":300,"min_ratio":25,"min_to_rivets":15,"min_to_repair":60}},`
    + `"entries":[{"number":1,"kind":"dent","outline":{"bounds":`
    + `{"left":4655,"top":685,"along":190,"around":130},"shape":"oval"},"depth":3.40,"remarks":""},`
    + `{"number":2,"kind":"repair","outline":{"bounds":`
    + `{"left":4600,"top":650,"along":300,"around":200},"shape":"rectangle"},"remarks":""}],`
    + `"next_number":3}`
  opened = json.decode<Chart>(saved)
  expect decided(opened).is_empty() and results(opened, [1, 2]) == ["Engineer review", "Old repair"]
  expect json.encode(opened) == saved
}

test "a saved decision reads back, unless its name is blank or its date is invalid" {
  var made = example_chart()
  order(edit made, 3)
  expect json.try_decode<Chart>(json.encode(made)) == made
  (right, wrong) = each(("ENG 12", ""), ("ENG 12", " \u{a0}"), ("2027-01-08", "2027-02-29"))
  expect json.try_decode<Chart>(json.encode(made).replace(right, wrong)) is none
}
