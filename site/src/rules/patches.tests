import ./assessment { assess }
import ./cases { add_dent, add_repair, change, line_of, mark, move, order, results }
import ./chart { Chart }
import ./example { example_chart }
import ./shapes { box }
import ./register
import ./deciding

// D4, D5 and D6 have an order, and R14 lies over D5.
fn patched() -> Chart {
  var made = example_chart()
  order(edit made, 4)
  add_repair(edit made, 4240, 2280, 120, 120)
  made
}

fn repaired() -> Chart {
  var made = patched()
  mark(edit made, 5)
  made
}

test "a patch repairs nothing by itself, and only the dent that it covers can be marked" {
  var made = patched()
  mark(edit made, each(4, 6, 14))
  expect made == patched() and results(made, [5]) == ["Repair required"]
}

test "a repaired dent keeps its line, and no longer links its neighbors" {
  made = repaired()
  line = line_of(made, 5)
  expect (line.result(), line.depth, line.decision, line.engineer, line.patch, line.repaired_on)
    == ("Repaired", 0.8, "Repair required", "ENG 12", "R14", cases.day)
  expect line.group == "" and line.span is none
  for (number, mm) in [(4, 55), (6, 60)] {
    other = line_of(made, number)
    expect (other.result(), other.group, other.repair, other.to_repair)
      == ("Repair required", "Alone", "R14", mm)
  }

  expect register.lines(made, assess(made)).size == 14
}

test "a dent is repaired while its patch covers it, even with their edges meeting" {
  var made = repaired()
  change(edit made, 14, it => it.outline.bounds = Bounds.centered(4240, 2280, 69, 70))
  if each(true, false) {
    change(edit made, 14, it => it.outline.bounds = Bounds.centered(4240, 2280, 70, 70))
    expect results(made, [5]) == ["Repaired"]
    move(edit made, 14, 0, each(1, -1))
  }

  expect results(made, [4, 5, 6]) == List.filled(3, "Repair required")
  expect cases.group_of(made, 5).dents.size == 3
}

test "another patch doesn't stand in for one that's gone, until the dent is marked again" {
  var made = patched()
  add_repair(edit made, 4240, 2280, 80, 80)
  mark(edit made, 5)
  expect line_of(made, 5).patch == "R14"
  made.remove(14)
  line = line_of(made, 5)
  expect (line.result(), line.group, line.patch, line.repaired_on)
    == ("Repair required", "G1", "", none)
  expect line.reason.ends_with(
    "The mark on D5 doesn't count: its patch is gone or doesn't cover it."
  )
  mark(edit made, 5)
  expect line_of(made, 5).patch == "R15"
}

test "a mark can be taken back, and withdrawing a neighbor's order leaves it alone" {
  var made = repaired()
  cases.withdraw(edit made, 4)
  expect results(made, [4, 5]) == ["Engineer review", "Repaired"]
  made = repaired()
  deciding.take_back_mark(edit made, 5)
  expect made == patched()
}

test "a patch across the seam repairs ordered dents on both sides, and not a new one on it" {
  var made = example_chart()
  add_repair(edit made, 2250, 0, 200, 260)
  for number in [7, 8] {
    mark(edit made, number)
    line = line_of(made, number)
    expect (line.result(), line.repair, line.to_repair) == ("Engineer review", "R14", 0)
  }

  order(edit made, 7)
  for number in [7, 8] { mark(edit made, number) }
  add_dent(edit made, 2250, 0)
  line = line_of(made, 15)
  expect results(made, [7, 8, 15]) == ["Repaired", "Repaired", "Engineer review"]
  expect (line.group, line.repair, line.to_repair) == ("Alone", "R14", 0)
}

test "a repaired dent needn't be measured" {
  var made = repaired()
  change(edit made, 5, it => it.depth = none)
  expect assess(made).to_measure().map(entry => entry.number) == [9]
}

test "neither a dent nor an oval patch from an edited file covers anything" {
  var made = repaired()
  is_oval = each(true, false)
  change(edit made, 14, it => if is_oval { it.outline.shape = :oval } else { it.kind = :dent })
  expect results(made, [5]) == ["Repair required"]
}

test "two patches that cover a dent only between them don't repair it" {
  var made = example_chart()
  order(edit made, 3)
  for left in [4600, 4750] { _ = made.add(:repair, box(left, 650, 150, 200)) }
  mark(edit made, 3)
  expect results(made, [3]) == ["Repair required"]
}
