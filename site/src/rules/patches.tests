import ./assessment { assess }
import ./cases { add_dent, add_repair, change, line_of, mark, move, order, patched_chart, results }
import ./chart { Chart }
import ./example { example_chart }
import ./shapes { box }
import ./register
import ./deciding

fn repaired() -> Chart {
  var made = patched_chart()
  mark(edit made, 5)
  made
}

test "a patch repairs nothing by itself, and only the dent that it covers can be marked" {
  var made = patched_chart()
  mark(edit made, each(4, 6, 14))
  expect made == patched_chart() and results(made, [5]) == ["Repair required"]
}

test "a repaired dent keeps its line, and no longer links its neighbors" {
  made = repaired()
  line = line_of(made, 5)
  expect (line.result(), line.depth, line.decision, line.engineer, line.patch, line.repaired_on)
    == ("Repaired", 0.8, "Repair required", "ENG 12", "R14", cases.day)
  expect line.group == "" and line.span is none
  for (number, mm) in [(4, 55), (6, 60)] {
    other = line_of(made, number)
    expect (other.result(), other.group, other.repair, other.to_repair)
      == ("Repair required", "Alone", "R14", mm)
  }

  expect register.lines(made, assess(made)).size == 14
}

test "a dent is repaired while its patch covers it, even with their edges meeting" {
  var made = repaired()
  change(edit made, 14, it => it.outline.bounds = Bounds.centered(4240, 2280, 69, 70))
  if each(true, false) {
    change(edit made, 14, it => it.outline.bounds = Bounds.centered(4240, 2280, 70, 70))
    expect results(made, [5]) == ["Repaired"]
    move(edit made, 14, 0, each(1, -1))
  }

  expect results(made, [4, 5, 6]) == List.filled(3, "Repair required")
  expect cases.group_of(made, 5).dents.size == 3
}

test "another patch doesn't stand in for one that's gone, until the dent is marked again" {
  var made = patched_chart()
  add_repair(edit made, 4240, 2280, 80, 80)
  mark(edit made, 5)
  expect line_of(made, 5).patch == "R14"
  made.remove(14)
  line = line_of(made, 5)
  expect (line.result(), line.group, line.patch, line.repaired_on)
    == ("Repair required", "G1", "", none)
  expect line.reason.ends_with(
    "The mark on D5 doesn't count: its patch is gone or doesn't cover it."
  )
  mark(edit made, 5)
  expect line_of(made, 5).patch == "R15"
}

test "a mark can be taken back, and withdrawing a neighbor's order leaves it alone" {
  var made = repaired()
  cases.withdraw(edit made, 4)
  expect results(made, [4, 5]) == ["Engineer review", "Repaired"]
  made = repaired()
  deciding.take_back_mark(edit made, 5)
  expect made == patched_chart()
}

test "a patch across the seam repairs ordered dents on both sides, and not a new one on it" {
  var made = example_chart()
  add_repair(edit made, 2250, 0, 200, 260)
  for number in [7, 8] {
    mark(edit made, number)
    line = line_of(made, number)
    expect (line.result(), line.repair, line.to_repair) == ("Engineer review", "R14", 0)
  }

  order(edit made, 7)
  for number in [7, 8] { mark(edit made, number) }
  add_dent(edit made, 2250, 0)
  line = line_of(made, 15)
  expect results(made, [7, 8, 15]) == ["Repaired", "Repaired", "Engineer review"]
  expect (line.group, line.repair, line.to_repair) == ("Alone", "R14", 0)
}

test "a repaired dent stays repaired when its depth is edited" {
  var made = repaired()
  change(edit made, 5, it => it.depth = 50)
  expect results(made, [5]) == ["Repaired"]
}

test "a repaired dent needn't be measured" {
  var made = repaired()
  change(edit made, 5, it => it.depth = none)
  expect assess(made).to_measure().map(entry => entry.number) == [9]
}

test "neither a dent nor an oval patch from an edited file covers anything" {
  var made = repaired()
  is_oval = each(true, false)
  change(edit made, 14, it => if is_oval { it.outline.shape = :oval } else { it.kind = :dent })
  expect results(made, [5]) == ["Repair required"]
}

test "two patches that cover a dent only between them don't repair it" {
  var made = example_chart()
  order(edit made, 3)
  for left in [4600, 4750] { _ = made.add(:repair, box(left, 650, 150, 200)) }
  mark(edit made, 3)
  expect results(made, [3]) == ["Repair required"]
}

// D14 has an order, and lies on R1, R15 and R16.
fn dented_patch() -> Chart {
  var made = example_chart()
  add_dent(edit made, 2750, 2000, depth: 5.0)
  order(edit made, 14)
  for size in [120, 100] { add_repair(edit made, 2750, 2000, size, size) }
  made
}

test "marking takes the first of the newer patches, and no date before the order's" {
  var made = dented_patch()
  deciding.mark_repaired(edit made, 14, time.Date { year: each(2001, 2027), month: 1, day: 7 })
  expect made == dented_patch()
  mark(edit made, 14)
  expect line_of(made, 14).patch == "R15"
}

test "a mark that was edited by hand counts only with a newer patch, and a date that isn't early" {
  (patch, day) = (each(1, 14, 15, 16), each(7, 8, 9))
  var made = dented_patch()
  cases.write_mark(edit made, 14, patch, day)
  line = line_of(made, 14)
  if patch >= 15 and day >= 8 {
    expect (line.result(), line.patch) == ("Repaired", "R{patch}")
    return
  }

  expect (line.result(), line.engineer, line.patch, line.repaired_on)
    == ("Repair required", "ENG 12", "", none)
  expect line.reason.ends_with(
    if patch < 15 { "isn't newer than the dent." } else { "dated before the order." }
  )
  mark(edit made, 14)
  expect line_of(made, 14).patch == "R15"
}

test "a new mark is refused for the fault that it would have under the newest patch over its dent" {
  var made = dented_patch()
  dent = made.find(14) else panic("the dent has gone")
  early = time.Date { year: 2027, month: 1, day: 7 }
  expect new_mark(dent, cases.day, made) == :allowed(Mark { patch: 15, date: cases.day })
  expect new_mark(dent, early, made) == :refused(:early_date)
  for number in [15, 16] { made.remove(number) }
  expect new_mark(dent, cases.day, made) == :refused(:old_patch)
  made.remove(1)
  expect new_mark(dent, cases.day, made) == :refused(:uncovered)
}
