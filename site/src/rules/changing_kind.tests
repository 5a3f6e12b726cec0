// Changing a dent to a repair, or a repair to a dent, and what the register then says.
import json
import ./assessment { assess }
import ./cases { accept, add_dent, change, decided_chart, line_of, order, results, withdraw }
import ./chart { Chart, Entry, Kind }
import ./example { example_chart }
import ./register
import ./shapes { box, oval }
import ./wording

fn example_with(number: Int, kind: Kind) -> Chart {
  var made = example_chart()
  made.change_kind(number, kind)
  made
}

// The dent's result, its group, and its nearest repair with the gap to it.
fn summary(made: Chart, number: Int) -> Text {
  line = line_of(made, number)
  "{line.result()}, {line.group}, {line.to_repair else panic("no repair")} to {line.repair}"
}

fn to_measure(made: Chart) -> Text { wording.tags(assess(made).to_measure()) }

test "a dent becomes the rectangle around it, with its number and remarks but no depth" {
  var made = example_with(12, :repair)
  remarks = "Air bridge canopy. Check the frame from inside."
  expect made.find(12)
    == Entry { number: 12, kind: :repair, outline: box(1425, 2450, 130, 100), remarks }
  expect (line_of(made, 12).tag, line_of(made, 12).result()) == ("R12", "Old repair")
  expect summary(made, 2) == "Within limits, Alone, 1410 to R12"
  expect register.lines(made, assess(made)).size == 13
  expect made.add(:dent, oval(100, 100, 50, 50)) == 14
}

test "a dent that becomes a repair no longer links its chain, and is too near the rest" {
  made = example_with(5, :repair)
  expect summary(made, 4) == "Engineer review, Alone, 82 to R5"
  expect summary(made, 6) == "Engineer review, Alone, 86 to R5"
  expect line_of(made, 4).reason.ends_with("D4 is 82 mm from R5 (crown min 100).")
}

test "a dent that becomes a repair is measured across the seam" {
  made = example_with(7, :repair)
  expect summary(made, 8) == "Engineer review, Alone, 50 to R7"
  expect line_of(made, 8).reason.ends_with("D8 is 50 mm from R7 (belly min 60).")
}

test "a repair becomes an oval with no depth, which joins its neighbor" {
  made = example_with(10, :dent)
  remarks = "Patch over blended corrosion."
  expect made.find(10)
    == Entry { number: 10, kind: :dent, outline: oval(3050, 410, 200, 180), remarks }
  expect wording.tags(cases.group_of(made, 10).dents.map(dent => dent.entry)) == "D10, D11"
  expect summary(made, 11) == "Engineer review, G3, 1419 to R1"
  expect line_of(made, 10).reason.ends_with("The group spans 340 mm (belly max 300).")
  expect to_measure(made) == "D9, D10"
}

test "a trace doesn't come back with its dent" {
  var made = example_with(9, :repair)
  expect made.find(9)?.outline == box(3150, 3185, 200, 130) and to_measure(made) == "None"
  made.change_kind(9, :dent)
  expect made.find(9)?.outline == oval(3150, 3185, 200, 130) and to_measure(made) == "D9"
}

test "a depth that an edited file gave a repair doesn't pass to the dent" {
  var made = example_chart()
  change(edit made, 1, it => it.depth = 0.5)
  made.change_kind(1, :dent)
  expect line_of(made, 1).depth is none
}

test "nothing changes for an entry that's of that kind already, or has gone" {
  (number, kind) = each((2, Kind.dent), (9, Kind.dent), (1, Kind.repair), (14, Kind.repair))
  expect example_with(number, kind) == example_chart()
}

test "a dent can't be changed while it has an order, even once it's marked repaired" {
  var made = decided_chart()
  expect results(made, [4, 5]) == ["Repair required", "Repaired"]
  for number in [4, 5] { made.change_kind(number, :repair) }
  expect made == decided_chart()

  withdraw(edit made, 4)
  made.change_kind(4, :repair)
  expect results(made, [4]) == ["Old repair"]
}

test "a dent that only joined an ordered group can be changed, and the order stays open" {
  var made = example_chart()
  order(edit made, 4)
  add_dent(edit made, 4090, 2310)
  expect results(made, [14]) == ["Repair required"]
  made.change_kind(14, :repair)
  expect results(made, [4, 14]) == ["Repair required", "Old repair"]
}

test "a newer dent that's changed to a repair can be the patch for an ordered dent inside it" {
  var made = example_chart()
  order(edit made, 3)
  _ = made.add(:dent, oval(4600, 650, 300, 200))
  made.change_kind(14, :repair)
  cases.mark(edit made, 3)
  expect (line_of(made, 3).result(), line_of(made, 3).patch) == ("Repaired", "R14")
}

test "an order reopens while its dent's patch is a dent" {
  var made = decided_chart()
  made.change_kind(14, :dent)
  expect results(made, [5]) == ["Repair required"]
  made.change_kind(14, :repair)
  expect made == decided_chart()
}

test "an acceptance lapses when one of its dents is changed, until all is put back" {
  var made = example_chart()
  accept(edit made, 4)
  made.change_kind(5, :repair)
  expect results(made, [4, 5, 6]) == ["Engineer review", "Old repair", "Engineer review"]
  expect [4, 5].map(number => line_of(made, number).decision) == ["Accept as is (lapsed)", ""]
  expect line_of(made, 5).engineer == "" and json.try_decode<Chart>(json.encode(made)) == made

  made.change_kind(5, :dent)
  expect line_of(made, 5).reason.ends_with("has lapsed. What changed: a dent's depth.")
  change(edit made, 5, it => it.depth = 0.8)
  expect results(made, [4, 5, 6]) == List.filled(3, "Accepted")
}

test "an acceptance lapses when the repair that was too near becomes a dent" {
  var made = example_chart()
  accept(edit made, 11)
  made.change_kind(10, :dent)
  expect results(made, [10, 11]) == ["Engineer review", "Engineer review"]
  expect line_of(made, 11).decision == "Accept as is (lapsed)"
}
