import ./cases { accept, add_dent, change, line_of, order }
import ./example { example_chart }
import ./shapes { box, chart_of, oval }
import ./decision
import ./deciding

fn register_of(made: Chart) -> List<Line> { lines(made, assessment.assess(made)) }

expect register_of(Chart()).is_empty()

test "a measured dent isn't passed while its neighbor across the seam has no depth" {
  register =
    register_of(chart_of([(oval(2195, 25, 110, 70), 1.1), (oval(2190, 3905, 120, 70), none)]))
  expect register.map(line => line.result()) == ["Depth missing", "Depth missing"]
  expect to_csv(register).lines()[1].starts_with("D1,Depth missing,Measure the depth of D2.,")
}

test "each entry has one line, with its own figures and its group's verdict" {
  var made = chart_of([
    (oval(550, 720, 60, 60), 1.0),
    (oval(2050, 720, 60, 60), 0.5),
    (oval(3050, 720, 60, 60), 0.7),
    (oval(650, 720, 60, 60), 2.5),
    (oval(4050, 720, 60, 60), 0.9),
  ])
  _ = made.add(:repair, box(1000, 720, 60, 60))
  _ = made.add(:dent, oval(3140, 720, 60, 60))
  made.remove(5)
  register = register_of(made)
  expect register.map(line => "{line.tag} {line.result()} ({line.group})") == [
    "D1 Engineer review (G1)",
    "D2 Within limits (Alone)",
    "D3 Depth missing (G2)",
    "D4 Engineer review (G1)",
    "R6 Old repair ()",
    "D7 Depth missing (G2)",
  ]
  expect register.map(line => line.depth) == [1.0, 0.5, 0.7, 2.5, none, none]
  expect register.map(line => line.to_rivets) == [50, 50, 50, 95, none, 95]
  expect register.map(line => line.to_repair) == [390, 990, 1990, 290, none, 2080]
  expect register.map(line => line.span) == [160, 60, 150, 160, none, 150]
}

test "of two repairs that are just as near, the one with the lower number is named" {
  var made = chart_of([(box(2220, 1970, 60, 60), 0.5)])
  _ = made.add(:repair, box(2300, 1900, 600, 200))
  _ = made.add(:repair, box(2140, 1970, 60, 60))
  line = register_of(made)[0]
  expect line.reason == "The dent is too near a repair. D1 is 20 mm from R2 (crown min 100)."
  expect line.repair == "R2"
}

test "a line says that its acceptance has lapsed, and what changed" {
  var made = example_chart()
  accept(edit made, 3)
  made.limits.side.max_depth = 4.0
  change(edit made, 3, it => it.depth = 3.39)
  line = line_of(made, 3)
  expect (line.result(), line.decision, line.engineer)
    == ("Within limits", "Accept as is (lapsed)", "ENG 12")
  expect line.reason
    == "The dent meets every limit. The acceptance has lapsed. "
      + "What changed: a dent's depth; which limits are broken."
}

test "a dent that joins an ordered group is told whose order holds it, and has no decision" {
  var made = example_chart()
  order(edit made, 4)
  made.limits.crown.max_span = 400
  add_dent(edit made, 4090, 2310)
  line = line_of(made, 14)
  expect line.reason == "The group meets every limit. A repair is ordered for D4, D5 and D6."
  expect (line.decision, line.engineer, line.decided_on, line.note) == ("", "", none, "")
  expect line_of(made, 4).decision == "Repair required"
}

test "a stamp or a note can't be a live formula in the spreadsheet" {
  var made = example_chart()
  group = cases.group_of(made, 3)
  signature = decision.Signature { engineer: "=A1", date: cases.day, note: "@B2" }
  deciding.order_repair(edit made, group, signature)
  expect to_csv(register_of(made))
    .replace("\"", "")
    .lines()[3]
    .ends_with(",Repair required,'=A1,2027-01-08,'@B2,,")
}
