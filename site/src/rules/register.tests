import ./shapes { box, chart_of, oval }

fn register_of(made: Chart) -> List<Line> { lines(made, assessment.assess(made)) }

expect register_of(Chart()).is_empty()

test "a measured dent isn't passed while its neighbor across the seam has no depth" {
  register =
    register_of(chart_of([(oval(2195, 25, 110, 70), 1.1), (oval(2190, 3905, 120, 70), none)]))
  expect register.map(line => line.result()) == ["Depth missing", "Depth missing"]
  expect to_csv(register).lines()[1].starts_with("D1,Depth missing,Measure the depth of D2.,")
}

test "each entry has one line, with its own figures and its group's verdict" {
  var made = chart_of([
    (oval(550, 720, 60, 60), 1.0),
    (oval(2050, 720, 60, 60), 0.5),
    (oval(3050, 720, 60, 60), 0.7),
    (oval(650, 720, 60, 60), 2.5),
    (oval(4050, 720, 60, 60), 0.9),
  ])
  _ = made.add(:repair, box(1000, 720, 60, 60))
  _ = made.add(:dent, oval(3140, 720, 60, 60))
  made.remove(5)
  register = register_of(made)
  expect register.map(line => "{line.tag} {line.result()} ({line.group})") == [
    "D1 Engineer review (G1)",
    "D2 Within limits (Alone)",
    "D3 Depth missing (G2)",
    "D4 Engineer review (G1)",
    "R6 Old repair ()",
    "D7 Depth missing (G2)",
  ]
  expect register.map(line => line.depth) == [1.0, 0.5, 0.7, 2.5, none, none]
  expect register.map(line => line.to_rivets) == [50, 50, 50, 95, none, 95]
  expect register.map(line => line.to_repair) == [390, 990, 1990, 290, none, 2080]
  expect register.map(line => line.span) == [160, 60, 150, 160, none, 150]
}

test "of two repairs that are just as near, the one with the lower number is named" {
  var made = chart_of([(box(2220, 1970, 60, 60), 0.5)])
  _ = made.add(:repair, box(2300, 1900, 600, 200))
  _ = made.add(:repair, box(2140, 1970, 60, 60))
  line = register_of(made)[0]
  expect line.reason == "The dent is too near a repair. D1 is 20 mm from R2 (crown min 100)."
  expect line.repair == "R2"
}
