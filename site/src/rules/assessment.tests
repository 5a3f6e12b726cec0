import ./limits { Depth }
import ./shapes { box, chart_of, oval }

// Each group's dents, and its verdict.
fn summary(made: Chart) -> List<Text> {
  assess(made).groups.map(group => {
    tags = group.dents.map(dent => dent.entry.tag()).join(" ")
    "{tags}: {group.verdict.name}"
  })
}

expect summary(Chart()).is_empty()

test "dents at exactly the spacing limit are apart" {
  first = oval(550, 720, 60, 60)
  expect summary(chart_of([(first, 1.0), (oval(710, 720, 60, 60), 1.0)]))
    == ["D1: pass", "D2: pass"]
  expect summary(chart_of([(first, 1.0), (oval(709, 720, 60, 60), 1.0)])) == ["D1 D2: pass"]
}

test "a dent between two others makes a chain that's too long" {
  var made = chart_of([550, 850, 700].map(x => (oval(x, 720, 60, 60), 1.0)))
  expect summary(made) == ["D1 D2 D3: review"]
  expect assess(made).judged(:review).size == 3
  made.remove(3)
  expect summary(made) == ["D1: pass", "D2: pass"]
}

test "a missing depth holds up a neighbor on the opposite edge of the drawing" {
  made = chart_of([(oval(700, 10, 60, 60), 1.0), (oval(700, 3930, 60, 60), none)])
  expect summary(made) == ["D1 D2: incomplete"]
}

test "a repair isn't a link in a chain" {
  var made = chart_of([550, 850].map(x => (oval(x, 720, 60, 60), 1.0)))
  _ = made.add(:repair, box(700, 720, 60, 60))
  expect summary(made) == ["D1: pass", "D2: pass"]
}

test "a chain that goes right around the barrel is over the loosest limit on its span" {
  var made = chart_of(List.filled_by(4, i => (oval(700, i * 1000, 40, 40), 0.5)))
  made.limits.spacing = 1000
  expect assess(made).groups.map(group => group.span > 1000) == [true]
}

test "a dent on a door or a window needs an engineer, even if no clearance to rivets is asked for" {
  // These are inside the cargo door, inside a window, over a stringer on the cabin door, and just
  // touching the cargo door's edge.
  outline = each(
    oval(5220, 720, 60, 60),
    oval(1720, 1220, 60, 60),
    oval(720, 2850, 60, 60),
    box(5450, 720, 40, 60),
  )
  var made = chart_of([(outline, each(some(Depth(0.5)), none))])
  made.limits.side.min_to_rivets = each(20, 0)
  expect summary(made) == ["D1: review"]
}

test "a dent beside a door, or over a frame, passes if no clearance to rivets is asked for" {
  var made = chart_of([(each(box(5451, 720, 40, 60), oval(2970, 720, 60, 60)), 0.5)])
  made.limits.side.min_to_rivets = 0
  expect summary(made) == ["D1: pass"]
}

test "a missing depth doesn't hide a neighbor's broken limit, or call for an engineer by itself" {
  (first, second) = (oval(550, 720, 60, 60), oval(650, 720, 60, 60))
  expect summary(chart_of([(first, 2.01), (second, none)])) == ["D1 D2: review"]
  expect summary(chart_of([(first, 2.0), (second, none)])) == ["D1 D2: incomplete"]
}

test "a verdict is looked up by a dent's number, and listed in the chart's order" {
  var made = chart_of([550, 2050, 3050, 650].map(x => (oval(x, 720, 60, 60), 1.0)))
  _ = made.add(:repair, box(4000, 720, 60, 60))
  _ = made.add(:dent, oval(3150, 720, 60, 60))
  assessed = assess(made)
  expect assessed.judged(:pass).map(entry => entry.number) == [1, 2, 4]
  expect assessed.judged(:incomplete).map(entry => entry.number) == [3, 6]
  expect assessed.status_on(3) == :incomplete and assessed.status_on(4) == :pass
  expect assessed.status_on(each(0, 5, 7)) is none
}

test "a long repair is the nearest by its edge, though a small one's center is nearer" {
  var made = chart_of([(oval(2220, 1970, 60, 60), 0.5)])
  _ = made.add(:repair, box(2040, 1970, 60, 60))
  expect summary(made) == ["D1: pass"]
  _ = made.add(:repair, box(2300, 1900, 600, 200))
  expect summary(made) == ["D1: review"]
  expect assess(made).dents.map(dent => dent.repair?.gap.mm) == [20]
}
