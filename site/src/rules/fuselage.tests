expect distance_around(30, 3980) == 50
expect distance_around(1000, 1300) == 300
expect distance_around(-10, 4010) == 20

test "bounds wrap around the barrel, and stop at its ends" {
  bounds = Bounds.at(100, 10, 60, 40)
  expect bounds.moved(-500, -30) == Bounds { left: 0, top: 3980, along: 60, around: 40 }
  expect bounds.moved(9000, girth) == Bounds { left: 5940, top: 10, along: 60, around: 40 }
  expect bounds.moved(0, -25).center_y() == 5
}

fn zones(top: Int, around: Extent) -> List<Zone> {
  Zone.all.filter(zone => Bounds.at(0, top, 50, around).touches(zone))
}

expect zones(1900, 200) == [:crown]
expect zones(3950, 100) == [:belly]
expect zones(1300, 74) == [:side]
expect zones(1300, 75) == [:crown, :side]

test "bounds touch just the zones that hold one of their lines" (bounds: Bounds, zone: Zone) {
  expect bounds.touches(zone) == (bounds.around + 1).any_below(dy => zone.holds(bounds.top + dy))
}
