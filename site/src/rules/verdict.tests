const side = limits.standard.side

// Each of these is exactly at the limit for the side of the fuselage.
const borderline = Reading {
  depth: 2.0,
  width: 60,
  to_rivets: 20,
  to_repair: 80,
  is_on_opening: false,
}

const unmeasured = Reading { ..borderline, depth: none }

expect judge([borderline], 250, side) == :pass
expect judge([Reading { ..borderline, to_repair: none }], 250, side) == :pass

test "the least step past a limit breaks that rule alone" {
  expect broken_rules([Reading { ..borderline, depth: 2.01, width: 99 }], 250, side) == [:depth]
  expect broken_rules([borderline], 251, side) == [:span]
  expect broken_rules([Reading { ..borderline, width: 59 }], 250, side) == [:ratio]
  expect broken_rules([Reading { ..borderline, to_rivets: 19 }], 250, side) == [:rivets]
  expect broken_rules([Reading { ..borderline, to_repair: 79 }], 250, side) == [:repair]
}

test "one missing depth holds up the whole group" {
  expect judge([borderline, unmeasured], 250, side) == :incomplete
}

test "a broken limit needs an engineer, even if a depth is missing" {
  expect judge([Reading { ..unmeasured, to_rivets: 0 }], 250, side) == :review
  expect judge([unmeasured, Reading { ..borderline, depth: 9.0 }], 250, side) == :review
}
