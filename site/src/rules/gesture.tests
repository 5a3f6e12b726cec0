import ./cases { draw, perform }

expect placed(:oval, Spot { x: 300, y: 300 }).bounds == Bounds.at(260, 260, 80, 80)
expect draw(:oval, [(300, 40), (200, -30)]).bounds == Bounds.at(200, 3970, 100, 70)
expect draw(:patch, [(5900, 0), (7000, 3000)]).bounds == Bounds.at(5900, 0, 100, 2000)
expect draw(:freehand, [(0, 9), (50, 9), (90, 9)]).bounds == Bounds.at(0, 9, 90, 5)

test "any drag makes an outline that reaches each side of its bounds" (
  pen: Pen,
  start: (i16, i16),
  rest: [(i16, i16)],
) {
  made = draw(pen, ([start] + rest).map(((x, y)) => (Int(x), Int(y))))
  (xs, ys) = (made.corners().map(corner => corner.x), made.corners().map(corner => corner.y))
  expect xs.min() == made.bounds.left * 10 and xs.max() == made.bounds.right() * 10
  expect ys.min() == made.bounds.top * 10 and ys.max() == made.bounds.bottom() * 10
}

test "a corner that's dragged past its opposite turns the bounds over" {
  var made = Chart()
  _ = perform(edit made, :draw(:patch), [(100, 20), (200, 120)])
  after = perform(edit made, :resize(1, :bottom_right), [(203, 123), (53, -37)])
  expect after.bounds == Bounds.at(50, 3960, 50, 60)
}
