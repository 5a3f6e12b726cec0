// The sheet is 600 by 400 pixels in this frame.
const start = Camera { width: 708.0, height: 508.0 }

expect start.to_skin(54.0, 54.0) == (0.0, 0.0)
expect (start.screen_x(6000.0), start.screen_y(4000.0)) == (654.0, 454.0)

test "a zoom keeps the same skin under the pointer" {
  expect start.zoomed(4.0, 254.0, 154.0).to_skin(254.0, 154.0) == (2000.0, 1000.0)
}

test "the view rolls past the seam, but not past the ends" {
  expect start.panned(300.0, 250.0) == Camera { ..start, y: 3500.0 }
  expect start.zoomed(2.0, 354.0, 254.0).panned(9000.0, 0.0).screen_x(0.0) == 54.0
}

test "a close-up has all of the bounds in view" (bounds: Bounds) {
  view = start.close_up(bounds)
  expect view.screen_x(F64(bounds.left)) > 0.0 and view.screen_x(F64(bounds.right())) < view.width
  expect view.y == F64(bounds.center_y()) and F64(bounds.around) < view.height * view.pixel()
}
