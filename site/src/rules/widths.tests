import ./shapes { chart_of }

test "a width is right whether it's remembered or not, and only the chart's are kept" (
  kept: Outline,
  before: Outline,
  after: Outline,
) {
  earlier = Widths().updated(chart_of([(kept, none), (before, none)]))
  later = earlier.updated(chart_of([(kept, none), (after, none)]))
  expect Set.of(later.known.keys()) == Set.of([kept, after])
  for shape in [kept, before, after] { expect later.of(shape) == shape.width() }
}
