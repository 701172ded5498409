import ./samples { Point, spans_of }

fn levels_above(ends: [(Point, Point)]) -> List<Int> {
  spans = spans_of(ends)
  choose_levels(spans, List.filled(spans.size, Side.above))
}

test "an arc is one level above the highest that it encloses" {
  expect levels_above([(0, 1), (1, 2), (0, 2), (3, 4), (0, 4), (4, 9)]) == [1, 1, 2, 1, 3, 1]
}

test "each side has its own levels" {
  expect choose_levels(spans_of([(1, 2), (0, 3)]), [:above, :below]) == [1, 1]
}

test "a chain of crossing arcs reuses levels, and doesn't climb" {
  expect levels_above([(0, 2), (1, 3), (2, 4), (3, 5), (4, 6)]) == [1, 2, 1, 2, 1]
}
