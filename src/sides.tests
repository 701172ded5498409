import ./samples { Point, spans_of }

fn from_above(spans: [Span]) -> List<Side> {
  choose_sides(spans, List.filled(spans.size, Side.above))
}

// Two arcs cross if each has exactly one end strictly inside the other.
fn plain_crossings(spans: [Span], sides: [Side]) -> Int {
  var total = 0
  for i, a in spans {
    for j, b in spans[..i] {
      if sides[i] == sides[j] and ends_inside(a, b) == 1 and ends_inside(b, a) == 1 { total += 1 }
    }
  }

  total
}

fn ends_inside(a: Span, b: Span) -> Int { [a.left, a.right].count(end => b.left < end < b.right) }

fn fewest_crossings(spans: [Span]) -> Int {
  var fewest = Int.max_value()
  for bits in 0..(1 << spans.size) {
    sides = List.filled_by(spans.size, at => if ((bits >> at) & 1) == 1 {
      Side.above
    } else {
      Side.below
    })

    fewest = min(fewest, plain_crossings(spans, sides))
  }

  fewest
}

test "arcs that nest or share an end keep their preferred sides" {
  spans = spans_of([(0, 1), (1, 2), (0, 2), (0, 5)])
  expect choose_sides(spans, [:above, :below, :below, :above]) == [:above, :below, :below, :above]
}

test "a late arc flips a group that was placed before it" {
  // The last arc crosses both of the others, which would rather be on different sides.
  expect choose_sides(spans_of([(1, 3), (0, 4), (2, 9)]), [:above, :below, :above])
    == [:above, :above, :below]
}

type FewEnds = List<(Point, Point)> where it.size <= 9

test "no arcs cross whenever trying every split finds one without crossings" (ends: FewEnds) {
  spans = spans_of(ends)
  expect (plain_crossings(spans, from_above(spans)) == 0) == (fewest_crossings(spans) == 0)
}

test "three arcs that all cross leave one crossing" {
  spans = spans_of([(0, 3), (1, 4), (2, 5)])
  expect count_crossings(spans, from_above(spans)) == 1
}

test "crossings are counted, and no arc would be better off on the other side" (
  ends: List<(Point, Point)>,
) {
  spans = spans_of(ends)
  sides = from_above(spans)
  crossings = plain_crossings(spans, sides)
  expect count_crossings(spans, sides) == crossings
  for at in 0..spans.size {
    expect plain_crossings(spans, List.filled_by(spans.size, i => if i == at {
      sides[i].opposite()
    } else {
      sides[i]
    })) >= crossings
  }
}
