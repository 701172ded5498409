import ./samples { Point }

test "every message gets one place, however its replies loop" (ends: List<(Point, Point)>) {
  links = ends.map(((parent, reply)) => Link { parent, reply })
  expect parents_first(12, links).sorted() == List.filled_by(12, at => at)
}
