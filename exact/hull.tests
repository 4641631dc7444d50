import ../tests/notation { path }

fn may_meet(points: Str, box: Str) -> Bool {
  (vertices, corners) = (path(points), path(box))
  var hull = Hull.of_segment(Segment(vertices[0], vertices[1]))
  for vertex in vertices { hull.add(vertex) }
  hull.may_meet(Bounds(corners[0]).union(Bounds(corners[1])))
}

const teeth = "0 0, 10 10, 0 2, 10 12"

test may_meet {
  teeth, "5 6, 5 6"     => true
  teeth, "5 0, 9 5"     => true
  teeth, "6 0, 9 5"     => false
  teeth, "0 7, 5 12"    => true
  teeth, "0 8, 5 12"    => false
  teeth, "4 -9, 5 99"   => true
  teeth, "11 11, 13 13" => false
}

test "a segment's hull misses a point that's about 2^-64 from it" {
  (low, high) = (Int.min_value(), Int.max_value())
  hull = Hull.of_segment(Segment(Point(low, low), Point(high, high - 1)))
  (below, above) = (Bounds(Point(high - 1, high - 2)), Bounds(Point(high - 1, high - 1)))
  expect not hull.may_meet(below) and not hull.may_meet(above)
  expect hull.may_meet(below.union(above))
}
