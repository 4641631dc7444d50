test "a point is to the left of a line, to its right or on it" {
  slope = Segment(Point(0, 0), Point(4, 2))
  expect slope.side_of(Point(1, 1)) == 1
  expect slope.side_of(Point(3, 1)) == -1
  expect slope.side_of(Point(6, 3)) == 0
}

test "a segment has the points from one end to the other" {
  slope = each(Segment(Point(0, 4), Point(4, 0)), Segment(Point(4, 0), Point(0, 4)))
  expect slope.has(Point(0, 4)) and slope.has(Point(1, 3)) and slope.has(Point(4, 0))
  expect not slope.has(Point(5, -1)) and not slope.has(Point(1, 2))
}

test "the nearest possible miss of the longest segment is seen" {
  least = Int.min_value()
  most = Int.max_value()
  diagonal = Segment(Point(least, least), Point(most, most - 1))
  expect diagonal.side_of(Point(most - 1, most - 2)) == -1
  expect diagonal.side_of(Point(least + 1, least + 1)) == 1
}
