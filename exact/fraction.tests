test "a point of the grid comes back as it was" (point: Point) {
  expect exact_point(Spot(point).halfway_to(Spot(point))).to_point() == point
}

test "a point off the grid is never rounded onto it" {
  middle = exact_point(Spot(Point(-3, 0)).halfway_to(Spot(Point(0, 0))))
  expect "{middle}" == "(-3/2, 0)"
  expect middle.to_point() is none and middle.x.to_float() == -1.5
}

test "a whole number may be too large for an Int" {
  beyond = exact_point(Spot(Point(Int.max_value(), 0)).moved_by(1, 0))
  expect "{beyond}" == "(9223372036854775808, 0)" and beyond.to_point() is none
}
