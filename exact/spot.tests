import ./fraction { exact_point }

const rising = Segment(Point(0, 0), Point(3, 1))
const falling = Segment(Point(0, 1), Point(1, 0))

test "two edges cross between the points of the grid" {
  crossing = Spot.crossing(falling, rising)
  expect "{exact_point(crossing)}" == "(3/4, 1/4)"
  expect crossing.compare(Spot(Point(0, 9))) == 1 and crossing.compare(Spot(Point(1, -9))) == -1
}

test "a spot moves without being rounded" {
  crossing = Spot.crossing(falling, rising)
  expect "{exact_point(crossing.moved_by(-1, 2))}" == "(-1/4, 9/4)"
  expect "{exact_point(crossing.halfway_to(Spot(Point(1, 1))))}" == "(7/8, 5/8)"
  expect "{exact_point(crossing.moved_onto(Segment(Point(0, 5), Point(1, 7))))}" == "(3/4, 13/2)"
}

test "spots are in the same order as points" (a: Point, b: Point) {
  expect Spot(a).compare(Spot(b)) == Int(a > b) - Int(a < b)
}

test "a spot is rounded to the nearest point, and a half goes up" {
  crossing = Spot.crossing(falling, rising)
  expect crossing.rounded() == Point(1, 0)
  expect crossing.moved_by(-3, -3).rounded() == Point(-2, -3)
  expect Spot(Point(15, -5)).halfway_to(Spot(Point(0, 0))).rounded() == Point(8, -2)
}

test "a point of the grid is rounded to itself" (point: Point) {
  expect Spot(point).rounded() == point
}

test "rounding is exact at the ends of the Ints, even just short of a half" {
  (least, most) = (Int.min_value(), Int.max_value())
  corner = Spot(Point(least, most))
  expect corner.halfway_to(corner.moved_by(1, -1)).rounded() == Point(least + 1, most)
  expect corner.moved_by(-1, 0).rounded() is none and corner.moved_by(0, 1).rounded() is none

  // This rises by one unit in all, and is halfway up at x = -1/2.
  ramp = Segment(Point(least, most - 1), Point(most, most))
  expect Spot(Point(-1, 0)).moved_onto(ramp).rounded() == Point(-1, most - 1)
  expect Spot(Point(0, 0)).moved_onto(ramp).rounded() == Point(0, most)
}
