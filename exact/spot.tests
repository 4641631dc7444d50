import ./fraction { exact_point }

const rising = Segment(Point(0, 0), Point(3, 1))
const falling = Segment(Point(0, 1), Point(1, 0))

test "two edges cross between the points of the grid" {
  crossing = Spot.crossing(falling, rising)
  expect "{exact_point(crossing)}" == "(3/4, 1/4)"
  expect crossing.compare(Spot(Point(0, 9))) == 1 and crossing.compare(Spot(Point(1, -9))) == -1
}

test "a spot moves without being rounded" {
  crossing = Spot.crossing(falling, rising)
  expect "{exact_point(crossing.moved_by(-1, 2))}" == "(-1/4, 9/4)"
  expect "{exact_point(crossing.halfway_to(Spot(Point(1, 1))))}" == "(7/8, 5/8)"
  expect "{exact_point(crossing.moved_onto(Segment(Point(0, 5), Point(1, 7))))}" == "(3/4, 13/2)"
}

test "spots are in the same order as points" (a: Point, b: Point) {
  expect Spot(a).compare(Spot(b)) == Int(a > b) - Int(a < b)
}
