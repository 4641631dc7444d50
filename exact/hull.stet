// A convex region around some points, which is quick to test against a box.
import ./bounds { Bounds }
import ./grid { Point, Segment }

// The part of a box that's between two parallel lines, one through `leftmost` and one through
// `rightmost`. A box alone would be nearly all empty space around long, slanted edges.
pub type Hull { pub readonly bounds: Bounds, heading: Segment, leftmost: Point, rightmost: Point }

pub spec fn Hull.has(self, point: Point) -> Bool {
  @bounds.has(point)
    and leftness(@heading, @rightmost) <= leftness(@heading, point) <= leftness(@heading, @leftmost)
}

spec fn leftness(heading: Segment, point: Point) -> Int {
  (heading.end.x - heading.start.x) * point.y - (heading.end.y - heading.start.y) * point.x
}

// This hull is the segment itself.
pub fn Hull.of_segment(segment: Segment) -> Hull {
  claim every point: Point { result.has(point) == segment.has(point) }

  bounds = Bounds(segment.start).union(Bounds(segment.end))
  Hull { bounds, heading: segment, leftmost: segment.start, rightmost: segment.start }
}

// Widens the hull to take in the point. Its sides stay parallel to the segment that it began as.
pub fn Hull.add(edit self, point: Point) {
  claim every other: Point {
    if other == point or (old self).has(other) { @has(other) }
  }

  @bounds = @bounds.union(Bounds(point))
  if @heading.turn_to(Segment(@leftmost, point)) > 0 { @leftmost = point }
  if @heading.turn_to(Segment(@rightmost, point)) < 0 { @rightmost = point }
}

// If this is false, the hull and the box have no point in common.
pub fn Hull.may_meet(self, box: Bounds) -> Bool {
  claim every point: Point {
    if @has(point) and box.has(point) { result }
  } by {
    corners_are_extreme(@heading, box, point)
  }

  if not @bounds.meets(box) { return false }

  // Level or upright lines are only the sides of the hull's own box.
  if @heading.start.x == @heading.end.x or @heading.start.y == @heading.end.y { return true }
  box.corners().any(corner => @heading.turn_to(Segment(@leftmost, corner)) <= 0)
    and box.corners().any(corner => @heading.turn_to(Segment(@rightmost, corner)) >= 0)
}

// No point of a box is farther to either side than all of its corners.
proof fn corners_are_extreme(heading: Segment, box: Bounds, point: Point) {
  require box.has(point)
  claim any corner in box.corners() { leftness(heading, corner) <= leftness(heading, point) }
  claim any corner in box.corners() { leftness(heading, corner) >= leftness(heading, point) }
}
