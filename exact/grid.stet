// Points with integer coordinates, and the segments between them.
import ./whole { Whole, sign_of }

pub data Point { x: Int, y: Int }

// Points are ordered from left to right, and then from bottom to top.
Point is Ordered

pub fn Point.new(x: Int, y: Int) -> Point { Point { x, y } }

pub data Segment { start: Point, end: Point }

pub fn Segment.new(start: Point, end: Point) -> Segment { Segment { start, end } }

pub fn Segment.run(self) -> Whole { Whole(i128(@end.x) - @start.x) }
pub fn Segment.rise(self) -> Whole { Whole(i128(@end.y) - @start.y) }

pub spec fn cross_product(a: Segment, b: Segment) -> Int {
  (a.end.x - a.start.x) * (b.end.y - b.start.y) - (a.end.y - a.start.y) * (b.end.x - b.start.x)
}

pub fn Segment.cross(self, other: Segment) -> Whole {
  claim result.value() == cross_product(self, other)

  @run().times(other.rise()).minus(@rise().times(other.run()))
}

// Returns 1 if the other segment heads to the left of this one, -1 if it heads to the right, and 0
// if they're parallel.
pub fn Segment.turn_to(self, other: Segment) -> Int {
  claim result == sign_of(cross_product(self, other))

  // This is the commonest question by far, and it's much quicker to answer without Wholes.
  if @step() is some(a) and other.step() is some(b) {
    return Int((i128(a.x) * b.y - i128(a.y) * b.x).sign())
  }

  @cross(other).sign()
}

// Returns the run and the rise, unless one is too long for an Int.
fn Segment.step(self) -> Point? {
  Point(try @end.x.checked_sub(@start.x), try @end.y.checked_sub(@start.y))
}

// Returns 1 if the point is to the left of this segment's line, -1 if it's to the right, and 0 if
// it's on the line.
pub fn Segment.side_of(self, point: Point) -> Int {
  claim result == sign_of(
    (@end.x - @start.x) * (point.y - @start.y) - (@end.y - @start.y) * (point.x - @start.x)
  )

  @turn_to(Segment(@start, point))
}

// Whether the point is on the segment, which includes its ends.
pub fn Segment.has(self, point: Point) -> Bool {
  claim result
    == ((@end.x - @start.x) * (point.y - @start.y) == (@end.y - @start.y) * (point.x - @start.x)
      and min(@start.x, @end.x) <= point.x <= max(@start.x, @end.x)
      and min(@start.y, @end.y) <= point.y <= max(@start.y, @end.y))

  (@start <= point <= @end or @end <= point <= @start) and @side_of(point) == 0
}
