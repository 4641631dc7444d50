// Points that needn't have integer coordinates, such as the one where two edges cross.
import ./grid { Point, Segment, cross_product }
import ./whole { Whole, sign_of }

// The point (x / scale, y / scale). It isn't kept in lowest terms, so use `compare` and not `==`.
pub type Spot { pub readonly x: Whole, pub readonly y: Whole, pub readonly scale: Whole }
  claim @scale.value() > 0

pub fn Spot.new(point: Point) -> Spot {
  claim result.x.value() == point.x * result.scale.value()
  claim result.y.value() == point.y * result.scale.value()

  Spot { x: Whole(point.x), y: Whole(point.y), scale: Whole(1) }
}

// This is positive to the left of the segment's line, negative to its right, and 0 on it.
pub spec fn Spot.offset_from(self, line: Segment) -> Int {
  (line.end.x - line.start.x) * (@y.value() - line.start.y * @scale.value())
    - (line.end.y - line.start.y) * (@x.value() - line.start.x * @scale.value())
}

// Returns the point where the lines through two segments cross.
pub fn Spot.crossing(a: Segment, b: Segment) -> Spot {
  require a.turn_to(b) > 0
  claim result.offset_from(a) == 0 and result.offset_from(b) == 0

  along(a, Segment(a.start, b.start).cross(b), a.cross(b))
}

// Returns the point of the line that's straight above or below this one.
pub fn Spot.moved_onto(self, line: Segment) -> Spot {
  require line.start.x < line.end.x
  claim result.offset_from(line) == 0
  claim result.x.value() * @scale.value() == @x.value() * result.scale.value()

  along(line, @x.minus(Whole(line.start.x).times(@scale)), line.run().times(@scale))
}

// Returns the point that's `share / scale` of the way along a segment.
fn along(segment: Segment, share: Whole, take scale: Whole) -> Spot {
  proved require scale.value() > 0

  x = Whole(segment.start.x).times(scale).plus(segment.run().times(share))
  y = Whole(segment.start.y).times(scale).plus(segment.rise().times(share))
  Spot { x, y, scale }
}

pub fn Spot.moved_by(self, right: Int, up: Int) -> Spot {
  claim result.scale.value() == @scale.value()
  claim result.x.value() == @x.value() + right * @scale.value()
  claim result.y.value() == @y.value() + up * @scale.value()

  x = @x.plus(Whole(right).times(@scale))
  y = @y.plus(Whole(up).times(@scale))
  Spot { x, y, scale: @scale }
}

pub fn Spot.halfway_to(self, other: Spot) -> Spot {
  spec scales = @scale.value() * other.scale.value()
  claim 2 * result.x.value() * scales
    == (@x.value() * other.scale.value() + other.x.value() * @scale.value()) * result.scale.value()
  claim 2 * result.y.value() * scales
    == (@y.value() * other.scale.value() + other.y.value() * @scale.value()) * result.scale.value()

  Spot {
    x: @x.times(other.scale).plus(other.x.times(@scale)),
    y: @y.times(other.scale).plus(other.y.times(@scale)),
    scale: Whole(2).times(@scale).times(other.scale),
  }
}

// Whether top / bottom is at most a half below the whole number, or less than a half above it.
pub spec fn rounds_to(top: Int, bottom: Int, whole: Int) -> Bool {
  -bottom <= 2 * (top - whole * bottom) < bottom
}

// Returns the nearest point of the grid, where a half goes up. A spot beyond the Ints may have
// none.
pub fn Spot.rounded(self) -> Point? {
  spec scale = @scale.value()
  claim if result is some(point) {
    rounds_to(@x.value(), scale, point.x) and rounds_to(@y.value(), scale, point.y)
  }

  claim every point: Point {
    if rounds_to(@x.value(), scale, point.x) and rounds_to(@y.value(), scale, point.y) {
      result == point
    }
  }

  Point(try nearest_int(@x, @scale), try nearest_int(@y, @scale))
}

fn nearest_int(top: Whole, bottom: Whole) -> Int? {
  proved require bottom.value() > 0

  top.plus(top).plus(bottom).floor_div(bottom.plus(bottom))
}

// Returns -1, 0 or 1, in the same order that Points have.
pub fn Spot.compare(self, other: Spot) -> Int {
  spec right = @x.value() * other.scale.value() - other.x.value() * @scale.value()
  spec up = @y.value() * other.scale.value() - other.y.value() * @scale.value()
  claim result == if right != 0 { sign_of(right) } else { sign_of(up) }

  by_x = @compare_x(other)
  if by_x != 0 { by_x } else { @y.times(other.scale).compare(other.y.times(@scale)) }
}

pub fn Spot.compare_x(self, other: Spot) -> Int {
  claim result == sign_of(@x.value() * other.scale.value() - other.x.value() * @scale.value())

  @x.times(other.scale).compare(other.x.times(@scale))
}

// Returns 1 to the left of the segment's line, -1 to its right, and 0 on it.
pub fn Spot.side_of(self, line: Segment) -> Int {
  claim result == sign_of(@offset_from(line))

  right = @x.minus(Whole(line.start.x).times(@scale))
  up = @y.minus(Whole(line.start.y).times(@scale))
  line.run().times(up).compare(line.rise().times(right))
}
