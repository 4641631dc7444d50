// Upright rectangles, for the tests and the scripts. This isn't a .tests file, because a script
// can't import one.
import ../relate { Point, Shape }

pub fn rectangle(left: Int, bottom: Int, right: Int, top: Int) -> List<Point> {
  [Point(left, bottom), Point(right, bottom), Point(right, top), Point(left, top)]
}

pub fn box(left: Int, bottom: Int, right: Int, top: Int) -> Shape {
  Shape.polygon(rectangle(left, bottom, right, top))
}

// `at` is its bottom left corner.
pub fn square(at: Point, side: Int) -> Shape { box(at.x, at.y, at.x + side, at.y + side) }
