// A program that uses the package. It says how the things on a small map relate to its park.
import relate { Point, Shape }

fn rectangle(left: Int, bottom: Int, right: Int, top: Int) -> List<Point> {
  [Point(left, bottom), Point(right, bottom), Point(right, top), Point(left, top)]
}

fn describe(name: Str, shape: Shape, park: Shape) {
  found = shape.relate(park)
  Console.print("{name.pad_end(9)} {found} {found.relations()}")
  if found.example(:interior, :boundary) is some(point) {
    Console.print("  reaches the park's edge at {point}")
  }

  if found.dimension(:boundary, :boundary) == :lines {
    Console.print("  shares a fence with the park")
  }
}

fn main() {
  pond = rectangle(4, 4, 6, 6)
  park = Shape.polygon(rectangle(0, 0, 10, 10), holes: [pond])

  describe("bench", Shape.point(Point(2, 2)), park)
  describe("duck", Shape.point(Point(5, 5)), park)
  describe("footpath", Shape.polyline([Point(-2, 1), Point(1, 2), Point(3, 8)]), park)
  describe("school", Shape.polygon(rectangle(10, 2, 15, 7)), park)
  describe("flood", Shape.polygon([Point(7, 9), Point(14, 8), Point(9, 14)]), park)

  _ = Shape.polygon([Point(0, 0), Point(3, 3), Point(3, 0), Point(0, 3)]) catch problem {
    Console.print("A bow tie is refused: {problem}")
  }
}
