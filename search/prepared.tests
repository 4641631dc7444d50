import random
import ../tests/notation { drawing, rectangle }
import ../tests/scribbles { comb, crowded_drawing, random_pair }

fn prepared(shape: Str) -> Prepared { Prepared(drawing(shape).shape()) }

fn location(shape: Str, box: Str) -> Location {
  prepared(shape).locate(prepared("points {box}").bounds else panic("a box has corners"))
}

const frame = "polygon 0 0, 12 0, 12 12, 0 12; 4 4, 8 4, 8 8, 4 8"

test location {
  frame, "1 1, 11 3"                    => :inside
  frame, "1 1, 11 4"                    => :mixed
  frame, "3 3, 9 9"                     => :mixed
  frame, "5 5, 7 7"                     => :outside
  frame, "12 12, 13 13"                 => :mixed
  "{frame} + points 6 6", "5 5, 7 7"    => :mixed
  "line 0 0, 9 0, 0 9, 0 0", "1 1, 4 4" => :outside
  "empty", "0 0"                        => :outside
}

test "a large shape of any kind is trimmed to a few marks near a small one" {
  spots = List.filled_by(900, i => Point(i % 30 * 10, i / 30 * 10))
  squares = spots.map(at => rectangle(at.x, at.y, at.x + 5, at.y + 5))
  zigzag = List.filled_by(3000, i => Point(i, 100 + i % 2))
  larges = [
    Shape(points: spots),
    Shape(polylines: squares),
    Shape.polyline(zigzag),
    Shape.polygon(zigzag + [Point(2999, 0), Point(0, 0)]),
    Shape.polygon(rectangle(-9, -9, 300, 300), holes: squares),
  ].map(shape => Prepared(shape))

  // The last two have few vertices, but a box that takes in most of the large shape.
  smalls = [
    "points 100 100",
    "line 99 99, 102 102",
    "polygon 99 99, 102 99, 102 102, 99 102",
    "points 0 0, 100 100, 2999 299",
    "line 100 100, 107 107, 108 400, 2999 401",
  ].map(prepared)

  for large in larges {
    for small in smalls { expect 0 < large.marks_near(small).size < 100 }
  }
}

// A sweep pays for each edge and each crossing. So whatever else it's given, such as lines that
// stand in for the rest of a ring, can cost the square of the shape's size.
test "a sweep is only given those of a shape's own marks that come near" (seed: u64) {
  var rng = random.new(seed)
  for drawn in [crowded_drawing(edit rng, 20), comb(edit rng, 10)] {
    (large, small) = (Prepared(drawn.shape()), Prepared(random_pair(edit rng).0.shape()))
    for mark in large.marks_near(small) {
      expect large.shape.marks.has(mark)
      expect small.bounds is some(box) and Hull.of_segment(mark.edge()).may_meet(box)
    }
  }
}
