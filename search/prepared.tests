import random
import ../relate { Polygon }
import ../tests/notation { Drawing, drawing, moved }
import ../tests/rectangles { rectangle }
import ../tests/scribbles { accepted_polygon, comb, crowded_drawing, random_pair }

fn prepared(shape: Str) -> Prepared { Prepared(drawing(shape).shape()) }

fn location(shape: Str, box: Str) -> Location {
  prepared(shape).locate(prepared("points {box}").bounds() else panic("a box has corners"))
}

const frame = "polygon 0 0, 12 0, 12 12, 0 12; 4 4, 8 4, 8 8, 4 8"
const patch = "polygon 2 2, 10 2, 10 10, 2 10"

test location {
  frame, "1 1, 11 3"                    => :inside
  frame, "1 1, 11 4"                    => :mixed
  frame, "3 3, 9 9"                     => :mixed
  frame, "5 5, 7 7"                     => :outside
  frame, "12 12, 13 13"                 => :mixed
  "{frame} + points 6 6", "5 5, 7 7"    => :mixed
  "line 0 0, 9 0, 0 9, 0 0", "1 1, 4 4" => :outside
  "{frame} + line 0 0, 3 3", "1 1, 3 3" => :inside
  "{frame} + {patch}", "3 5, 9 7"       => :inside
  "{frame} + {patch}", "1 1, 13 3"      => :mixed
  "empty", "0 0"                        => :outside
}

test "a box under a deep pile of polygons is inside, though none of them has it all" {
  steps = List.filled_by(400, i => Polygon { shell: rectangle(i, -i - 9, i + 100, i + 9) })
  pile = Prepared(Shape(polygons: steps))
  expect pile.locate(Bounds { left: 50, bottom: -5, right: 400, top: 5 }) == :inside
  expect pile.locate(Bounds { left: 50, bottom: -5, right: 499, top: 5 }) == :mixed
}

test "a gap through a deep pile is noticed in any part of a box" {
  (x, y) = (each(2, 31, 60), each(2, 31, 60))
  sheet = Polygon { shell: rectangle(-9, -9, 99, 99), holes: [rectangle(x, y, x + 1, y + 1)] }
  pile = Prepared(Shape(polygons: List.filled(20, sheet)))
  expect pile.locate(Bounds { left: 0, bottom: 0, right: 64, top: 64 }) == :mixed
}

// The pile is shifted about, so that its depth runs from 0 to dozens.
test "a box is only said to be inside or outside a pile of polygons if it is" (seed: u64) {
  var rng = random.new(seed)
  polygons = List.filled_by(rng.below(60), _ => {
    (right, up) = (rng.below(6), rng.below(6))
    drawn = Drawing { polygons: [accepted_polygon(edit rng, 6)] }
    moved(drawn, point => Point(point.x + right, point.y + up)).polygons[0]
  })

  pile = Prepared(Shape(polygons: polygons))
  for _ in 0..10 {
    (left, bottom) = (rng.below(12) - 1, rng.below(12) - 1)
    (right, top) = (left + 1 + rng.below(5), bottom + 1 + rng.below(5))
    said = pile.locate(Bounds { left, bottom, right, top })
    if said == :mixed { continue }
    found = Shape.polygon(rectangle(left, bottom, right, top)).relate(pile.shape)
    expect "{found}".starts_with(if said == :inside { "2FF1FF" } else { "FF2FF1" })
  }
}

test "a large shape of any kind is trimmed to a few marks near a small one" {
  spots = List.filled_by(900, i => Point(i % 30 * 10, i / 30 * 10))
  squares = spots.map(at => rectangle(at.x, at.y, at.x + 5, at.y + 5))
  zigzag = List.filled_by(3000, i => Point(i, 100 + i % 2))
  larges = [
    Shape(points: spots),
    Shape(polylines: squares),
    Shape.polyline(zigzag),
    Shape.polygon(zigzag + [Point(2999, 0), Point(0, 0)]),
    Shape.polygon(rectangle(-9, -9, 300, 300), holes: squares),
  ].map(shape => Prepared(shape))

  // The last two have few vertices, but a box that takes in most of the large shape.
  smalls = [
    "points 100 100",
    "line 99 99, 102 102",
    "polygon 99 99, 102 99, 102 102, 99 102",
    "points 0 0, 100 100, 2999 299",
    "line 100 100, 107 107, 108 400, 2999 401",
  ].map(prepared)

  for large in larges {
    for small in smalls { expect 0 < large.marks_near(small).size < 100 }
  }
}

// A sweep pays for each edge and each crossing. So whatever else it's given, such as lines that
// stand in for the rest of a ring, can cost the square of the shape's size.
test "a sweep is only given those of a shape's own marks that come near" (seed: u64) {
  var rng = random.new(seed)
  for drawn in [crowded_drawing(edit rng, 20), comb(edit rng, 10)] {
    (large, small) = (Prepared(drawn.shape()), Prepared(random_pair(edit rng).0.shape()))
    for mark in large.marks_near(small) {
      expect large.shape.marks.has(mark)
      expect small.bounds() is some(box) and Hull.of_segment(mark.edge()).may_meet(box)
    }
  }
}
