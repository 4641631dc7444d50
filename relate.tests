// The tables here were worked out by hand, from the OGC standard's definitions.
import random
import ./tests/notation { drawing, path }
import ./tests/scribbles { changed_polygon, grown_polygon }

fn related(first: Str, second: Str) -> Text {
  found = drawing(first).shape().relate(drawing(second).shape())
  "{found} {found.relations().filter(relation => relation != :intersects)}"
}

const square = "polygon 0 0, 6 0, 6 6, 0 6"
const frame = "polygon 0 0, 6 0, 6 6, 0 6; 2 2, 4 2, 4 4, 2 4"
const rail = "line 0 0, 6 0"

// Points, and shapes with nothing in them.
test related {
  "empty", "empty"                     => "FFFFFFFF2 [equals, disjoint]"
  "empty", square                      => "FFFFFF212 [disjoint]"
  "points 1 1", "points 1 1, 1 1"      => "0FFFFFFF2 [equals, contains, within, covers, covered_by]"
  "points 1 1, 2 2", "points 2 2, 3 3" => "0F0FFF0F2 [overlaps]"
  "points 3 0", rail                   => "0FFFFF102 [within, covered_by]"
  "points 6 0", rail                   => "F0FFFF102 [touches, covered_by]"
  "points 3 3", square                 => "0FFFFF212 [within, covered_by]"
  "points 6 3", square                 => "F0FFFF212 [touches, covered_by]"
  "points 3 3", frame                  => "FF0FFF212 [disjoint]"
  "points 1 1, 3 3", frame             => "0F0FFF212 [crosses]"
}

// Polylines.
test related {
  "line 3 -1, 4 2", rail  => "0F1FF0102 [crosses]"
  "line 3 0, 3 5", rail   => "FF10F0102 [touches]"
  "line 6 0, 9 0", rail   => "FF1F00102 [touches]"
  "line 3 0, 9 0", rail   => "1010F0102 [overlaps]"
  "line 2 0, 4 0", rail   => "1FF0FF102 [within, covered_by]"
  "line 3 3, 9 3", square => "1010F0212 [crosses]"
  "line 0 0, 6 6", square => "1FFF0F212 [within, covered_by]"
  "line 5 7, 7 5", square => "F01FF0212 [touches]"
  "line 2 2, 4 4", frame  => "FF1F0F212 [touches]"
  rail, square            => "F1FF0F212 [touches, covered_by]"
}

// A polyline's boundary is where an odd number of ends meet.
test related {
  "line 0 0, 6 0, 6 6, 0 6, 0 0", square                 => "F1FFFF2F2 [touches, covered_by]"
  "{rail} + line 6 0, 6 6", "points 6 0"                 => "0F1FF0FF2 [contains, covers]"
  "{rail} + line 6 0, 6 6 + line 6 0, 9 9", "points 6 0" => "FF10F0FF2 [touches, covers]"
  "{rail} + line 3 0, 3 3", "points 3 0"                 => "FF10F0FF2 [touches, covers]"
}

// So each copy of a polyline counts.
const stub = "line 0 0, 4 0"

test related {
  "{stub} + {stub}", "points 0 0"          => "0F1FFFFF2 [contains, covers]"
  "{stub} + {stub} + {stub}", "points 0 0" => "FF10F0FF2 [touches, covers]"
}

// Polygons.
test related {
  square, "polygon 7 0, 9 0, 9 9"      => "FF2FF1212 [disjoint]"
  square, "polygon 6 6, 9 6, 9 9"      => "FF2F01212 [touches]"
  square, "polygon 6 2, 9 2, 6 9"      => "FF2F11212 [touches]"
  square, "polygon 3 3, 9 3, 9 9, 3 9" => "212101212 [overlaps]"
  square, "polygon 3 0, 9 0, 9 6, 3 6" => "212111212 [overlaps]"
  square, "polygon 1 1, 5 1, 1 5"      => "212FF1FF2 [contains, covers]"
  square, "polygon 3 0, 6 3, 3 6, 0 3" => "212F01FF2 [contains, covers]"
  square, frame                        => "212F1FFF2 [contains, covers]"
  frame, frame                         => "2FFF1FFF2 [equals, contains, within, covers, covered_by]"
  frame, "polygon 2 2, 4 2, 4 4, 2 4"  => "FF2F112F2 [touches]"
}

// A hole may split a polygon's interior into pieces.
const diamond = "4 0, 8 4, 4 8, 0 4"
const four_corners = "polygon 0 0, 8 0, 8 8, 0 8; {diamond}"

test related {
  four_corners, "line 1 1, 7 1"     => "1020F11F2 [crosses]"
  four_corners, "polygon {diamond}" => "FF2F112F2 [touches]"
}

// A shape is the union of its pieces.
test related {
  "polygon 0 0, 6 0, 6 6 + polygon 0 0, 6 6, 0 6", "line 1 1, 5 5" => "102FF1FF2 [contains, covers]"
  "{square} + polygon 3 3, 9 3, 9 9, 3 9", "points 6 6"            => "0F2FF1FF2 [contains, covers]"
  "{square} + line 3 3, 9 3", "points 3 3, 8 3"                    => "0F2FF1FF2 [contains, covers]"
  "{square} + line 3 3, 9 3", "points 6 3, 9 3"                    => "FF20F1FF2 [touches, covers]"
  "{rail} + points 0 0", "points 0 0"                              => "FF10F0FF2 [touches, covers]"
}

// Shapes that both have area may still cross, where a line or a point of one is in the other.
const flagpole = "polygon 0 0, 2 0, 2 2, 0 2 + line 2 1, 5 1"

test related {
  flagpole, "polygon 4 0, 6 0, 6 2, 4 2"            => "1020F1212 [crosses]"
  "{square} + points 8 1", "polygon 7 0, 12 0, 7 5" => "0F2FF1212 [crosses]"
  flagpole, "polygon 7 0, 9 0, 9 2 + line 3 0, 3 2" => "0F2FF1212 [crosses]"
  flagpole, "line 4 1, 9 1"                         => "1020F1102 [crosses]"
  "{rail} + points 3 3", "points 3 3, 4 4"          => "0F1FF00F2 [crosses]"
}

test "an example is the middle of a piece of its meeting, rounded if it stays in the meeting" {
  first = Shape.polygon(path("0 0, 6 0, 6 6, 0 6"))
  found = first.relate(Shape.polyline(path("2 3, 10 4")))
  expect "{try found.example(:boundary, :interior)}" == "(6, 7/2)"
  expect "{try found.example(:interior, :interior)}" == "(4, 13/4)"
  expect "{try found.example(:interior, :exterior)}" == "(3, 2)"
  expect found.example(:boundary, :boundary) is none
}

test "the thinnest triangle across the whole grid still has an inside" {
  least = Int.min_value()
  most = Int.max_value()
  sliver = Shape.polygon([Point(least, least), Point(most, most - 1), Point(most - 1, most - 2)])
  found = sliver.relate(Shape.point(Point(least + 1, least + 1)))
  expect "{found}" == "FF2FF10F2"
  expect (try found.example(:interior, :exterior)).to_point() is none
}

test "a refusal names the piece at fault" {
  expect drawing("{rail} + line 1 1").shape() fails :polyline_without_length(1)
  expect drawing("{square} + {frame}; 1 1").shape() fails :ring_without_area(Ring {
    polygon: 1,
    hole: some(1),
  })

  expect drawing("{square} + {frame}; 7 7, 8 7, 7 8").shape() fails :misplaced_hole(1, _)
}

fn refusal_of(shape: Str) -> Text {
  _ = drawing(shape).shape() catch refusal {
    return if refusal is :misplaced_hole(polygon, at) {
      "misplaced in polygon {polygon} at {at}"
    } else {
      "{refusal}"
    }
  }

  "accepted"
}

const yard = "polygon 0 0, 10 0, 10 10, 0 10"

test "two holes may not share a wall, though one hole may take the place of both" {
  expect refusal_of("{yard}; 2 2, 4 2, 4 4, 2 4; 4 2, 6 2, 6 4, 4 4")
    == "misplaced in polygon 0 at (4, 3)"
  expect related("{yard}; 2 2, 6 2, 6 4, 2 4", "points 4 3") == "FF2FF10F2 [disjoint]"
}

test "polylines are refused before polygons, and each ring before how the holes are placed" {
  expect refusal_of("{stub} + line 1 1, 1 1 + polygon 0 0, 3 3, 3 0, 0 3")
    == "polyline 1 needs two different points"

  strayed = "{yard}; 20 20, 22 20, 22 22, 20 22"
  expect refusal_of("{strayed}; 1 1, 2 2, 3 3") == "hole 1 of polygon 0 encloses no area"
  expect refusal_of(strayed) == "misplaced in polygon 0 at (21, 20)"
}

fn outcome(make: fn() -> Shape fails InvalidShape) -> (Shape?, InvalidShape?) {
  (some(make() catch refusal { return (none, refusal) }), none)
}

test "the short way to make a point or a polyline gives the same shape" (
  point: Point,
  line: List<Point>,
) {
  expect Shape.point(point) == Shape(points: [point])
  expect outcome(() => Shape.polyline(line)) == outcome(() => Shape(polylines: [line]))
}

test "the short way to make a polygon gives the same shape, or the same refusal" (seed: u64) {
  var rng = random.new(seed)
  center = Point(3, -7)
  polygon = changed_polygon(edit rng, grown_polygon(edit rng, center, 9, rng.below(40)), center, 9)
  expect outcome(() => Shape.polygon(polygon.shell, polygon.holes))
    == outcome(() => Shape(polygons: [polygon]))
}

test "a point is where it was put" {
  found = Shape.point(Point(5, 1)).relate(Shape.polygon(path("4 0, 6 0, 6 2, 4 2")))
  expect found.example(:interior, :interior)?.to_point() == Point(5, 1)
}
