// How examples are rounded, in cases that were worked out by hand.
import ../relate { Layer, Part, Point, Shape, Table }
import ./notation { drawing }
import ./rectangles { box }

const least = Int.min_value()
const most = Int.max_value()

fn related(first: Str, second: Str) -> Table {
  drawing(first).shape().relate(drawing(second).shape())
}

fn shown(found: Table, first: Part, second: Part) -> Text {
  found.example(first, second).map(point => "{point}") else "none"
}

test "overlapping rooms have whole examples, which a layer can be searched by" {
  rooms = [box(0, 0, 10, 10), box(5, 3, 15, 13)]
  found = rooms[0].relate(rooms[1])
  expect "{found}" == "212101212"
  expect shown(found, :interior, :interior) == "(8, 7)"
  expect shown(found, :interior, :boundary) == "(8, 3)"
  expect shown(found, :exterior, :interior) == "(8, 12)"
  expect shown(found, :boundary, :boundary) == "(5, 10)"

  marker = try found.example(:interior, :interior)?.to_point()
  expect Layer(rooms).search(:contains, Shape.point(marker)) == [0, 1]
}

test "a negative half goes up too" {
  found = box(-10, -10, 0, 0).relate(box(-5, -7, 5, 3))
  expect shown(found, :interior, :interior) == "(-2, -3)"
  expect shown(found, :exterior, :interior) == "(-2, 2)"
}

test "a shared wall has a whole example" {
  found = box(0, 0, 10, 9).relate(box(10, 0, 21, 9))
  expect "{found}" == "FF2F11212"
  expect shown(found, :boundary, :boundary) == "(10, 5)"
  expect shown(found, :interior, :interior) == "none"
}

test "an example is rounded along a diagonal" {
  found = related("line 0 0, 9 9", "line 2 2, 14 14")
  expect shown(found, :interior, :interior) == "(6, 6)"
  expect shown(found, :exterior, :interior) == "(12, 12)"
  expect shown(found, :interior, :boundary) == "(2, 2)"
}

test "one coordinate may go up while the other goes down" {
  found = related("polygon 0 0, 31 4, 10 29", "points 50 50")
  expect shown(found, :interior, :exterior) == "(16, 12)"
  expect shown(found, :exterior, :exterior) == "(-1, 0)"
}

test "rounding is exact at the top of the Ints" {
  found =
    box(most - 10, most - 10, most, most).relate(box(most - 15, most - 15, most - 5, most - 3))
  expect found.example(:interior, :interior)?.to_point() == Point(most - 7, most - 6)
}

test "rounding is exact across all of the Ints" {
  found = box(least, least, most, most).relate(Shape())
  expect shown(found, :interior, :exterior) == "(0, 0)"
  expect shown(found, :boundary, :exterior) == "(0, {least})"
  expect shown(found, :exterior, :exterior) == "({i128(least) - 1}, {least})"
}

test "a refusal's point isn't rounded" {
  _ = drawing("polygon 0 0, 3 3, 3 0, 0 3").shape() catch refusal {
    expect "{refusal}"
      == "the shell of polygon 0 is twisted, goes twice around an area or has no width at (3/2, 3/2)"
    return
  }

  panic("a bow tie is refused")
}

const unit_square = "polygon 0 0, 1 0, 1 1, 0 1"
const square = "polygon 0 0, 3 0, 3 3, 0 3"

fn example_of(first: Str, row: Part, second: Str, column: Part) -> Text {
  shown(related(first, second), row, column)
}

// An example stays a fraction just where the rounded point isn't in both of its parts.
test example_of {
  unit_square, :interior, unit_square, :interior         => "(1/2, 1/2)"
  unit_square, :boundary, "empty", :exterior             => "(1, 0)"
  "line 0 0, 1 1", :interior, "line 0 1, 1 0", :interior => "(1/2, 1/2)"
  "line 0 0, 1 0", :interior, "empty", :exterior         => "(1/2, 0)"
  "line 0 0, 6 3", :interior, "empty", :exterior         => "(3, 3/2)"
  square, :interior, "points 2 2", :exterior             => "(3/2, 3/2)"
  square, :interior, "points 1 2", :exterior             => "(2, 2)"
}

// The rounded point is used if it's in both parts, even away from the piece that it came from.
test example_of {
  "line 0 0, 6 3 + points 3 2", :interior, "empty", :exterior                           => "(3, 2)"
  "{unit_square} + polygon 1 0, 2 0, 2 2, 0 2, 0 1, 1 1", :interior, "empty", :exterior => "(1, 1)"
}

test "even in roomy rectangles, an example isn't rounded onto a wall" {
  found = box(-2, 3, 8, 10).relate(box(-5, 0, 0, 8))
  expect shown(found, :exterior, :interior) == "(-5/2, 4)"
  expect shown(found, :interior, :interior) == "(-1, 6)"
}
