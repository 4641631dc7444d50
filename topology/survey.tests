import random
import ../exact/grid { Point }
import ../tests/notation { drawing }
import ../tests/scribbles { random_pair }

// `survey` gets its symmetry by choosing an order, and that choice should make no difference.
test "the other order would give the same table, transposed" (seed: u64) {
  var rng = random.new(seed)
  for _ in 0..20 {
    (first, second) = random_pair(edit rng)
    forward = swept_table(first.marks(), second.marks())
    expect swept_table(second.marks(), first.marks()) == forward.transposed()
    expect survey(first.marks(), second.marks()) == forward
  }
}

test "a shape's table with itself is the one that a sweep of the pair gives" (seed: u64) {
  var rng = random.new(seed)
  for _ in 0..20 {
    drawn = random_pair(edit rng).0.marks()
    expect survey(drawn, drawn) == swept_table(drawn, drawn)
  }
}

test "the example for the two exteriors is one step left of the leftmost vertex" (seed: u64) {
  var rng = random.new(seed)
  (first, second) = random_pair(edit rng)
  shells = (first.polygons + second.polygons).map(polygon => polygon.shell)
  paths = [first.points, second.points] + first.polylines + second.polylines + shells
  leftmost = paths.flat_map(path => path).min() else Point(1, 0)
  example = try survey(first.marks(), second.marks()).example(:exterior, :exterior)
  expect example.to_point() == Point(leftmost.x - 1, leftmost.y)
}

test "a point or a line may touch a polygon without their boundaries meeting" {
  square = drawing("polygon 0 0, 6 0, 6 6, 0 6").marks()
  other = drawing(each("points 6 3", "line 5 7, 7 5", "polygon 8 0, 9 0, 9 9 + points 6 3")).marks()
  for found in [survey(square, other), survey(other, square)] {
    expect found.holds(:touches) and not found.meets(:boundary, :boundary)
  }
}

test "a sweep without examples finds the contact that the table shows" (seed: u64) {
  var rng = random.new(seed)
  for _ in 0..20 {
    (first, second) = random_pair(edit rng)
    found = survey(first.marks(), second.marks())
    expect swept_contact(first.marks(), second.marks())
      == contact_of((row, column) => found.dimension(row, column))
  }
}
