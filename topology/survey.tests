// `survey` gets its symmetry by choosing an order. These check that the choice makes no difference.
import random
import ../exact/grid { Point }
import ../tests/scribbles { random_pair }

test "the other order would give the same table, transposed" (seed: u64) {
  var rng = random.new(seed)
  for _ in 0..20 {
    (first, second) = random_pair(edit rng)
    forward = swept_table(first.marks(), second.marks())
    expect swept_table(second.marks(), first.marks()) == forward.transposed()
    expect survey(first.marks(), second.marks()) == forward
  }
}

test "a shape's table with itself is the one that a sweep of the pair gives" (seed: u64) {
  var rng = random.new(seed)
  for _ in 0..20 {
    drawn = random_pair(edit rng).0.marks()
    expect survey(drawn, drawn) == swept_table(drawn, drawn)
  }
}

test "the example for the two exteriors is one step left of the leftmost vertex" (seed: u64) {
  var rng = random.new(seed)
  (first, second) = random_pair(edit rng)
  shells = (first.polygons + second.polygons).map(polygon => polygon.shell)
  paths = [first.points, second.points] + first.polylines + second.polylines + shells
  leftmost = paths.flat_map(path => path).min() else Point(1, 0)
  example = try survey(first.marks(), second.marks()).example(:exterior, :exterior)
  expect example.to_point() == Point(leftmost.x - 1, leftmost.y)
}
