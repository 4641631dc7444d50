import math { tau }
import random { Rng }
import ../sweep/marks { ring_marks, sort_marks }
import ../tests/depths { depth_below }
import ../tests/notation { drawing }
import ../tests/scribbles { crowded_drawing }

fn tree_of(marks: [Mark]) -> EdgeTree { edge_tree(marks) else panic("the shape isn't empty") }

test "a tree has each of a shape's marks once" (seed: u64) {
  var rng = random.new(seed)
  drawn = crowded_drawing(edit rng, 8).marks()
  var found = edge_tree(drawn)?.find(_ => true) else []
  sort_marks(edit found)
  expect found == drawn
}

fn depth(shape: Str, x: Int, y: Int) -> Int {
  tree_of(drawing(shape).marks()).depth_below(Point(x, y))
}

const diamond = "polygon 0 6, 6 0, 12 6, 6 12; 5 5, 7 5, 7 7, 5 7"

// Most of these are straight above or below a vertex, and the last three are on a ring.
test depth {
  diamond, 6, 1                   => 1
  diamond, 6, 6                   => 0
  diamond, 5, 8                   => 1
  diamond, 7, 8                   => 1
  diamond, 0, 9                   => 0
  diamond, 12, 9                  => 0
  diamond, 6, 13                  => 0
  "{diamond} + {diamond}", 6, 1   => 2
  "line 0 0, 9 0, 0 9, 0 0", 1, 1 => 0
  diamond, 6, 12                  => 1
  diamond, 5, 6                   => 0
  diamond, 7, 6                   => 1
}

// The grid is from -16 to 15, and a scale of 2^59 stretches it over all of Int.
test "a tree finds the depths and edges that reading every mark does" (seed: u64) {
  var rng = random.new(seed)
  scale = [1, 1 << 30, 1 << 59][rng.below(3)]
  drawn = List
    .filled_by(1 + rng.below(150), _ => {
      ring_marks(random_triangle(edit rng).map(at => Point(at.x * scale, at.y * scale)), false)
    })
    .flat_map(marks => marks)

  tree = tree_of(drawn)
  for _ in 0..30 {
    point = Point((rng.below(32) - 16) * scale + rng.below(2), (rng.below(32) - 16) * scale)
    expect tree.depth_below(point) == depth_below(point, drawn)
    expect tree.meets(Bounds(point)) == drawn.any(mark => mark.edge().has(point))
  }
}

fn random_triangle(edit rng: Rng) -> List<Point> {
  (x, y) = (rng.below(28) - 16, rng.below(28) - 16)
  [Point(x, y + rng.below(3)), Point(x + 2 + rng.below(3), y), Point(x + rng.below(5), y + 4)]
}

fn hulls_tested(tree: EdgeTree, point: Point) -> Int {
  var tested = 0
  _ = tree.find(hull => {
    tested += 1
    hull.may_meet(Bounds(point))
  })

  tested
}

test "few edges of a ring of 2,000 long, slanted teeth are near one point" {
  teeth = List.filled_by(4001, i => Point(i % 2 * 10_000, i % 2 * 10_000 + 4 * i))
  tree = tree_of(ring_marks(teeth + [Point(-9, 16_000), Point(-9, 0)], false))
  for tooth in 0..2000 by 37 {
    point = Point(5000, 5000 + 8 * tooth + 4)
    expect tree.find(hull => hull.may_meet(Bounds(point))).is_empty()
    expect tree.depth_below(point) == 1 and not tree.meets(Bounds(point))
    expect tree.meets(Bounds(Point(point.x, point.y + 2)))
    expect hulls_tested(tree, point) < 100
  }
}

// Finding a depth opens no other groups than finding the edges at that point does.
test "a point on a spiral of 1,000 turns tests fewer than 500 hulls, at any scale" {
  edges_per_turn = each(4.0, 7.3, 16.0)
  (across, up) = each((1, 1), (1 << 40, 1), (1, 1 << 40))
  spiral = List.filled_by(rounded(1000.0 * edges_per_turn), i => {
    (radius, angle) = (F64(1000 + 10 * i), tau * F64(i) / edges_per_turn)
    Point(rounded(radius * angle.cos()) * across, rounded(radius * angle.sin()) * up)
  })

  tree = tree_of(ring_marks(spiral, false))
  for i in 0..spiral.size by 97 { expect hulls_tested(tree, spiral[i]) < 500 }
}

fn rounded(number: F64) -> Int { number.round().to_int() else panic("the spiral isn't huge") }
