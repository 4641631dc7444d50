import random
import ../sweep/marks { sort_marks }
import ../tests/notation { Drawing, drawing, rectangle }
import ../tests/scribbles { crowded_drawing }
import ../topology/outlines { Polygon }

test "a shape's chains have each of its edges once" (seed: u64) {
  var rng = random.new(seed), found = List<Mark>()
  drawn = crowded_drawing(edit rng, 8).marks()
  for chain in chains_of(drawn) { chain.add_marks(_ => true, edit found) }
  sort_marks(edit found)
  expect found == drawn.filter(mark => mark.at != mark.other_end)
}

test "polygons that share edges and corners each get a chain of their own" {
  squares = List.filled_by(25, i => rectangle(i % 5, i / 5, i % 5 + 1, i / 5 + 1))
  triangles = squares.flat_map(ring => [ring[..3].list(), ring[2..] + [ring[0]]])
  shells = each(squares, triangles)
  chains = chains_of(Drawing { polygons: shells.map(shell => Polygon { shell }) }.marks())
  expect chains.size == shells.size
  expect chains.all(chain => chain.vertices.size == shells[0].size + 1)
}

fn depth(shape: Str, x: Int, y: Int) -> Int {
  chains_of(drawing(shape).marks()).sum(chain => chain.depth_below(Point(x, y)))
}

const diamond = "polygon 0 6, 6 0, 12 6, 6 12; 5 5, 7 5, 7 7, 5 7"

// Most of these are straight above or below a vertex.
test depth {
  diamond, 6, 1                   => 1
  diamond, 6, 6                   => 0
  diamond, 5, 8                   => 1
  diamond, 7, 8                   => 1
  diamond, 0, 9                   => 0
  diamond, 12, 9                  => 0
  diamond, 6, 13                  => 0
  "{diamond} + {diamond}", 6, 1   => 2
  "line 0 0, 9 0, 0 9, 0 0", 1, 1 => 0
}

test "few edges stand for a ring of 2,000 long, slanted teeth near one point" {
  teeth = List.filled_by(4001, i => Point(i % 2 * 10_000, i % 2 * 10_000 + 4 * i))
  saw = Drawing { polygons: [Polygon { shell: teeth + [Point(-9, 16_000), Point(-9, 0)] }] }
  [chain] = chains_of(saw.marks()) else panic("a ring is one chain")
  for tooth in 0..2000 by 37 {
    point = Point(5000, 5000 + 8 * tooth + 4)
    var found = List<Mark>()
    chain.add_marks(hull => hull.may_meet(Bounds(point)), edit found)
    expect found.count(mark => mark.opens_edge()) < 50
    expect chain.depth_below(point) == 1 and not chain.meets(Bounds(point))
    expect chain.meets(Bounds(Point(point.x, point.y + 2)))
  }
}
