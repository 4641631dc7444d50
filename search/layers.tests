// The answers in these tests were worked out by hand.
import random { Rng }
import ../exact/grid { Point }
import ../relate { Polygon }
import ../tests/rectangles { box, rectangle }

fn point(x: Int, y: Int) -> Shape { Shape.point(Point(x, y)) }

fn town() -> Layer {
  Layer([
    Shape.polygon(rectangle(0, 0, 10, 10), holes: [rectangle(4, 4, 6, 6)]),
    box(10, 0, 20, 10),
    box(4, 4, 6, 6),
    Shape.polyline([Point(-5, 2), Point(15, 2)]),
    Shape(),
    Shape.polygon([Point(10, 10), Point(20, 10), Point(20, 0), Point(15, 0), Point(10, 0)]),
  ])
}

test "a search by a point" {
  expect town().search(:contains, point(5, 5)) == [2]
  expect town().search(:disjoint, point(5, 5)) == [0, 1, 3, 4, 5]
  expect town().search(:contains, point(10, 2)) == [3]
  expect town().search(:touches, point(10, 2)) == [0, 1, 5]
  expect town().search(:covers, point(10, 2)) == [0, 1, 3, 5]
}

test "a search by a box" {
  expect town().search(:within, box(0, 0, 20, 10)) == [0, 1, 2, 5]
  expect town().search(:crosses, box(0, 0, 20, 10)) == [3]
  expect town().search(:contains, box(0, 0, 20, 10)) == []
}

test "a search by the empty shape" {
  expect town().search(:equals, Shape()) == [4]
  expect town().search(:disjoint, Shape()) == [0, 1, 2, 3, 4, 5]
  expect town().search(:covers, Shape()) == []
}

test "the pairs in a layer" {
  expect town().pairs(:touches) == [(0, 1), (0, 2), (0, 5)]
  expect town().pairs(:crosses) == [(0, 3), (1, 3), (3, 5)]
  expect town().pairs(:equals) == [(1, 5)]
  expect town().pairs(:within) == [(1, 5), (5, 1)]
}

test "a join" {
  points = Layer([point(5, 5), point(12, 8), point(10, 5)])
  expect points.join(:within, town()) == [(0, 2), (1, 1), (1, 5)]
  expect town().join(:contains, points) == [(1, 1), (2, 0), (5, 1)]
  expect town().join(:equals, town())
    == [(0, 0), (1, 1), (1, 5), (2, 2), (3, 3), (4, 4), (5, 1), (5, 5)]
  expect town().join(:disjoint, Layer()) == []
}

test "members are added, replaced and removed" {
  var layer = town()
  expect layer.remove(5) == box(10, 0, 20, 10)
  expect layer.remove(5) is none
  expect layer.replace(5, point(5, 5)) is none
  expect [5, 6, -1].all(number => layer.get(number) is none)
  expect layer.add(point(12, 8)) == 6
  expect layer.replace(2, box(11, 7, 13, 9)) == box(4, 4, 6, 6)
  expect layer.size() == 6
  expect layer.search(:intersects, point(12, 8)) == [1, 2, 6]
  expect layer.search(:intersects, point(5, 5)) == []
}

test "a layer that's been emptied still gives out new numbers, and so does a copy of it" {
  var layer = Layer([point(0, 0)])
  _ = layer.remove(0)
  var other = copy layer
  expect layer.add(point(1, 1)) == 1
  expect other.size() == 0
  expect other.add(point(2, 2)) == 1
}

test "a copy of a layer and its original are changed separately" {
  var original = Layer([point(1, 1), point(2, 2)])
  var other = copy original
  _ = original.remove(0)
  _ = other.replace(1, point(1, 1))
  expect original.search(:equals, point(1, 1)) == []
  expect other.search(:equals, point(1, 1)) == [0, 1]
  expect original.search(:equals, point(2, 2)) == [1]
  expect original.add(point(3, 3)) == 2 and other.add(point(3, 3)) == 2
}

test "a member may become empty, or stop being empty" {
  var layer = Layer([Shape(), box(0, 0, 4, 4), Shape()])
  expect layer.pairs(:equals) == [(0, 2)]
  _ = layer.replace(0, box(0, 0, 4, 4))
  _ = layer.replace(1, Shape())
  expect layer.pairs(:equals) == [(1, 2)]
  expect layer.search(:contains, point(2, 2)) == [0]
  _ = layer.remove(2)
  expect layer.search(:equals, Shape()) == [1]
  expect layer.add(Shape()) == 3
}

// Returns the relations that searches find between a member of these polygons and the shape.
fn relations_found(polygons: [Polygon], shape: Shape) -> List<Relation> {
  layer = Layer([Shape(polygons: polygons)])
  Relation.all.filter(relation => layer.search(relation, shape) == [0])
}

test "the walls between a member's polygons are inside it, until one polygon is left out" {
  var row = List.filled_by(10, i => Polygon { shell: rectangle(10 * i, 0, 10 * i + 10, 10) })
  corridor = box(5, 2, 95, 8)
  wall = Shape.polyline([Point(50, 0), Point(50, 10)])
  room = box(50, 0, 60, 10)
  for shape in [corridor, wall, room] {
    expect relations_found(row, shape) == [:intersects, :contains, :covers]
  }

  _ = row.remove(5)
  expect relations_found(row, corridor) == [:intersects, :overlaps]
  expect relations_found(row, wall) == [:intersects, :touches, :covers]
  expect relations_found(row, room) == [:intersects, :touches]
}

const low = Int.min_value()
const high = Int.max_value()

test "members may reach the ends of Int" {
  layer = Layer([
    Shape.polyline([Point(low, low), Point(high, high)]),
    Shape.polygon([Point(low, low), Point(high, low), Point(high, high)]),
    point(high, high),
  ])

  expect layer.search(:intersects, point(1, 0)) == [1]
  expect layer.search(:intersects, point(0, 1)) == []
  expect layer.search(:touches, point(high, high)) == [0, 1]
  expect layer.search(:equals, point(high, high)) == [2]
}

test "empty members equal each other, and meet nothing even at the ends of Int" {
  corner = point(each(low, 0, high), each(low, 0, high))
  layer = Layer([Shape(), corner, Shape()])
  expect layer.pairs(:equals) == [(0, 2)]
  expect layer.pairs(:disjoint) == [(0, 1), (0, 2), (1, 2)]
  expect layer.search(:covered_by, corner) == [1]
}

test "empty members aren't mistaken for the lowest point" {
  layer = Layer([Shape(), point(low, low), Shape(), point(low, low)])
  expect layer.pairs(:equals) == [(0, 2), (1, 3)]
  expect layer.pairs(:intersects) == [(1, 3)]
  expect layer.pairs(:disjoint) == [(0, 1), (0, 2), (0, 3), (1, 2), (2, 3)]
}

// The box around a shape's vertices, which an empty shape doesn't have.
fn box_around(shape: Shape) -> Bounds? {
  var found = Bounds((try shape.marks.first()).at)
  for mark in shape.marks { found = found.union(Bounds(mark.at)) }
  found
}

fn share_a_box(a: Shape, b: Shape) -> Bool {
  box_around(a) is some(first) and box_around(b) is some(second) and first.meets(second)
}

fn shape_at_the_ends(edit rng: Rng) -> Shape {
  ends = [low, 0, high]
  Shape(points: List.filled_by(rng.below(3), _ => Point(ends[rng.below(3)], ends[rng.below(3)])))
}

test "a question only looks at members that it finds, or whose boxes meet its own" (seed: u64) {
  var rng = random.new(seed), layer = Layer(List.filled_by(12, _ => shape_at_the_ends(edit rng)))
  for _ in 0..6 {
    _ = layer.replace(rng.below(12), shape_at_the_ends(edit rng))
  }

  question = shape_at_the_ends(edit rng)
  for relation in Relation.all.filter(relation => relation != :disjoint) {
    var looked_at = List<Int>()
    found = layer.matches(relation, Prepared(question), number => {
      looked_at.push(number)
      true
    })

    for number in looked_at {
      expect found.has(number) or share_a_box(layer.members[number].shape, question)
    }
  }
}
