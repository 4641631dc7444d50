// What must stay the same when shapes are drawn differently. Two Tables are only equal if their
// examples are too.
import random { Rng }
import ../relate { Fraction, Point, Polygon, Shape, Table }
import ./judge { expect_right_examples, unrounded_examples }
import ./notation { Drawing, moved, redrawn }
import ./scribbles { accepted_polygon, random_pair, random_polygon }

fn related(first: Drawing, second: Drawing) -> Table { first.shape().relate(second.shape()) }

// This leaves room for vertices at each sixth of every edge.
fn enlarged(drawing: Drawing) -> Drawing {
  moved(drawing, point => Point(6 * point.x, 6 * point.y))
}

fn with_more_vertices(edit rng: Rng, path: [Point], is_ring: Bool) -> List<Point> {
  var vertices = List<Point>()
  for i, start in path {
    vertices.push(start)
    if i == path.size - 1 and not is_ring { break }
    end = path[(i + 1) % path.size]
    for sixths in 0..=6 {
      if rng.below(4) > 0 { continue }
      x = start.x + (end.x - start.x) / 6 * sixths
      y = start.y + (end.y - start.y) / 6 * sixths
      vertices.push(Point(x, y))
    }
  }

  vertices
}

fn turned_around(edit rng: Rng, path: [Point], is_ring: Bool) -> List<Point> {
  start = if is_ring { rng.below(path.size) } else { 0 }
  vertices = path[start..] + path[..start]
  if rng.below(3) == 0 { vertices } else { vertices.reversed() }
}

test "swapping the shapes transposes the table" (seed: u64) {
  var rng = random.new(seed)
  for _ in 0..20 {
    (first, second) = random_pair(edit rng)
    expect related(second, first) == related(first, second).transposed()
  }
}

test "more vertices along the edges change nothing" (seed: u64) {
  var rng = random.new(seed)
  for _ in 0..20 {
    (first, second) = random_pair(edit rng)
    denser =
      redrawn(enlarged(first), (path, is_ring) => with_more_vertices(edit rng, path, is_ring))
    expect related(denser, enlarged(second)) == related(enlarged(first), enlarged(second))
  }
}

test "the direction, start and order of the pieces change nothing" (seed: u64) {
  var rng = random.new(seed)
  for _ in 0..20 {
    (first, second) = random_pair(edit rng)
    var turned = redrawn(first, (path, is_ring) => turned_around(edit rng, path, is_ring))
    rng.shuffle(edit turned.polylines)
    rng.shuffle(edit turned.polygons)
    expect related(turned, second) == related(first, second)
  }
}

fn refusal(drawing: Drawing) -> Text? {
  _ = drawing.shape() catch problem { return "{problem}" }
  none
}

test "more vertices and another direction don't change a refusal" (seed: u64) {
  var rng = random.new(seed)
  for size in 2..=8 {
    drawing = enlarged(Drawing { polygons: [random_polygon(edit rng, size)] })
    denser = redrawn(drawing, (path, is_ring) => with_more_vertices(edit rng, path, is_ring))
    turned = redrawn(denser, (path, is_ring) => turned_around(edit rng, path, is_ring))
    expect refusal(turned) == refusal(drawing)
  }
}

test "polygons touch just when their boundaries meet and their interiors don't" (seed: u64) {
  var rng = random.new(seed)
  for _ in 0..20 {
    first = Shape(polygons: [accepted_polygon(edit rng, 4)])
    found = first.relate(Shape(polygons: [accepted_polygon(edit rng, 4)]))
    expect found.holds(:touches)
      == (found.meets(:boundary, :boundary) and not found.meets(:interior, :interior))
  }
}

// This spreads the small grid over as much as all of the Ints, and leaves every edge almost
// parallel to the rest. It's linear and can be undone, so it keeps how shapes meet.
fn stretched(point: Point, factor: i128) -> Point {
  x = (factor + 1) * point.x + factor * point.y
  y = factor * point.x + (factor - 1) * point.y
  Point(Int(x + Int.min_value()), Int(y + Int.min_value()))
}

test "the table is the same for huge, thin copies of the shapes" (seed: u64) {
  var rng = random.new(seed)
  for bits in [8, 16, 24, 32, 48, 60] {
    (first, second) = random_pair(edit rng)
    factor = (1 << bits) - 1
    huge_first = moved(first, point => stretched(point, factor))
    huge_second = moved(second, point => stretched(point, factor))
    expect "{related(huge_first, huge_second)}" == "{related(first, second)}"
  }
}

const zoom = (1 << 61) - 1

fn zoomed(drawing: Drawing) -> Drawing {
  moved(drawing, point => Point((point.x - 4) * zoom, (point.y - 4) * zoom))
}

fn is_zoomed(huge: Fraction, small: Fraction) -> Bool {
  expected = small.numerator.sub(small.denominator.mul_int(4)).mul_int(zoom)
  huge.numerator.mul(small.denominator) == expected.mul(huge.denominator)
}

test "examples grow with their shapes, up to the ends of the Ints, and are then rounded" (
  seed: u64,
) {
  var rng = random.new(seed)
  (first, second) = random_pair(edit rng)
  (huge_first, huge_second) = (zoomed(first), zoomed(second))
  huge_table = related(huge_first, huge_second)
  huge_examples = unrounded_examples(huge_first, huge_second)
  for parts, small in unrounded_examples(first, second) {
    // This example is always one step from the shapes, whatever their size.
    if parts == (:exterior, :exterior) { continue }
    huge = try huge_examples.get(parts)
    expect is_zoomed(huge.x, small.x) and is_zoomed(huge.y, small.y)
    expect huge_table.meets(parts.0, parts.1)
  }

  expect_right_examples(huge_table, huge_first, huge_second)
}

// The proofs leave these rings out. A path and its mirror image go around equal and opposite areas.
test "a ring with a signed area of 0 is refused, in the same words both ways" (half: List<Point>) {
  ring = half + half.map(point => Point(-1 - point.x, point.y))
  shell: List<Point> = [Point(0, 0), Point(9, 0), Point(0, 9)]
  drawing = Drawing { polygons: [each(Polygon { shell: ring }, Polygon { shell, holes: [ring] })] }
  expect refusal(drawing) is not none
  expect refusal(redrawn(drawing, (path, _) => path.reversed())) == refusal(drawing)
}
