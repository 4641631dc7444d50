// Timed jobs with a large shape that winds around the small ones, or passes them many times.
import math { tau }
import relate { Layer, Point, Polygon, Relation, Shape }
import ../tests/rectangles { box }
import ./jobs { Jobs, unoptimized }

fn rounded(number: F64) -> Int { number.round().to_int() else panic("the shapes aren't huge") }

fn polar(radius: Int, angle: F64) -> Point {
  Point(rounded(F64(radius) * angle.cos()), rounded(F64(radius) * angle.sin()))
}

fn circle(radius: Int, sides: Size) -> List<Point> {
  List.filled_by(sides, i => polar(radius, tau * F64(i) / F64(sides)))
}

fn moved(points: [Point], right: Int, up: Int) -> List<Point> {
  points.map(point => Point(point.x + right, point.y + up))
}

fn one_in(step: Int, points: [Point]) -> List<Point> { points.chunks(step).map(chunk => chunk[0]) }

fn layer_of(points: [Point]) -> Layer { Layer(points.map(point => Shape.point(point))) }

// Whether the layer's one member has the relation to the shape.
fn finds(layer: Layer, relation: Relation, shape: Shape) -> Bool {
  layer.search(relation, shape) == [0]
}

// The land near a route, as 1,500 discs that overlap.
fn land() -> Shape {
  Shape(polygons: List.filled_by(1500, k => {
    Polygon { shell: moved(circle(5000, 32), 20 * k, rounded(3000.0 * (F64(k) / 100.0).sin())) }
  }))
}

fn check_discs(jobs: Jobs) {
  jobs.check_job("squares inside overlapping discs", () => {
    layer = Layer([land()])
    squares = Layer(List.filled_by(500, j => box(60 * j, 0, 60 * j + 50, 50)))
    layer.join(:contains, squares).size == 500
      and finds(layer, :touches, Shape.point(Point(-5000, 0)))
      and finds(layer, :disjoint, Shape.point(Point(-5001, 0)))
      and finds(layer, :overlaps, box(-5010, -10, -4990, 10))
  })

  jobs.check_job("larger squares, which hundreds of the discs' edges cross", () => {
    squares = Layer(List.filled_by(500, j => box(55 * j, -2000, 55 * j + 4000, 2000)))
    squares.search(:within, land()).size == 500
  })
}

fn wavy_rows() -> List<Point> {
  List.filled_by(50_000, at => {
    (row, step) = (at / 50, at % 50)
    i = if row % 2 == 0 { step } else { 49 - step }
    Point(1000 * i, rounded(3000.0 * (F64(i) / 3.0).sin()) + 20 * row)
  })
}

fn comb() -> Shape {
  Shape.polygon(wavy_rows() + [Point(-50, 19_980), Point(-50, 0)])
}

fn check_comb(jobs: Jobs) {
  jobs.check_job("points on the edge of a wavy comb, and just above it", () => {
    (layer, vertices) = (Layer([comb()]), one_in(23, wavy_rows()))
    (on, above) = (layer_of(vertices), layer_of(moved(vertices, 0, 5)))
    relations = [Relation.intersects, :touches, :contains, :disjoint]
    relations.map(relation => layer.join(relation, on).size) == [2174, 2174, 0, 0]
      and relations.map(relation => layer.join(relation, above).size) == [1108, 44, 1064, 1066]
  })

  jobs.check_job("a search of all its vertices by the comb", () => {
    layer_of(wavy_rows()).search(:touches, comb()).size == 50_000
  })
}

fn coil(start: Int) -> List<Point> { List.filled_by(25_000, i => polar(start + i, F64(i) / 10.0)) }

fn spiral_shell() -> List<Point> { coil(1020) + coil(1000).reversed() }

fn check_spiral(jobs: Jobs) {
  jobs.check_job("points on the edge of a spiral", () => {
    layer = Layer([Shape.polygon(spiral_shell())])
    points = layer_of(one_in(100, spiral_shell()))
    [Relation.intersects, :touches, :contains].map(relation => layer.join(relation, points).size)
      == [500, 500, 0]
  })
}

fn bands() -> Shape {
  Shape(polygons: List.filled_by(6000, k => {
    Polygon { shell: circle(2000 * k + 2000, 64), holes: [circle(2000 * k + 1000, 64)] }
  }))
}

fn check_bands(jobs: Jobs) {
  jobs.check_job("searches and a join on the edges of nested bands", () => {
    (layer, on_the_edge) = (Layer([bands()]), box(997, -3, 1003, 3))
    spots = List.filled_by(12_000, k => polar(1000 * k + 1000, tau * F64(7 * k % 64) / 64.0))
    squares = Layer(spots.map(at => box(at.x - 3, at.y - 3, at.x + 3, at.y + 3)))
    squares.join(:overlaps, layer).size == 12_000
      and finds(layer, :intersects, on_the_edge)
      and finds(layer, :overlaps, on_the_edge)
      and layer.search(:contains, on_the_edge).is_empty()
      and finds(layer, :touches, Shape.point(Point(1000, 0)))
      and finds(layer, :disjoint, Shape.point(Point(0, 0)))
      and finds(layer, :contains, box(1497, -3, 1503, 3))
  })
}

pub fn check_winding_shapes(jobs: Jobs) {
  check_discs(jobs)
  check_comb(jobs)
  check_spiral(jobs)
  check_bands(jobs)
}

fn main() { check_winding_shapes(unoptimized) }
