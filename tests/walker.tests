// A second model, for shapes that are too large or too far apart for the one in model.tests. It
// shares no geometry with that one or with the package, and takes any Int as a coordinate.
//
// It stops at every vertex and crossing, and asks the definitions about that point, each edge that
// leaves it, and each wedge between those edges. Every piece of the plane reaches such a stop.
import big { Integer }
import ../relate { ExactPoint, Fraction, InvalidShape, Part, Point, Polygon, Ring }
import ./notation { Drawing }

data Vector { x: i128, y: i128 }

fn Vector.to_the_left(self) -> Vector { Vector { x: -@y, y: @x } }
fn Vector.opposite(self) -> Vector { Vector { x: -@x, y: -@y } }

fn Vector.heads_like(self, other: Vector) -> Bool {
  (@x.sign(), @y.sign()) == (other.x.sign(), other.y.sign())
    and @cross(whole(other.x), whole(other.y)).is_zero()
}

fn Vector.cross(self, x: Integer, y: Integer) -> Integer { whole(@x).mul(y).sub(whole(@y).mul(x)) }

fn whole(number: i128) -> Integer { Integer.from_i128(number) }

// The point (x / scale, y / scale), moved along each drift in turn. The first of those moves is
// vanishingly short, and so is each later one beside the one before it.
//
// Its `place` is twice its coordinates, with an odd number for all that lies between two Ints. That
// is enough to compare it with a vertex.
pub type Probe { x: Integer, y: Integer, scale: Integer, drifts: List<Vector>, place: Vector }

fn Probe.new(take x: Integer, take y: Integer, take scale: Integer) -> Probe {
  place = Vector { x: doubled(x, scale), y: doubled(y, scale) }
  Probe { x, y, scale, drifts: [], place }
}

fn doubled(top: Integer, bottom: Integer) -> i128 {
  division = top.div_rem_floor(bottom) else panic("a scale is positive")
  floor = division.quotient.to_i128() else panic("a probe is near the grid")
  2 * floor + Int(not division.remainder.is_zero())
}

pub fn probe_at(point: ExactPoint) -> Probe {
  ExactPoint { x, y } = point
  Probe(
    x.numerator.mul(y.denominator),
    y.numerator.mul(x.denominator),
    x.denominator.mul(y.denominator),
  )
}

// Rounds each coordinate to the nearest whole number. A half goes up.
pub fn rounded(point: ExactPoint) -> Probe { Probe(nearest(point.x), nearest(point.y), whole(1)) }

fn nearest(fraction: Fraction) -> Integer {
  division =
    fraction.numerator.div_rem_floor(fraction.denominator) else panic("it has a denominator")
  goes_up = division.remainder.mul_int(2).compare(fraction.denominator) >= 0
  division.quotient.add_int(Int(goes_up))
}

fn Probe.drifted(self, drift: Vector) -> Probe {
  x = if @place.x % 2 == 0 { @place.x + drift.x.sign() } else { @place.x }
  y = if @place.y % 2 == 0 { @place.y + drift.y.sign() } else { @place.y }
  Probe { ..self, drifts: @drifts + [drift], place: Vector { x, y } }
}

fn Probe.is_at(self, point: Point) -> Bool { @place == place_of(point) }

fn place_of(point: Point) -> Vector { Vector { x: 2 * i128(point.x), y: 2 * i128(point.y) } }

// `low` and `high` are the places of its box's corners. A lone point is an edge that goes nowhere.
data Edge { start: Point, step: Vector, low: Vector, high: Vector }

fn Edge.new(start: Point, end: Point) -> Edge {
  Edge {
    start,
    step: Vector { x: i128(end.x) - start.x, y: i128(end.y) - start.y },
    low: place_of(Point(min(start.x, end.x), min(start.y, end.y))),
    high: place_of(Point(max(start.x, end.x), max(start.y, end.y))),
  }
}

fn edges_of(path: [Point]) -> List<Edge> {
  List.filled_by(path.size - 1, i => Edge(path[i], path[i + 1]))
}

fn Edge.is_dot(self) -> Bool { @low == @high }

// Returns 1 to the left of the edge's line, -1 to its right, and 0 on it.
fn Edge.side_of(self, probe: Probe) -> Int {
  right = probe.x.sub(probe.scale.mul_int(@start.x))
  up = probe.y.sub(probe.scale.mul_int(@start.y))
  var side = @step.cross(right, up).sign()
  for drift in probe.drifts {
    if side == 0 { side = @step.cross(whole(drift.x), whole(drift.y)).sign() }
  }

  side
}

fn Edge.has(self, probe: Probe) -> Bool {
  @low.x <= probe.place.x <= @high.x and @low.y <= probe.place.y <= @high.y and @side_of(probe) == 0
}

// How many times a ring goes counterclockwise around a probe that isn't on it.
fn winding(ring: [Edge], probe: Probe) -> Int {
  ring.sum(edge => {
    if probe.place.y < edge.low.y or probe.place.y >= edge.high.y { return 0 }
    if probe.place.x > edge.high.x { return 0 }
    climb = Int(edge.step.y.sign())
    if probe.place.x < edge.low.x or edge.side_of(probe) == climb { climb } else { 0 }
  })
}

// Returns both directions of each edge that reaches the probe.
fn rays(probe: Probe, edges: [Edge]) -> List<Vector> {
  edges
    .filter(edge => not edge.is_dot() and edge.has(probe))
    .flat_map(edge => [edge.step, edge.step.opposite()])
}

// Returns a probe in each of the wedges that the edges make around this one.
fn surroundings(probe: Probe, edges: [Edge]) -> List<Probe> {
  wedges = rays(probe, edges).map(ray => probe.drifted(ray).drifted(ray.to_the_left()))
  if wedges.is_empty() { [probe.drifted(Vector { x: 1, y: 0 })] } else { wedges }
}

data Area { shell: List<Edge>, holes: List<List<Edge>> }

fn Area.new(polygon: Polygon) -> Area {
  Area {
    shell: edges_of(polygon.shell + [polygon.shell[0]]),
    holes: polygon.holes.map(hole => edges_of(hole + [hole[0]])),
  }
}

fn Area.edges(self) -> List<Edge> { @shell + @holes.flat_map(hole => hole) }

fn Area.fills(self, probe: Probe) -> Bool {
  winding(@shell, probe) != 0 and @holes.all(hole => winding(hole, probe) == 0)
}

// A drawing, in the form that this model reads.
pub type Figure { areas: List<Area>, borders: List<Edge>, strokes: List<Edge>, ends: List<Point> }

pub fn Figure.new(drawing: Drawing) -> Figure {
  areas = drawing.polygons.map(polygon => Area(polygon))
  dots = drawing.points.map(point => Edge(point, point))
  Figure {
    borders: areas.flat_map(area => area.edges()),
    areas,
    strokes: dots + drawing.polylines.flat_map(line => edges_of(line)),
    ends: drawing.polylines.flat_map(line => [line[0], line[line.size - 1]]),
  }
}

fn Figure.edges(self) -> List<Edge> { @borders + @strokes }

pub fn Figure.part_at(self, probe: Probe) -> Part {
  around = surroundings(probe, @borders)
  filled = around.count(near => @areas.any(area => area.fills(near)))
  if filled == around.size { return :interior }
  if filled > 0 or @ends.count(end => probe.is_at(end)) % 2 == 1 { return :boundary }
  if @strokes.any(edge => edge.has(probe)) { :interior } else { :exterior }
}

fn crossing(a: Edge, b: Edge) -> Probe? {
  if a.high.x < b.low.x or b.high.x < a.low.x or a.high.y < b.low.y or b.high.y < a.low.y {
    return none
  }

  scale = b.step.cross(whole(a.step.x), whole(a.step.y))
  if scale.sign() <= 0 { return none }  // If they do cross, it's found in the other order.
  share = b.step.cross(whole(i128(b.start.x) - a.start.x), whole(i128(b.start.y) - a.start.y))
  if share.sign() < 0 or share.compare(scale) > 0 { return none }
  x = scale.mul_int(a.start.x).add(share.mul(whole(a.step.x)))
  y = scale.mul_int(a.start.y).add(share.mul(whole(a.step.y)))
  probe = Probe(x, y, scale)
  if b.has(probe) { probe } else { none }
}

// Returns every vertex and every crossing, once each.
fn stops(edges: [Edge]) -> List<Probe> {
  vertices = edges.flat_map(edge => {
    start = Probe(whole(edge.start.x), whole(edge.start.y), whole(1))
    [start, Probe(start.x.add(whole(edge.step.x)), start.y.add(whole(edge.step.y)), whole(1))]
  })

  crossings = edges.flat_map(a => edges.filter_map(b => crossing(a, b)))
  var found = List<Probe>()
  for probe in vertices + crossings {
    if not found.any(known => is_same_point(known, probe)) { found.push(probe) }
  }

  found
}

pub fn is_same_point(a: Probe, b: Probe) -> Bool {
  a.place == b.place
    and a.x.mul(b.scale) == b.x.mul(a.scale)
    and a.y.mul(b.scale) == b.y.mul(a.scale)
}

// Returns a probe in each piece of the plane that reaches this point, with that piece's dimension.
fn samples_around(probe: Probe, edges: [Edge]) -> List<(Probe, Int)> {
  [(probe, 0)]
    + rays(probe, edges).map(ray => (probe.drifted(ray), 1))
    + surroundings(probe, edges).map(near => (near, 2))
}

pub fn table_text(first: Figure, second: Figure) -> Text {
  edges = first.edges() + second.edges()
  var dimensions = [-1, -1, -1, -1, -1, -1, -1, -1, 2]
  for stop in stops(edges) {
    for (probe, dimension) in samples_around(stop, edges) {
      cell = 3 * Int(first.part_at(probe)) + Int(second.part_at(probe))
      dimensions[cell] = max(dimensions[cell], dimension)
    }
  }

  dimensions.map(dimension => if dimension < 0 { "F" } else { "{dimension}" }).join("")
}

// Returns how many nodes the two figures make, and how many edges there are between those nodes.
// A vertex that a path runs straight through counts as a node.
pub fn nodes_and_edges(first: Figure, second: Figure) -> (Int, Int) {
  edges = first.edges() + second.edges()
  nodes = stops(edges)
  ends = nodes.sum(node => {
    var leaving = List<Vector>()
    for ray in rays(node, edges) {
      if leaving.any(known => known.heads_like(ray)) { continue }
      probe = node.drifted(ray)
      if edges.any(edge => edge.has(probe)) { leaving.push(ray) }
    }

    leaving.size
  })

  (nodes.size, ends / 2)
}

// Returns 2 if the two parts meet all around this point, 1 if they meet along something that leaves
// it, 0 if they only meet at it, and -1 if it isn't in both.
pub fn dimension_at(
  point: ExactPoint,
  first: Figure,
  row: Part,
  second: Figure,
  column: Part,
) -> Int {
  probe = probe_at(point)
  edges = first.edges() + second.edges()
  samples = samples_around(probe, edges)
  inside =
    samples.filter(((near, _)) => first.part_at(near) == row and second.part_at(near) == column)
  if not inside.any(((_, dimension)) => dimension == 0) { return -1 }
  if inside.size == samples.size { return 2 }
  Int(inside.size > 1)
}

// A point of a ring has to border some area, and the ring has to go around all of it once, one way.
fn is_tangled_at(ring: [Edge], probe: Probe) -> Bool {
  windings =
    Set.of(surroundings(probe, ring).map(near => winding(ring, near))).difference(Set.of([0]))
  windings != Set.of([1]) and windings != Set.of([-1])
}

// A point of a ring has to border some of the polygon, and holes may only take away what's there.
fn Area.is_misplaced_at(self, probe: Probe) -> Bool {
  around = surroundings(probe, @edges())
  not around.any(near => @fills(near))
    or around.any(near => @holes_over(near) > winding(@shell, near).abs())
}

fn Area.holes_over(self, probe: Probe) -> Int { @holes.count(hole => winding(hole, probe) != 0) }

// Whether the test holds anywhere on these edges.
fn is_anywhere(edges: [Edge], is_flaw: fn(Probe) -> Bool) -> Bool {
  stops(edges).any(stop => {
    samples_around(stop, edges)
      .any(((probe, _)) => edges.any(edge => edge.has(probe)) and is_flaw(probe))
  })
}

fn is_tangled(ring: [Edge]) -> Bool { is_anywhere(ring, probe => is_tangled_at(ring, probe)) }

pub fn is_valid(polygon: Polygon) -> Bool {
  area = Area(polygon)
  not is_tangled(area.shell)
    and not area.holes.any(hole => is_tangled(hole))
    and not is_anywhere(area.edges(), probe => area.is_misplaced_at(probe))
}

// Whether what a refusal says is true of the piece that it names, at the point that it names.
pub fn is_fair(refusal: InvalidShape, drawing: Drawing) -> Bool {
  match refusal {
    :polyline_without_length(line) => edges_of(drawing.polylines[line]).all(edge => edge.is_dot())
    :ring_without_area(ring) => is_flat(ring_named(ring, drawing))
    :tangled_ring(ring, at) => {
      edges = ring_named(ring, drawing)
      probe = probe_at(at)
      edges.any(edge => edge.has(probe))
        and is_tangled_at(edges, probe)
        and names_a_true_fault(refusal, ring_faults(edges, probe))
    }
    :misplaced_hole(polygon, at) => {
      area = Area(drawing.polygons[polygon])
      probe = probe_at(at)
      area.edges().any(edge => edge.has(probe))
        and area.is_misplaced_at(probe)
        and names_a_true_fault(refusal, area.hole_faults(probe))
    }
  }
}

// Something that a message may say of a point, and whether it's so.
data Fault { words: Text, is_true: Bool }

fn names_a_true_fault(refusal: InvalidShape, faults: [Fault]) -> Bool {
  faults.any(fault => fault.is_true and "{refusal}".contains(fault.words))
}

fn ring_faults(ring: [Edge], probe: Probe) -> List<Fault> {
  windings = surroundings(probe, ring).map(near => winding(ring, near))
  runs_both_ways = windings.any(turns => turns > 0) and windings.any(turns => turns < 0)
  [
    Fault { words: "is twisted", is_true: runs_both_ways },
    Fault { words: "goes twice around an area", is_true: windings.any(turns => turns.abs() > 1) },
    Fault { words: "has no width", is_true: windings.all(turns => turns == 0) },
  ]
}

fn Area.hole_faults(self, probe: Probe) -> List<Fault> {
  around = surroundings(probe, @edges())
  is_outside = around.any(near => @holes_over(near) > 0 and winding(@shell, near) == 0)
  is_bare = not around.any(near => @fills(near))
  [
    Fault { words: "goes outside the shell", is_true: is_outside },
    Fault { words: "overlaps another hole", is_true: around.any(near => @holes_over(near) > 1) },
    Fault { words: "leaves an edge with no area beside it", is_true: is_bare },
  ]
}

fn ring_named(ring: Ring, drawing: Drawing) -> List<Edge> {
  area = Area(drawing.polygons[ring.polygon])
  if ring.hole is some(hole) { area.holes[hole] } else { area.shell }
}

fn is_flat(ring: [Edge]) -> Bool {
  ring.all(a => ring.all(b => a.step.cross(whole(b.step.x), whole(b.step.y)).is_zero()))
}
