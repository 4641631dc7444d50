// A slow model, which shares no geometry with the package. It cuts the plane along a vertical line
// at every vertex and crossing, takes a sample of each piece, and asks the definitions where that
// is. It's only for coordinates from 0 to 8.
import ../relate { Part, Point, Polygon, Relation }
import ./notation { Drawing }

pub data Ratio { top: Int, bottom: Int }

pub fn Ratio.new(top: Int, bottom: Int = 1) -> Ratio {
  common = top.gcd(bottom) * bottom.sign()
  Ratio { top: top / common, bottom: bottom / common }
}

// The point (x / scale, y / scale).
pub data Probe { x: Int, y: Int, scale: Int }

pub fn Probe.new(x: Ratio, y: Ratio) -> Probe {
  Probe { x: x.top * y.bottom, y: y.top * x.bottom, scale: x.bottom * y.bottom }
}

// The step is too short to reach any edge that doesn't pass through the probe.
fn Probe.nudged(self, dx: Int, dy: Int) -> Probe {
  Probe { x: @x * 1000 + dx, y: @y * 1000 + dy, scale: @scale * 1000 }
}

data Edge { x: Int, y: Int, dx: Int, dy: Int }

fn edges_of(path: [Point]) -> List<Edge> {
  List.filled_by(path.size - 1, i => {
    Edge {
      x: path[i].x,
      y: path[i].y,
      dx: path[i + 1].x - path[i].x,
      dy: path[i + 1].y - path[i].y,
    }
  })
}

fn ring_edges(ring: [Point]) -> List<Edge> { edges_of(ring + [ring[0]]) }

fn polygon_edges(polygon: Polygon) -> List<Edge> {
  ring_edges(polygon.shell) + polygon.holes.flat_map(hole => ring_edges(hole))
}

fn Edge.leftness(self, probe: Probe) -> Int {
  @dx * (probe.y - @y * probe.scale) - @dy * (probe.x - @x * probe.scale)
}

fn Edge.has(self, probe: Probe) -> Bool {
  @leftness(probe) == 0
    and min(@x, @x + @dx) * probe.scale <= probe.x <= max(@x, @x + @dx) * probe.scale
    and min(@y, @y + @dy) * probe.scale <= probe.y <= max(@y, @y + @dy) * probe.scale
}

// How many times the ring goes counterclockwise around a probe that isn't on it.
fn winding(ring: [Point], probe: Probe) -> Int {
  ring_edges(ring).sum(edge => {
    climb = Int((edge.y + edge.dy) * probe.scale > probe.y) - Int(edge.y * probe.scale > probe.y)
    if climb == edge.leftness(probe).sign() { climb } else { 0 }
  })
}

fn is_filled(polygon: Polygon, probe: Probe) -> Bool {
  winding(polygon.shell, probe) != 0 and polygon.holes.all(hole => winding(hole, probe) == 0)
}

// Returns a nearby probe in each of the wedges that the edges make around this one.
fn surroundings(probe: Probe, edges: [Edge]) -> List<Probe> {
  through = edges.filter(edge => edge.has(probe))
  if through.is_empty() { return [probe] }
  var rays = through.flat_map(edge => [(edge.dx, edge.dy), (-edge.dx, -edge.dy)])
  rays.extend([(1, 0), (0, 1), (-1, 0), (0, -1)])
  rays
    .flat_map(a => rays.filter(b => a < b).map(b => probe.nudged(a.0 + b.0, a.1 + b.1)))
    .filter(near => not through.any(edge => edge.has(near)))
}

pub fn part_at(drawing: Drawing, probe: Probe) -> Part {
  around = surroundings(probe, drawing.polygons.flat_map(polygon_edges))
  filled = around.count(near => drawing.polygons.any(polygon => is_filled(polygon, near)))
  if filled == around.size { return :interior }
  if filled > 0 { return :boundary }

  ends = drawing.polylines.flat_map(line => [line[0], line[line.size - 1]])
  if ends.count(end => dot(end).has(probe)) % 2 == 1 { return :boundary }
  if strokes(drawing).any(edge => edge.has(probe)) { :interior } else { :exterior }
}

fn dot(point: Point) -> Edge { Edge { x: point.x, y: point.y, dx: 0, dy: 0 } }

fn strokes(drawing: Drawing) -> List<Edge> {
  drawing.points.map(dot) + drawing.polylines.flat_map(line => edges_of(line))
}

// Returns each cut with a 0, and a number from each gap between or beyond them with a 1.
fn cuts_and_gaps(take cuts: List<Ratio>) -> List<(Ratio, Int)> {
  cuts.extend([Ratio(-1), Ratio(9)])
  cuts.sort_with((a, b) => a.top * b.bottom < b.top * a.bottom)
  cuts.dedup()
  gaps = List.filled_by(cuts.size - 1, i => {
    (Ratio(cuts[i].top + cuts[i + 1].top, cuts[i].bottom + cuts[i + 1].bottom), 1)
  })

  cuts.map(cut => (cut, 0)) + gaps
}

fn crossing_x(a: Edge, b: Edge) -> Ratio? {
  scale = a.dx * b.dy - a.dy * b.dx
  if scale <= 0 { return none }  // If they do cross, it's found with the edges in the other order.
  share = (b.x - a.x) * b.dy - (b.y - a.y) * b.dx
  probe = Probe { x: a.x * scale + a.dx * share, y: a.y * scale + a.dy * share, scale }
  if a.has(probe) and b.has(probe) { Ratio(probe.x, scale) } else { none }
}

fn heights_at(edge: Edge, x: Ratio) -> List<Ratio> {
  if edge.dx == 0 { return [Ratio(edge.y), Ratio(edge.y + edge.dy)] }
  y = Ratio(edge.y * edge.dx * x.bottom + edge.dy * (x.top - edge.x * x.bottom), edge.dx * x.bottom)
  if edge.has(Probe(x, y)) { [y] } else { [] }
}

// Returns a probe in each piece of the plane, with that piece's dimension.
fn samples(edges: [Edge]) -> List<(Probe, Int)> {
  vertices = edges.flat_map(edge => [Ratio(edge.x), Ratio(edge.x + edge.dx)])
  crossings = edges.flat_map(a => edges.filter_map(b => crossing_x(a, b)))
  cuts_and_gaps(vertices + crossings).flat_map(((x, width)) => {
    column = cuts_and_gaps(edges.flat_map(edge => heights_at(edge, x)))
    column.map(((y, height)) => (Probe(x, y), width + height))
  })
}

pub fn table_text(first: Drawing, second: Drawing) -> Text {
  rings = (first.polygons + second.polygons).flat_map(polygon_edges)
  var dimensions = [-1; 9]
  for (probe, dimension) in samples(strokes(first) + strokes(second) + rings) {
    cell = 3 * Int(part_at(first, probe)) + Int(part_at(second, probe))
    dimensions[cell] = max(dimensions[cell], dimension)
  }

  dimensions.map(dimension => if dimension < 0 { "F" } else { "{dimension}" }).join("")
}

// Each ring goes once around all that it encloses, each hole only takes away what's there, and
// every edge borders some area.
pub fn is_valid(polygon: Polygon) -> Bool {
  edges = polygon_edges(polygon)
  probes = samples(edges).map(((probe, _)) => probe)
  on_edges = probes.filter(probe => edges.any(edge => edge.has(probe)))
  if not on_edges.all(probe => surroundings(probe, edges).any(near => is_filled(polygon, near))) {
    return false
  }

  off_edges = probes.filter(probe => not edges.any(edge => edge.has(probe)))
  windings = Set.of(off_edges.map(probe => winding(polygon.shell, probe)))
  (windings == Set.of([0, 1]) or windings == Set.of([0, -1]))
    and polygon.holes.all(hole => is_valid(Polygon { shell: hole }))
    and off_edges.all(probe => {
      polygon.holes.count(hole => winding(hole, probe) != 0) <= winding(polygon.shell, probe).abs()
    })
}

// Whether README.md's rule for a relation holds, given the text of the drawings' table. The shapes'
// dimensions come from what was drawn, where the package reads them from its table.
pub fn holds(relation: Relation, first: Drawing, second: Drawing, symbols: Str) -> Bool {
  intersect = [0, 1, 3, 4].any(cell => symbols[cell] != 'F')
  first_is_inside = symbols[2] == 'F' and symbols[5] == 'F'
  second_is_inside = symbols[6] == 'F' and symbols[7] == 'F'
  common = symbols[0].to_digit(10).map(digit => Int(digit)) else -1
  both_stick_out = not first_is_inside and not second_is_inside
  dimensions = [dimension_of(first), dimension_of(second)]
  match relation {
    :equals => first_is_inside and second_is_inside
    :intersects => intersect
    :disjoint => not intersect
    :touches => intersect and common < 0
    :covers => intersect and second_is_inside
    :covered_by => intersect and first_is_inside
    :contains => common >= 0 and second_is_inside
    :within => common >= 0 and first_is_inside
    :overlaps => both_stick_out and dimensions.all(dimension => dimension == common)
    :crosses => both_stick_out and dimensions.any(dimension => 0 <= common < dimension)
  }
}

fn dimension_of(drawing: Drawing) -> Int {
  if not drawing.polygons.is_empty() { return 2 }
  if not drawing.polylines.is_empty() { return 1 }
  if drawing.points.is_empty() { -1 } else { 0 }
}
