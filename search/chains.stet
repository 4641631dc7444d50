// A shape's edges, joined end to end, so that a long run of them can be passed over at once.
//
// A run and its chord, which is the segment between its ends, both lie in the run's hull. So
// putting the chord in place of the run doesn't change how often a ring goes around any point
// outside that.
import ../exact/bounds { Bounds }
import ../exact/grid { Point, Segment }
import ../exact/hull { Hull }
import ../sweep/marks { Mark, Role, edge_marks }

// A ring ends at the vertex that it starts at, and has its area on its left. The chain is halved
// into runs, down to single edges, and the run that's halved at vertex i has `hulls[i - 1]`.
pub type Chain { vertices: List<Point>, is_ring: Bool, hulls: List<Hull> }

// The edges between two of a chain's vertices.
data Run { first: Int, last: Int } where 0 <= first < last

fn Run.is_edge(self) -> Bool { @last - @first == 1 }
fn Run.middle(self) -> Int { (@first + @last) / 2 }

fn Run.halves(self) -> [Run; 2] {
  [Run { first: @first, last: @middle() }, Run { first: @middle(), last: @last }]
}

pub fn Chain.new(take vertices: List<Point>, is_ring: Bool) -> Chain {
  require vertices.size >= 2, not is_ring or vertices.first() == vertices.last()

  var chain = Chain { vertices, is_ring, hulls: [] }
  _ = chain.add_hulls(chain.whole())
  chain
}

// Returns the run's longest edge, which its hull follows.
fn Chain.add_hulls(edit self, run: Run) -> Segment {
  decreases run.last - run.first

  if run.is_edge() { return @chord(run) }
  [earlier, later] = run.halves()
  first = @add_hulls(earlier)
  @hulls.push(Hull.of_segment(first))  // This keeps the run's place, between those of its halves.
  second = @add_hulls(later)
  longest = if rough_length(first) >= rough_length(second) { first } else { second }
  @hulls[run.middle() - 1] = Hull(@vertices[run.first..run.last + 1], longest)
  longest
}

fn rough_length(edge: Segment) -> i128 {
  (i128(edge.end.x) - edge.start.x).abs() + (i128(edge.end.y) - edge.start.y).abs()
}

fn Chain.whole(self) -> Run { Run { first: 0, last: @vertices.size - 1 } }
fn Chain.chord(self, run: Run) -> Segment { Segment(@vertices[run.first], @vertices[run.last]) }

fn Chain.hull(self, run: Run) -> Hull {
  if run.is_edge() { Hull.of_segment(@chord(run)) } else { @hulls[run.middle() - 1] }
}

pub fn Chain.bounds(self) -> Bounds { @hull(@whole()).bounds }

// Whether one of its edges has a point in the box.
pub fn Chain.meets(self, box: Bounds) -> Bool { @run_meets(@whole(), box) }

fn Chain.run_meets(self, run: Run, box: Bounds) -> Bool {
  decreases run.last - run.first

  if not @hull(run).may_meet(box) { return false }
  if run.is_edge() { return true }
  [earlier, later] = run.halves()
  @run_meets(earlier, box) or @run_meets(later, box)
}

// Returns what the chain adds to its shape's depth, just below a point and a little to its right.
pub fn Chain.depth_below(self, point: Point) -> Int {
  if not @is_ring { return 0 }
  var depth = 0
  @visit_outline(
    @whole(),
    hull => hull.may_meet(Bounds(point)),
    (edge, _) => {
      // Each floor below the point adds 1, and each ceiling below it takes 1 away.
      heading = Int(edge.end.x > point.x) - Int(edge.start.x > point.x)
      if heading == edge.side_of(point) { depth += heading }
    },
  )

  depth
}

// Adds the marks of the edges whose hulls pass the test.
pub fn Chain.add_marks(self, is_near: fn(Hull) -> Bool, edit marks: List<Mark>) {
  @visit_outline(@whole(), is_near, (edge, is_chord) => {
    if not is_chord {
      marks.extend(edge_marks(edge.start, edge.end, @role_of(edge)))
    }
  })
}

fn Chain.role_of(self, edge: Segment) -> Role {
  if not @is_ring { :line } else if edge.start < edge.end { :floor } else { :ceiling }
}

// Visits the edges that are near. In place of the other runs, a ring has their chords.
fn Chain.visit_outline(self, run: Run, is_near: fn(Hull) -> Bool, visit: fn(Segment, Bool)) {
  decreases run.last - run.first

  chord = @chord(run)
  if not is_near(@hull(run)) {
    if @is_ring and chord.start != chord.end { visit(chord, true) }
  } else if run.is_edge() {
    visit(chord, false)
  } else {
    for half in run.halves() { @visit_outline(half, is_near, visit) }
  }
}

// Puts each edge of a shape in one chain.
pub fn chains_of(marks: [Mark]) -> List<Chain> {
  var ring_edges = List<Segment>(), line_edges = List<Segment>()
  for mark in marks {
    if not mark.opens_edge() { continue }
    match mark.role {
      :floor => ring_edges.push(mark.edge())
      :ceiling => ring_edges.push(Segment(mark.other_end, mark.at))
      :line => line_edges.push(mark.edge())
      :lone_point | :line_end => {}
    }
  }

  joined(ring_edges, is_ring: true) + joined(line_edges, is_ring: false)
}

// Where paths share a vertex, a chain may pass from one to another. A ring still closes, since as
// many edges leave a vertex as reach it. A line's edges may be followed either way.
fn joined(edges: [Segment], is_ring: Bool) -> List<Chain> {
  var junctions = Junctions { is_used: List.filled(edges.size, false) }
  for i, edge in edges {
    junctions.exits.get_or_insert(edge.start, []).push(Exit { edge: i, to: edge.end })
    if not is_ring {
      junctions.exits.get_or_insert(edge.end, []).push(Exit { edge: i, to: edge.start })
    }
  }

  var chains = List<Chain>()
  for i, edge in edges {
    if replace(edit junctions.is_used[i], true) { continue }
    var vertices: List<Point> = [edge.start, edge.end], last = edge
    while last.end != edge.start and junctions.follow(last) is some(next) {
      vertices.push(next)
      last = Segment(last.end, next)
    }

    chains.push(Chain(vertices, is_ring))
  }

  chains
}

type Junctions { exits: Map<Point, List<Exit>> = Map(), is_used: List<Bool> }
data Exit { edge: Int, to: Point }

// Weighing every exit would be quadratic where thousands of edges share a vertex.
const exits_weighed = 8

// Uses up an edge that goes on from this one, and returns where it leads. Any would do, but keeping
// left stays on one of several polygons that touch, so that a chain doesn't wander among them.
fn Junctions.follow(edit self, arrival: Segment) -> Point? {
  edit exits = try @exits.get(arrival.end)
  exits.last_items(exits_weighed).sort_with((a, b) => is_right_of(arrival, a.to, b.to))
  loop {
    exit = try exits.pop()
    if not replace(edit @is_used[exit.edge], true) { return exit.to }
  }
}

// Compares two ways to go on from an edge. Turning back counts as the farthest right.
fn is_right_of(arrival: Segment, a: Point, b: Point) -> Bool {
  (first, second) = (turn(arrival, a), turn(arrival, b))
  if first != second { first < second } else { Segment(arrival.end, a).side_of(b) > 0 }
}

fn turn(arrival: Segment, to: Point) -> Int {
  side = arrival.side_of(to)
  if side == 0 and not Segment(arrival.start, to).has(arrival.end) { -2 } else { side }
}
