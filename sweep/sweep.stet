// Two shapes cut the plane into cells: nodes, the edges between them, and faces. No cell is partly
// in one part of a shape and partly in another, so a list of the cells decides the whole table.
//
// This finds them by the Bentley-Ottmann method. A line sweeps from left to right, holds the edges
// that it cuts in order from the bottom up, and stops at each vertex and each crossing.
import ../exact/grid { Point, Segment }
import ../exact/spot { Spot }
import ./cover { Cover }
import ./cursor_list { CursorList }
import ./marks { Mark }

// Where a cell is, from the node that it starts at. An edge follows its segment as far as the next
// node, and a face lies just above such an edge.
pub type Place = node | edge(Segment) | face_above(Segment)

// There's a cover for each of the two shapes.
pub data Cell { place: Place, covers: [Cover; 2] }

// Visits every cell but the unbounded face, in the order of the nodes that they start at. A face
// may be visited more than once. Each shape's marks have to be sorted.
pub fn visit_cells<E>(first: [Mark], second: [Mark], visit: fn(Spot, Cell) fails E) fails E {
  var sweep = Sweep { unread: [first, second] }
  while sweep.next_node() is some(node) {
    depths = sweep.lift_strands(node)
    sweep.pass(node, depths, cell => visit(node, cell))
  }
}

// Visits the cells that are in the first shape or on its boundary, without reading all of the
// second. `near` has the second's marks for each edge or point that meets the first, and may have
// others. `depth_below` returns the second's depth just below a point, and a little to its right.
//
// With some of its edges missing, the second's depths go wrong outside the first shape. So they're
// set right wherever a strand may come in.
pub fn visit_cells_of_first(
  first: [Mark],
  near: [Mark],
  depth_below: fn(Point) -> Int,
  visit: fn(Spot, Cell),
) {
  var sweep = Sweep { unread: [first, near] }
  while sweep.unread[0].first()?.at is some(vertex) and sweep.next_node() is some(node) {
    depths = sweep.lift_and_correct_strands(node, vertex, depth_below)
    sweep.pass(node, depths, cell => if cell.covers[0].part() != :exterior { visit(node, cell) })
  }
}

// The edges of one shape that run along a strand, and that shape's depth just above them.
data Bundle { lines: Int = 0, floors: Int = 0, ceilings: Int = 0, depth: Int = 0 }

fn Bundle.add(edit self, other: Bundle) {
  @lines += other.lines
  @floors += other.floors
  @ceilings += other.ceilings
}

fn Bundle.has_edges(self) -> Bool { @lines > 0 or @floors > 0 or @ceilings > 0 }

fn Bundle.depth_gain(self) -> Int { @floors - @ceilings }

fn Bundle.cover(self) -> Cover {
  below = @depth - @depth_gain()
  Cover {
    min_depth: min(below, @depth),
    max_depth: max(below, @depth),
    is_on_ring: @floors > 0 or @ceilings > 0,
    is_on_line: @lines > 0,
  }
}

// All the edges that lie on top of one another. Its segment is the one that goes on the farthest.
data Strand { segment: Segment, bundles: [Bundle; 2] = [Bundle {}; 2] }

fn Strand.depths(self) -> [Int; 2] { [@bundles[0].depth, @bundles[1].depth] }

fn Strand.has_edges(self) -> Bool { @bundles.any(bundle => bundle.has_edges()) }

fn Strand.absorb(edit self, other: Strand) {
  if other.segment.end > @segment.end { @segment = other.segment }
  for shape in 0..2 { @bundles[shape].add(other.bundles[shape]) }
}

fn Strand.edge(self) -> Cell {
  Cell { place: :edge(@segment), covers: [@bundles[0].cover(), @bundles[1].cover()] }
}

fn Strand.face_above(self) -> Cell {
  [first, second] = @depths()
  Cell { place: :face_above(@segment), covers: [Cover.of_face(first), Cover.of_face(second)] }
}

fn add_strand(edit covers: [Cover; 2], strand: Strand) {
  for shape in 0..2 { covers[shape].add_edge(strand.bundles[shape].cover()) }
}

type Sweep {
  unread: [[Mark]; 2],
  crossings: Heap<Spot> = Heap(),  // These are still ahead, and one may be here several times.
  front: CursorList<Strand> = CursorList.new(),  // The strands that the line cuts, from the bottom.
  fan: List<Strand> = [],  // The strands that leave the current node.
}

fn is_earlier(a: Spot, b: Spot) -> Bool { a.compare(b) < 0 }

fn Sweep.next_vertex(self) -> Point? {
  first = @unread[0].first()?.at else return @unread[1].first()?.at
  min(first, @unread[1].first()?.at else first)
}

// Every crossing comes before the ends of its edges, so the last node is a vertex.
fn Sweep.next_node(edit self) -> Spot? {
  var node = Spot(try @next_vertex())
  if @crossings.peek() is some(crossing) and is_earlier(crossing, node) { node = crossing }
  while @crossings.peek() is some(crossing) and crossing.compare(node) == 0 {
    @crossings.pop(is_earlier)
  }

  node
}

// Moves the strands that reach the node from the front into the fan. Returns the depths below them.
fn Sweep.lift_strands(edit self, node: Spot) -> [Int; 2] {
  @front.seek(strand => node.side_of(strand.segment) > 0)
  while @front.after() is some(strand) and node.side_of(strand.segment) == 0 {
    @front.remove_after()
    @fan.push(strand)
  }

  @front.before()?.depths() else [0, 0]
}

// The same, in a sweep that lacks some of the second shape's edges. A strand can only come into the
// first shape across one of its edges or at a vertex, so that's where the second's depth is set
// right.
fn Sweep.lift_and_correct_strands(
  edit self,
  node: Spot,
  next_vertex_of_first: Point,
  depth_below: fn(Point) -> Int,
) -> [Int; 2] {
  var depths = @lift_strands(node)
  if @depth_brought_by_first() is some(depth) {
    depths[1] = depth
  } else if node.compare(Spot(next_vertex_of_first)) == 0 {
    depths[1] = depth_below(next_vertex_of_first)
  }

  // `pass` only stacks the strands that leave the node. Before that, it reads the node's cover from
  // those that arrive, which still have any wrong depths that they were given outside.
  @stack_fan(depths)
  depths
}

// Returns the second shape's depth below the lifted strands, if one of them is an edge of the
// first. That one has never left the first shape, so it has missed no crossing.
fn Sweep.depth_brought_by_first(self) -> Int? {
  var gain = 0
  for strand in @fan {
    gain += strand.bundles[1].depth_gain()
    if strand.bundles[0].has_edges() { return strand.bundles[1].depth - gain }
  }

  none
}

// Visits the cells that start at a node whose strands have been lifted, and moves past it.
fn Sweep.pass<E>(edit self, node: Spot, depths_below: [Int; 2], visit: fn(Cell) fails E) fails E {
  var covers = [Cover.of_face(depths_below[0]), Cover.of_face(depths_below[1])]
  for strand in @fan { add_strand(edit covers, strand) }
  @read_marks(node, edit covers)
  @settle_fan()
  @stack_fan(depths_below)

  for i, strand in @fan {
    add_strand(edit covers, strand)
    visit(strand.edge())

    // The face above the top strand started at an earlier node.
    if i < @fan.size - 1 { visit(strand.face_above()) }
  }

  visit(Cell { place: :node, covers })
  @lay_fan()
}

// An edge that ends here joins the fan with a count of -1, which cancels it when the fan is
// settled.
fn Sweep.read_marks(edit self, node: Spot, edit covers: [Cover; 2]) {
  vertex = @next_vertex() else panic("the last node is a vertex")
  if node.compare(Spot(vertex)) != 0 { return }
  for shape in 0..2 {
    while @unread[shape].first() is some(mark) and mark.at == vertex {
      @unread[shape] = @unread[shape][1..]
      count = if mark.opens_edge() { 1 } else { -1 }
      match mark.role {
        :lone_point => covers[shape].is_lone_point = true
        :line_end => covers[shape].line_ends += 1
        :line => @add_to_fan(mark.edge(), shape, Bundle { lines: count })
        :floor => @add_to_fan(mark.edge(), shape, Bundle { floors: count })
        :ceiling => @add_to_fan(mark.edge(), shape, Bundle { ceilings: count })
      }
    }
  }
}

fn Sweep.add_to_fan(edit self, segment: Segment, shape: Int, bundle: Bundle) {
  var strand = Strand { segment }
  strand.bundles[shape] = bundle
  @fan.push(strand)
}

// Leaves one strand for each direction that edges go on in, from the bottom up.
fn Sweep.settle_fan(edit self) {
  @fan.sort_with((a, b) => a.segment.turn_to(b.segment) > 0)
  var merged = 0
  for i in 0..@fan.size {
    strand = @fan[i]
    if merged > 0 and @fan[merged - 1].segment.turn_to(strand.segment) == 0 {
      @fan[merged - 1].absorb(strand)
    } else {
      @fan[merged] = strand
      merged += 1
    }
  }

  @fan.truncate(merged)
  @fan.retain(strand => strand.has_edges())
}

// Gives each strand of the fan its depths.
fn Sweep.stack_fan(edit self, depths_below: [Int; 2]) {
  for shape in 0..2 {
    var depth = depths_below[shape]
    for edit strand in @fan {
      depth += strand.bundles[shape].depth_gain()
      strand.bundles[shape].depth = depth
    }
  }
}

// Moves the fan into the front. Two strands are neighbors just before they cross, so only those
// that have now become neighbors need to be tested.
fn Sweep.lay_fan(edit self) {
  if @fan.first() is some(lowest) { @watch_for_crossing(@front.before(), lowest) }
  for strand in @fan { @front.insert(strand) }
  @fan.clear()
  @watch_for_crossing(@front.before(), @front.after())
}

// Strands that only meet at the end of one are left out, since a vertex is a node anyway.
fn Sweep.watch_for_crossing(edit self, below: Strand?, above: Strand?) {
  lower = below?.segment else return
  upper = above?.segment else return
  if upper.side_of(lower.end) > 0 and lower.side_of(upper.end) < 0 {
    @crossings.push(Spot.crossing(upper, lower), is_earlier)
  }
}
