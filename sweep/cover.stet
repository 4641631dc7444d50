// What one shape has at one place in the plane, and which of its parts that makes the place.
import ../topology/tables { Part }

// A face's depth is how many polygons lie over it. An edge or a node borders several faces, and
// this has the least and the greatest of their depths.
pub data Cover {
  min_depth: Int,
  max_depth: Int,
  is_on_ring: Bool = false,
  is_on_line: Bool = false,
  is_lone_point: Bool = false,
  line_ends: Size = 0,
}

pub fn Cover.of_face(depth: Int) -> Cover { Cover { min_depth: depth, max_depth: depth } }

// Adds an edge that reaches this node.
pub fn Cover.add_edge(edit self, edge: Cover) {
  @min_depth = min(@min_depth, edge.min_depth)
  @max_depth = max(@max_depth, edge.max_depth)
  @is_on_ring = @is_on_ring or edge.is_on_ring
  @is_on_line = @is_on_line or edge.is_on_line
}

// Polygons hide the lines under them, and lines hide the points.
pub fn Cover.part(self) -> Part {
  if @min_depth > 0 { return :interior }
  if @max_depth > 0 or @line_ends % 2 == 1 { return :boundary }
  if @is_on_line or @is_lone_point { :interior } else { :exterior }
}
