// A shape that's ready to be compared with many others, without reading all of it each time.
//
// The larger shape of a pair is trimmed to the marks that come near the smaller, and only those are
// swept. All that the rest can add is depth.
import ../exact/bounds { Bounds }
import ../exact/grid { Point, Segment }
import ../exact/hull { Hull }
import ../relate { Shape }
import ../sweep/marks { Mark, Role, sort_marks }
import ../topology/survey { swept_contact, trimmed_contact }
import ../topology/tables { Contact, Dimension, Party, larger }
import ./edge_tree { EdgeTree, edge_tree }

pub type Prepared {
  pub readonly shape: Shape,
  dimension: Dimension,
  edges: EdgeTree?,  // An empty shape has none.
}

table dimension_of(role: Role) -> Dimension {
  :lone_point        => :points
  :line_end or :line => :lines
  :floor or :ceiling => :area
}

pub fn Prepared.new(take shape: Shape) -> Prepared {
  claim identical(result.shape, old shape)

  var dimension = Dimension.nothing
  for mark in shape.marks { dimension = larger(dimension, dimension_of(mark.role)) }
  edges = edge_tree(shape.marks)
  Prepared { shape, dimension, edges }
}

pub fn Prepared.is_empty(self) -> Bool { @edges is none }
pub fn Prepared.bounds(self) -> Bounds? { @edges?.hull.bounds }

// Whether this shape has a point in the box. If no edge or point is in it, then all of it is as
// deep as its bottom left corner. Finding that depth is slow, so a caller that knows it should pass
// it.
pub inline fn Prepared.reaches(self, box: Bounds, corner_depth: Int? = none) -> Bool {
  edges = @edges else return false
  if not edges.hull.bounds.meets(box) { return false }
  edges.meets(box) or (corner_depth else edges.depth_below(box.bottom_left())) > 0
}

// A box and its border may be all in the interior of the shape's area, or all outside the shape.
// It's mixed if neither is so, or if it would take a sweep to tell.
type Location = outside | inside | mixed

// Where polygons are piled this deep, their hidden edges cross so often that a sweep is slow. So a
// box there is quartered, up to this many times, to show that each part of it is inside.
const deep_pile = 8
const most_quarterings = 4

// allow(deep-input): it goes no deeper than `most_quarterings`.
fn Prepared.locate(self, box: Bounds, quarterings: Size = most_quarterings) -> Location {
  decreases quarterings

  edges = @edges else return :outside
  corner = box.bottom_left()
  depth = edges.depth_below(corner)
  if depth == 0 {
    return if @reaches(box, corner_depth: depth) { :mixed } else { :outside }
  }

  // A straight path crosses an edge only once, so it needs an exit for each polygon that it leaves.
  is_inside = not edges.has_exits(box, corner, depth)
    or (depth >= deep_pile
      and quarterings > 0
      and box.quarters().all(quarter => @locate(quarter, quarterings - 1) == :inside))
  if is_inside { :inside } else { :mixed }
}

fn Prepared.depth_below(self, point: Point) -> Int { @edges?.depth_below(point) else 0 }

// Trimming only pays if one shape has at least this many times as many marks as the other.
const trimming_ratio = 4

// Returns the contact that the table of the two shapes would show.
pub fn Prepared.contact(self, other: Prepared) -> Contact {
  if @contact_by_bounds(other) is some(found) { return found }
  if other.contact_by_bounds(self) is some(found) { return found.swapped() }
  (ours, theirs) = (@shape.marks.size, other.shape.marks.size)
  if theirs >= trimming_ratio * ours { return @contact_by_trimming(other) }
  if ours >= trimming_ratio * theirs { return other.contact_by_trimming(self).swapped() }
  swept_contact(@shape.marks, other.shape.marks)
}

// This is right for shapes of any size.
pub fn Prepared.contact_by_trimming(self, large: Prepared) -> Contact {
  trimmed = large.marks_near(self)
  if trimmed.size == large.shape.marks.size { return swept_contact(@shape.marks, trimmed) }
  trimmed_contact(@shape.marks, trimmed, large.dimension, point => large.depth_below(point))
}

// Returns the contact if this shape's box is all inside the other shape, or all outside it.
fn Prepared.contact_by_bounds(self, other: Prepared) -> Contact? {
  location = if @bounds() is some(bounds) { other.locate(bounds) } else { :outside }
  if location == :mixed { return none }
  is_inside = location == :inside
  Contact {
    shapes_meet: is_inside,
    common: if is_inside { @dimension } else { :nothing },
    first: Party { dimension: @dimension, sticks_out: not is_inside and not @is_empty() },
    second: Party { dimension: other.dimension, sticks_out: not other.is_empty() },
  }
}

fn Prepared.marks_near(self, other: Prepared) -> List<Mark> {
  var marks = @edges?.find(hull => not other.surely_misses(hull)) else []
  sort_marks(edit marks)
  marks
}

// If this is true, the shape has no point in the hull, so the edges there can be trimmed away.
fn Prepared.surely_misses(self, hull: Hull) -> Bool {
  bounds = @bounds() else return true
  not hull.may_meet(bounds) or not @reaches(hull.bounds)
}
