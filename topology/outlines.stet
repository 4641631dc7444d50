// Checks the polylines and polygons that a caller passes, and turns them into marks.
import ../exact/fraction { ExactPoint }
import ../exact/grid { Point }
import ../sweep/cover { Cover }
import ../sweep/examples { exact_middle_of }
import ../sweep/marks {
  Mark, closed, in_order, marks_of_line, marks_of_ring, polyline_marks, ring_marks, shoelace,
  sort_marks, there_is_one_order,
}
import ../sweep/sweep { visit_cells }
import ./corners { advanced, corners_of, corners_of_ring, in_line, path_corners, ring_corners }

part outline_proofs, refusal_proofs

// Each ring may run either way around, and may repeat its first vertex at its end.
pub data Polygon { shell: List<Point>, holes: List<List<Point>> = [] }

// Names one of a shape's rings by its positions, which start at 0. A shell's `hole` is none.
pub data Ring { polygon: Int, hole: Int? = none }

pub Ring is Shown {
  fn text(self) -> Text {
    match @hole {
      some(hole) => "hole {hole} of polygon {@polygon}"
      none => "the shell of polygon {@polygon}"
    }
  }
}

// Each of these has no one clear interior or boundary, so any table for it would be a guess.
pub type InvalidShape =
  | polyline_without_length(Int)
  | ring_without_area(Ring)
  | tangled_ring(Ring, ExactPoint)
  | misplaced_hole(Int, ExactPoint)

pub InvalidShape is Shown {
  fn text(self) -> Text {
    match self {
      :polyline_without_length(polyline) => "polyline {polyline} needs two different points"
      :ring_without_area(ring) => "{ring} encloses no area"
      :tangled_ring(ring, at) =>
        "{ring} is twisted, goes twice around an area or has no width at {at}"
      :misplaced_hole(polygon, at) => "a hole of polygon {polygon} goes outside the shell, overlaps another hole or leaves an edge with no area beside it, at {at}"
    }
  }
}

pub spec fn polyline_outline(vertices: [Point]) -> [Mark] { marks_of_line(corners_of(vertices)) }

pub spec fn polygon_outline(polygon: Polygon) -> [Mark] {
  ring_outline(polygon.shell, false) + polygon.holes.flat_map(hole => ring_outline(hole, true))
}

spec fn ring_outline(vertices: [Point], is_hole: Bool) -> [Mark] {
  marks_of_ring(corners_of_ring(vertices), is_hole)
}

pub fn checked_polyline(vertices: [Point], position: Int) -> List<Mark> fails InvalidShape {
  claim fails == every vertex in vertices { vertex == vertices[0] }
  claim if succeeds { result == polyline_outline(vertices) }

  corners = path_corners(vertices)
  if corners.size < 2 { fail :polyline_without_length(position) }
  polyline_marks(corners)
}

pub fn checked_polygon(polygon: Polygon, position: Int) -> List<Mark> fails InvalidShape {
  claim if succeeds { is_permutation(result, polygon_outline(polygon)) }
  claim if succeeds { polygon_refusal(polygon, position) is none }
  claim if fails refusal { polygon_refusal(polygon, position) == refusal }

  var marks = checked_ring(polygon.shell, Ring { polygon: position })
  if polygon.holes.is_empty() { return marks }
  for hole, vertices in polygon.holes {
    invariant holes_refusal(polygon.holes, position, hole)
      == holes_refusal(polygon.holes, position, 0)
    invariant is_permutation(
      marks,
      ring_outline(polygon.shell, false)
        + polygon.holes[..hole].flat_map(ring => ring_outline(ring, true)),
    )

    marks.append(checked_ring(vertices, Ring { polygon: position, hole }))
  }

  sort_marks(edit marks)
  proof there_is_one_order(marks, in_order(polygon_outline(polygon)))
  if first_misplacement(marks) is some(at) { fail :misplaced_hole(position, at) }
  marks
}

fn checked_ring(vertices: [Point], ring: Ring) -> List<Mark> fails InvalidShape {
  claim if succeeds {
    is_permutation(result, ring_outline(vertices, ring.hole is not none))
  }

  claim if succeeds { ring_refusal(vertices, ring) is none }
  claim if fails refusal { ring_refusal(vertices, ring) == refusal }

  corners = ring_corners(vertices)
  if corners.size < 3 { fail :ring_without_area(ring) }
  var marks = ring_marks(corners, is_hole: ring.hole is not none)
  sort_marks(edit marks)
  proof there_is_one_order(marks, in_order(ring_outline(vertices, ring.hole is not none)))
  if first_tangle(marks) is some(at) { fail :tangled_ring(ring, at) }
  marks
}

// By itself, a ring has a depth of 0 outside it, and of 1 inside, or -1 if it's a hole. Crossing
// itself adds a third depth. Signs are ignored, so that both directions give the same refusal.
fn is_tangled(cover: Cover) -> Bool {
  max(cover.max_depth, 0) - min(cover.min_depth, 0) > 1 or borders_no_area(cover)
}

// A negative depth means that a hole has taken away area that wasn't there.
fn is_misplaced(cover: Cover) -> Bool { cover.min_depth < 0 or borders_no_area(cover) }

fn borders_no_area(cover: Cover) -> Bool {
  cover.is_on_ring and cover.min_depth == 0 and cover.max_depth == 0
}

// These have names so that a proof can make the very same calls as the code.
fn first_tangle(marks: [Mark]) -> ExactPoint? { first_flaw(marks, is_tangled) }
fn first_misplacement(marks: [Mark]) -> ExactPoint? { first_flaw(marks, is_misplaced) }

data Flaw { at: ExactPoint }

// It stops at the first one, since a scribble has far more crossings than vertices.
fn first_flaw(marks: [Mark], is_flaw: fn(Cover) -> Bool) -> ExactPoint? {
  visit_cells(marks, [], (node, cell) => {
    if is_flaw(cell.covers[0]) { fail Flaw { at: exact_middle_of(cell.place, node, [marks]) } }
  }) catch flaw {
    return flaw.at
  }

  none
}
