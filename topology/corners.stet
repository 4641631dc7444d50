// Reduces a path to its corners. Nothing else reads a caller's vertices, which is why one more of
// them along a straight edge can't change an answer.
import ../exact/grid { Point, Segment }

part corner_proofs, reversal_proofs

// Leaves out each vertex that repeats the one before it, or that the path runs straight through.
// One where the path doubles back is a corner.
pub fn path_corners(path: [Point]) -> List<Point> {
  claim result == corners_of(path)

  var corners = List<Point>()
  for at, vertex in path {
    invariant corners == corners_of(path[..at])

    if corners.last() == vertex { continue }
    if runs_straight_to(corners, vertex) { _ = corners.pop() }
    corners.push(vertex)
  }

  corners
}

fn runs_straight_to(path: [Point], next: Point) -> Bool {
  path.size >= 2 and Segment(path[path.size - 2], next).has(path[path.size - 1])
}

// The ring may repeat its first vertex at its end. The result never does.
pub fn ring_corners(ring: [Point]) -> List<Point> {
  claim result == corners_of_ring(ring)

  first = ring.first() else return []
  without_seam(path_corners(ring + [first]))
}

// A closed path has its first vertex at both ends, even if that isn't a corner.
fn without_seam(closed: [Point]) -> List<Point> {
  is_straight = closed.size > 2 and runs_straight_to(closed, closed[1])
  copy closed[Int(is_straight)..closed.size - 1]
}
