// The proof that redrawing a polyline or a ring leaves its outline as it was, and that
// a polygon's outline has no lines or points in it.
part of outlines

// Whether `longer` is the path with one more vertex, anywhere on one of its edges.
pub spec fn adds_a_vertex(path: [Point], longer: [Point]) -> Bool {
  longer.size == path.size + 1 and any at in 1..path.size {
    longer == path[..at] + [longer[at]] + path[at..] and in_line(path[at - 1], longer[at], path[at])
  }
}

pub spec fn is_redrawn_polyline(line: [Point], redrawn: [Point]) -> Bool {
  redrawn == line or adds_a_vertex(line, redrawn) or redrawn == line.reversed()
}

// The vertex may be added to the edge that closes the ring, and the ring may start one vertex
// later. One whose signed area is 0 has no direction to reverse, and is always refused.
pub spec fn is_redrawn_ring(ring: [Point], redrawn: [Point]) -> Bool {
  redrawn == ring
    or adds_a_vertex(closed(ring), closed(redrawn))
    or redrawn == advanced(ring)
    or (redrawn == ring.reversed() and shoelace(closed(corners_of_ring(ring))) != 0)
}

pub spec fn is_redrawn_polygon(polygon: Polygon, redrawn: Polygon) -> Bool {
  is_redrawn_ring(polygon.shell, redrawn.shell)
    and polygon.holes.size == redrawn.holes.size
    and every i in 0..polygon.holes.size { is_redrawn_ring(polygon.holes[i], redrawn.holes[i]) }
}

pub spec fn are_redrawn_polylines(polylines: [List<Point>], redrawn: [List<Point>]) -> Bool {
  polylines.size == redrawn.size
    and every i in 0..polylines.size { is_redrawn_polyline(polylines[i], redrawn[i]) }
}

pub spec fn are_redrawn_polygons(polygons: [Polygon], redrawn: [Polygon]) -> Bool {
  polygons.size == redrawn.size
    and every i in 0..polygons.size { is_redrawn_polygon(polygons[i], redrawn[i]) }
}

pub proof fn a_redrawn_polyline_keeps_its_outline(line: [Point], redrawn: [Point]) {
  require is_redrawn_polyline(line, redrawn)
  claim is_permutation(polyline_outline(line), polyline_outline(redrawn))

  if adds_a_vertex(line, redrawn) { adding_keeps_the_corners(line, redrawn) }
  corners.reversing_keeps_the_corners(line)
  marks.reversing_a_line_keeps_the_marks(corners_of(line))
}

pub proof fn a_redrawn_polygon_keeps_its_outline(polygon: Polygon, redrawn: Polygon) {
  require is_redrawn_polygon(polygon, redrawn)
  claim is_permutation(polygon_outline(polygon), polygon_outline(redrawn))

  a_redrawn_ring_keeps_its_outline(polygon.shell, redrawn.shell, false)

  // Each hole keeps its outline in the same way.
  prove every i in 0..polygon.holes.size {
    is_permutation(ring_outline(polygon.holes[i], true), ring_outline(redrawn.holes[i], true))
  } by {
    // The lemma is the shell's, with the other side filled.
    a_redrawn_ring_keeps_its_outline(polygon.holes[i], redrawn.holes[i], true)
  }

  permutation_flat_map(polygon.holes, redrawn.holes, hole => ring_outline(hole, true))
}

proof fn a_redrawn_ring_keeps_its_outline(ring: [Point], redrawn: [Point], is_hole: Bool) {
  require is_redrawn_ring(ring, redrawn)
  claim is_permutation(ring_outline(ring, is_hole), ring_outline(redrawn, is_hole))

  if adds_a_vertex(closed(ring), closed(redrawn)) {
    adding_keeps_the_corners(closed(ring), closed(redrawn))
  } else if redrawn == advanced(ring) {
    advancing_keeps_the_outline(ring, is_hole)
  } else if redrawn != ring {
    earlier = [ring[ring.size - 1]] + ring[..ring.size - 1]
    prove advanced(earlier) == ring
    advancing_keeps_the_outline(earlier, is_hole)
    reversing_keeps_the_outline(earlier, is_hole)
  }
}

proof fn adding_keeps_the_corners(path: [Point], longer: [Point]) {
  require adds_a_vertex(path, longer)
  claim corners_of(longer) == corners_of(path)

  prove every at in 1..path.size {
    if longer == path[..at] + [longer[at]] + path[at..]
        and in_line(path[at - 1], longer[at], path[at]) {
      corners_of(longer) == corners_of(path)
    }
  } by {
    corners.same_corners(path[..at], longer[at], path[at..])
  }
}

proof fn advancing_keeps_the_outline(ring: [Point], is_hole: Bool) {
  claim is_permutation(ring_outline(advanced(ring), is_hole), ring_outline(ring, is_hole))
  claim shoelace(closed(corners_of_ring(advanced(ring)))) == shoelace(closed(corners_of_ring(ring)))

  corners.advancing_keeps_the_corners(ring)
  marks.advancing_keeps_the_marks(corners_of_ring(ring), is_hole)
}

proof fn reversing_keeps_the_outline(ring: [Point], is_hole: Bool) {
  require shoelace(closed(corners_of_ring(ring))) != 0
  claim is_permutation(
    ring_outline(advanced(ring).reversed(), is_hole),
    ring_outline(ring, is_hole),
  )

  forward = corners_of_ring(ring)
  backward = advanced(forward).reversed()
  corners.reversing_a_ring_keeps_the_corners(ring)
  corners.ring_corners_never_repeat(ring)
  marks.reversing_a_ring_keeps_the_marks(forward, is_hole)
  prove advanced(backward) == forward.reversed()
  marks.advancing_keeps_the_marks(backward, is_hole)
}

pub proof fn polygons_are_all_area(polygons: [Polygon]) {
  claim every mark in polygons.flat_map(polygon_outline) { mark.role is :floor | :ceiling }
}
