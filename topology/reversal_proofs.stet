// The proof that a path has the same corners whichever way it runs, and a ring wherever it starts.
part of corners

// The same ring, starting from its second vertex.
pub spec fn advanced(ring: [Point]) -> [Point] {
  if ring.size == 0 { [] } else { ring[1..] + [ring[0]] }
}

// Vertices that aren't corners can be dropped in any order, so both directions drop the same one.
pub proof fn reversing_keeps_the_corners(path: [Point]) {
  decreases path.size
  claim corners_of(path.reversed()) == corners_of(path).reversed()

  size = path.size
  if range_list(1, size - 1).first_where(i => is_straight_at(path, i)) is some(at) {
    (before, after) = (path[..at], path[at + 1..])
    prove path.reversed() == after.reversed() + [path[at]] + before.reversed()
    reversed_join(before, after)
    same_corners(before, path[at], after)
    same_corners(after.reversed(), path[at], before.reversed())
    reversing_keeps_the_corners(before + after)
  } else if size > 2 {
    prove every i in 1..size - 1 { not is_straight_at(path, i) } by {
      prove range_list(1, size - 1)[i - 1] == i
    }

    all_corners_are_kept(path)

    // Nothing is dropped in the other direction either.
    all_corners_are_kept(path.reversed())
  }
}

spec fn is_straight_at(path: [Point], at: Int) -> Bool {
  0 < at < path.size - 1 and in_line(path[at - 1], path[at], path[at + 1])
}

proof fn all_corners_are_kept(path: [Point]) {
  require path.size >= 3, every i in 1..path.size - 1 { not is_straight_at(path, i) }
  claim corners_of(path) == path

  if path.size > 3 { all_corners_are_kept(path[..path.size - 1]) }
}

proof fn the_first_vertex_is_kept(path: [Point]) {
  require path.size > 0
  claim corners_of(path).size > 0 and corners_of(path)[0] == path[0]
}

// This is `extended`, at the other end.
spec fn preceded(vertex: Point, corners: [Point]) -> [Point] {
  if corners.first() == vertex { return corners }
  is_straight = corners.size >= 2 and in_line(vertex, corners[0], corners[1])
  if is_straight { [vertex] + corners[1..] } else { [vertex] + corners }
}

proof fn corners_after(vertex: Point, path: [Point]) {
  claim corners_of([vertex] + path) == preceded(vertex, corners_of(path))

  // Both paths are read backward, which puts the new vertex at the end.
  reversing_keeps_the_corners(path)
  reversing_keeps_the_corners([vertex] + path)
  preceding_mirrors_extending(vertex, corners_of(path))
}

proof fn preceding_mirrors_extending(vertex: Point, corners: [Point]) {
  claim extended(corners.reversed(), vertex).reversed() == preceded(vertex, corners)
}

pub proof fn advancing_keeps_the_corners(ring: [Point]) {
  spec corners = corners_of_ring(ring)
  claim corners_of_ring(advanced(ring)) == corners
    or corners_of_ring(advanced(ring)) == advanced(corners)

  if ring.size >= 2 {
    // Both rings go along this path, and they differ in which end the last edge is joined to.
    path = advanced(ring)
    the_first_vertex_is_kept(path)
    corners_after(ring[0], path)
    prove corners_of(path + [path[0]]) == extended(corners_of(path), path[0])
    closing_at_either_end(corners_of(path))
  }
}

proof fn closing_at_either_end(path: [Point]) {
  require path.size > 0

  spec at_start = opened(preceded(path[path.size - 1], path))
  spec at_end = opened(extended(path, path[0]))
  claim at_end == at_start or at_end == advanced(at_start)

  size = path.size
  (first, last) = (path[0], path[size - 1])
  if size >= 2 and first != last {
    (second, before_last) = (path[1], path[size - 2])
    if in_line(before_last, last, first) { same_direction(second, first, last, before_last) }
  }
}

// The ring is advanced so that its reversal starts at the same vertex.
pub proof fn reversing_a_ring_keeps_the_corners(ring: [Point]) {
  spec corners = corners_of_ring(ring)
  spec backward = corners_of_ring(advanced(ring).reversed())
  claim backward == corners.reversed() or backward == advanced(corners).reversed()

  if ring.size > 0 {
    path = ring + [ring[0]]
    reversing_keeps_the_corners(path)
    opening_backward(corners_of(path))
  }
}

proof fn opening_backward(path: [Point]) {
  require path.size > 0, path[0] == path[path.size - 1]
  claim opened(path.reversed()) == opened(path).reversed()
    or opened(path.reversed()) == advanced(opened(path)).reversed()
}

pub spec fn has_no_repeats(path: [Point]) -> Bool {
  every i in 1..path.size { path[i - 1] != path[i] }
}

proof fn corners_never_repeat(path: [Point]) {
  claim has_no_repeats(corners_of(path))

  if path.size > 0 { corners_never_repeat(path[..path.size - 1]) }
}

pub proof fn ring_corners_never_repeat(ring: [Point]) {
  spec corners = corners_of_ring(ring)
  claim corners.size == 0 or has_no_repeats(corners + [corners[0]])

  if ring.size > 0 {
    corners_never_repeat(ring + [ring[0]])
    the_first_vertex_is_kept(ring + [ring[0]])
  }
}
