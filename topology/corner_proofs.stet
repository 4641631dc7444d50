// The proof that a vertex added along an edge leaves the corners as they were.
part of corners

pub proof fn an_added_vertex_is_dropped(before: [Point], added: Point, after: [Point]) {
  require before.size > 0, after.size > 0, Segment(before[before.size - 1], after[0]).has(added)
  require before.size + after.size + 2 <= Size.max_items()

  claim path_corners(before + [added] + after) == path_corners(before + after)
  claim ring_corners(before + [added] + after) == ring_corners(before + after)

  same_corners(before, added, after)

  // A ring is read as a path that goes back to its first vertex.
  same_corners(before, added, after + [before[0]])
}

pub proof fn a_vertex_on_the_closing_edge_is_dropped(ring: [Point], added: Point) {
  require ring.size > 0, Segment(ring[ring.size - 1], ring[0]).has(added)
  require ring.size + 2 <= Size.max_items()

  claim ring_corners(ring + [added]) == ring_corners(ring)

  same_corners(ring, added, [ring[0]])
}

pub spec fn corners_of_ring(ring: [Point]) -> [Point] {
  if ring.size == 0 { [] } else { opened(corners_of(ring + [ring[0]])) }
}

spec fn opened(path: [Point]) -> [Point] {
  size = path.size
  if size < 2 { return [] }
  if size > 2 and in_line(path[size - 2], path[size - 1], path[1]) {
    path[1..size - 1]
  } else {
    path[..size - 1]
  }
}

pub spec fn corners_of(path: [Point]) -> [Point] {
  claim result.last() == path.last() and result.size <= path.size

  last = path.last() else return []
  extended(corners_of(path[..path.size - 1]), last)
}

spec fn extended(corners: [Point], vertex: Point) -> [Point] {
  size = corners.size
  if corners.last() == vertex { return corners }
  is_straight = size >= 2 and in_line(corners[size - 2], corners[size - 1], vertex)
  if is_straight { corners[..size - 1] + [vertex] } else { corners + [vertex] }
}

pub spec fn in_line(a: Point, b: Point, c: Point) -> Bool {
  (a <= b <= c or c <= b <= a) and (c.x - a.x) * (b.y - a.y) == (c.y - a.y) * (b.x - a.x)
}

pub proof fn same_corners(before: [Point], added: Point, after: [Point]) {
  require before.size > 0, after.size > 0, in_line(before[before.size - 1], added, after[0])
  claim corners_of(before + [added] + after) == corners_of(before + after)

  if after.size == 1 {
    same_extension(corners_of(before), added, after[0])
    prove corners_of(before + [added]) == extended(corners_of(before), added)
  } else {
    same_corners(before, added, after[..after.size - 1])
  }
}

proof fn same_extension(corners: [Point], added: Point, next: Point) {
  require corners.size > 0, in_line(corners[corners.size - 1], added, next)
  claim extended(extended(corners, added), next) == extended(corners, next)

  if corners.size >= 2 and added != corners[corners.size - 1] {
    same_direction(corners[corners.size - 2], corners[corners.size - 1], added, next)
  }
}

proof fn same_direction(earlier: Point, last: Point, added: Point, next: Point) {
  require in_line(last, added, next), added != last
  claim in_line(earlier, last, added) == in_line(earlier, last, next)
  claim if in_line(earlier, last, added) { in_line(earlier, added, next) }
}
