// The proof that a vertex added along an edge leaves the corners as they were, and that the corners
// trace the path that was drawn.
part of corners

pub spec fn corners_of_ring(ring: [Point]) -> [Point] {
  if ring.size == 0 { [] } else { opened(corners_of(ring + [ring[0]])) }
}

spec fn opened(path: [Point]) -> [Point] {
  size = path.size
  if size < 2 { return [] }
  if size > 2 and in_line(path[size - 2], path[size - 1], path[1]) {
    path[1..size - 1]
  } else {
    path[..size - 1]
  }
}

pub spec fn corners_of(path: [Point]) -> [Point] {
  claim result.last() == path.last() and result.size <= path.size

  last = path.last() else return []
  extended(corners_of(path[..path.size - 1]), last)
}

spec fn extended(corners: [Point], vertex: Point) -> [Point] {
  size = corners.size
  if corners.last() == vertex { return corners }
  is_straight = size >= 2 and in_line(corners[size - 2], corners[size - 1], vertex)
  if is_straight { corners[..size - 1] + [vertex] } else { corners + [vertex] }
}

pub spec fn in_line(a: Point, b: Point, c: Point) -> Bool {
  (a <= b <= c or c <= b <= a) and (c.x - a.x) * (b.y - a.y) == (c.y - a.y) * (b.x - a.x)
}

pub proof fn same_corners(before: [Point], added: Point, after: [Point]) {
  require before.size > 0, after.size > 0, in_line(before[before.size - 1], added, after[0])
  claim corners_of(before + [added] + after) == corners_of(before + after)

  if after.size == 1 {
    same_extension(corners_of(before), added, after[0])
    prove corners_of(before + [added]) == extended(corners_of(before), added)
  } else {
    same_corners(before, added, after[..after.size - 1])
  }
}

proof fn same_extension(corners: [Point], added: Point, next: Point) {
  require corners.size > 0, in_line(corners[corners.size - 1], added, next)
  claim extended(extended(corners, added), next) == extended(corners, next)

  if corners.size >= 2 and added != corners[corners.size - 1] {
    same_direction(corners[corners.size - 2], corners[corners.size - 1], added, next)
  }
}

proof fn same_direction(earlier: Point, last: Point, added: Point, next: Point) {
  require in_line(last, added, next), added != last
  claim in_line(earlier, last, added) == in_line(earlier, last, next)
  claim if in_line(earlier, last, added) { in_line(earlier, added, next) }
}

pub proof fn corners_trace_the_same_path(path: [Point], point: Point) {
  claim passes_through(corners_of(path), point) == passes_through(path, point)

  if path.last() is some(last) {
    corners_trace_the_same_path(path[..path.size - 1], point)
    extending_adds_one_edge(corners_of(path[..path.size - 1]), last, point)
  }
}

spec fn passes_through(path: [Point], point: Point) -> Bool {
  if path.size < 2 { return path.last() == point }
  passes_through(path[..path.size - 1], point)
    or is_on_edge(point, path[path.size - 2], path[path.size - 1])
}

// This doesn't use `in_line`, so that a slip there can't change both sides of the claim.
spec fn is_on_edge(point: Point, start: Point, end: Point) -> Bool {
  (end.x - start.x) * (point.y - start.y) == (end.y - start.y) * (point.x - start.x)
    and min(start.x, end.x) <= point.x <= max(start.x, end.x)
    and min(start.y, end.y) <= point.y <= max(start.y, end.y)
}

proof fn extending_adds_one_edge(corners: [Point], next: Point, point: Point) {
  claim passes_through(extended(corners, next), point) == passes_through(corners + [next], point)

  size = corners.size
  if size >= 2 and in_line(corners[size - 2], corners[size - 1], next) {
    an_edge_is_its_two_pieces(corners[size - 2], corners[size - 1], next, point)
  }
}

proof fn an_edge_is_its_two_pieces(start: Point, middle: Point, end: Point, point: Point) {
  require in_line(start, middle, end)
  claim is_on_edge(point, start, end)
    == (is_on_edge(point, start, middle) or is_on_edge(point, middle, end))

  prove is_on_edge(point, start, end) == in_line(start, point, end)
  prove is_on_edge(point, start, middle) == in_line(start, point, middle)
  prove is_on_edge(point, middle, end) == in_line(middle, point, end)
}

pub proof fn corners_trace_the_same_ring(ring: [Point], point: Point) {
  spec corners = corners_of_ring(ring)
  claim if corners.size > 0 {
    passes_through(corners + [corners[0]], point) == passes_through(ring + [ring[0]], point)
  }

  if corners.size > 0 {
    path = corners_of(ring + [ring[0]])
    corners_trace_the_same_path(ring + [ring[0]], point)
    the_first_vertex_is_kept(ring + [ring[0]])
    opening_keeps_the_ring(path, point)
  }
}

proof fn opening_keeps_the_ring(path: [Point], point: Point) {
  require path.size >= 2, path[0] == path[path.size - 1]
  claim passes_through(opened(path) + [opened(path)[0]], point) == passes_through(path, point)

  size = path.size
  if size > 2 and in_line(path[size - 2], path[0], path[1]) {
    an_edge_is_its_two_pieces(path[size - 2], path[0], path[1], point)
    splitting_off_the_first_edge(path[..size - 1], point)
  }
}

proof fn splitting_off_the_first_edge(path: [Point], point: Point) {
  require path.size >= 2
  claim passes_through(path, point)
    == (is_on_edge(point, path[0], path[1]) or passes_through(path[1..], point))

  if path.size > 2 { splitting_off_the_first_edge(path[..path.size - 1], point) }
}
