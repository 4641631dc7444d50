// Which marks a polyline or a ring has to have, in terms that proofs can use.
part of marks

pub spec fn is_in_order(marks: [Mark]) -> Bool { marks.sorted((a, b) => a.key() < b.key()) }

pub spec fn marks_of_point(point: Point) -> Mark {
  Mark { at: point, other_end: point, role: :lone_point }
}

pub spec fn marks_of_line(path: [Point]) -> [Mark] {
  if path.size == 0 { return [] }
  [end_mark(path[0]), end_mark(path[path.size - 1])] + marks_along(path, :neither)
}

// A shell has its polygon on the side that it turns toward, and a hole has it on the other.
pub spec fn marks_of_ring(ring: [Point], is_hole: Bool) -> [Mark] {
  turns_left = shoelace(closed(ring)) > 0
  marks_along(closed(ring), if turns_left != is_hole { :left } else { :right })
}

pub spec fn closed(ring: [Point]) -> [Point] {
  if ring.size == 0 { [] } else { ring + [ring[0]] }
}

// For a closed path, this is twice the area inside it, and is negative if the path runs clockwise.
pub spec fn shoelace(path: [Point]) -> Int {
  if path.size < 2 { return 0 }
  shoelace(path[..path.size - 1]) + sweep_of(path[path.size - 2], path[path.size - 1])
}

spec fn sweep_of(start: Point, end: Point) -> Int { start.x * end.y - start.y * end.x }

spec fn end_mark(end: Point) -> Mark { Mark { at: end, other_end: end, role: :line_end } }

// Which side of a path its polygon is on.
type Side = left | right | neither

spec fn marks_along(path: [Point], filled: Side) -> [Mark] {
  if path.size < 2 { return [] }
  marks_along(path[..path.size - 1], filled)
    + marks_of_edge(path[path.size - 2], path[path.size - 1], filled)
}

spec fn marks_of_edge(start: Point, end: Point, filled: Side) -> [Mark] {
  role: Role = match filled {
    :left => if start < end { :floor } else { :ceiling }
    :right => if start < end { :ceiling } else { :floor }
    :neither => :line
  }

  [Mark { at: start, other_end: end, role }, Mark { at: end, other_end: start, role }]
}
