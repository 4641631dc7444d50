// Which marks a polyline or a ring has to have, and the proof that its direction doesn't matter.
part of marks

pub spec fn is_in_order(marks: [Mark]) -> Bool { marks.sorted((a, b) => a.key() < b.key()) }

pub spec fn mark_of_point(point: Point) -> Mark {
  Mark { at: point, other_end: point, role: :lone_point }
}

pub spec fn marks_of_line(path: [Point]) -> [Mark] {
  if path.size == 0 { return [] }
  [end_mark(path[0]), end_mark(path[path.size - 1])] + marks_along(path, :neither)
}

// A shell has its polygon on the side that it turns toward, and a hole has it on the other.
pub spec fn marks_of_ring(ring: [Point], is_hole: Bool) -> [Mark] {
  claim result.size == 2 * ring.size

  turns_left = shoelace(closed(ring)) > 0
  marks_along(closed(ring), if turns_left != is_hole { :left } else { :right })
}

pub spec fn closed(ring: [Point]) -> [Point] {
  if ring.size == 0 { [] } else { ring + [ring[0]] }
}

// For a closed path, this is twice the area inside it, and is negative if the path runs clockwise.
pub spec fn shoelace(path: [Point]) -> Int {
  if path.size < 2 { return 0 }
  shoelace(path[..path.size - 1]) + shoelace_term(path[path.size - 2], path[path.size - 1])
}

spec fn shoelace_term(start: Point, end: Point) -> Int { start.x * end.y - start.y * end.x }

spec fn end_mark(end: Point) -> Mark { Mark { at: end, other_end: end, role: :line_end } }

// Which side of a path its polygon is on.
type Side = left | right | neither

spec fn marks_along(path: [Point], filled: Side) -> [Mark] {
  claim result.size == 2 * max(path.size - 1, 0)
  claim if filled != :neither {
    every mark in result { mark.role is :floor | :ceiling }
  }

  if path.size < 2 { return [] }
  marks_along(path[..path.size - 1], filled)
    + marks_of_edge(path[path.size - 2], path[path.size - 1], filled)
}

spec fn marks_of_edge(start: Point, end: Point, filled: Side) -> [Mark] {
  role: Role = match filled {
    :left => if start < end { :floor } else { :ceiling }
    :right => if start < end { :ceiling } else { :floor }
    :neither => :line
  }

  [Mark { at: start, other_end: end, role }, Mark { at: end, other_end: start, role }]
}

pub proof fn there_is_one_order(first: [Mark], second: [Mark]) {
  require is_permutation(first, second), is_in_order(first), is_in_order(second)
  claim first == second
}

pub proof fn reversing_a_line_keeps_the_marks(path: [Point]) {
  claim is_permutation(marks_of_line(path.reversed()), marks_of_line(path))

  walking_backward(path, :neither, :neither)
}

// A ring with no area turns neither way, so nothing says which side of it is filled.
pub proof fn reversing_a_ring_keeps_the_marks(ring: [Point], is_hole: Bool) {
  require has_no_repeats(closed(ring))

  spec backward = advanced(ring).reversed()
  claim shoelace(closed(backward)) == -shoelace(closed(ring))
  claim if shoelace(closed(ring)) != 0 {
    is_permutation(marks_of_ring(backward, is_hole), marks_of_ring(ring, is_hole))
  }

  walking_backward(closed(ring), :left, :right)
  walking_backward(closed(ring), :right, :left)
}

pub proof fn advancing_keeps_the_marks(ring: [Point], is_hole: Bool) {
  claim shoelace(closed(advanced(ring))) == shoelace(closed(ring))
  claim is_permutation(marks_of_ring(advanced(ring), is_hole), marks_of_ring(ring, is_hole))

  if ring.size > 0 {
    path = advanced(ring)
    prove closed(ring) == [ring[0]] + path
    prove closed(path)[..path.size] == path
    starting_earlier(ring[0], path, :left)
    starting_earlier(ring[0], path, :right)
  }
}

proof fn starting_earlier(start: Point, path: [Point], filled: Side) {
  require path.size > 0
  claim shoelace([start] + path) == shoelace_term(start, path[0]) + shoelace(path)
  claim marks_along([start] + path, filled)
    == marks_of_edge(start, path[0], filled) + marks_along(path, filled)

  if path.size > 1 { starting_earlier(start, path[..path.size - 1], filled) }
}

proof fn walking_backward(path: [Point], filled: Side, opposite: Side) {
  require (filled == :left) == (opposite == :right), (filled == :right) == (opposite == :left)
  require filled == :neither or has_no_repeats(path)
  claim shoelace(path.reversed()) == -shoelace(path)
  claim is_permutation(marks_along(path.reversed(), opposite), marks_along(path, filled))

  if path.size >= 2 {
    (rest, last) = (path[..path.size - 1], path[path.size - 1])
    prove path.reversed() == [last] + rest.reversed()
    starting_earlier(last, rest.reversed(), opposite)
    walking_backward(rest, filled, opposite)
    prove is_permutation(
      marks_of_edge(last, rest[rest.size - 1], opposite),
      marks_of_edge(rest[rest.size - 1], last, filled),
    )
  }
}

pub spec fn in_order(marks: [Mark]) -> [Mark] {
  claim is_permutation(result, marks) and is_in_order(result)

  last = marks.last() else return []
  inserted(in_order(marks[..marks.size - 1]), last)
}

spec fn inserted(marks: [Mark], mark: Mark) -> [Mark] {
  claim is_permutation(result, marks + [mark])
  claim if is_in_order(marks) { is_in_order(result) }

  last = marks.last() else return [mark]
  if mark.key() < last.key() {
    inserted(marks[..marks.size - 1], mark) + [last]
  } else {
    marks + [mark]
  }
}
