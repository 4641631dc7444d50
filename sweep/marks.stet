// A shape in the form that a sweep reads: what happens at each of its vertices, from left to right.
//
// The sweep meets points in their order, so it's as if its line leaned slightly to the left. A
// vertical edge then needs no special case. It's the steepest of all, and its left side is "above".
import ../exact/grid { Point, Segment }
import ../exact/whole { Whole }
import ../topology/corners { advanced, has_no_repeats }

part mark_proofs

// A floor is an edge of a ring that has its polygon above it, and a ceiling has it below.
pub type Role = lone_point | line_end | line | floor | ceiling

// An edge has a mark at each end, which names the other end. Any other mark is its own other end.
pub data Mark { at: Point, other_end: Point, role: Role }

pub fn Mark.opens_edge(self) -> Bool { @at < @other_end }

pub fn Mark.edge(self) -> Segment {
  if @opens_edge() { Segment(@at, @other_end) } else { Segment(@other_end, @at) }
}

pub fn is_all_area(marks: [Mark]) -> Bool { marks.all(mark => mark.role is :floor | :ceiling) }

// No two different marks tie, so a sorted list doesn't depend on the order that they were added in.
fn Mark.key(self) -> (Point, Point, Int) { (@at, @other_end, Int(@role)) }

pub fn sort_marks(edit marks: [Mark]) {
  claim is_permutation(marks, old marks) and is_in_order(marks)

  marks.sort_by(mark => mark.key())
}

// Puts whole shapes in an order. It returns -1 or 1, or 0 if their marks are the same.
pub fn compare_marks(first: [Mark], second: [Mark]) -> Int {
  claim (result == 0) == (first == second)

  if first.size != second.size { return (first.size - second.size).sign() }
  at = first_difference(first, second) else return 0
  if first[at].key() < second[at].key() { -1 } else { 1 }
}

pub proof fn swapping_reverses_the_order(first: [Mark], second: [Mark]) {
  claim compare_marks(second, first) == -compare_marks(first, second)
}

fn first_difference(first: [Mark], second: [Mark]) -> Size? {
  require first.size == second.size
  claim if result is some(at) { at < first.size and first[at] != second[at] }
  claim every i in 0..(result else first.size) { first[i] == second[i] }

  for i, mark in first {
    if mark != second[i] { return i }
  }

  none
}

pub fn point_mark(point: Point) -> Mark { Mark { at: point, other_end: point, role: :lone_point } }

pub fn polyline_marks(corners: [Point]) -> List<Mark> {
  require corners.size >= 2
  claim result == marks_of_line(corners)

  ends = [corners[0], corners[corners.size - 1]]
  var marks = ends.map(end => Mark { at: end, other_end: end, role: :line_end })
  for i in 1..corners.size {
    invariant marks == [end_mark(ends[0]), end_mark(ends[1])] + marks_along(corners[..i], :neither)

    marks.extend(edge_marks(corners[i - 1], corners[i], :line))
  }

  marks
}

// The ring may run either way around.
pub fn ring_marks(corners: [Point], is_hole: Bool) -> List<Mark> {
  claim result == marks_of_ring(corners, is_hole)

  is_filled_on_left = is_counterclockwise(corners) != is_hole
  var marks = List<Mark>()
  for i, start in corners {
    invariant marks == marks_along(
      closed(corners).first_items(i + 1),
      if is_filled_on_left { :left } else { :right },
    )

    end = corners[(i + 1) % corners.size]
    role: Role = if (start < end) == is_filled_on_left { :floor } else { :ceiling }
    marks.extend(edge_marks(start, end, role))
  }

  marks
}

pub fn edge_marks(a: Point, b: Point, role: Role) -> [Mark; 2] {
  [Mark { at: a, other_end: b, role }, Mark { at: b, other_end: a, role }]
}

fn is_counterclockwise(ring: [Point]) -> Bool {
  claim result == (shoelace(closed(ring)) > 0)

  var twice_area = Whole(0)
  for i in 2..ring.size {
    invariant if ring.size >= 2 {
      twice_area.value() == shoelace(ring[..i]) + shoelace_term(ring[i - 1], ring[0])
    }

    twice_area = twice_area.plus(Segment(ring[0], ring[i - 1]).cross(Segment(ring[0], ring[i])))
  }

  twice_area.sign() > 0
}
