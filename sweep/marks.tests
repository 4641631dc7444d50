import ../tests/notation { path }

fn sorted_ring(corners: Str, is_hole: Bool = false) -> List<Mark> {
  var marks = ring_marks(path(corners), is_hole)
  sort_marks(edit marks)
  marks
}

fn edge_roles(marks: [Mark]) -> List<Role> {
  marks.filter(mark => mark.opens_edge()).map(mark => mark.role)
}

test "a square is below its left and top sides, and a hole's polygon is above them" {
  square = "0 0, 2 0, 2 2, 0 2"
  expect edge_roles(sorted_ring(square)) == [:ceiling, :floor, :ceiling, :floor]
  expect edge_roles(sorted_ring(square, is_hole: true)) == [:floor, :ceiling, :floor, :ceiling]
}

test "a ring's marks don't depend on its direction or its start" {
  expect sorted_ring("0 0, 5 1, 2 2, 1 6") == sorted_ring("2 2, 5 1, 0 0, 1 6")
}

test "only a polyline's first and last vertices are its ends" {
  ends = polyline_marks(path("3 3, 0 0, 5 0")).filter(mark => mark.role == :line_end)
  expect ends.map(mark => mark.at) == path("3 3, 5 0")
}
