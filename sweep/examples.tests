import ../tests/notation { path }
import ./marks { point_mark, polyline_marks, sort_marks }

const base = Segment(Point(0, 0), Point(8, 0))

// The obstacle is a point or a polyline.
fn middle_beside(place: Place, obstacle: Str) -> Text {
  vertices = path(obstacle)
  var marks = if vertices.size < 2 { vertices.map(point_mark) } else { polyline_marks(vertices) }
  sort_marks(edit marks)
  "{exact_middle_of(place, Spot(base.start), [marks[..]])}"
}

test middle_beside {
  :node, ""                                      => "(0, 0)"
  :edge(base), ""                                => "(4, 0)"
  :edge(base), "4 0"                             => "(2, 0)"
  :edge(base), "0 1, 1 -1, 2 1"                  => "(1/4, 0)"
  :edge(base), "-3 0, 6 0"                       => "(3, 0)"
  :face_above(base), ""                          => "(4, 1)"
  :face_above(base), "4 1"                       => "(4, 1/2)"
  :face_above(base), "4 3, 4 9"                  => "(4, 3/2)"
  :face_above(base), "0 -1, 9 -1, 5 1, 0 0, 9 9" => "(7/2, 7/20)"
}

test "there's a point outside even the leftmost possible shape" {
  marks = [point_mark(Point(Int.min_value(), 7))]
  expect "{example_outside([marks[..]])}" == "(-9223372036854775809, 7)"
}
