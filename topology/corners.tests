import ../tests/notation { path }

test "a path keeps its ends and its turns" {
  expect path_corners(path("0 0, 0 0, 1 1, 3 3, 3 3, 3 4, 3 9")) == path("0 0, 3 3, 3 9")
  expect path_corners(path("2 2, 2 2")) == path("2 2")
  expect path_corners([]).is_empty()
}

test "a path that doubles back keeps its far end" {
  expect path_corners(path("0 0, 2 0, 5 0, 3 0, 1 0")) == path("0 0, 5 0, 1 0")
}

test "a ring may be closed or open, and may start in the middle of an edge" {
  ring = each("4 0, 0 4, 0 0", "4 0, 0 4, 0 0, 4 0", "2 0, 4 0, 0 4, 0 0, 1 0")
  expect ring_corners(path(ring)) == path("4 0, 0 4, 0 0")
}

test "a ring that goes nowhere has no corners" {
  expect ring_corners(path(each("", "1 1", "1 1, 1 1"))).is_empty()
}
