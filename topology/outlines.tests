import ../tests/notation { path, polygon }

fn verdict(rings: Str) -> Text {
  _ = checked_polygon(polygon(rings), 0) catch problem {
    return if problem is :misplaced_hole(0, at) { "misplaced at {at}" } else { "{problem}" }
  }

  "accepted"
}

const square = "0 0, 8 0, 8 8, 0 8"

test "rings may touch themselves and each other" {
  expect verdict("{square}; 0 0, 2 1, 1 2; 2 1, 4 1, 4 3") == "accepted"
  expect verdict("{square}; 4 0, 8 4, 4 8, 0 4") == "accepted"
  expect verdict("0 0, 2 2, 4 0, 4 4, 2 2, 0 4") == "accepted"
}

test "a ring may reach a hole along a cut, as chip layouts do" {
  expect verdict("{square}, 0 4, 2 4, 4 6, 4 2, 2 4, 0 4") == "accepted"
}

test "a ring needs an area" {
  flat = each("", "1 1", "1 1, 2 2", "1 1, 2 2, 3 3")
  expect verdict(flat) == "the shell of polygon 0 encloses no area"
  expect verdict("{square}; {flat}") == "hole 0 of polygon 0 encloses no area"
}

test "a ring may not cross itself, go around twice or have a spike" {
  tangled = "the shell of polygon 0 is twisted, goes twice around an area or has no width at"
  expect verdict("0 0, 3 3, 3 0, 0 3") == "{tangled} (3/2, 3/2)"
  expect verdict("0 0, 2 2, 4 5, 4 0, 2 2, 0 5") == "{tangled} (2, 2)"
  expect verdict("{square}, {square}") == "{tangled} (4, 0)"
  expect verdict("0 0, 6 0, 4 0, 0 4") == "{tangled} (5, 0)"
}

test "a twisted hole can't add area outside the shell" {
  expect verdict("{square}; 6 2, 9 5, 9 3, 6 6").starts_with("hole 0 of polygon 0 is twisted")
}

test "a hole needs the polygon's area all along it" {
  expect verdict("{square}; 10 0, 12 0, 12 2") == "misplaced at (11, 0)"
  expect verdict("{square}; 6 2, 10 2, 6 6") == "misplaced at (9, 2)"
  expect verdict("{square}; 1 1, 7 1, 1 7; 2 2, 4 2, 2 4") == "misplaced at (3, 2)"
  expect verdict("{square}; 2 0, 4 0, 3 3") == "misplaced at (3, 0)"
  expect verdict("{square}; {square}") == "misplaced at (4, 0)"
}

test "a polyline needs a length" {
  expect checked_polyline(path(each("", "1 1", "1 1, 1 1")), 3) fails :polyline_without_length(3)
}

test "a cut across a hole borders no area" {
  hole = "1 1, 7 1, 7 7, 1 7, 1 4, 3 4, 5 5, 5 3, 3 4, 1 4"
  expect verdict("{square}; {hole}") == "misplaced at (2, 4)"
}

fn message(rings: Str) -> Text {
  _ = checked_polygon(polygon(rings), 0) catch problem { return "{problem}" }
  "accepted"
}

test "a ring's refusal names what's wrong at its point" {
  (ring, fault) = each(
    // This only crosses itself at (92, 56), far from where its inner loop begins.
    ("0 0, 100 0, 100 53, 20 83, 20 29, 100 59, 100 99, 0 99", "goes twice around an area"),
    // Two triangles are joined by a bridge.
    ("0 0, 2 0, 2 2, 8 2, 9 3, 8 3, 8 2, 2 2", "has no width"),
    // The lobes of this figure of eight touch at (2, 2), and it only crosses itself at (6, 2).
    ("0 0, 2 2, 4 1, 8 3, 8 5, 0 5, 2 2, 4 3, 8 1, 8 0", "is twisted"),
  )

  expect message(ring).contains(fault)
}

test "a hole's refusal names what's wrong, when it's alone and well inside its shell" {
  rings = each(
    "{square}; 1 1, 7 1, 7 7, 1 7, 1 4, 3 4, 1 4",
    "{square}, 0 4, 6 4, 0 4; 2 2, 4 2, 4 6, 2 6",
  )

  expect message(rings).contains("leaves an edge with no area beside it")
}
