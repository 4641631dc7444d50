import ../exact/fraction { exact_point }
import ../tests/notation { path }
import ./marks { polyline_marks, ring_marks, sort_marks }

fn line(corners: Str) -> List<Mark> { polyline_marks(path(corners)) }
fn ring(corners: Str) -> List<Mark> { ring_marks(path(corners), is_hole: false) }

// Describes the cells that belong to both shapes.
fn shared_cells(take first: List<Mark>, take second: List<Mark>) -> List<Text> {
  sort_marks(edit first)
  sort_marks(edit second)
  var cells = List<Text>()
  visit_cells(first, second, (node, cell) => {
    parts = cell.covers.map(cover => cover.part())
    kind = match cell.place {
      :node => "node"
      :edge(_) => "edge"
      :face_above(_) => "face"
    }

    if not parts.has(:exterior) { cells.push("{kind} {exact_point(node)} {parts}") }
  })

  cells
}

test "lines that cross share one node" {
  expect shared_cells(line("0 0, 3 3"), line("0 3, 3 0"))
    == ["node (3/2, 3/2) [interior, interior]"]
  expect shared_cells(line("0 0, 2 1"), line("1 5, 1 0")) == ["node (1, 1/2) [interior, interior]"]
}

test "a crossing is found once the edge between has ended" {
  cells = shared_cells(line("0 0, 8 4") + line("0 2, 1 2"), line("0 4, 8 0"))
  expect cells == ["node (4, 2) [interior, interior]"]
}

test "lines that run along each other share one edge" {
  expect shared_cells(line("0 0, 0 4"), line("0 2, 0 6")) == [
    "edge (0, 2) [interior, interior]",
    "node (0, 2) [interior, boundary]",
    "node (0, 4) [boundary, interior]",
  ]
}

test "a triangle inside another shares its face, edges and nodes" {
  expect shared_cells(ring("0 0, 9 0, 0 9"), ring("1 1, 2 1, 1 2")) == [
    "edge (1, 1) [interior, boundary]",
    "face (1, 1) [interior, interior]",
    "edge (1, 1) [interior, boundary]",
    "node (1, 1) [interior, boundary]",
    "edge (1, 2) [interior, boundary]",
    "node (1, 2) [interior, boundary]",
    "node (2, 1) [interior, boundary]",
  ]
}
