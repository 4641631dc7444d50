import random { Rng }
import ../exact/fraction { ExactPoint, exact_point }
import ../relate { Shape }
import ../tests/depths { depth_below }
import ../tests/notation { path }
import ../tests/scribbles { crowded_drawing, random_pair }
import ./marks { polyline_marks, ring_marks, sort_marks }

fn line(corners: Str) -> List<Mark> { polyline_marks(path(corners)) }
fn ring(corners: Str) -> List<Mark> { ring_marks(path(corners), is_hole: false) }

// Describes the cells that belong to both shapes.
fn shared_cells(take first: List<Mark>, take second: List<Mark>) -> List<Text> {
  sort_marks(edit first)
  sort_marks(edit second)
  var cells = List<Text>()
  visit_cells(first, second, (node, cell) => {
    parts = cell.covers.map(cover => cover.part())
    kind = match cell.place {
      :node => "node"
      :edge(_) => "edge"
      :face_above(_) => "face"
    }

    if not parts.has(:exterior) { cells.push("{kind} {exact_point(node)} {parts}") }
  })

  cells
}

test "lines that cross share one node" {
  expect shared_cells(line("0 0, 3 3"), line("0 3, 3 0"))
    == ["node (3/2, 3/2) [interior, interior]"]
  expect shared_cells(line("0 0, 2 1"), line("1 5, 1 0")) == ["node (1, 1/2) [interior, interior]"]
}

test "a crossing is found once the edge between has ended" {
  cells = shared_cells(line("0 0, 8 4") + line("0 2, 1 2"), line("0 4, 8 0"))
  expect cells == ["node (4, 2) [interior, interior]"]
}

test "lines that run along each other share one edge" {
  expect shared_cells(line("0 0, 0 4"), line("0 2, 0 6")) == [
    "edge (0, 2) [interior, interior]",
    "node (0, 2) [interior, boundary]",
    "node (0, 4) [boundary, interior]",
  ]
}

test "a triangle inside another shares its face, edges and nodes" {
  expect shared_cells(ring("0 0, 9 0, 0 9"), ring("1 1, 2 1, 1 2")) == [
    "edge (1, 1) [interior, boundary]",
    "face (1, 1) [interior, interior]",
    "edge (1, 1) [interior, boundary]",
    "node (1, 1) [interior, boundary]",
    "edge (1, 2) [interior, boundary]",
    "node (1, 2) [interior, boundary]",
    "node (2, 1) [interior, boundary]",
  ]
}

// Keeps the marks that meet the shape, and about half of the other edges.
fn marks_meeting(edit rng: Rng, marks: [Mark], shape: Shape) -> List<Mark> {
  var kept = List<Mark>()
  for mark in marks.filter(mark => mark.at <= mark.other_end) {
    piece = Shape.polyline([mark.at, mark.other_end]) catch _ { Shape.point(mark.at) }
    if piece.relate(shape).holds(:disjoint) and rng.below(2) == 0 { continue }
    kept.push(mark)
    if mark.opens_edge() {
      kept.push(Mark { ..mark, at: mark.other_end, other_end: mark.at })
    }
  }

  sort_marks(edit kept)
  kept
}

test "the first shape's cells are the same without the edges that miss it" (seed: u64) {
  var rng = random.new(seed)
  (first, second) = (random_pair(edit rng).0.shape(), crowded_drawing(edit rng, 8).marks())
  var expected = List<(ExactPoint, Cell)>(), found = List<(ExactPoint, Cell)>()
  visit_cells(first.marks, second, (node, cell) => {
    if cell.covers[0].part() != :exterior { expected.push((exact_point(node), cell)) }
  })

  visit_cells_of_first(
    first.marks,
    marks_meeting(edit rng, second, first),
    point => depth_below(point, second),
    (node, cell) => found.push((exact_point(node), cell)),
  )

  expect found == expected
}
