// The sweep's own cells against the model in walker.tests. A table only shows the first cell of
// each kind, so it would hide a mistake in any of the others.
import random
import ../exact/fraction { ExactPoint }
import ../sweep/examples { exact_middle_of }
import ../sweep/sweep { visit_cells }
import ../topology/corners { path_corners, ring_corners }
import ../topology/tables { Part }
import ./notation { Drawing, redrawn }
import ./scribbles { comb, crowded_drawing, random_pair }
import ./walker { Figure }

data Sample { dimension: Int, middle: ExactPoint, parts: (Part, Part) }

fn samples(first: Drawing, second: Drawing) -> List<Sample> {
  (first_marks, second_marks) = (first.marks(), second.marks())
  var found = List<Sample>()
  visit_cells(first_marks, second_marks, (node, cell) => {
    found.push(Sample {
      dimension: match cell.place {
        :node => 0
        :edge(_) => 1
        :face_above(_) => 2
      },
      middle: exact_middle_of(cell.place, node, [first_marks[..], second_marks[..]]),
      parts: (cell.covers[0].part(), cell.covers[1].part()),
    })
  })

  found
}

fn figure_of_corners(drawing: Drawing) -> Figure {
  Figure(redrawn(drawing, (path, is_ring) => if is_ring {
    ring_corners(path)
  } else {
    path_corners(path)
  }))
}

fn expect_right_cells(first: Drawing, second: Drawing) {
  found = samples(first, second)
  (first_figure, second_figure) = (Figure(first), Figure(second))
  for sample in found {
    probe = walker.probe_at(sample.middle)
    expect sample.parts == (first_figure.part_at(probe), second_figure.part_at(probe))
  }

  counts =
    (found.count(sample => sample.dimension == 0), found.count(sample => sample.dimension == 1))
  expect counts == walker.nodes_and_edges(figure_of_corners(first), figure_of_corners(second))

  // The package only ever sweeps a pair in one order, which would hide a bias toward either shape.
  expect samples(second, first)
    == found.map(sample => Sample { ..sample, parts: (sample.parts.1, sample.parts.0) })
}

test "small shapes have the model's cells, whichever is swept as the first" (seed: u64) {
  var rng = random.new(seed)
  for _ in 0..5 {
    (first, second) = random_pair(edit rng)
    expect_right_cells(first, second)
  }
}

test "so do crowded shapes" (seed: u64) {
  var rng = random.new(seed)
  size = 8 + rng.below(40)
  expect_right_cells(crowded_drawing(edit rng, size), crowded_drawing(edit rng, size))
}

test "so do combs, whose edges fill several of the sweep's blocks" {
  var rng = random.new(each(0..3))
  expect_right_cells(comb(edit rng, 100), comb(edit rng, 100))
}
