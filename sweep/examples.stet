// Finds a point inside a cell, by going from its border halfway to whatever is in the way.
import ../exact/fraction { ExactPoint, exact_point }
import ../exact/grid { Point, Segment }
import ../exact/spot { Spot }
import ../topology/tables { Part }
import ./marks { Mark }
import ./parts { part_at }
import ./sweep { Place }

// Returns a point in the middle of a cell, never rounded, as a refusal gives. This may read every
// mark, so ask about only a few cells.
pub fn exact_middle_of(place: Place, node: Spot, shapes: [[Mark]]) -> ExactPoint {
  exact_point(middle_of(place, node, shapes))
}

// Returns a table's example. It's the cell's middle, rounded unless that would take it out of one
// of the cell's two parts. Rounding can step off a slanted edge or out of a thin face, and two
// parts may share no whole point at all.
pub fn rounded_example_in(
  place: Place,
  node: Spot,
  shapes: [[Mark]],
  parts: [Part; 2],
) -> ExactPoint {
  middle = middle_of(place, node, shapes)
  nearest = middle.rounded() else panic("a bounded cell lies between vertices")
  is_in_both = middle.compare(Spot(nearest)) == 0
    or (part_at(nearest, shapes[0]) == parts[0] and part_at(nearest, shapes[1]) == parts[1])
  exact_point(if is_in_both { Spot(nearest) } else { middle })
}

// Returns a point of the unbounded face, just left of every vertex.
pub fn example_outside(shapes: [[Mark]]) -> ExactPoint {
  match shapes.filter_map(marks => marks.first()?.at).min() {
    some(leftmost) => exact_point(Spot(leftmost).moved_by(-1, 0))
    none => exact_point(Spot(Point(0, 0)))
  }
}

fn middle_of(place: Place, node: Spot, shapes: [[Mark]]) -> Spot {
  match place {
    :node => node
    :edge(segment) => middle_of_edge(node, segment, shapes)
    :face_above(segment) => middle_of_gap_above(middle_of_edge(node, segment, shapes), shapes)
  }
}

fn middle_of_edge(node: Spot, segment: Segment, shapes: [[Mark]]) -> Spot {
  var next_node = Spot(segment.end)
  for marks in shapes {
    for mark in marks {
      if mark.at >= segment.end { break }
      cut = cut_by(mark, segment) else continue
      if cut.compare(node) > 0 and cut.compare(next_node) < 0 { next_node = cut }
    }
  }

  node.halfway_to(next_node)
}

// Returns where the mark's vertex lies on the segment, or else where its edge crosses it.
fn cut_by(mark: Mark, segment: Segment) -> Spot? {
  if segment.has(mark.at) { return Spot(mark.at) }
  edge = mark.edge()
  if not (mark.opens_edge() and straddles(edge, segment) and straddles(segment, edge)) {
    return none
  }

  if segment.turn_to(edge) > 0 {
    Spot.crossing(segment, edge)
  } else {
    Spot.crossing(edge, segment)
  }
}

fn straddles(segment: Segment, line: Segment) -> Bool {
  line.side_of(segment.start) * line.side_of(segment.end) < 0
}

fn middle_of_gap_above(bottom: Spot, shapes: [[Mark]]) -> Spot {
  var top: Spot? = none
  for marks in shapes {
    for mark in marks {
      if Spot(mark.at).compare_x(bottom) > 0 { break }
      cut = vertical_cut_by(mark, bottom) else continue
      if top is some(lowest) and lowest.compare(cut) <= 0 { continue }
      if cut.compare(bottom) > 0 { top = cut }
    }
  }

  if top is some(lowest) { bottom.halfway_to(lowest) } else { bottom.moved_by(0, 1) }
}

// Returns where the mark's vertex or edge meets the vertical line through a spot. The mark mustn't
// be to the right of that line.
fn vertical_cut_by(mark: Mark, spot: Spot) -> Spot? {
  if Spot(mark.at).compare_x(spot) == 0 { return Spot(mark.at) }
  if Spot(mark.other_end).compare_x(spot) > 0 { spot.moved_onto(mark.edge()) } else { none }
}
