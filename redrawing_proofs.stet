// The proof that adding a vertex along an edge, or reversing a ring, never changes an answer.
// topology/outline_proofs.stet says just what counts as redrawing.
part of relate

// Any number of the pieces may be redrawn at once. The shape itself is the same, so it may then be
// redrawn again, and may be either one of a pair.
pub proof fn redrawing_changes_nothing(
  points: [Point],
  polylines: [List<Point>],
  polygons: [Polygon],
  new_polylines: [List<Point>],
  new_polygons: [Polygon],
  other: Shape,
) {
  require are_redrawn_polylines(polylines, new_polylines),
    are_redrawn_polygons(polygons, new_polygons)

  claim if Shape(points, polylines, polygons) returns shape
      and Shape(points, new_polylines, new_polygons) returns redrawn {
    shape.marks == redrawn.marks
      and if shape.relate(other) returns before and redrawn.relate(other) returns after {
        before == after
      }
  }

  prove every i in 0..polylines.size {
    is_permutation(polyline_outline(polylines[i]), polyline_outline(new_polylines[i]))
  } by {
    outlines.a_redrawn_polyline_keeps_its_outline(polylines[i], new_polylines[i])
  }

  prove every i in 0..polygons.size {
    is_permutation(polygon_outline(polygons[i]), polygon_outline(new_polygons[i]))
  } by {
    outlines.a_redrawn_polygon_keeps_its_outline(polygons[i], new_polygons[i])
  }

  permutation_flat_map(polylines, new_polylines, polyline_outline)
  permutation_flat_map(polygons, new_polygons, polygon_outline)

  if Shape(points, polylines, polygons) returns shape
      and Shape(points, new_polylines, new_polygons) returns redrawn {
    marks.there_is_one_order(shape.marks, redrawn.marks)
  }
}

// If both drawings are refused it's in the same words, and it never happens that only one is.
pub proof fn redrawing_changes_no_refusal(
  points: [Point],
  polylines: [List<Point>],
  polygons: [Polygon],
  new_polylines: [List<Point>],
  new_polygons: [Polygon],
) {
  require are_redrawn_polylines(polylines, new_polylines),
    are_redrawn_polygons(polygons, new_polygons)

  claim if Shape(points, polylines, polygons) fails before {
    not (Shape(points, new_polylines, new_polygons) returns _)
      and if Shape(points, new_polylines, new_polygons) fails after { before == after }
  }

  claim if Shape(points, new_polylines, new_polygons) fails _ {
    not (Shape(points, polylines, polygons) returns _)
  }

  outlines.redrawn_polylines_keep_their_refusal(polylines, new_polylines, 0)
  outlines.redrawn_polygons_keep_their_refusal(polygons, new_polygons, 0)
}
