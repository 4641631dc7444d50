// The proof that adding a vertex along an edge, or reversing a ring, never changes an answer.
// topology/outline_proofs.stet says just what counts as redrawing.
part of relate

// Any number of the pieces may be redrawn at once. The shape itself is the same, so it may then be
// redrawn again, and may be either one of a pair.
pub proof fn redrawing_changes_nothing(
  points: [Point],
  polylines: [List<Point>],
  polygons: [Polygon],
  new_polylines: [List<Point>],
  new_polygons: [Polygon],
  other: Shape,
) {
  require polylines.size == new_polylines.size, polygons.size == new_polygons.size
  require every i in 0..polylines.size { is_redrawn_polyline(polylines[i], new_polylines[i]) }
  require every i in 0..polygons.size { is_redrawn_polygon(polygons[i], new_polygons[i]) }

  claim if Shape(points, polylines, polygons) returns shape
      and Shape(points, new_polylines, new_polygons) returns redrawn {
    shape.marks == redrawn.marks
      and if shape.relate(other) returns before and redrawn.relate(other) returns after {
        before == after
      }
  }

  prove every i in 0..polylines.size {
    is_permutation(polyline_outline(polylines[i]), polyline_outline(new_polylines[i]))
  } by {
    outlines.a_redrawn_polyline_keeps_its_outline(polylines[i], new_polylines[i])
  }

  prove every i in 0..polygons.size {
    is_permutation(polygon_outline(polygons[i]), polygon_outline(new_polygons[i]))
  } by {
    outlines.a_redrawn_polygon_keeps_its_outline(polygons[i], new_polygons[i])
  }

  permutation_flat_map(polylines, new_polylines, polyline_outline)
  permutation_flat_map(polygons, new_polygons, polygon_outline)

  if Shape(points, polylines, polygons) returns shape
      and Shape(points, new_polylines, new_polygons) returns redrawn {
    marks.there_is_one_order(shape.marks, redrawn.marks)
  }
}
