// Decides whether points, lines and polygons touch, cross, overlap or contain one another, from one
// exact table of how their interiors, boundaries and exteriors meet.

pub module

import ./exact/fraction
import ./exact/grid
import ./search/layers
import ./sweep/marks { Mark, is_in_order, mark_of_point, point_mark, sort_marks }
import ./topology/outlines {
  are_redrawn_polygons, are_redrawn_polylines, checked_polygon, checked_polyline, polygon_outline,
  polygons_refusal, polyline_outline, polylines_refusal,
}
import ./topology/survey { areas_touch_only_at_their_boundaries, survey, swapping_transposes }
import ./topology/tables

part redrawing_proofs

// What a shape is made from.
pub type Point = grid.Point
pub type Polygon = outlines.Polygon

// Why one was refused.
pub type InvalidShape = outlines.InvalidShape
pub type Ring = outlines.Ring

// What comparing two of them gives.
pub type Table = tables.Table
pub type Part = tables.Part
pub type Dimension = tables.Dimension
pub type Relation = tables.Relation
pub type ExactPoint = fraction.ExactPoint
pub type Fraction = fraction.Fraction

// Many shapes, to search among.
pub type Layer = layers.Layer

// Points, polylines and polygons that have been checked and sorted. Make one once, and compare it
// as often as you like.
pub type Shape { internal readonly marks: List<Mark> }
  claim is_in_order(@marks)

// Whether a shape has every point, edge and end of these pieces, and nothing else.
spec fn Shape.is_made_of(
  self,
  points: [Point],
  polylines: [List<Point>],
  polygons: [Polygon],
) -> Bool {
  is_permutation(
    @marks,
    points.map(mark_of_point)
      + polylines.flat_map(polyline_outline)
      + polygons.flat_map(polygon_outline),
  )
}

// The shape is the union of all these, which may overlap each other. There may be none at all.
pub fn Shape.new(
  points: [Point] = [],
  polylines: [List<Point>] = [],
  polygons: [Polygon] = [],
) -> Shape fails InvalidShape {
  spec first_refusal = polylines_refusal(polylines, 0) else polygons_refusal(polygons, 0)
  claim if succeeds {
    result.is_made_of(points, polylines, polygons) and first_refusal is none
  }

  claim if fails refusal { first_refusal == refusal }

  var marks = points.map(point_mark)
  for position, polyline in polylines {
    invariant polylines_refusal(polylines, position) == polylines_refusal(polylines, 0)
    invariant marks == points.map(mark_of_point) + polylines[..position].flat_map(polyline_outline)

    marks.append(checked_polyline(polyline, position))
  }

  for position, polygon in polygons {
    invariant polygons_refusal(polygons, position) == polygons_refusal(polygons, 0)
    invariant is_permutation(
      marks,
      points.map(mark_of_point)
        + polylines.flat_map(polyline_outline)
        + polygons[..position].flat_map(polygon_outline),
    )

    marks.append(checked_polygon(polygon, position))
  }

  sort_marks(edit marks)
  Shape { marks }
}

pub fn Shape.point(point: Point) -> Shape {
  claim result.is_made_of([point], [], [])

  Shape { marks: [point_mark(point)] }
}

pub fn Shape.polyline(take vertices: List<Point>) -> Shape fails InvalidShape {
  claim if succeeds { result.is_made_of([], [old vertices], []) }
  claim fails == every vertex in old vertices { vertex == (old vertices)[0] }
  claim if fails refusal { refusal == :polyline_without_length(0) }

  Shape(polylines: [vertices])
}

pub fn Shape.polygon(take shell: List<Point>, take holes: List<List<Point>> = []) -> Shape
    fails InvalidShape {
  spec polygons = [Polygon { shell: old shell, holes: old holes }]
  claim if succeeds {
    result.is_made_of([], [], polygons) and polygons_refusal(polygons, 0) is none
  }

  claim if fails refusal { polygons_refusal(polygons, 0) == refusal }

  Shape(polygons: [Polygon { shell, holes }])
}

// Returns how each part of this shape meets each part of the other.
pub fn Shape.relate(self, other: Shape) -> Table { survey(@marks, other.marks) }

pub proof fn swapping_transposes_the_table(first: Shape, second: Shape) {
  claim if first.relate(second) returns forward and second.relate(first) returns backward {
    backward == forward.transposed()
  }

  swapping_transposes(first.marks, second.marks)
}

pub proof fn polygons_touch_only_at_their_boundaries(ours: [Polygon], theirs: [Polygon]) {
  claim if Shape(polygons: ours) returns first
      and Shape(polygons: theirs) returns second
      and first.relate(second) returns found {
    found.holds(:touches)
      == (found.dimension(:boundary, :boundary) != :nothing
        and found.dimension(:interior, :interior) == :nothing)
  }

  // `survey` checks the table if the first shape has no line or point,
  outlines.polygons_are_all_area(ours)

  // and nor has the second.
  outlines.polygons_are_all_area(theirs)
  if Shape(polygons: ours) returns first and Shape(polygons: theirs) returns second {
    areas_touch_only_at_their_boundaries(first.marks, second.marks)
  }
}
