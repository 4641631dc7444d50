// A slow model of `EdgeTree.depth_below`, for the tests of that tree and of the sweep that uses it.
import ../exact/grid { Point }
import ../sweep/marks { Mark }

// Counts the floors that are straight below a point, less the ceilings, by reading every mark.
pub fn depth_below(point: Point, marks: [Mark]) -> Int {
  below = marks.filter(mark => {
    mark.at.x <= point.x < mark.other_end.x and mark.edge().side_of(point) > 0
  })

  below.count(mark => mark.role == :floor) - below.count(mark => mark.role == :ceiling)
}
