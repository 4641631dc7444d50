// Timed jobs with many small shapes, inside or on the border of one large polygon.
import relate { InvalidShape, Layer, Point, Relation, Shape }
import ../tests/rectangles { square }
import ./jobs { Jobs, count, numbers, unoptimized }

fn county() -> Shape {
  border = List.filled_by(50_000, i => Point(10 * i, 1000 + i % 2 * 7))
  Shape.polygon(border + [Point(499_990, -500_000), Point(0, -500_000)])
}

// The boxes are in columns of 100, which go down through the county's border.
fn check_county_boxes(jobs: Jobs) {
  jobs.check_job("four searches of boxes by the county", () => {
    boxes = Layer(numbers().map(i => square(Point(i / 100 * 500 + 3, 1014 - i % 100 * 7), 7)))
    shape = county()
    [(Relation.disjoint, 0), (:touches, 1), (:overlaps, 2), (:within, 3)].all(((relation, row)) => {
      boxes.search(relation, shape) == numbers().filter(i => min(i % 100, 3) == row)
    })
  })
}

// Every one of the small shapes has the relation to the large one.
fn check_both_ways(
  jobs: Jobs,
  name: Str,
  relation: Relation,
  large: fn() -> Shape fails InvalidShape,
  small: fn(Int) -> Shape fails InvalidShape,
) {
  jobs.check_job("{name}, in one search", () => {
    Layer(numbers().map(small)).search(relation, large()) == numbers()
  })

  jobs.check_job("{name}, in a search each", () => {
    layer = Layer([large()])
    numbers().all(i => layer.search(relation.converse, small(i)) == [0])
  })
}

fn inland(i: Int) -> Shape { square(Point(9 + i % 400 * 1000, -(i / 400) * 1000), 7) }

fn check_inland(jobs: Jobs) {
  check_both_ways(jobs, "squares inland", :within, county, inland)

  jobs.check_job("joins and pairs with the county", () => {
    var layer = Layer(numbers().map(inland))
    counties = Layer([county()])
    layer.join(:within, counties) == numbers().map(i => (i, 0))
      and counties.join(:contains, layer) == numbers().map(i => (0, i))
      and layer.add(county()) == count
      and layer.pairs(:intersects) == numbers().map(i => (i, count))
  })
}

// The worst place for a small shape is on the border, so these all start in one of its notches.
fn notch(i: Int) -> Point { Point(20 + i % 24_998 * 20, 1000) }

fn stroke(at: Point) -> Shape {
  Shape.polyline([Point(at.x, at.y - 1), Point(at.x, at.y + 1)])
}

// Long, slanted teeth, whose bounding boxes all overlap.
fn saw() -> Shape {
  teeth = List.filled_by(50_001, i => Point(i % 2 * 1_000_000, i % 2 * 1_000_000 + i / 2 * 40))
  Shape.polygon(teeth + [Point(-9, 1_000_000), Point(-9, 0)])
}

fn on_a_tooth(i: Int) -> Point { Point(400_000 + i, 400_000 + i + i % 25_000 * 40) }

// Only slow/timed_layers.stet runs these eight jobs. Each sweeps 100,000 pairs, so without
// optimizing they'd take this script well over a minute.
pub fn check_borders(jobs: Jobs) {
  check_both_ways(jobs, "points on the border", :touches, county, i => Shape.point(notch(i)))
  check_both_ways(jobs, "lines on the border", :crosses, county, i => stroke(notch(i)))
  check_both_ways(jobs, "squares on the border", :overlaps, county, i => square(notch(i), 7))
  check_both_ways(jobs, "squares on a saw", :overlaps, saw, i => square(on_a_tooth(i), 7))
}

pub fn check_county(jobs: Jobs) {
  check_county_boxes(jobs)
  check_inland(jobs)
}

fn main() { check_county(unoptimized) }
