// Asks large layers questions whose answers are known, and prints how long each job took, including
// making its shapes and layers. slow/timed_layers.stet runs more jobs, and holds all to ten
// seconds.
import relate { InvalidShape, Layer, Point, Relation, Shape }
import ../tests/rectangles { square }

const count = 100_000

pub data Jobs { time_limit: Duration }

pub data WrongAnswer { job: Text }
pub data TooSlow { job: Text, took: Duration }

pub fn Jobs.check_job(self, job: Str, is_right: fn() -> Bool fails InvalidShape) {
  started = Clock.monotonic()
  if not is_right() { fail WrongAnswer { job } }
  took = Clock.monotonic() - started
  Console.print("{job}: {took}")
  if took > @time_limit { fail TooSlow { job, took } }
}

fn numbers() -> List<Int> { List.filled_by(count, i => i) }

// The parcels tile a map that's 4,000 by 2,500.
fn in_parcel(i: Int, right: Int, up: Int) -> Point {
  Point(i % 400 * 10 + right, i / 400 * 10 + up)
}

fn house(i: Int) -> Shape { Shape.point(in_parcel(i, 3, 4)) }

// The roads come after the parcels, and miss every house.
fn parcels() -> Layer {
  roads = [(0, 0, 4000, 4000), (0, 4000, 4000, 0), (0, 1255, 4000, 1255), (2005, 0, 2005, 2500)]
  Layer(
    List.filled_by(count, i => square(in_parcel(i, 0, 0), 10))
      + roads.map(((x, y, to_x, to_y)) => Shape.polyline([Point(x, y), Point(to_x, to_y)]))
  )
}

// Changes one parcel, and returns the members that then contain its house.
fn change_parcel(edit layer: Layer, i: Int) -> List<Int> {
  garden = square(in_parcel(i, 1, 1), 5)
  match i % 3 {
    0 => [i, layer.add(garden)]
    1 => {
      _ = layer.replace(i, garden)
      [i]
    }
    else => {
      _ = layer.remove(i)
      []
    }
  }
}

pub fn Jobs.check_parcels(self) {
  @check_job("searches among parcels", () => {
    layer = parcels()
    numbers().all(i => layer.search(:contains, house(i)) == [i])
  })

  @check_job("changes, each with a search", () => {
    var layer = parcels()
    numbers().map(i => i * 7919 % count).all(i => {
      expected = change_parcel(edit layer, i)
      layer.search(:contains, house(i)) == expected
    })
  })

  @check_job("a join of houses with parcels", () => {
    Layer(numbers().map(house)).join(:within, parcels()) == numbers().map(i => (i, i))
  })

  @check_job("pairs of tiles", () => {
    tiles = Layer(List.filled_by(40_000, i => square(Point(i % 200 * 10, i / 200 * 10), 10)))
    tiles.pairs(:touches).size == 158_802 and tiles.pairs(:overlaps).is_empty()
  })
}

fn county() -> Shape {
  border = List.filled_by(50_000, i => Point(10 * i, 1000 + i % 2 * 7))
  Shape.polygon(border + [Point(499_990, -500_000), Point(0, -500_000)])
}

// The boxes are in columns of 100, which go down through the county's border.
pub fn Jobs.check_county_boxes(self) {
  @check_job("four searches of boxes by the county", () => {
    boxes = Layer(numbers().map(i => square(Point(i / 100 * 500 + 3, 1014 - i % 100 * 7), 7)))
    shape = county()
    [(Relation.disjoint, 0), (:touches, 1), (:overlaps, 2), (:within, 3)].all(((relation, row)) => {
      boxes.search(relation, shape) == numbers().filter(i => min(i % 100, 3) == row)
    })
  })
}

// Every one of the small shapes has the relation to the large one.
fn Jobs.check_both_ways(
  self,
  name: Str,
  relation: Relation,
  large: fn() -> Shape fails InvalidShape,
  small: fn(Int) -> Shape fails InvalidShape,
) {
  @check_job("{name}, in one search", () => {
    Layer(numbers().map(small)).search(relation, large()) == numbers()
  })

  @check_job("{name}, in a search each", () => {
    layer = Layer([large()])
    numbers().all(i => layer.search(relation.converse, small(i)) == [0])
  })
}

// The worst place for a small shape is on the border, so these all start in one of its notches.
fn notch(i: Int) -> Point { Point(20 + i % 24_998 * 20, 1000) }

fn stroke(at: Point) -> Shape {
  Shape.polyline([Point(at.x, at.y - 1), Point(at.x, at.y + 1)])
}

// Long, slanted teeth, whose bounding boxes all overlap.
fn saw() -> Shape {
  teeth = List.filled_by(50_001, i => Point(i % 2 * 1_000_000, i % 2 * 1_000_000 + i / 2 * 40))
  Shape.polygon(teeth + [Point(-9, 1_000_000), Point(-9, 0)])
}

fn on_a_tooth(i: Int) -> Point { Point(400_000 + i, 400_000 + i + i % 25_000 * 40) }

pub fn Jobs.check_borders(self) {
  @check_both_ways("points on the border", :touches, county, i => Shape.point(notch(i)))
  @check_both_ways("lines on the border", :crosses, county, i => stroke(notch(i)))
  @check_both_ways("squares on the border", :overlaps, county, i => square(notch(i), 7))
  @check_both_ways("squares on a saw", :overlaps, saw, i => square(on_a_tooth(i), 7))
}

pub fn Jobs.check_inland(self) {
  @check_both_ways("squares inland", :within, county, inland)

  @check_job("joins and pairs with the county", () => {
    var layer = Layer(numbers().map(inland))
    counties = Layer([county()])
    layer.join(:within, counties) == numbers().map(i => (i, 0))
      and counties.join(:contains, layer) == numbers().map(i => (0, i))
      and layer.add(county()) == count
      and layer.pairs(:intersects) == numbers().map(i => (i, count))
  })
}

fn inland(i: Int) -> Shape { square(Point(9 + i % 400 * 1000, -(i / 400) * 1000), 7) }

// The gate doesn't optimize a script, so this limit only catches a job that has gone quadratic.
fn main() {
  jobs = Jobs { time_limit: 60s }
  jobs.check_parcels()
  jobs.check_county_boxes()
  jobs.check_inland()
}
