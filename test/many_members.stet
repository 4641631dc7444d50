// Timed jobs on layers of many small members: parcels, tiles and empty shapes.
import relate { Layer, Point, Shape }
import ../tests/rectangles { square }
import ./jobs { Jobs, count, numbers, unoptimized }

// The parcels tile a map that's 4,000 by 2,500.
fn in_parcel(i: Int, right: Int, up: Int) -> Point {
  Point(i % 400 * 10 + right, i / 400 * 10 + up)
}

fn house(i: Int) -> Shape { Shape.point(in_parcel(i, 3, 4)) }

// The roads come after the parcels, and miss every house.
fn parcels() -> Layer {
  roads = [(0, 0, 4000, 4000), (0, 4000, 4000, 0), (0, 1255, 4000, 1255), (2005, 0, 2005, 2500)]
  Layer(
    List.filled_by(count, i => square(in_parcel(i, 0, 0), 10))
      + roads.map(((x, y, to_x, to_y)) => Shape.polyline([Point(x, y), Point(to_x, to_y)]))
  )
}

// Changes one parcel, and returns the members that then contain its house.
fn change_parcel(edit layer: Layer, i: Int) -> List<Int> {
  garden = square(in_parcel(i, 1, 1), 5)
  match i % 3 {
    0 => [i, layer.add(garden)]
    1 => {
      _ = layer.replace(i, garden)
      [i]
    }
    else => {
      _ = layer.remove(i)
      []
    }
  }
}

fn check_parcels(jobs: Jobs) {
  jobs.check_job("searches among parcels", () => {
    layer = parcels()
    numbers().all(i => layer.search(:contains, house(i)) == [i])
  })

  jobs.check_job("changes, each with a search", () => {
    var layer = parcels()
    numbers().map(i => i * 7919 % count).all(i => {
      expected = change_parcel(edit layer, i)
      layer.search(:contains, house(i)) == expected
    })
  })

  jobs.check_job("a join of houses with parcels", () => {
    Layer(numbers().map(house)).join(:within, parcels()) == numbers().map(i => (i, i))
  })
}

// There are 200 by 200 of these. Each touches those beside it, and those at its corners.
fn tiles() -> List<Shape> {
  List.filled_by(40_000, i => square(Point(i % 200 * 10, i / 200 * 10), 10))
}

const touching_tiles = 158_802

fn check_tiles(jobs: Jobs) {
  jobs.check_job("pairs of tiles", () => {
    layer = Layer(tiles())
    layer.pairs(:touches).size == touching_tiles and layer.pairs(:overlaps).is_empty()
  })
}

fn check_empty_members(jobs: Jobs) {
  jobs.check_job("pairs of empty members", () => {
    layer = Layer(List.filled(count, Shape()))
    layer.pairs(:overlaps).is_empty() and layer.pairs(:intersects).is_empty()
  })

  jobs.check_job("pairs of tiles and empty members", () => {
    layer = Layer(tiles() + List.filled(20_000, Shape()))
    layer.pairs(:touches).size == touching_tiles
      and layer.search(:equals, Shape()) == List.filled_by(20_000, i => 40_000 + i)
  })
}

pub fn check_many_members(jobs: Jobs) {
  check_parcels(jobs)
  check_tiles(jobs)
  check_empty_members(jobs)
}

fn main() { check_many_members(unoptimized) }
