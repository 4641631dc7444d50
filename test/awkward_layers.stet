// More jobs like those in layers.stet, on input that's hard to index. slow/timed_layers.stet holds
// each to ten seconds.
import relate { Layer, Point, Shape }
import ./layers { Jobs }

fn box(left: Int, bottom: Int, right: Int, top: Int) -> Shape {
  Shape.polygon([Point(left, bottom), Point(right, bottom), Point(right, top), Point(left, top)])
}

fn empty_shapes(count: Size) -> List<Shape> { List.filled(count, Shape()) }

fn check_empty_members(jobs: Jobs) {
  jobs.check_job("pairs of empty members", () => {
    layer = Layer(empty_shapes(100_000))
    layer.pairs(:overlaps).is_empty() and layer.pairs(:intersects).is_empty()
  })

  jobs.check_job("pairs of tiles and empty members", () => {
    tiles = List.filled_by(40_000, i => {
      (x, y) = (i % 200 * 10, i / 200 * 10)
      box(x, y, x + 10, y + 10)
    })

    layer = Layer(tiles + empty_shapes(20_000))
    layer.pairs(:touches).size == 158_802
      and layer.search(:equals, Shape()) == List.filled_by(20_000, i => 40_000 + i)
  })
}

pub fn check_awkward_layers(jobs: Jobs) { check_empty_members(jobs) }

// The gate doesn't optimize a script, so this limit only catches a job that has gone quadratic.
fn main() { check_awkward_layers(Jobs { time_limit: 60s }) }
