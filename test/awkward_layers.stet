// More jobs like those in layers.stet, on input that's hard to index. slow/timed_layers.stet holds
// each to ten seconds.
import relate { Layer, Point, Shape }
import ../tests/rectangles { box }
import ./layers { Jobs }

fn empty_shapes(count: Size) -> List<Shape> { List.filled(count, Shape()) }

fn check_empty_members(jobs: Jobs) {
  jobs.check_job("pairs of empty members", () => {
    layer = Layer(empty_shapes(100_000))
    layer.pairs(:overlaps).is_empty() and layer.pairs(:intersects).is_empty()
  })

  jobs.check_job("pairs of tiles and empty members", () => {
    tiles = List.filled_by(40_000, i => {
      (x, y) = (i % 200 * 10, i / 200 * 10)
      box(x, y, x + 10, y + 10)
    })

    layer = Layer(tiles + empty_shapes(20_000))
    layer.pairs(:touches).size == 158_802
      and layer.search(:equals, Shape()) == List.filled_by(20_000, i => 40_000 + i)
  })
}

// A timeline has milliseconds along one axis, and a lane for each row along the other.
type Axis = x | y

fn Axis.point(self, time: Int, row: Int) -> Point {
  if self == :x { Point(time, row) } else { Point(row, time) }
}

fn lane_of(event: Int) -> Int { 7919 * event % 10_000 }

fn events(time: Axis) -> List<Shape> {
  List.filled_by(100_000, i => Shape.point(time.point(300_000 * i, 10 * lane_of(i) + 5)))
}

fn lanes(time: Axis) -> Layer {
  Layer(List.filled_by(10_000, j => {
    (start, end) = (time.point(-1, 10 * j), time.point(30_000_000_000, 10 * j + 10))
    box(start.x, start.y, end.x, end.y)
  }))
}

fn check_timelines(jobs: Jobs) {
  expected = List.filled_by(100_000, i => (i, lane_of(i)))
  for time in Axis.all {
    jobs.check_job("a join of events with lanes, with time along {time}", () => {
      Layer(events(time)).join(:within, lanes(time)) == expected
    })
  }

  jobs.check_job("additions of events to lanes, and then their pairs", () => {
    var layer = lanes(:x)
    for event in take events(:x) { _ = layer.add(event) }
    layer.pairs(:within) == expected.map(((event, lane)) => (10_000 + event, lane))
  })
}

pub fn check_awkward_layers(jobs: Jobs) {
  check_empty_members(jobs)
  check_timelines(jobs)
}

// The gate doesn't optimize a script, so this limit only catches a job that has gone quadratic.
fn main() { check_awkward_layers(Jobs { time_limit: 60s }) }
