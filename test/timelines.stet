// Timed jobs on a timeline, whose lanes are long and thin, and whose axes have very different
// units.
import relate { Layer, Point, Shape }
import ../tests/rectangles { box }
import ./jobs { Jobs, unoptimized }

// A timeline has milliseconds along one axis, and a lane for each row along the other.
type Axis = x | y

fn Axis.point(self, time: Int, row: Int) -> Point {
  if self == :x { Point(time, row) } else { Point(row, time) }
}

fn lane_of(event: Int) -> Int { 7919 * event % 10_000 }

fn events(time: Axis) -> List<Shape> {
  List.filled_by(100_000, i => Shape.point(time.point(300_000 * i, 10 * lane_of(i) + 5)))
}

fn lanes(time: Axis) -> Layer {
  Layer(List.filled_by(10_000, j => {
    (start, end) = (time.point(-1, 10 * j), time.point(30_000_000_000, 10 * j + 10))
    box(start.x, start.y, end.x, end.y)
  }))
}

pub fn check_timelines(jobs: Jobs) {
  expected = List.filled_by(100_000, i => (i, lane_of(i)))
  for time in Axis.all {
    jobs.check_job("a join of events with lanes, with time along {time}", () => {
      Layer(events(time)).join(:within, lanes(time)) == expected
    })
  }

  jobs.check_job("additions of events to lanes, and then their pairs", () => {
    var layer = lanes(:x)
    for event in take events(:x) { _ = layer.add(event) }
    layer.pairs(:within) == expected.map(((event, lane)) => (10_000 + event, lane))
  })
}

fn main() { check_timelines(unoptimized) }
