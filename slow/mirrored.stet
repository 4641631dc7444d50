// A shape and its mirror image should take about as long as each other, even when the sweep's line
// cuts millions of edges at once. This needs a few GB of memory and a quiet machine, so the gate
// doesn't run it: `stet build slow/mirrored.stet -o tmp/mirrored && tmp/mirrored`.
import relate { Point, Shape }

const lines = 4_000_000

data Lopsided { rising: Duration, falling: Duration }

// Each line starts after the one before it, one step higher or lower, and ends before it.
fn time_to_relate(step: Int) -> Duration {
  stairs = Shape(polylines: List.filled_by(lines, i => {
    [Point(i, i * step), Point(3 * lines - i, i * step)]
  }))

  started = Clock.monotonic()
  found = stairs.relate(Shape.point(Point(-5, -5)))
  if "{found}" != "FF1FF00F2" { panic("the table is {found}") }
  Clock.monotonic() - started
}

fn main() {
  (rising, falling) = (time_to_relate(1), time_to_relate(-1))
  Console.print("rising: {rising}, falling: {falling}")
  if max(rising, falling) > min(rising, falling) * 2 { fail Lopsided { rising, falling } }
}
