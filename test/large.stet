// Relates large shapes whose tables are known, and prints how long each pair took. Each would be
// quadratic for some simpler method. The argument, if any, is about how many vertices a shape has.
import relate { Point, Polygon, Shape }
import ../tests/rectangles { rectangle }

data WrongTable { name: Text, found: Text }

// Two of these share a zigzag border, if their far sides are either side of it.
fn country(vertices: Size, far_side: Int) -> Shape {
  border = List.filled_by(vertices, i => Point(i, i % 2))
  Shape.polygon(border + [Point(vertices - 1, far_side), Point(0, far_side)])
}

// Long, slanted teeth, whose bounding boxes all overlap.
fn saw(vertices: Size, far_side: Int) -> Shape {
  teeth = List.filled_by(vertices / 2 * 2 + 1, i => Point(i % 2 * vertices, i % 2 * vertices + i))
  (top, bottom) = (3 * vertices, -vertices)
  Shape.polygon(
    teeth + [Point(0, top), Point(far_side, top), Point(far_side, bottom), Point(0, bottom)]
  )
}

fn tiles(across: Size) -> List<List<Point>> {
  List.filled_by(across * across, i => {
    (left, bottom) = (2 * (i % across) + 1, 2 * (i / across) + 1)
    rectangle(left, bottom, left + 1, bottom + 1)
  })
}

// Every line with a slope of 1 crosses every line with a slope of -1.
fn hatching(count: Size, slope: Int, unit: Int) -> Shape {
  reach = count * unit
  Shape(polylines: List.filled_by(count, i => {
    [Point(-reach, i * unit - slope * reach), Point(reach + i, i * unit + slope * reach)]
  }))
}

fn check_pair(name: Str, expected: Str, make: fn() -> (Shape, Shape) fails relate.InvalidShape) {
  started = Clock.monotonic()
  (first, second) = make()
  made = Clock.monotonic()
  found = "{first.relate(second)}"
  Console.print("{name}: made in {made - started}, related in {Clock.monotonic() - made}")
  if found != expected { fail WrongTable { name, found } }
}

fn main() {
  size = if Env.args() is [given] { given.to_int() else panic("give a number") } else { 100_000 }
  check_pair("border", "FF2F11212", () => (country(size, -9), country(size, 9)))
  check_pair("saws", "FF2F11212", () => (saw(size, -9), saw(size, 2 * size)))

  across = (size / 4).isqrt()
  check_pair("plugged holes", "FF2F112F2", () => {
    sieve = Shape.polygon(rectangle(0, 0, 2 * across + 1, 2 * across + 1), tiles(across))
    (sieve, Shape(polygons: tiles(across).map(shell => Polygon { shell })))
  })

  check_pair("stacked lines", "1FF0FF102", () => {
    stack = Shape(polylines: List.filled_by(size / 2, i => [Point(i, 0), Point(i + size, 0)]))
    (stack, Shape.polyline([Point(-1, 0), Point(2 * size, 0)]))
  })

  for unit in [1000, 1 << 48] {
    check_pair("crossings, {unit} apart", "0F1FF0102", () => {
      (hatching(size.isqrt(), 1, unit), hatching(size.isqrt(), -1, unit))
    })
  }
}
