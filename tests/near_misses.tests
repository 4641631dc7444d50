// Huge shapes that only just meet, or only just miss. Each starts as a small drawing that's full of
// shared vertices and edges. It's blown up, and then some of its vertices slip by one unit.
import random { Rng }
import ../relate { Point, Polygon, Shape }
import ./judge { expect_right_table, expect_right_verdict }
import ./notation { Drawing, moved }
import ./pairwise { expect_right_contact, expect_right_layers }
import ./scribbles { accepted_polygon, is_accepted, random_pair }

// Around these sizes a float, an Int or an i128 runs out of room for a coordinate, for the distance
// between two, or for a product of two, three or five.
const sizes = [4, 12, 22, 23, 28, 29, 39, 40, 50, 59, 60, 61]

// A linear map that takes the grid from 0 to 8 to coordinates of at most 64 bits.
data Lens { across: Point, up: Point, corner: Corner }
type Corner = lowest | middle | highest

fn random_lens(edit rng: Rng, bits: Int) -> Lens {
  long = (1 << bits) - 1 - rng.below(3)
  half = long / 2
  (across, up) = match rng.below(3) {
    0 => (Point(long, 0), Point(0, long))
    1 => (Point(half, rng.below(half)), Point(-rng.below(half), half))

    // This keeps areas as they are, so a miss is as near as the grid allows.
    else => (Point(half + 1, half), Point(half, half - 1))
  }

  Lens { across, up, corner: Corner.all[rng.below(3)] }
}

fn Lens.magnified(self, point: Point) -> Point {
  Point(@coordinate(point, @across.x, @up.x), @coordinate(point, @across.y, @up.y))
}

// It leaves one unit at each end of the Ints, for a vertex to slip into.
fn Lens.coordinate(self, point: Point, across: i128, up: i128) -> Int {
  reach = 4 * (across.abs() + up.abs()) + 1
  center: i128 = match @corner {
    :lowest => reach + Int.min_value()
    :middle => 0
    :highest => -reach + Int.max_value()
  }

  Int(center + across * (point.x - 4) + up * (point.y - 4))
}

fn slipped(edit rng: Rng, lens: Lens, drawing: Drawing) -> Drawing {
  moved(drawing, point => {
    Point { x, y } = lens.magnified(point)
    if rng.below(3) > 0 { Point(x, y) } else { Point(x + slip(edit rng), y + slip(edit rng)) }
  })
}

fn slip(edit rng: Rng) -> Int { rng.below(3) - 1 }

// A slip may spoil a drawing, such as a polygon whose rings touched.
fn slipped_safely(edit rng: Rng, lens: Lens, drawing: Drawing) -> Drawing {
  found = slipped(edit rng, lens, drawing)
  _ = found.shape() catch _ { return moved(drawing, point => lens.magnified(point)) }
  found
}

test "huge shapes that miss by a unit have the model's table and true examples" (seed: u64) {
  var rng = random.new(seed)
  for bits in sizes {
    lens = random_lens(edit rng, bits)
    (first, second) = random_pair(edit rng)
    expect_right_table(
      slipped_safely(edit rng, lens, first),
      slipped_safely(edit rng, lens, second),
    )
  }
}

test "so do a huge shape and a copy of it that has slipped" (seed: u64) {
  var rng = random.new(seed)
  lens = random_lens(edit rng, sizes[rng.below(sizes.size)])
  (drawing, _) = random_pair(edit rng)
  expect_right_table(
    slipped_safely(edit rng, lens, drawing),
    slipped_safely(edit rng, lens, drawing),
  )
}

test "a huge polygon that has slipped is refused just when the model finds it invalid" (seed: u64) {
  var rng = random.new(seed)
  for bits in sizes {
    lens = random_lens(edit rng, bits)
    size = 2 + rng.below(7)
    drawing = Drawing { polygons: [accepted_polygon(edit rng, size)] }
    expect_right_verdict(slipped(edit rng, lens, drawing))
  }
}

test "layers of huge shapes that miss by a unit answer as a list does" (seed: u64) {
  var rng = random.new(seed)
  lens = random_lens(edit rng, sizes[rng.below(sizes.size)])
  shapes = List.filled_by(8, _ => {
    (drawing, _) = random_pair(edit rng)
    slipped_safely(edit rng, lens, drawing).shape()
  })

  for shape in shapes { expect_right_contact(shapes[0], shape) }
  expect_right_layers(edit rng, shapes + [Shape()])
}

const least = Int.min_value()
const most = Int.max_value()

// The long side of this triangle passes just above (most - 1, most - 2), and below the next point
// up.
const wedge: List<Point> = [Point(least, least), Point(most, least), Point(most, most - 1)]

test "a corner that's about 2^-64 from an edge is on its own side of it" {
  (y, symbols) = each((most - 2, "212101212"), (most - 1, "FF2FF1212"))
  spike = Shape.polygon([Point(most - 1, y), Point(least, most), Point(0, most)])
  expect "{spike.relate(Shape.polygon(wedge))}" == symbols
}

test "a hole is refused if it leaves its shell by about 2^-64" {
  base = [Point(5, -5), Point(9, -5)]
  expect is_accepted(Polygon { shell: wedge, holes: [base + [Point(most - 1, most - 2)]] })
  expect Shape.polygon(wedge, [base + [Point(least + 1, least + 1)]]) fails :misplaced_hole(0, _)
}
