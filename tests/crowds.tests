// Irregular shapes with many pieces, holes and vertices, against the model in walker.tests.
import random { Rng }
import ../relate { Point, Polygon }
import ./judge { expect_right_examples, expect_right_table, expect_right_verdict }
import ./notation { Drawing }
import ./scribbles { changed_polygon, comb, crowded_drawing, grown_polygon, is_accepted }

const origin = Point(0, 0)

test "shapes of many pieces have the model's table and true examples" (seed: u64) {
  var rng = random.new(seed)
  size = 8 + rng.below(40)
  expect_right_table(crowded_drawing(edit rng, size), crowded_drawing(edit rng, size))
}

// Two crowded shapes nearly always meet in every way, which would hide a piece that was lost.
test "a shape differs from itself without one piece just as the model says" (seed: u64) {
  var rng = random.new(seed)
  whole = crowded_drawing(edit rng, 8 + rng.below(40))
  var rest = copy whole
  match rng.below(3) {
    0 => remove_one(edit rng, edit rest.points)
    1 => remove_one(edit rng, edit rest.polylines)
    else => remove_one(edit rng, edit rest.polygons)
  }

  expect_right_table(whole, rest)
}

fn remove_one<T>(edit rng: Rng, edit items: List<T>) {
  if not items.is_empty() { _ = items.remove(rng.below(items.size)) }
}

test "each hole is cut out, however many there are" (seed: u64) {
  var rng = random.new(seed)
  sieve = grown_polygon(edit rng, origin, 4 + rng.below(12), rng.below(120))
  plugs = Drawing { polygons: sieve.holes.map(shell => Polygon { shell }) }
  expect_right_table(Drawing { polygons: [sieve] }, plugs)
}

test "a change to a polygon with many holes is refused just when the model finds it invalid" (
  seed: u64,
) {
  var rng = random.new(seed)
  reach = 4 + rng.below(12)
  polygon = grown_polygon(edit rng, origin, reach, rng.below(120))
  for _ in 0..4 {
    expect_right_verdict(Drawing {
      polygons: [polygon, changed_polygon(edit rng, polygon, origin, reach)],
    })
  }
}

test "combs of 100,000 vertices have true examples" {
  set_time_limit(120s)
  var rng = random.new(1)
  (first, second) = (comb(edit rng, 50_000), comb(edit rng, 50_000))
  found = first.shape().relate(second.shape())
  expect "{found}" == "212111212"
  expect_right_examples(found, first, second)
}
