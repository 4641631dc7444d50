import random { Rng }
import ../exact/grid { Point }

// With so few values, many boxes are equal or share a side.
const coordinates = [Int.min_value(), -9, -1, 0, 1, 2, 3, 8, 1 << 40, Int.max_value()]

fn random_box(edit rng: Rng) -> Bounds {
  sides = List.filled_by(4, _ => coordinates[rng.below(coordinates.size)])
  Bounds(Point(sides[0], sides[1])).union(Bounds(Point(sides[2], sides[3])))
}

test "a tree finds what a plain list does, after any edits" (seed: u64) {
  var rng = random.new(seed)
  at_first = rng.below(30)
  var plain = List.filled_by(at_first, number => Entry { bounds: random_box(edit rng), number })
  var tree = BoxTree(plain)
  for number in at_first..at_first + 150 {
    if plain.is_empty() or rng.below(3) > 0 {
      entry = Entry { bounds: random_box(edit rng), number }
      tree.insert(entry)
      plain.push(entry)
    } else {
      tree.remove(plain.remove(rng.below(plain.size)))
    }

    window = random_box(edit rng)
    expect tree.find(box => box.meets(window)).sorted()
      == plain.filter(entry => entry.bounds.meets(window)).map(entry => entry.number)
  }
}

test "a search among tiles and a few huge boxes tests only a few boxes" {
  var tree = BoxTree()
  for number in 0..10_000 {
    (x, y) = (number % 100 * 10, number / 100 * 10)
    reach = if number % 2001 == 0 { 1000 } else { 5 }
    bounds = Bounds { left: x - reach, bottom: y - reach, right: x + reach, top: y + reach }
    tree.insert(Entry { bounds, number })
  }

  for step in 1..100 {
    var tested = 0
    found = tree.find(box => {
      tested += 1
      box.meets(Bounds(Point(10 * step, 10 * step)))
    })

    expect found.size == 6 and tested < 100
  }
}

fn tests_to_find(tree: BoxTree, window: Bounds, expected: Int) -> Int {
  var tested = 0
  found = tree.find(box => {
    tested += 1
    box.meets(window)
  })

  expect found.size == expected
  tested
}

// There are 1,024 points, each in a row and a column of its own. If the tree favors neither axis, a
// strip crosses about 32 of its smallest branches.
test "a thin strip tests few boxes, whatever the units and the order of the edits" (seed: u64) {
  var rng = random.new(seed), rows = List.filled_by(1024, i => i), tree = BoxTree()
  rng.shuffle(edit rows)
  (across, up) = (1 << rng.below(50), 1 << rng.below(50))
  entries = List.filled_by(2048, number => {
    Entry { bounds: Bounds(Point(number * across, rows[number % 1024] * up)), number }
  })

  // The earlier half may come first, and be removed bit by bit, as on a timeline that scrolls.
  var (earlier, later) = (copy entries[..1024 * rng.below(2)], copy entries[1024..])
  match rng.below(3) {
    0 => later.reverse()
    1 => rng.shuffle(edit later)
    else => {}
  }

  for entry in earlier { tree.insert(entry) }
  for i, entry in later {
    tree.insert(entry)
    if earlier.get(i) is some(oldest) { tree.remove(oldest) }
  }

  for entry in later[..40] {
    row = Bounds { ..entry.bounds, left: Int.min_value(), right: Int.max_value() }
    column = Bounds { ..entry.bounds, bottom: Int.min_value(), top: Int.max_value() }
    expect tests_to_find(tree, row, 1) < 400 and tests_to_find(tree, column, 1) < 400
  }
}
