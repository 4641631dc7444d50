import random { Rng }
import ../exact/grid { Point }

// With so few values, many boxes are equal or share a side.
const coordinates = [Int.min_value(), -9, -1, 0, 1, 2, 3, 8, 1 << 40, Int.max_value()]

fn random_box(edit rng: Rng) -> Bounds {
  sides = List.filled_by(4, _ => coordinates[rng.below(coordinates.size)])
  Bounds(Point(sides[0], sides[1])).union(Bounds(Point(sides[2], sides[3])))
}

test "a tree finds what a plain list does, after any edits" (seed: u64) {
  var rng = random.new(seed), tree = BoxTree(), plain = List<Entry>()
  for number in 0..150 {
    if plain.is_empty() or rng.below(3) > 0 {
      entry = Entry { bounds: random_box(edit rng), number }
      tree.insert(entry)
      plain.push(entry)
    } else {
      tree.remove(plain.remove(rng.below(plain.size)))
    }

    window = random_box(edit rng)
    expect tree.find(box => box.meets(window)).sorted()
      == plain.filter(entry => entry.bounds.meets(window)).map(entry => entry.number)
  }
}

test "a search among tiles and a few huge boxes tests only a few boxes" {
  var tree = BoxTree()
  for number in 0..10_000 {
    (x, y) = (number % 100 * 10, number / 100 * 10)
    reach = if number % 2001 == 0 { 1000 } else { 5 }
    bounds = Bounds { left: x - reach, bottom: y - reach, right: x + reach, top: y + reach }
    tree.insert(Entry { bounds, number })
  }

  for step in 1..100 {
    var tested = 0
    found = tree.find(box => {
      tested += 1
      box.meets(Bounds(Point(10 * step, 10 * step)))
    })

    expect found.size == 6 and tested < 100
  }
}
