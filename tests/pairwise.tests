// A layer against a plain list of shapes, which are compared one pair at a time.
import random { Rng }
import ../relate { Layer, Point, Polygon, Relation, Shape, Table }
import ../search/prepared { Prepared }
import ../topology/tables { contact_of }
import ./notation { Drawing, moved }
import ./scribbles { comb, crowded_drawing, random_pair }

// A member's number is its position, and one that's been removed leaves a gap.
type Slots = List<Shape?>

data Compared { first: Int, second: Int, found: Table }

fn every_pair(ours: Slots, theirs: Slots) -> List<Compared> {
  var pairs = List<Compared>()
  for first, our_slot in ours {
    for second, their_slot in theirs {
      if our_slot is some(a) and their_slot is some(b) {
        pairs.push(Compared { first, second, found: a.relate(b) })
      }
    }
  }

  pairs
}

fn having(relation: Relation, pairs: [Compared]) -> List<(Int, Int)> {
  pairs.filter(pair => pair.found.holds(relation)).map(pair => (pair.first, pair.second))
}

fn expect_right_search(layer: Layer, slots: Slots, shape: Shape) {
  pairs = every_pair(slots, [shape])
  for relation in Relation.all {
    expect layer.search(relation, shape) == having(relation, pairs).map(pair => pair.0)
  }
}

fn expect_right_pairs(layer: Layer, slots: Slots) {
  pairs = every_pair(slots, slots)
  for relation in Relation.all {
    has_order = relation is :contains | :within | :covers | :covered_by
    expect layer.pairs(relation)
      == having(relation, pairs).filter(((a, b)) => if has_order { a != b } else { a < b })
  }
}

// Makes the same change to both. The number may be one that isn't there.
fn change(edit rng: Rng, edit layer: Layer, edit slots: Slots, shape: Shape) {
  number = rng.below(slots.size + 2) - 1
  before: Shape? = if 0 <= number < slots.size { slots[number] } else { none }
  match rng.below(3) {
    0 => {
      expect layer.add(shape) == slots.size
      slots.push(shape)
    }
    1 => {
      expect layer.replace(number, shape) == before
      if before is not none { slots[number] = shape }
    }
    else => {
      expect layer.remove(number) == before
      if before is not none { slots[number] = none }
    }
  }
}

// Starts from some of the shapes, and searches by one of them after each change.
fn changed_layer(edit rng: Rng, shapes: [Shape]) -> (Layer, Slots) {
  count = rng.below(10)
  members = List.filled_by(count, _ => shapes[rng.below(shapes.size)])
  var layer = Layer(members), slots: Slots = members.map(shape => some(shape))
  for _ in 0..rng.below(12) {
    change(edit rng, edit layer, edit slots, shapes[rng.below(shapes.size)])
    expect layer.size() == slots.count(slot => slot is not none)
    for number, slot in slots { expect layer.get(number) == slot }
    expect_right_search(layer, slots, shapes[rng.below(shapes.size)])
  }

  (layer, slots)
}

// Asks each question, for each relation, of two layers that are drawn from these shapes.
pub fn expect_right_layers(edit rng: Rng, shapes: [Shape]) {
  (ours, our_slots) = changed_layer(edit rng, shapes)
  (theirs, their_slots) = changed_layer(edit rng, shapes)
  expect_right_pairs(ours, our_slots)
  pairs = every_pair(our_slots, their_slots)
  for relation in Relation.all {
    expect ours.join(relation, theirs) == having(relation, pairs)
  }
}

test "layers of small shapes answer as a list does" (seed: u64) {
  var rng = random.new(seed)
  shapes = List.filled_by(12, _ => random_pair(edit rng).0.shape())
  expect_right_layers(edit rng, shapes + [Shape()])
}

// A small shape, anywhere on or just off a grid from 0 to `size`.
fn stray_shape(edit rng: Rng, size: Int) -> Shape {
  (right, up) = (rng.below(size + 8) - 8, rng.below(size + 8) - 8)
  moved(random_pair(edit rng).0, point => Point(point.x + right, point.y + up)).shape()
}

test "so do layers of crowded shapes and small ones" (seed: u64) {
  var rng = random.new(seed)
  crowded = List.filled_by(2, _ => crowded_drawing(edit rng, 16).shape())
  small = List.filled_by(8, _ => stray_shape(edit rng, 16))
  expect_right_layers(edit rng, crowded + small)
}

// A contact shows more of a mistake than a relation does. Each shape is also trimmed to the other,
// though a layer only does that to one that's much larger.
pub fn expect_right_contact(first: Shape, second: Shape) {
  found = first.relate(second)
  (ours, theirs) = (Prepared(first), Prepared(second))
  forward = contact_of((row, column) => found.dimension(row, column))
  backward = contact_of((row, column) => found.dimension(column, row))
  expect ours.contact(theirs) == forward and ours.contact_by_trimming(theirs) == forward
  expect theirs.contact(ours) == backward and theirs.contact_by_trimming(ours) == backward
}

test "trimming never changes the contact of two small shapes" (seed: u64) {
  var rng = random.new(seed)
  for _ in 0..20 {
    (first, second) = random_pair(edit rng)
    expect_right_contact(first.shape(), second.shape())
  }
}

test "trimming a crowded shape or a comb never changes its contact with a small one" (seed: u64) {
  var rng = random.new(seed)
  size = 8 + rng.below(30)
  for large in [crowded_drawing(edit rng, size).shape(), comb(edit rng, 10).shape()] {
    for _ in 0..8 { expect_right_contact(large, stray_shape(edit rng, size)) }
  }
}

// Shapes that are drawn separately seldom lie within one another, or along the same edges.
test "nor its contact with itself, its own pieces, its rings and what fills its holes" (seed: u64) {
  var rng = random.new(seed)
  whole = crowded_drawing(edit rng, 8 + rng.below(30))
  rings = whole.polygons.flat_map(polygon => polygon.holes + [polygon.shell])
  pieces = [whole]
    + whole.points.map(point => Drawing { points: [point] })
    + whole.polygons.map(polygon => Drawing { polygons: [polygon] })
    + rings.map(shell => Drawing { polygons: [Polygon { shell }] })
    + (whole.polylines + rings).map(path => Drawing { polylines: [path] })
    + (whole.polylines + rings).map(path => Drawing { points: path })
  shape = whole.shape()
  for _ in 0..8 {
    expect_right_contact(shape, pieces[rng.below(pieces.size)].shape())
  }
}
