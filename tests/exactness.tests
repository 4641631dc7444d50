// The package against the model.
import random
import ../relate { ExactPoint, Fraction, Part, Relation }
import ./judge { expect_right_table, expect_right_verdict }
import ./notation { Drawing }
import ./model { Probe, Ratio }
import ./scribbles { accepted_polygon, is_accepted, random_pair, random_polygon, with_a_detour }
import ./walker { Figure }

fn ratio_of(fraction: Fraction) -> Ratio? {
  Ratio(try fraction.numerator.to_int(), try fraction.denominator.to_int())
}

fn probe_at(point: ExactPoint) -> Probe? { Probe(try ratio_of(point.x), try ratio_of(point.y)) }

test "the table and the relations are the model's" (seed: u64) {
  var rng = random.new(seed)
  for _ in 0..20 {
    (first, second) = random_pair(edit rng)
    found = first.shape().relate(second.shape())
    symbols = model.table_text(first, second)
    expect "{found}" == symbols
    expect found.relations()
      == Relation.all.filter(relation => model.holds(relation, first, second, symbols))
  }
}

test "every example lies in both of its parts" (seed: u64) {
  var rng = random.new(seed)
  for _ in 0..20 {
    (first, second) = random_pair(edit rng)
    found = first.shape().relate(second.shape())
    for row in Part.all {
      for column in Part.all {
        example = found.example(row, column) else continue
        probe = try probe_at(example)
        expect (model.part_at(first, probe), model.part_at(second, probe)) == (row, column)
      }
    }
  }
}

test "a polygon is accepted just when the model finds it valid" (seed: u64) {
  var rng = random.new(seed)
  for size in 2..=8 {
    polygon = random_polygon(edit rng, size)
    expect is_accepted(polygon) == model.is_valid(polygon)
    expect_right_verdict(Drawing { polygons: [polygon] })
  }
}

test "a polygon with spikes, bridges or cuts has the model's table, or a true refusal" (seed: u64) {
  var rng = random.new(seed)
  for size in 4..=8 {
    var polygon = accepted_polygon(edit rng, size)
    plain = Drawing { polygons: [polygon] }
    for _ in 0..6 {
      changed = with_a_detour(edit rng, polygon, size)
      expect_right_verdict(Drawing { polygons: [changed] })
      if is_accepted(changed) { polygon = changed }
    }

    expect_right_table(Drawing { polygons: [polygon] }, plain)
  }
}

test "the second model agrees with the first, and with the package" (seed: u64) {
  var rng = random.new(seed)
  for _ in 0..5 {
    (first, second) = random_pair(edit rng)
    expect walker.table_text(Figure(first), Figure(second)) == model.table_text(first, second)
    expect_right_table(first, second)
  }
}
