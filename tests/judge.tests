// Holds all that the package says about some drawings against the model in walker.tests.
import ../relate { Fraction, Part, Relation, Table }
import ./model
import ./notation { Drawing }
import ./walker { Figure }

pub fn expect_right_verdict(drawing: Drawing) {
  _ = drawing.shape() catch refusal {
    expect walker.is_fair(refusal, drawing)
    expect not drawing.polygons.all(walker.is_valid)
    return
  }

  expect drawing.polygons.all(walker.is_valid)
}

pub fn expect_right_table(first: Drawing, second: Drawing) {
  found = first.shape().relate(second.shape())
  symbols = walker.table_text(Figure(first), Figure(second))
  expect "{found}" == symbols
  expect found.relations()
    == Relation.all.filter(relation => model.holds(relation, first, second, symbols))
  expect_right_examples(found, Figure(first), Figure(second))
}

// Each lies in both of its parts, and in the largest kind of piece that they share.
pub fn expect_right_examples(found: Table, first: Figure, second: Figure) {
  for row in Part.all {
    for column in Part.all {
      example = found.example(row, column) else continue
      dimension = Int(found.dimension(row, column)) - 1
      expect walker.dimension_at(example, first, row, second, column) == dimension
      expect is_in_lowest_terms(example.x) and is_in_lowest_terms(example.y)
    }
  }
}

fn is_in_lowest_terms(fraction: Fraction) -> Bool {
  common = fraction.numerator.magnitude.gcd(fraction.denominator.magnitude)
  fraction.denominator.sign() > 0 and common.to_u64() == 1
}
