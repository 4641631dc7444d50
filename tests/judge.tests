// Holds all that the package says about some drawings against the model in walker.tests.
import ../exact/spot { Spot }
import ../relate { ExactPoint, Fraction, Part, Relation, Table }
import ../sweep/examples { exact_middle_of, example_outside }
import ../sweep/sweep { Place, visit_cells }
import ./model
import ./notation { Drawing }
import ./walker { Figure }

pub fn expect_right_verdict(drawing: Drawing) {
  _ = drawing.shape() catch refusal {
    expect walker.is_fair(refusal, drawing)
    expect not drawing.polygons.all(walker.is_valid)
    return
  }

  expect drawing.polygons.all(walker.is_valid)
}

pub fn expect_right_table(first: Drawing, second: Drawing) {
  found = first.shape().relate(second.shape())
  symbols = walker.table_text(Figure(first), Figure(second))
  expect "{found}" == symbols
  expect found.relations()
    == Relation.all.filter(relation => model.holds(relation, first, second, symbols))
  expect_right_examples(found, first, second)
}

// Each starts in the largest kind of piece that its parts share. It's rounded just when the model
// finds the rounded point in both of them.
pub fn expect_right_examples(found: Table, first: Drawing, second: Drawing) {
  (ours, theirs) = (Figure(first), Figure(second))
  middles = unrounded_examples(first, second)
  for row in Part.all {
    for column in Part.all {
      example = found.example(row, column) else continue
      middle = middles.get((row, column)) else panic("parts that meet share a cell")
      dimension = Int(found.dimension(row, column)) - 1
      expect walker.dimension_at(middle, ours, row, theirs, column) == dimension

      nearest = walker.rounded(middle)
      if ours.part_at(nearest) == row and theirs.part_at(nearest) == column {
        expect walker.is_same_point(walker.probe_at(example), nearest)
      } else {
        expect example == middle
      }

      expect is_in_lowest_terms(example.x) and is_in_lowest_terms(example.y)
    }
  }
}

// Returns the middle of each meeting's first cell of its largest kind.
pub fn unrounded_examples(first: Drawing, second: Drawing) -> Map<(Part, Part), ExactPoint> {
  (ours, theirs) = (first.marks(), second.marks())
  var cells = Map<(Part, Part), (Place, Spot)>()
  visit_cells(ours, theirs, (node, cell) => {
    parts = (cell.covers[0].part(), cell.covers[1].part())
    if cells.get(parts) is some((known, _)) and dimension_of(known) >= dimension_of(cell.place) {
      return
    }

    cells[parts] = (cell.place, node)
  })

  shapes = [ours[..], theirs[..]]
  var middles = Map<(Part, Part), ExactPoint>()
  for parts, (place, node) in cells { middles[parts] = exact_middle_of(place, node, shapes) }
  middles[(:exterior, :exterior)] = example_outside(shapes)
  middles
}

table dimension_of(place: Place) -> Int {
  :node          => 0
  :edge(_)       => 1
  :face_above(_) => 2
}

fn is_in_lowest_terms(fraction: Fraction) -> Bool {
  common = fraction.numerator.magnitude.gcd(fraction.denominator.magnitude)
  fraction.denominator.sign() > 0 and common.to_u64() == 1
}
