// Fills in the table from the cells of a sweep.
import /sweep/examples { example_in, example_outside }
import /sweep/marks { Mark }
import /sweep/sweep { Place, visit_cells }
import /exact/spot { Spot }
import ./tables { Dimension, Meeting, Table, table_of }

// A cell that shows that two parts meet.
data Witness { place: Place, node: Spot }

table dimension_of(place: Place) -> Dimension {
  :node          => :points
  :edge(_)       => :lines
  :face_above(_) => :area
}

// Each meeting's example is in the first of its largest kind of cell.
pub fn survey(first: [Mark], second: [Mark]) -> Table {
  var witnesses: [[Witness?; 3]; 3] = [[none; 3]; 3]
  visit_cells(first, second, (node, cell) => {
    edit best = witnesses[Int(cell.covers[0].part())][Int(cell.covers[1].part())]
    known = best.map(witness => dimension_of(witness.place)) else :nothing
    if dimension_of(cell.place).exceeds(known) { best = Witness { place: cell.place, node } }
  })

  shapes = [first, second]
  table_of((row, column) => {
    if row == :exterior and column == :exterior {
      return Meeting { dimension: :area, example: example_outside(shapes) }
    }

    Witness { place, node } = try witnesses[Int(row)][Int(column)]
    Meeting { dimension: dimension_of(place), example: example_in(place, node, shapes) }
  })
}
