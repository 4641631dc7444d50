// Fills in the table from the cells of a sweep.
import ../sweep/examples { example_outside, rounded_example_in }
import ../sweep/marks { Mark, compare_marks, is_all_area }
import ../sweep/sweep { Cell, Place, visit_cells, visit_cells_of_first }
import ../exact/grid { Point }
import ../exact/spot { Spot }
import ./tables { Contact, Dimension, Meeting, Part, Table, contact_of, table_of, with_itself }

// A cell that shows that two parts meet.
data Witness { place: Place, node: Spot }

table dimension_of(place: Place) -> Dimension {
  :node          => :points
  :edge(_)       => :lines
  :face_above(_) => :area
}

// A pair of shapes is swept in the same order whichever was named first, so that swapping them
// can't do anything but transpose the table.
pub fn survey(first: [Mark], second: [Mark]) -> Table {
  order = compare_marks(first, second)
  if order == 0 { return with_itself(swept_table(first, [])) }
  if order < 0 { swept_table(first, second) } else { swept_table(second, first).transposed() }
}

pub proof fn swapping_transposes(first: [Mark], second: [Mark]) {
  claim if survey(first, second) returns forward and survey(second, first) returns backward {
    backward == forward.transposed()
  }

  marks.swapping_reverses_the_order(first, second)

  // If the second shape is swept first, the forward table has already been transposed once.
  if swept_table(second, first) returns found { tables.transposing_twice_changes_nothing(found) }
}

pub proof fn areas_touch_only_at_their_boundaries(first: [Mark], second: [Mark]) {
  require is_all_area(first), is_all_area(second)
  claim if survey(first, second) returns found { not touches_inside(found) }
}

// Each meeting's example is from the first of its largest kind of cell.
fn swept_table(first: [Mark], second: [Mark]) -> Table {
  claim if is_all_area(first) and is_all_area(second) { not touches_inside(result) }

  var witnesses: [[Witness?; 3]; 3] = [[none; 3]; 3]
  visit_cells(first, second, (node, cell) => {
    edit best = witnesses[Int(cell.covers[0].part())][Int(cell.covers[1].part())]
    known = best.map(witness => dimension_of(witness.place)) else :nothing
    if dimension_of(cell.place).exceeds(known) { best = Witness { place: cell.place, node } }
  })

  shapes = [first, second]
  found = table_of((row, column) => {
    if row == :exterior and column == :exterior {
      return Meeting { dimension: :area, example: example_outside(shapes) }
    }

    Witness { place, node } = try witnesses[Int(row)][Int(column)]
    example = rounded_example_in(place, node, shapes, [row, column])
    Meeting { dimension: dimension_of(place), example }
  })

  // A polygon has area beside all of its boundary, so that can't enter another one by itself.
  if touches_inside(found) and is_all_area(first) and is_all_area(second) {
    panic("polygons only touch where their boundaries meet")
  }

  found
}

// Whether the shapes only meet where the boundary of one is in the interior of the other.
fn touches_inside(found: Table) -> Bool {
  found.holds(:touches) and not found.meets(:boundary, :boundary)
}

// Sweeps as `survey` does, and checks the same rule, but spends no time on examples.
pub fn swept_contact(first: [Mark], second: [Mark]) -> Contact {
  var tally = Tally {}
  visit_cells(first, second, (_, cell) => tally.add(cell))
  tally.contact(first, second)
}

// The same, given only the second shape's marks that are near the first, and its depth below any
// point. That doesn't show the second's dimension, or whether it sticks out.
pub fn contact_of_first(first: [Mark], near: [Mark], depth_below: fn(Point) -> Int) -> Contact {
  var tally = Tally {}
  visit_cells_of_first(first, near, depth_below, (_, cell) => tally.add(cell))
  tally.contact(first, near)
}

// The largest kind of cell that's been seen in each pair of parts.
type Tally { dimensions: [[Dimension; 3]; 3] = [[:nothing; 3]; 3] }

fn Tally.add(edit self, cell: Cell) {
  edit known = @dimensions[Int(cell.covers[0].part())][Int(cell.covers[1].part())]
  if dimension_of(cell.place).exceeds(known) { known = dimension_of(cell.place) }
}

fn Tally.contact(self, first: [Mark], second: [Mark]) -> Contact {
  found = contact_of((row, column) => @dimensions[Int(row)][Int(column)])
  boundaries_meet = @dimensions[Int(Part.boundary)][Int(Part.boundary)] != :nothing
  if found.holds(:touches) and not boundaries_meet and is_all_area(first) and is_all_area(second) {
    panic("polygons only touch where their boundaries meet")
  }

  found
}
