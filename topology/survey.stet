// Fills in the table, or just the contact, from the cells of a sweep.
import ../sweep/examples { example_outside, rounded_example_in }
import ../sweep/marks { Mark, compare_marks, is_all_area }
import ../sweep/sweep { Cell, Place, visit_cells, visit_cells_of_first }
import ../exact/grid { Point }
import ../exact/spot { Spot }
import ./tables {
  Contact, Dimension, Meeting, Part, Party, Table, contact_of, contact_with, table_of, with_itself,
}

// A cell that shows that two parts meet.
data Witness { place: Place, node: Spot }

table dimension_of(place: Place) -> Dimension {
  :node          => :points
  :edge(_)       => :lines
  :face_above(_) => :area
}

// A pair of shapes is swept in the same order whichever was named first, so that swapping them
// can't do anything but transpose the table.
pub fn survey(first: [Mark], second: [Mark]) -> Table {
  order = compare_marks(first, second)
  if order == 0 { return with_itself(swept_table(first, [])) }
  if order < 0 { swept_table(first, second) } else { swept_table(second, first).transposed() }
}

pub proof fn swapping_transposes(first: [Mark], second: [Mark]) {
  claim if survey(first, second) returns forward and survey(second, first) returns backward {
    backward == forward.transposed()
  }

  marks.swapping_reverses_the_order(first, second)

  // If the second shape is swept first, the forward table has already been transposed once.
  if swept_table(second, first) returns found { tables.transposing_twice_changes_nothing(found) }
}

pub proof fn areas_touch_only_at_their_boundaries(first: [Mark], second: [Mark]) {
  require is_all_area(first), is_all_area(second)
  claim if survey(first, second) returns found { not touches_inside(found) }
}

// Whether the shapes only meet where the boundary of one is in the interior of the other.
spec fn touches_inside(found: Table) -> Bool {
  found.holds(:touches) and not found.meets(:boundary, :boundary)
}

// Each meeting's example is from the first of its largest kind of cell.
fn swept_table(first: [Mark], second: [Mark]) -> Table {
  claim if is_all_area(first) and is_all_area(second) { not touches_inside(result) }

  var tally = Tally {}, witnesses: [[Witness?; 3]; 3] = [[none; 3]; 3]
  visit_cells(first, second, (node, cell) => {
    if tally.add(cell) is some((row, column)) {
      witnesses[Int(row)][Int(column)] = Witness { place: cell.place, node }
    }
  })

  tally.check_touching(first, second)
  shapes = [first, second]
  table_of((row, column) => {
    if row == :exterior and column == :exterior {
      return Meeting { dimension: :area, example: example_outside(shapes) }
    }

    dimension = tally.dimension(row, column)
    if dimension == :nothing { return none }
    Witness { place, node } = witnesses[Int(row)][Int(column)] else panic("a meeting has a cell")
    Meeting { dimension, example: rounded_example_in(place, node, shapes, [row, column]) }
  })
}

// Sweeps as `survey` does, but spends no time on examples.
pub fn swept_contact(first: [Mark], second: [Mark]) -> Contact {
  var tally = Tally {}
  visit_cells(first, second, (_, cell) => _ = tally.add(cell))
  tally.check_touching(first, second)
  contact_of((row, column) => tally.dimension(row, column))
}

// The same, for a second shape that has lost some of its edges or points. `near` has the marks of
// all those that meet the first shape. `dimension` and `depth_below` are those of the whole second
// shape, as `visit_cells_of_first` describes.
pub fn trimmed_contact(
  first: [Mark],
  near: [Mark],
  dimension: Dimension,
  depth_below: fn(Point) -> Int,
) -> Contact {
  var tally = Tally {}
  visit_cells_of_first(first, near, depth_below, (_, cell) => _ = tally.add(cell))
  tally.check_touching(first, near)

  // Whatever was trimmed away is outside the first shape.
  second = Party { dimension, sticks_out: true }
  contact_with(second, (row, column) => tally.dimension(row, column))
}

// The largest kind of cell that's been seen in each pair of parts.
type Tally { dimensions: [[Dimension; 3]; 3] = [[:nothing; 3]; 3] }

fn Tally.dimension(self, row: Part, column: Part) -> Dimension {
  @dimensions[Int(row)][Int(column)]
}

// Returns the cell's pair of parts, if it's of a larger kind than any that was seen there before.
fn Tally.add(edit self, cell: Cell) -> (Part, Part)? {
  (row, column) = (cell.covers[0].part(), cell.covers[1].part())
  edit known = @dimensions[Int(row)][Int(column)]
  if not dimension_of(cell.place).exceeds(known) { return none }
  known = dimension_of(cell.place)
  (row, column)
}

// A polygon has area beside all of its boundary, so that can't enter another one by itself. This
// only depends on the cells that are in both shapes.
fn Tally.check_touching(self, first: [Mark], second: [Mark]) {
  if @dimension(:boundary, :boundary) == :nothing
      and contact_of((row, column) => @dimension(row, column)).holds(:touches)
      and is_all_area(first)
      and is_all_area(second) {
    panic("polygons only touch where their boundaries meet")
  }
}
