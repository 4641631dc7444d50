// The table of how two shapes meet, which GIS tools call DE-9IM, and the relations that it decides.
import ../exact/fraction { ExactPoint }

part relation_proofs

// A shape splits the plane into these three parts.
pub type Part = interior | boundary | exterior

// Two parts meet in the last of these that they have in common, so `area` may come with stray lines
// and points.
pub table Dimension | symbol: Str {
  nothing           | "F"
  points            | "0"
  lines             | "1"
  area              | "2"
}

pub fn Dimension.exceeds(self, other: Dimension) -> Bool { Int(self) > Int(other) }

pub data Meeting { dimension: Dimension, example: ExactPoint } where dimension != :nothing

// There's a row for each part of the first shape, and a column for each part of the second.
pub type Table { rows: [[Meeting?; 3]; 3] }

Table is Equal

// A table prints row by row in the usual notation, as in "212101212".
pub Table is Shown {
  fn text(self) -> Text {
    var symbols = ""
    for first in Part.all {
      for second in Part.all { symbols.add(@dimension(first, second).symbol) }
    }

    symbols
  }
}

pub inline fn table_of(meeting: fn(Part, Part) -> Meeting?) -> Table {
  Table {
    rows: [row_of(:interior, meeting), row_of(:boundary, meeting), row_of(:exterior, meeting)],
  }
}

inline fn row_of(first: Part, meeting: fn(Part, Part) -> Meeting?) -> [Meeting?; 3] {
  [meeting(first, :interior), meeting(first, :boundary), meeting(first, :exterior)]
}

// Returns what a part of the first shape has in common with a part of the second.
pub fn Table.dimension(self, first: Part, second: Part) -> Dimension {
  @rows[Int(first)][Int(second)]?.dimension else :nothing
}

// Returns a point that's in both parts, if they meet. It's rounded to whole coordinates, unless
// that would take it out of either part.
pub fn Table.example(self, first: Part, second: Part) -> ExactPoint? {
  claim (result is none) == (@dimension(first, second) == :nothing)

  @rows[Int(first)][Int(second)]?.example
}

pub fn Table.meets(self, first: Part, second: Part) -> Bool {
  @dimension(first, second) != :nothing
}

// Returns the table for the same shapes in the other order.
pub fn Table.transposed(self) -> Table {
  claim every first: Part {
    every second: Part {
      result.dimension(first, second) == @dimension(second, first)
        and result.example(first, second) == @example(second, first)
    }
  }

  table_of((first, second) => @rows[Int(second)][Int(first)])
}

pub proof fn transposing_twice_changes_nothing(found: Table) {
  claim found.transposed().transposed() == found
}

// Turns the table of a shape with an empty one into its table with itself.
pub fn with_itself(alone: Table) -> Table {
  claim result.transposed() == result

  table_of((first, second) => if first == second {
    alone.rows[Int(first)][Int(Part.exterior)]
  } else {
    none
  })
}

// Each reads as "the first shape ... the second".
pub table Relation | converse: Relation {
  equals           | :equals
  disjoint         | :disjoint
  intersects       | :intersects
  touches          | :touches
  crosses          | :crosses
  overlaps         | :overlaps
  contains         | :within
  within           | :contains
  covers           | :covered_by
  covered_by       | :covers
}

pub fn Table.holds(self, relation: Relation) -> Bool {
  contact_of((first, second) => @dimension(first, second)).holds(relation)
}

// Returns every relation that holds.
pub fn Table.relations(self) -> List<Relation> { Relation.all.filter(relation => @holds(relation)) }

// All that the relations ask of a table. Unlike the table, it can often be found without reading
// the whole of both shapes.
pub data Contact {
  shapes_meet: Bool,
  common: Dimension,  // What the two interiors meet in.
  first: Party,
  second: Party,
}

// A shape's own dimension, and whether any of it is outside the other shape.
pub data Party { dimension: Dimension, sticks_out: Bool }

pub inline fn contact_of(dimension: fn(Part, Part) -> Dimension) -> Contact {
  contact_with(party_of((ours, theirs) => dimension(theirs, ours)), dimension)
}

// The same, if the second shape's party is known. This doesn't ask about the first's exterior.
pub inline fn contact_with(second: Party, dimension: fn(Part, Part) -> Dimension) -> Contact {
  Contact {
    shapes_meet: dimension(:interior, :interior) != :nothing
      or dimension(:interior, :boundary) != :nothing
      or dimension(:boundary, :interior) != :nothing
      or dimension(:boundary, :boundary) != :nothing,
    common: dimension(:interior, :interior),
    first: party_of(dimension),
    second,
  }
}

// The other shape's three parts share out a shape's interior, so the largest share is of its kind.
inline fn party_of(dimension: fn(Part, Part) -> Dimension) -> Party {
  Party {
    dimension: largest(part => dimension(:interior, part)),
    sticks_out: dimension(:interior, :exterior) != :nothing
      or dimension(:boundary, :exterior) != :nothing,
  }
}

pub fn Contact.holds(self, relation: Relation) -> Bool {
  match relation {
    :equals => not @first.sticks_out and not @second.sticks_out
    :disjoint => not @shapes_meet
    :intersects => @shapes_meet
    :touches => @shapes_meet and @common == :nothing
    :crosses => @is_partly_shared() and larger(@first.dimension, @second.dimension).exceeds(@common)
    :overlaps =>
      @is_partly_shared() and @first.dimension == @common and @second.dimension == @common
    :contains => @common != :nothing and not @second.sticks_out
    :within => @common != :nothing and not @first.sticks_out
    :covers => @shapes_meet and not @second.sticks_out
    :covered_by => @shapes_meet and not @first.sticks_out
  }
}

pub fn Contact.swapped(self) -> Contact {
  claim every relation: Relation { result.holds(relation.converse) == @holds(relation) }

  Contact { ..self, first: @second, second: @first }
}

fn Contact.is_partly_shared(self) -> Bool {
  @common != :nothing and @first.sticks_out and @second.sticks_out
}

inline fn largest(share: fn(Part) -> Dimension) -> Dimension {
  larger(share(:interior), larger(share(:boundary), share(:exterior)))
}

pub fn larger(a: Dimension, b: Dimension) -> Dimension {
  if a.exceeds(b) { a } else { b }
}
