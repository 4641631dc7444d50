// A shape that's ready to be compared with many others.
import ../exact/bounds { Bounds }
import ../exact/grid { Point }
import ../relate { Shape }
import ../topology/survey { swept_contact }
import ../topology/tables { Contact }

pub type Prepared { pub readonly shape: Shape, pub readonly bounds: Bounds }

// Empty shapes equal each other, so they all get this box, where a search by one finds the rest.
const nowhere = Bounds(Point(Int.min_value(), Int.min_value()))

pub fn Prepared.new(take shape: Shape) -> Prepared {
  var bounds = shape.marks.first().map(mark => Bounds(mark.at)) else nowhere
  for mark in shape.marks { bounds = bounds.union(Bounds(mark.at)) }
  Prepared { shape, bounds }
}

// If this is false, then a shape with these bounds, or any inside them, is only disjoint from this.
pub fn Prepared.reaches(self, box: Bounds) -> Bool { @bounds.meets(box) }

// Returns the contact that the table of the two shapes would show.
pub fn Prepared.contact(self, other: Prepared) -> Contact {
  swept_contact(@shape.marks, other.shape.marks)
}
