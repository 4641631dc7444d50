// Upright boxes.
import ./grid { Point }

// A box includes its border, and may have no width or height.
pub data Bounds { left: Int, bottom: Int, right: Int, top: Int }

pub fn Bounds.new(point: Point) -> Bounds {
  Bounds { left: point.x, bottom: point.y, right: point.x, top: point.y }
}

pub spec fn Bounds.has(self, point: Point) -> Bool {
  @left <= point.x <= @right and @bottom <= point.y <= @top
}

pub spec fn Bounds.encloses(self, other: Bounds) -> Bool {
  @left <= other.left and @bottom <= other.bottom and other.right <= @right and other.top <= @top
}

pub fn Bounds.bottom_left(self) -> Point { Point(@left, @bottom) }

pub fn Bounds.corners(self) -> [Point; 4] {
  [Point(@left, @bottom), Point(@right, @top), Point(@right, @bottom), Point(@left, @top)]
}

// The quarters share their borders, so they have every point of the box, whole or not.
pub fn Bounds.quarters(self) -> List<Bounds> {
  middle = Bounds(Point(Int((i128(@left) + @right) / 2), Int((i128(@bottom) + @top) / 2)))
  @corners().map(corner => middle.union(Bounds(corner)))
}

// Returns the smallest box around both.
pub fn Bounds.union(self, other: Bounds) -> Bounds {
  Bounds {
    left: min(@left, other.left),
    bottom: min(@bottom, other.bottom),
    right: max(@right, other.right),
    top: max(@top, other.top),
  }
}

pub fn Bounds.meets(self, other: Bounds) -> Bool {
  @left <= other.right and other.left <= @right and @bottom <= other.top and other.bottom <= @top
}
