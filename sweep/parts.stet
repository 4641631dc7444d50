// Finds which part of a shape one point is in, without a sweep.
import ../exact/grid { Point, Segment }
import ../topology/tables { Part }
import ./cover { Cover }
import ./marks { Mark, Role }

// What crossing an edge from below adds to the depth.
pub table depth_gain(role: Role) -> Int {
  :floor                            => 1
  :ceiling                          => -1
  :lone_point or :line_end or :line => 0
}

// Where a ring leaves the point, and what crossing it counterclockwise adds to the depth. The edge
// always runs from left to right, so a spoke on the left heads the other way.
data Spoke { edge: Segment, is_on_left: Bool, gain: Int }

// This may read every mark. They have to be sorted.
pub fn part_at(point: Point, marks: [Mark]) -> Part {
  var cover = Cover.of_face(0), depth = 0, spokes = List<Spoke>()
  var unread = marks
  while unread.first() is some(mark) and mark.at <= point {
    copies = leading_copies(unread)
    unread = unread[copies..]
    if mark.other_end < point { continue }
    edge = Segment(mark.at, mark.other_end)
    gain = copies * depth_gain(mark.role)
    side = edge.side_of(point)
    if side > 0 { depth += gain }
    if side != 0 { continue }
    match mark.role {
      :lone_point => cover.is_lone_point = true
      :line_end => cover.line_ends += copies
      :line => cover.is_on_line = true
      :floor | :ceiling => {
        if point < edge.end { spokes.push(Spoke { edge, is_on_left: false, gain }) }
        if edge.start < point { spokes.push(Spoke { edge, is_on_left: true, gain: -gain }) }
      }
    }
  }

  (min_depth, max_depth) = depths_around(depth, spokes)
  Cover { ..cover, min_depth, max_depth }.part()
}

// Counts at least half of the copies of the first mark. A sweep spends almost nothing on a repeated
// point, so reading each copy again for each example would take several times as long as that.
fn leading_copies(marks: [Mark]) -> Size {
  var copies = 1
  while marks.get(2 * copies - 1) is some(later) and later == marks[0] { copies *= 2 }
  copies
}

// Goes once around the point from just below it, and returns the least and the greatest depth.
fn depths_around(below: Int, take spokes: List<Spoke>) -> (Int, Int) {
  spokes.sort_with(is_before)
  var depth = below, least = below, greatest = below
  for i, spoke in spokes {
    depth += spoke.gain

    // There's no face between two spokes that lie on top of one another.
    if spokes.get(i + 1) is some(next) and not is_before(spoke, next) { continue }
    least = min(least, depth)
    greatest = max(greatest, depth)
  }

  (least, greatest)
}

fn is_before(a: Spoke, b: Spoke) -> Bool {
  if a.is_on_left == b.is_on_left { a.edge.turn_to(b.edge) > 0 } else { b.is_on_left }
}
