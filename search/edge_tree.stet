// A shape's edges and points, in groups that lie together, so that a whole group can be passed over
// at once. A group may have edges from many rings, or from many turns of one.
import ../exact/bounds { Bounds }
import ../exact/grid { Point, Segment }
import ../exact/hull { Hull }
import ../sweep/marks { Mark, edge_marks }
import ../sweep/parts { depth_gain }
import ./depth_steps { Step, depth_at, steps_of_edge, sum_of_all_depths }
import ./halving { Round, halve }

// A leaf has each point's mark, and the mark at the start of each edge. A fork has the depth that
// its edges add to whatever is above them, and its branches.
pub type EdgeTree { pub readonly hull: Hull, contents: Contents }
type Contents = leaf(List<Mark>) | fork(List<Step>, List<EdgeTree>)

// Each search makes a tree of the shape that it's given, and these keep that quick.
const most_in_a_leaf = 16
const halvings_per_fork = 3

// Returns none for an empty shape.
pub fn edge_tree(marks: [Mark]) -> EdgeTree? {
  var starts = marks.filter(mark => mark.at <= mark.other_end)
  if starts.is_empty() { none } else { grouped(edit starts, :first) }
}

// allow(may-not-terminate): a branch has at most half of the marks, rounded up.
fn grouped(edit marks: [Mark], round: Round) -> EdgeTree {
  heading = longest_edge(marks)
  hull = hull_around(marks, heading)
  if marks.size <= most_in_a_leaf { return EdgeTree { hull, contents: :leaf(copy marks) } }

  var branches = List<EdgeTree>()
  add_branches(edit branches, edit marks, heading, round, halvings_per_fork)
  steps = sum_of_all_depths(branches, branch => branch.steps())
  EdgeTree { hull, contents: :fork(steps, branches) }
}

// Halves the marks this many times, or until they fit in a leaf, and makes a branch of each share.
// allow(may-not-terminate): the halvings run out, and `grouped` always asks for at least one.
fn add_branches(
  edit branches: List<EdgeTree>,
  edit marks: [Mark],
  heading: Segment,
  round: Round,
  halvings: Size,
) {
  if halvings == 0 or marks.size <= most_in_a_leaf {
    branches.push(grouped(edit marks, round))
    return
  }

  middle = halve(edit marks, heading, round)
  add_branches(edit branches, edit marks[..middle], heading, round.next, halvings - 1)
  add_branches(edit branches, edit marks[middle..], heading, round.next, halvings - 1)
}

// The heading has to be one of the edges, and the hull's slanted sides are parallel to it.
fn hull_around(marks: [Mark], heading: Segment) -> Hull {
  var hull = Hull.of_segment(heading)
  for mark in marks {
    hull.add(mark.at)
    hull.add(mark.other_end)
  }

  hull
}

fn longest_edge(marks: [Mark]) -> Segment {
  longest = marks.max_by(rough_length) else panic("a group isn't empty")
  longest.edge()
}

fn rough_length(mark: Mark) -> i128 {
  (i128(mark.other_end.x) - mark.at.x).abs() + (i128(mark.other_end.y) - mark.at.y).abs()
}

fn EdgeTree.steps(self) -> List<Step> {
  match @contents {
    :leaf(marks) => sum_of_all_depths(marks, steps_of_edge)
    :fork(steps, _) => steps
  }
}

// Returns how many polygons lie over the face that's just below the point, and a little to its
// right. That's the floors straight below the point, less the ceilings.
pub fn EdgeTree.depth_below(self, point: Point) -> Int {
  downward = Bounds { ..Bounds(point), bottom: min(point.y, @hull.bounds.bottom) }
  if not @hull.may_meet(downward) { return 0 }
  match @contents {
    :leaf(marks) => marks.sum(mark => if is_below(mark, point) { depth_gain(mark.role) } else { 0 })
    :fork(steps, branches) => if @hull.may_meet(Bounds(point)) {
      branches.sum(branch => branch.depth_below(point))
    } else {
      // A hull is convex, so none of this one is above the point.
      depth_at(steps, point.x)
    }
  }
}

fn is_below(mark: Mark, point: Point) -> Bool {
  mark.at.x <= point.x < mark.other_end.x and mark.edge().side_of(point) > 0
}

// Whether one of its edges or points is in the box, even in part.
pub fn EdgeTree.meets(self, box: Bounds) -> Bool { @any_in(box, _ => true) }

// Whether at least this many edges lead out of a polygon, for a straight path that starts beside
// the corner and stays in the box, or beside it.
pub fn EdgeTree.has_exits(self, box: Bounds, corner: Point, count: Int) -> Bool {
  require count > 0

  var seen = 0
  @any_in(box, mark => {
    if may_be_exit(mark, corner) { seen += 1 }
    seen == count
  })
}

// A straight path can only leave a polygon across an edge if it starts on the polygon's side of it,
// which is above a floor or below a ceiling. If the point is on the edge's line, then a path that
// starts beside the point may be on either side.
fn may_be_exit(mark: Mark, start: Point) -> Bool {
  match mark.role {
    :floor => mark.edge().side_of(start) >= 0
    :ceiling => mark.edge().side_of(start) <= 0
    :lone_point | :line_end | :line => false
  }
}

// Whether one of the edges or points in the box is a match. It stops at the first.
fn EdgeTree.any_in(self, box: Bounds, is_match: fn(Mark) -> Bool) -> Bool {
  if not @hull.may_meet(box) { return false }
  match @contents {
    :leaf(marks) => marks.any(mark => hull_of(mark).may_meet(box) and is_match(mark))
    :fork(_, branches) => branches.any(branch => branch.any_in(box, is_match))
  }
}

// Returns the marks of the edges and points whose hulls pass the test, in no particular order. A
// group is passed over if its own hull fails.
pub fn EdgeTree.find(self, is_near: fn(Hull) -> Bool) -> List<Mark> {
  var found = List<Mark>()
  @add_near(is_near, edit found)
  found
}

fn EdgeTree.add_near(self, is_near: fn(Hull) -> Bool, edit found: List<Mark>) {
  if not is_near(@hull) { return }
  match @contents {
    :leaf(marks) => for mark in marks {
      if not is_near(hull_of(mark)) { continue }
      if mark.opens_edge() {
        found.extend(edge_marks(mark.at, mark.other_end, mark.role))
      } else {
        found.push(mark)
      }
    }
    :fork(_, branches) => for branch in branches { branch.add_near(is_near, edit found) }
  }
}

fn hull_of(mark: Mark) -> Hull { Hull.of_segment(Segment(mark.at, mark.other_end)) }
