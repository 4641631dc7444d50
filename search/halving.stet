// Splits a group of edges into two halves that overlap as little as may be. No answer depends on
// how, only the time that it takes, so floats will do.
import sorted { select_nth }
import ../exact/grid { Point, Segment }
import ../sweep/marks { Mark }

const upright = Segment(Point(0, 0), Point(0, 1))
const level = Segment(Point(0, 0), Point(1, 0))

// Successive halvings take turns at two choices. One is whether an upright or a level cut wins a
// tie. The other is whether an edge is placed by its start or by its end, since long edges that
// start together may end far apart.
pub table Round | favors_upright: Bool | goes_by_starts: Bool | next: Round {
  first         | true                 | true                 | :second
  second        | false                | true                 | :third
  third         | true                 | false                | :fourth
  fourth        | false                | false                | :first
}

// Reorders the marks, and returns where the second half starts. The cut is upright, level or along
// the heading, whichever crosses the fewest edges.
pub fn halve(edit marks: [Mark], heading: Segment, round: Round) -> Int {
  require marks.size >= 2

  cuts = if round.favors_upright { [upright, level, heading] } else { [level, upright, heading] }
  cut = cuts.min_by(cut => edges_crossed(marks, cut)) else panic("there are three cuts")
  middle = marks.size / 2
  if round.goes_by_starts {
    select_nth(edit marks, middle, (a, b) => is_before(cut, a.at, b.at))
  } else {
    select_nth(edit marks, middle, (a, b) => is_before(cut, a.other_end, b.other_end))
  }

  middle
}

fn is_before(cut: Segment, a: Point, b: Point) -> Bool {
  if cut == upright { return a < b }
  if cut == level { return (a.y, a.x) < (b.y, b.x) }
  turn = cut.turn_to(Segment(a, b))
  if turn != 0 { turn > 0 } else { a < b }
}

const sample_size = 16

// Estimates how many edges a line crosses, if it's parallel to the cut. Fewer than one is no better
// than one. The units of an axis make no difference to it.
fn edges_crossed(marks: [Mark], cut: Segment) -> F64 {
  stride = marks.size.ceil_div(sample_size)
  var widths = 0.0, low = 0.0, high = 0.0
  for i in 0..marks.size by stride {
    from = offset(cut, marks[0].at, marks[i].at)
    to = offset(cut, marks[0].at, marks[i].other_end)
    widths += (to - from).abs()
    low = min(low, min(from, to))
    high = max(high, max(from, to))
  }

  if low == high { F64.infinity() } else { max(F64(stride) * widths / (high - low), 1.0) }
}

// How much farther to the left of the cut the second point is than the first.
fn offset(cut: Segment, from: Point, to: Point) -> F64 {
  distance(cut.start.x, cut.end.x) * distance(from.y, to.y)
    - distance(cut.start.y, cut.end.y) * distance(from.x, to.x)
}

// Subtracting first tells near points apart, even at the ends of Int.
fn distance(from: Int, to: Int) -> F64 {
  if to.checked_sub(from) is some(exact) { F64(exact) } else { F64(to) - F64(from) }
}
