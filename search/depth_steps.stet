// What a group of edges adds to the depth of whatever is above all of them. That only depends on x,
// and it changes in steps, which are listed from left to right.
import ../sweep/marks { Mark }
import ../sweep/parts { depth_gain }

// The depth from this x up to the next step's. It's 0 before the first step.
pub data Step { x: Int, depth: Int }

// The mark is the one at the start of the edge.
pub fn steps_of_edge(mark: Mark) -> List<Step> {
  Mark { at, other_end, role } = mark
  if at.x == other_end.x { return [] }
  [Step { x: at.x, depth: depth_gain(role) }, Step { x: other_end.x, depth: 0 }]
}

pub fn depth_at(steps: [Step], x: Int) -> Int {
  steps[..steps.partition_point(step => step.x <= x)].last()?.depth else 0
}

// Returns the steps of all the groups together. Adding them up by halves keeps that quick.
pub fn sum_of_all_depths<T>(groups: [T], steps_of: fn(T) -> List<Step>) -> List<Step> {
  require not groups.is_empty()
  decreases groups.size

  if groups.size == 1 { return steps_of(groups[0]) }
  middle = groups.size / 2
  sum_of_depths(
    sum_of_all_depths(groups[..middle], steps_of),
    sum_of_all_depths(groups[middle..], steps_of),
  )
}

// Most steps cancel, since one edge of a ring ends where the next starts.
fn sum_of_depths(first: [Step], second: [Step]) -> List<Step> {
  var unread = [first, second], depths = [0, 0], sum = List<Step>()
  while x_of_leftmost_step(unread[0], unread[1]) is some(x) {
    for side in 0..2 {
      if unread[side].first() is some(step) and step.x == x {
        depths[side] = step.depth
        unread[side] = unread[side][1..]
      }
    }

    depth = depths[0] + depths[1]
    if depth != (sum.last()?.depth else 0) { sum.push(Step { x, depth }) }
  }

  sum
}

fn x_of_leftmost_step(first: [Step], second: [Step]) -> Int? {
  x = first.first()?.x else return second.first()?.x
  min(x, second.first()?.x else x)
}
