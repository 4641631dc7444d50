import ../exact/grid { Point }
import ../sweep/marks { Role }

fn edge(from_x: Int, to_x: Int, role: Role) -> Mark {
  Mark { at: Point(from_x, 0), other_end: Point(to_x, 1), role }
}

test "floors add to the depth and ceilings take from it, from their start to just before their end" {
  edges = [edge(0, 4, :floor), edge(2, 6, :floor), edge(3, 4, :ceiling), edge(1, 1, :ceiling)]
  steps = sum_of_all_depths(edges, steps_of_edge)
  expect List.filled_by(8, i => depth_at(steps, i - 1)) == [0, 1, 1, 2, 1, 1, 1, 0]
}

test "there's no step where one floor ends and the next starts" {
  steps = sum_of_all_depths(List.filled_by(9, x => edge(x, x + 1, :floor)), steps_of_edge)
  expect steps == [Step { x: 0, depth: 1 }, Step { x: 9, depth: 0 }]
}
