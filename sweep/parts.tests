import random
import ../exact/fraction { exact_point }
import ../exact/spot { Spot }
import ../tests/notation { Drawing, drawing }
import ../tests/scribbles { crowded_drawing, random_pair }
import ../tests/walker { Figure }

fn part_at_origin(text: Str) -> Part { part_at(Point(0, 0), drawing(text).marks()) }

const left_half = "polygon -2 -2, 0 -2, 0 2, -2 2"
const right_half = "polygon 0 -2, 2 -2, 2 2, 0 2"
const top_right = "polygon 0 0, 2 0, 0 2"

test part_at_origin {
  "empty"                          => :exterior
  "points 0 0"                     => :interior
  "line 0 -1, 0 1"                 => :interior
  "line 0 1, 0 2"                  => :exterior
  "line 0 0, 3 1 + points 0 0"     => :boundary
  "line 0 0, 3 1 + line -1 5, 0 0" => :interior
  "polygon 0 -2, 2 0, 0 2, -2 0"   => :interior
  "polygon 0 -4, 4 0, 0 4, -4 0; 0 -1, 1 0, 0 1, -1 0" => :exterior
  "{left_half} + line -1 0, 1 0"   => :boundary
  "{left_half} + {right_half}"     => :interior
  "{left_half} + {top_right}"      => :boundary
  "{left_half} + {top_right} + polygon 0 0, 0 -1, 1 0" => :interior
  "{left_half} + {top_right} + polygon 0 0, 0 -1, 9 -1" => :boundary
}

test "each copy of a repeated piece counts" {
  copies = each(1..20)
  lines = "line 0 0, 3 1 + ".repeat(copies)
  expect part_at_origin("{lines} empty") == if copies % 2 == 1 { :boundary } else { :interior }

  // Their floors are all different, and their ceilings are the same.
  below = List.filled_by(copies, i => "polygon -1 -1, 1 -1, -1 {-2 - i}").join(" + ")
  expect part_at_origin(below) == :exterior
}

fn expect_right_parts(drawn: Drawing, size: Int) {
  (marks, figure) = (drawn.marks(), Figure(drawn))
  for x in 0..=size {
    for y in 0..=size {
      probe = walker.probe_at(exact_point(Spot(Point(x, y))))
      expect part_at(Point(x, y), marks) == figure.part_at(probe)
    }
  }
}

test "each point of the grid is in the part that the model says" (seed: u64) {
  var rng = random.new(seed)
  (first, second) = random_pair(edit rng)
  expect_right_parts(first, 8)
  expect_right_parts(Drawing { ..second, polygons: first.polygons + second.polygons }, 8)
  expect_right_parts(crowded_drawing(edit rng, 8), 8)
}
