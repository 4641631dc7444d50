// Random drawings, on grids so small that shared vertices and overlapping edges are the usual case.
import random { Rng }
import ../relate { Point, Polygon, Shape }
import ./notation { Drawing }

pub fn random_pair(edit rng: Rng) -> (Drawing, Drawing) {
  size = 2 + rng.below(7)
  (random_drawing(edit rng, size), random_drawing(edit rng, size))
}

fn random_drawing(edit rng: Rng, size: Int) -> Drawing {
  var drawing = Drawing {}
  for _ in 0..=rng.below(3) {
    match rng.below(5) {
      0 => drawing.points += random_path(edit rng, size, 0)
      1 | 2 => {
        line = random_path(edit rng, size, 2)
        if line.any(vertex => vertex != line[0]) { drawing.polylines.push(line) }
      }
      else => drawing.polygons.push(accepted_polygon(edit rng, size))
    }
  }

  drawing
}

pub fn accepted_polygon(edit rng: Rng, size: Int) -> Polygon {
  loop {
    polygon = random_polygon(edit rng, size)
    if is_accepted(polygon) { return polygon }
  }
}

pub fn is_accepted(polygon: Polygon) -> Bool {
  _ = Shape(polygons: [polygon]) catch _ { return false }
  true
}

// Many of these are invalid. Some fill the grid, so that their holes have a chance to fit.
pub fn random_polygon(edit rng: Rng, size: Int) -> Polygon {
  if rng.below(2) == 0 { return Polygon { shell: random_path(edit rng, size, 3) } }
  shell: List<Point> = match rng.below(4) {
    0 => random_path(edit rng, size, 3)
    else => [Point(0, 0), Point(size, 0), Point(size, size), Point(0, size)]
  }

  hole_count = 1 + rng.below(2)
  Polygon { shell, holes: List.filled_by(hole_count, _ => random_path(edit rng, size, 3)) }
}

fn random_path(edit rng: Rng, size: Int, fewest: Int) -> List<Point> {
  spread = 1 + rng.below(6)
  count = fewest + rng.below(spread)
  List.filled_by(count, _ => Point(rng.below(size + 1), rng.below(size + 1)))
}
