// Random drawings, on grids so small that shared vertices and overlapping edges are the usual case.
import random { Rng }
import ../relate { Point, Polygon, Shape }
import ./notation { Drawing }

pub fn random_pair(edit rng: Rng) -> (Drawing, Drawing) {
  size = 2 + rng.below(7)
  (random_drawing(edit rng, size), random_drawing(edit rng, size))
}

fn random_drawing(edit rng: Rng, size: Int) -> Drawing {
  var drawing = Drawing {}
  for _ in 0..=rng.below(3) {
    match rng.below(5) {
      0 => drawing.points += random_path(edit rng, size, 0)
      1 | 2 => {
        line = random_path(edit rng, size, 2)
        if line.any(vertex => vertex != line[0]) { drawing.polylines.push(line) }
      }
      else => drawing.polygons.push(accepted_polygon(edit rng, size))
    }
  }

  drawing
}

pub fn accepted_polygon(edit rng: Rng, size: Int) -> Polygon {
  loop {
    polygon = random_polygon(edit rng, size)
    if is_accepted(polygon) { return polygon }
  }
}

pub fn is_accepted(polygon: Polygon) -> Bool {
  _ = Shape(polygons: [polygon]) catch _ { return false }
  true
}

// Many of these are invalid. Some fill the grid, so that their holes have a chance to fit.
pub fn random_polygon(edit rng: Rng, size: Int) -> Polygon {
  if rng.below(2) == 0 { return Polygon { shell: random_path(edit rng, size, 3) } }
  shell: List<Point> = match rng.below(4) {
    0 => random_path(edit rng, size, 3)
    else => [Point(0, 0), Point(size, 0), Point(size, size), Point(0, size)]
  }

  hole_count = 1 + rng.below(2)
  Polygon { shell, holes: List.filled_by(hole_count, _ => random_path(edit rng, size, 3)) }
}

// One ring goes out along a new edge and comes back along it, perhaps after a loop at the far end.
// That makes a spike, a bridge or a cut.
pub fn with_a_detour(edit rng: Rng, take polygon: Polygon, size: Int) -> Polygon {
  far_end = random_path(edit rng, size, 1)
  chosen = rng.below(polygon.holes.size + 1)
  edit ring = if chosen < polygon.holes.size { polygon.holes[chosen] } else { polygon.shell }
  at = rng.below(ring.size)
  ring = ring[..at + 1] + far_end + [far_end[0]] + ring[at..]
  polygon
}

fn random_path(edit rng: Rng, size: Int, fewest: Int) -> List<Point> {
  spread = 1 + rng.below(6)
  count = fewest + rng.below(spread)
  List.filled_by(count, _ => Point(rng.below(size + 1), rng.below(size + 1)))
}

// A drawing of up to 12 pieces on a grid from 0 to `size`, whose polygons have many holes.
pub fn crowded_drawing(edit rng: Rng, size: Int) -> Drawing {
  var drawing = Drawing {}
  for _ in 0..=rng.below(12) {
    center = Point(rng.below(size + 1), rng.below(size + 1))
    reach = 2 + rng.below(size / 2)
    match rng.below(4) {
      0 => drawing.points += path_near(edit rng, center, reach, rng.below(12))
      1 | 2 => {
        line = path_near(edit rng, center, reach, 2 + rng.below(10))
        if line.any(vertex => vertex != line[0]) { drawing.polylines.push(line) }
      }
      else => drawing.polygons.push(grown_polygon(edit rng, center, reach, rng.below(40)))
    }
  }

  drawing
}

// Starts from a square, and keeps each random change that leaves it valid.
pub fn grown_polygon(edit rng: Rng, center: Point, reach: Int, changes: Int) -> Polygon {
  corners = [(-1, -1), (1, -1), (1, 1), (-1, 1)]
  var polygon = Polygon {
    shell: corners.map(((x, y)) => Point(center.x + x * reach, center.y + y * reach)),
  }

  for _ in 0..changes {
    changed = changed_polygon(edit rng, polygon, center, reach)
    if is_accepted(changed) { polygon = changed }
  }

  polygon
}

// Adds a small hole somewhere near the center, or a vertex to one of the rings.
pub fn changed_polygon(edit rng: Rng, take polygon: Polygon, center: Point, reach: Int) -> Polygon {
  if rng.below(2) == 0 {
    spot = point_near(edit rng, center, reach)
    polygon.holes.insert(rng.below(polygon.holes.size + 1), path_near(edit rng, spot, 2, 3))
    return polygon
  }

  is_shell = polygon.holes.is_empty() or rng.below(2) == 0
  edit ring = if is_shell { polygon.shell } else { polygon.holes[rng.below(polygon.holes.size)] }
  at = rng.below(ring.size)
  ring.insert(at, point_near(edit rng, ring[at], 1 + reach / 2))
  polygon
}

fn path_near(edit rng: Rng, center: Point, reach: Int, count: Int) -> List<Point> {
  List.filled_by(count, _ => point_near(edit rng, center, reach))
}

fn point_near(edit rng: Rng, center: Point, reach: Int) -> Point {
  Point(center.x + rng.below(2 * reach + 1) - reach, center.y + rng.below(2 * reach + 1) - reach)
}

// A polygon whose right side is long, ragged teeth, so that the sweep's line cuts all of them.
pub fn comb(edit rng: Rng, teeth: Int) -> Drawing {
  var shell: List<Point> = [Point(-9, 0)]
  for tooth in 0..teeth {
    shell.push(Point(rng.below(20), 4 * tooth + rng.below(2)))
    shell.push(Point(30 + rng.below(1000), 4 * tooth + 1 + rng.below(3)))
  }

  Drawing { polygons: [Polygon { shell: shell + [Point(0, 4 * teeth), Point(-9, 4 * teeth)] }] }
}
