// A short way for tests to write vertices and shapes.
import ../relate { Point, Polygon, Shape }
import ../sweep/marks { Mark }

// Reads a list such as "0 0, 4 0, 4 3".
pub fn path(text: Str) -> List<Point> {
  if text.is_blank() { return [] }
  text.split(',').map(pair => {
    [x, y] = pair.words().filter_map(word => word.to_int()) else panic("not a point: {pair}")
    Point(x, y)
  })
}

// The rings are separated by semicolons, and the first is the shell.
pub fn polygon(text: Str) -> Polygon {
  rings = text.split(';').map(path)
  Polygon { shell: rings[0], holes: rings[1..] }
}

// What a Shape is made from, before it's checked.
pub data Drawing {
  points: List<Point> = [],
  polylines: List<List<Point>> = [],
  polygons: List<Polygon> = [],
}

pub fn Drawing.shape(self) -> Shape { Shape(@points, @polylines, @polygons) }

pub fn Drawing.marks(self) -> List<Mark> { @shape().marks }

// Reads a list such as "points 1 1, 2 2 + line 0 0, 5 0 + polygon 0 0, 4 0, 4 3".
pub fn drawing(text: Str) -> Drawing {
  var found = Drawing {}
  for item in text.split('+') {
    match item.trim().cut(' ') {
      ("points", some(rest)) => found.points += path(rest)
      ("line", some(rest)) => found.polylines.push(path(rest))
      ("polygon", some(rest)) => found.polygons.push(polygon(rest))
      ("empty", none) => {}
      else => panic("not a drawing: {item}")
    }
  }

  found
}

// `redraw` is told whether each path is a ring.
pub fn redrawn(drawing: Drawing, redraw: fn([Point], Bool) -> List<Point>) -> Drawing {
  polylines = drawing.polylines.map(line => redraw(line, false))
  polygons = drawing.polygons.map(polygon => {
    Polygon {
      shell: redraw(polygon.shell, true),
      holes: polygon.holes.map(hole => redraw(hole, true)),
    }
  })

  Drawing { ..drawing, polylines, polygons }
}

pub fn moved(drawing: Drawing, move: fn(Point) -> Point) -> Drawing {
  Drawing { ..redrawn(drawing, (path, _) => path.map(move)), points: drawing.points.map(move) }
}
