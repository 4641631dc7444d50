// A short way for tests to write vertices.
import /exact/grid { Point }

// Reads a list such as "0 0, 4 0, 4 3".
pub fn path(text: Str) -> List<Point> {
  if text.is_blank() { return [] }
  text.split(',').map(pair => {
    [x, y] = pair.words().filter_map(word => word.to_int()) else panic("not a point: {pair}")
    Point(x, y)
  })
}
