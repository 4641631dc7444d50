# relate

Decides whether points, lines and polygons touch, cross, overlap or contain one another, from one
exact table of how their interiors, boundaries and exteriors meet. GIS tools call that table DE-9IM.
A coordinate may be any `Int`, and nothing is ever rounded.

Add it to your project with `stet add PATH/TO/THIS/FOLDER local/relate`, and then:

```stet
import local/relate { Point, Shape }

fn main() {
  field = Shape.polygon([Point(0, 0), Point(6, 0), Point(6, 6), Point(0, 6)])
  road = Shape.polyline([Point(2, 3), Point(10, 4)])

  found = road.relate(field)
  Console.print("{found}")  // 1010F0212
  Console.print("{found.relations()}")  // [intersects, crosses]
  Console.print("{found.holds(:within)}")  // false
  Console.print("{found.dimension(:interior, :interior)}")  // lines
  if found.example(:interior, :boundary) is some(gate) { Console.print("{gate}") }  // (6, 7/2)
}
```

demo/main.stet is a longer example: `stet build demo/main.stet -o tmp/demo && tmp/demo`.

## Shapes

| Call | Interior | Boundary |
|-|-|-|
| `Shape.point(point)` | The point | None |
| `Shape.polyline(vertices)` | All but its boundary | Its two ends, unless they're the same point |
| `Shape.polygon(shell, holes: […])` | What's inside the shell and outside the holes | Its rings |

`Shape(points: […], polylines: […], polygons: [Polygon { shell, holes }, …])` makes the union of any
number of these, and each list is optional. They may overlap, and a border between two of the
polygons is interior. The boundary of several polylines is where an odd number of their ends meet.
Polygons hide the lines under them, and lines hide the points.

A ring may run either way, and needn't repeat its first vertex. Rings may touch at points. Making a
shape fails with an `InvalidShape`, which prints what's wrong and where, for:

- a polyline with no length, or a ring with no area
- a ring that crosses itself, goes around twice or has an outward spike of no width
- a hole that leaves its shell, overlaps another hole, or shares a stretch of edge with either

## Tables

`first.relate(second)` returns a `Table`, and can't fail. A part is `:interior`, `:boundary` or
`:exterior`, and the first shape's part is named first.

| Call | What it returns |
|-|-|
| `dimension(part, part)` | `:nothing`, `:points`, `:lines` or `:area` |
| `meets(part, part)` | Whether that's anything but `:nothing` |
| `example(part, part)` | A point in both parts, or none if they don't meet |
| `holds(relation)`, `relations()` | Whether one named relation holds, or all that do |
| `transposed()` | The table for `second.relate(first)` |
| `"{found}"` | The nine dimensions, row by row, as `F`, `0`, `1` or `2` |

Edges can cross between the points of the grid, so an example's `x` and `y` are exact fractions.
Each has a `numerator`, a `denominator`, `to_float()` and `to_int()`. An example's `to_point()`
returns a `Point` if it's on the grid.

| Relation | It holds when |
|-|-|
| `:equals` | Neither shape has a point outside the other |
| `:intersects`, `:disjoint` | They have a point in common, or they don't |
| `:touches` | They intersect, but their interiors don't meet |
| `:covers`, `:covered_by` | They intersect, and none of the second is outside the first, or the reverse |
| `:contains`, `:within` | The same, and their interiors meet |
| `:overlaps` | Each is partly outside the other, and both have the dimension of their interiors' meeting |
| `:crosses` | Each is partly outside the other, and their interiors meet in a lower dimension than one has |

## Speed

One sweep over both shapes takes O((n + k) log n) time, for n vertices and k crossings. Two
quadrilaterals take about 12 µs. Two polygons of a million vertices each take 1 to 3 s to make, 0.4
to 1.3 s to relate, and under 400 MB. A million crossings take 1 s, or 5 s with 60-bit coordinates.
Every call reads all of both shapes, so to search many shapes, first narrow them by bounding box.

## What's proved, and what's tested

These are proved, for every call that returns:

- Swapping the shapes transposes the table, examples included, and turns each relation into its
  converse.
- A vertex added along an edge leaves a polyline's or a ring's list of corners as it was. That the
  answers then stay the same, since shapes are built from those lists, is only tested.
- A table says `:touches` exactly when it has no meeting of the interiors, and has one of a boundary
  with the other shape. It never says two of disjoint, touches, crosses, overlaps and contains (or
  within), and never says that a shape is within another whose exterior it meets.
- The arithmetic is exact at any size for which side of a line a point is on, where two lines cross,
  and which of two points comes first.

The rest is only tested, including that the sweep fills in the right table and never panics:

- Tables, examples and refusals are compared with a slow, independent model on random shapes on small
  grids, and with cases worked by hand. Copies stretched over the whole range of `Int` have to agree.
- Reversing a ring or a polyline, starting a ring elsewhere or reordering the pieces changes nothing.
- Two polygons touch exactly when their boundaries meet and their interiors don't.
- test/large.stet relates shapes of 100,000 vertices.

In the source, exact/ has the arithmetic, sweep/ cuts the plane into cells, and topology/ checks
shapes and fills in the table.
