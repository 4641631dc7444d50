# relate

Decides whether points, lines and polygons touch, cross, overlap or contain one another, from one
exact table of how their interiors, boundaries and exteriors meet. GIS tools call that table DE-9IM.
A coordinate may be any `Int`, and nothing is ever rounded.

Add it to your project with `stet add PATH/TO/THIS/FOLDER local/relate`, and then:

```stet
import local/relate { Point, Shape }

fn main() {
  field = Shape.polygon([Point(0, 0), Point(6, 0), Point(6, 6), Point(0, 6)])
  road = Shape.polyline([Point(2, 3), Point(10, 4)])

  found = road.relate(field)
  Console.print("{found}")  // 1010F0212
  Console.print("{found.relations()}")  // [intersects, crosses]
  Console.print("{found.holds(:within)}")  // false
  Console.print("{found.dimension(:interior, :interior)}")  // lines
  if found.example(:interior, :boundary) is some(gate) { Console.print("{gate}") }  // (6, 7/2)
}
```

demo/main.stet is a longer example: `stet build demo/main.stet -o tmp/demo && tmp/demo`.

## Shapes

| Call | Interior | Boundary |
|-|-|-|
| `Shape.point(point)` | The point | None |
| `Shape.polyline(vertices)` | All but its boundary | Its two ends, unless they're the same point |
| `Shape.polygon(shell, holes: […])` | What's inside the shell and outside the holes | Its rings, apart from cuts |

`Shape(points: […], polylines: […], polygons: [Polygon { shell, holes }, …])` makes the union of any
number of these, and each list is optional. They may overlap, and a border between two of the
polygons is interior. The boundary of several polylines is where an odd number of their ends meet.
Polygons hide the lines under them, and lines hide the points.

A ring may run either way, and needn't repeat its first vertex. Rings may touch at points. A shell
may have a cut: an edge that it retraces, with its inside on both sides. Making a shape fails with
an `InvalidShape`, which prints what's wrong and where, for:

- a polyline with no length, or a ring with no area
- a ring that's twisted like a bow tie, so that it goes around two areas in opposite directions
- a ring that goes twice around an area, as a five-pointed star does around its middle
- a ring that has no width somewhere, as on an outward spike or a bridge between two areas
- a hole that goes outside its shell, or overlaps another hole
- a hole that leaves an edge with none of the polygon beside it, because it runs along the shell's
  boundary or another hole, or has a cut through it

## Tables

`first.relate(second)` returns a `Table`, and can't fail. A part is `:interior`, `:boundary` or
`:exterior`, and the first shape's part is named first.

| Call | What it returns |
|-|-|
| `dimension(part, part)` | `:nothing`, `:points`, `:lines` or `:area` |
| `meets(part, part)` | Whether that's anything but `:nothing` |
| `example(part, part)` | A point in both parts, or none if they don't meet |
| `holds(relation)`, `relations()` | Whether one named relation holds, or all that do |
| `transposed()` | The table for `second.relate(first)` |
| `"{found}"` | The nine dimensions, row by row, as `F`, `0`, `1` or `2` |

Edges can cross between the points of the grid, so an example's `x` and `y` are exact fractions.
Each has a `numerator`, a `denominator`, `to_float()` and `to_int()`. An example's `to_point()`
returns a `Point` if it's on the grid.

| Relation | It holds when |
|-|-|
| `:equals` | Neither shape has a point outside the other |
| `:intersects`, `:disjoint` | They have a point in common, or they don't |
| `:touches` | They intersect, but their interiors don't meet |
| `:covers`, `:covered_by` | They intersect, and none of the second is outside the first, or the reverse |
| `:contains`, `:within` | The same, and their interiors meet |
| `:overlaps` | Each is partly outside the other, and both have the dimension of their interiors' meeting |
| `:crosses` | Each is partly outside the other, and their interiors meet in a lower dimension than one has |

## Speed

One sweep over both shapes makes O((n + k) log n) comparisons, for n vertices and k crossings,
including those of a shape with itself. Keeping its edges in order also moves O(∛n) of them at each
step, which only shows once there are millions.

Two quadrilaterals take about 12 µs. Two polygons of a million vertices each take 1 to 5 s to make
and 0.5 to 2.5 s to relate, or about 9 s and 13 s if they're all long, ragged teeth, and up to about
500 MB. A million crossings take 1 to 2 s, or 5 to 12 s with 60-bit coordinates. Every call reads
all of both shapes, so to search many shapes, first narrow them by bounding box.

## What's proved, and what's tested

These are proved, for every call that returns:

- Swapping the shapes transposes the table, examples included, and turns each relation into its
  converse. That's because a pair is always swept in one order.
- Adding a vertex along an edge, reversing a polyline or a ring, or starting a ring at its next
  vertex gives the very same shape, and so the same tables and examples, or else the very same
  refusal. This leaves out reversing a ring whose signed area is 0, such as an even figure of eight.
  That such a ring is refused, and in the same words both ways, is only tested.
- However a shape is made, it has every point, polyline, shell and hole that it was given, reduced
  to their corners, and nothing else. A polyline is refused exactly when it has no length, and
  `Shape.polygon` refuses just what `Shape(polygons: […])` does, in the same words.
- A polyline's corners trace just the points of the grid that it did. So do a ring's, if it has any.
- Given a table, each named relation holds exactly when the rule above says, with each shape's
  dimension read from that table. A table never says two of disjoint, touches, crosses, overlaps and
  contains (or within), and never says that a shape is within another whose exterior it meets.
- The arithmetic is exact at any size for which side of a line a point is on, whether it's on an
  edge, where two lines cross, the point halfway between two, and which of two comes first.

One rule is checked on every call. Two shapes of polygons alone are said to touch exactly when their
table has a meeting of the boundaries and none of the interiors. If a bug in the sweep broke that,
`relate` would panic. It's proved that no such pair gets past the check.

The rest is only tested. That includes that the sweep fills in the right table, that `dimension` and
the printed form read the right cell of it, that examples lie in their parts, which polygons are
refused, and that nothing panics. The tests use cases worked by hand, and two slow models that share
no geometry with the package. No other GIS tool has been compared.

- Tables, relations, examples and refusals are compared with a model for three kinds of random
  shape: small ones, ones with up to 12 pieces or dozens of holes, and huge ones that miss by one
  unit, up to the ends of `Int`. Some have spikes, bridges and cuts. A refusal's message has to name
  a fault that the model finds at its point.
- For small and many-piece shapes, so is every node, edge and face that the sweep finds, with each
  shape swept as the first.
- Reordering the pieces changes nothing, and copies stretched over all of `Int` have the same table.
- At 100,000 vertices, test/large.stet checks the tables of six regular patterns, and one test
  checks the examples of a ragged pair.
- The work of keeping 1.7 million edges in order is counted. slow/mirrored.stet, which is run by
  hand, times shapes of four million lines.

In the source, exact/ has the arithmetic, sweep/ cuts the plane into cells, and topology/ checks
shapes and fills in the table. The laws above are stated in relate.stet, redrawing_proofs.stet,
proved.stet and topology/corner_proofs.stet.
