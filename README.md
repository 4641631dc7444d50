# relate

Decides whether points, lines and polygons touch, cross, overlap or contain one another, from one
exact table of how their interiors, boundaries and exteriors meet. GIS tools call that table DE-9IM.
A coordinate may be any `Int`, and the table is always exact. A [layer](#layers) asks the same of
many shapes at once.

Add it to your project with `stet add PATH/TO/THIS/FOLDER local/relate`, and then:

```stet
import local/relate { Point, Shape }

fn main() {
  field = Shape.polygon([Point(0, 0), Point(6, 0), Point(6, 6), Point(0, 6)])
  road = Shape.polyline([Point(2, 3), Point(10, 4)])

  found = road.relate(field)
  Console.print("{found}")  // 1010F0212
  Console.print("{found.relations()}")  // [intersects, crosses]
  Console.print("{found.holds(:within)}")  // false
  Console.print("{found.dimension(:interior, :interior)}")  // lines
  if found.example(:interior, :boundary) is some(gate) { Console.print("{gate}") }  // (6, 7/2)
}
```

demo/main.stet is a longer example: `stet build demo/main.stet -o tmp/demo && tmp/demo`.

## Shapes

| Call | Interior | Boundary |
|-|-|-|
| `Shape.point(point)` | The point | None |
| `Shape.polyline(vertices)` | All but its boundary | Its two ends, unless they're the same point |
| `Shape.polygon(shell, holes: […])` | What's inside the shell and outside the holes | Its rings, apart from cuts |

`Shape(points: […], polylines: […], polygons: [Polygon { shell, holes }, …])` makes the union of any
number of these, and each list is optional. They may overlap, and a border between two of the
polygons is interior. The boundary of several polylines is where an odd number of their ends meet,
so a polyline that's listed twice has none. Polygons hide the lines under them, and lines hide the
points. A vertex that repeats the one before it is ignored.

A ring may run either way, and needn't repeat its first vertex. Rings may touch at points. A shell
may have a cut: an edge that it retraces, with its inside on both sides. Making a shape fails with
an `InvalidShape`, which prints what's wrong and where, for:

- a polyline with no length, or a ring with no area
- a ring that's twisted like a bow tie, so that it goes around two areas in opposite directions
- a ring that goes twice around an area, as a five-pointed star does around its middle
- a ring that has no width somewhere, as on an outward spike or a bridge between two areas
- a hole that goes outside its shell, or overlaps another hole
- a hole that leaves an edge with none of the polygon beside it, because it runs along the shell's
  boundary or another hole, or has a cut through it

## Tables

`first.relate(second)` returns a `Table`, and can't fail. A part is `:interior`, `:boundary` or
`:exterior`, and the first shape's part is named first.

| Call | What it returns |
|-|-|
| `dimension(part, part)` | `:nothing`, `:points`, `:lines` or `:area` |
| `meets(part, part)` | Whether that's anything but `:nothing` |
| `example(part, part)` | A point in both parts, or none if they don't meet |
| `holds(relation)`, `relations()` | Whether one named relation holds, or all that do |
| `transposed()` | The table for `second.relate(first)` |
| `"{found}"` | The nine dimensions, row by row, as `F`, `0`, `1` or `2` |

| Relation | It holds when |
|-|-|
| `:equals` | Neither shape has a point outside the other |
| `:intersects`, `:disjoint` | They have a point in common, or they don't |
| `:touches` | They intersect, but their interiors don't meet |
| `:covers`, `:covered_by` | They intersect, and none of the second is outside the first, or the reverse |
| `:contains`, `:within` | The same, and their interiors meet |
| `:overlaps` | Each is partly outside the other, and both have the dimension of their interiors' meeting |
| `:crosses` | Each is partly outside the other, and their interiors meet in a lower dimension than one has |

## Example points

An example always lies in both of its parts. It's chosen in three steps:

1. The shapes cut the plane into points, lines and areas. Of the largest kind in the meeting, take
   the first from the left, and a point in the middle of it.
2. Round each coordinate to the nearest whole number. A half goes up, so 15/2 becomes 8, and -5/2
   becomes -2.
3. If the rounded point is in both parts, it's the example, even if it has landed on another piece
   of their meeting. Otherwise the example is the point from step 1, with neither coordinate
   rounded. No other whole point is tried.

The example for the two exteriors is one step left of the leftmost vertex, or (0, 0) if there's
none.

So **an example may still be a fraction.** The road above meets the field's edge only at (6, 7/2),
and a unit square has no whole point inside it. It also happens where rounding would step off a
slanted line, out of a thin area or onto a wall, even if the meeting has a whole point elsewhere.

An example's `to_point()` returns a `Point`, or none if it's a fraction or lies beyond the `Int`s.
Its `x` and `y` each have a `numerator`, a `denominator`, `to_float()` and `to_int()`. The point in
a refusal is never rounded.

## Layers

A `Layer` holds any shapes, numbered from 0, and finds those that have any of the ten relations.
Its answers are those that `relate` would give, one pair at a time.

```stet
import local/relate { Layer, Point, Shape }

fn room(left: Int, right: Int) -> Shape {
  Shape.polygon([Point(left, 0), Point(right, 0), Point(right, 5), Point(left, 5)])
}

fn main() {
  var rooms = Layer([room(0, 4), room(4, 9), room(8, 12)])
  cursor = Shape.point(Point(6, 2))
  Console.print("{rooms.search(:contains, cursor)}")  // [1]
  Console.print("{rooms.search(:within, room(0, 10))}")  // [0, 1]
  Console.print("{rooms.pairs(:overlaps)}")  // [(1, 2)]

  if rooms.replace(2, room(9, 12)) is none { Console.print("there's no room 2") }
  Console.print("{rooms.pairs(:touches)}")  // [(0, 1), (1, 2)]

  lamps = Layer([Shape.point(Point(10, 1)), Shape.point(Point(1, 1))])
  Console.print("{lamps.join(:within, rooms)}")  // [(0, 2), (1, 0)]
}
```

| Call | What it returns |
|-|-|
| `Layer(shapes)`, `Layer()` | A layer of those members, or of none |
| `size()` | How many members there are now |
| `get(number)` | That member's shape |
| `add(shape)` | Its number, which is the next that this layer has never used |
| `replace(number, shape)` | The shape that had this number |
| `remove(number)` | The shape that was removed. Nothing is renumbered |
| `search(relation, shape)` | The numbers of the members that have the relation to the shape, ascending |
| `join(relation, other)` | Each `(ours, theirs)` where our member has the relation to the other layer's |
| `pairs(relation)` | The same within one layer, never pairing a member with itself |

`get`, `replace` and `remove` return none, and change nothing, if the number isn't there. Pairs are
sorted by first number, then second. `pairs` gives each order that holds for `:contains`, `:within`,
`:covers` and `:covered_by`. For the other six it gives a pair once, lower number first.

## Speed

One sweep over both shapes makes O((n + k) log n) comparisons, for n vertices and k crossings,
including those of a shape with itself. Keeping its edges in order also moves O(∛n) of them at each
step, which only shows once there are millions.

Two quadrilaterals take about 12 µs. Two polygons of a million vertices each take 1 to 5 s to make
and 0.5 to 2.5 s to relate, or about 9 s and 13 s if they're all long, ragged teeth, and up to about
500 MB. A million crossings take 1 to 2 s, or 5 to 12 s with 60-bit coordinates. Every call reads
all of both shapes, so to search many shapes, use a layer.

A layer passes over the members whose bounding boxes the question doesn't reach, whatever the units
of each axis, and reads only the part of a large shape that's near a small one.
slow/timed_layers.stet measured these on one core of a noisy machine. They include making the shapes
and layers.

| Job | Time |
|-|-|
| 100,000 searches by point, among 100,000 parcels and four long roads | 0.4 to 0.6 s |
| 100,000 additions, replacements or removals there, each with a search | 1.0 to 1.4 s |
| A join of 100,000 points with those parcels | 0.4 to 0.7 s |
| The pairs that touch, and those that overlap, among 40,000 tiles | 0.8 to 1.3 s |
| 100,000 small squares well inside a county of 50,000 vertices | 0.3 to 0.6 s |
| 100,000 points, all on its border | 0.3 to 0.6 s |
| 100,000 short lines, all across its border | 0.3 to 0.7 s |
| 100,000 small squares, all across its border | 0.6 to 0.8 s |
| The pairs that overlap, and those that intersect, among 100,000 empty members | Under 0.1 s |
| A join of a timeline's 100,000 events with its 10,000 lanes | 0.2 to 0.6 s |
| 500 squares inside one shape of 1,500 overlapping discs | Up to 0.3 s |
| 50,000 points on the edge of a wavy comb of as many vertices | 0.3 to 0.6 s |
| 500 points on the edge of a spiral of 50,000 vertices | About 0.1 s |
| 12,000 small squares on the edges of one shape of 6,000 nested bands | 1.3 to 2.1 s |

Each of the county's ranges covers both one search of the small shapes, and 100,000 searches of a
layer that holds the county. A layer of a million parcels takes about 3 s and 1 GB to make.

Edits take a few microseconds on average, and up to twice as long if they move steadily across the
map. Now and then one rebuilds much of the index, which takes less time than making the layer did.

This input is slower:

- **Many searches by the same large shape.** Each search first indexes the shape that it's given,
  which takes about 20 ms at 50,000 vertices. Keep that shape in a layer of its own, and `join`.
- **Many members whose bounding boxes overlap.** Each is looked at, so a search among 25,000 long,
  slanted lines takes about 10 ms, and so does one among 6,000 nested bands that are each a member.
  They're quick as the pieces of one shape.
- **Very many long, thin questions.** A strip across n members looks at about √n of their boxes, so
  a join of 100,000 events with 100,000 lanes takes 2 to 4 s.
- **Thousands of members piled in one place.** They're compared pair by pair, so finding that no two
  of 5,000 copies of a point touch takes about 3 s.
- **The pairs among many nested contour lines.** Each line is compared with all those inside it, so
  1,000 circles of 500 edges take about a minute.
- **Comparing two shapes, however far apart, when one crosses itself very often.** `relate` takes
  about 10 s on a track of 500 laps and a distant point.
- **A question that hundreds of a shape's edges pass through, if they cross each other.** A layer
  stops at each of their crossings, unless the question's bounding box is deep inside overlapping
  polygons. A square across that track takes about 35 ms, and so does one of side 4,000 across the
  rim of the 1,500 discs, whose radius is 5,000.
- **Two large shapes.** If their boxes overlap, the pair may take as long as `relate` does, or a
  little longer. A simple polygon over much of a large shape reads all of that part.

## What's proved, and what's tested

**That a table is right, and that a layer finds the right members, are only tested.** What's proved
is the laws that the answers keep, and the arithmetic under them.

These are proved, for every call that returns:

- Swapping the shapes transposes the table, examples included, and turns each relation around, so
  that contains becomes within.
- Adding a vertex along an edge, reversing a polyline or a ring, or starting a ring at another
  vertex changes no table, example or refusal. One case is only tested: reversing a ring whose
  clockwise and counterclockwise areas cancel, such as an even figure of eight. It's refused in the
  same words both ways.
- A shape has every point, polyline, shell and hole that it was given, and nothing else. It drops
  repeated vertices and those along a straight edge, which never changes the whole points that a
  polyline or a ring passes through.
- A polyline is refused exactly when it has no length. `Shape.polygon` refuses just what
  `Shape(polygons: […])` does, in the same words.
- Given a table, each named relation holds exactly when its rule under [Tables](#tables) says. A
  table never says two of disjoint, touches, crosses, overlaps and contains (or within), and never
  says that a shape is within another whose exterior it meets.
- The arithmetic is exact at any size for which side of a line a point is on, whether it's on an
  edge, where two lines cross, the point halfway between two, which of two comes first, and which
  whole point is nearest, with a half going up.

So are these, of a layer:

- A number stays with its member until that's removed, and is never given out again. Each change
  affects only its own number, and one to a number that isn't there changes nothing.
- After any changes, the index that it searches has each present member once, and no other.
- Each answer is in order, lists nothing twice, and names only present members. `pairs` never pairs
  a member with itself, and puts the lower number first for the six relations that have no order.
- When it compares two shapes, it lists the match exactly if it finds the relation. It takes those
  that it passes over as disjoint. That it compares them rightly, and passes over only shapes that
  really are disjoint, is only tested.

One rule is checked on every call: two shapes of polygons alone are said to touch exactly when their
table shows that their boundaries meet and their interiors don't. It's proved that `relate` would
panic before it returned a table that broke this. A layer makes the same check, with no proof.

The rest is only tested. That includes:

- that `dimension` and the printed table read the right cell
- that examples lie in their parts, and which of them are rounded
- turning an exact point into the fraction, `Point` or float that you read
- which polygons are refused
- that nothing panics, and how long anything takes

The tests use cases worked by hand, and two slow models that share no geometry with the package. No
other GIS tool has been compared.

- Tables, relations, examples and refusals are compared with a model for three kinds of random
  shape: small ones, ones with up to 12 pieces or dozens of holes, and huge ones that miss by one
  unit, up to the ends of `Int`. Some have spikes, bridges and cuts. A refusal's message has to name
  a fault that the model finds at its point. An example has to be rounded just when the model finds
  the rounded point in both parts.
- For small and many-piece shapes, so is every node, edge and face that the sweep finds, with each
  shape swept as the first.
- Reordering the pieces changes nothing, and copies stretched over all of `Int` have the same table.
- After random changes, a layer's three questions are compared with `relate` on each pair, for all
  ten relations. That's done for small, many-piece and huge shapes, and so is the layer's comparison
  of a single pair. The scripts in test/ check the answers of the jobs in the table above, apart
  from those on the county's border. slow/timed_layers.stet, which is run by hand, checks them all,
  and their times.
- A layer's work is counted: the members that a question looks at, the boxes that a thin strip tests
  at any scale and after edits, and the edges that are looked at or swept near a small shape.
- At 100,000 vertices, test/large.stet checks the tables of six regular patterns, and one test
  checks the examples of a ragged pair.
- The work of keeping 1.7 million edges in order is counted. slow/mirrored.stet, which is run by
  hand, times shapes of four million lines.

In the source, exact/ has the arithmetic, sweep/ cuts the plane into cells, topology/ checks shapes
and fills in the table, and search/ has layers. The laws above are stated in relate.stet,
redrawing_proofs.stet, proved.stet, topology/corner_proofs.stet and search/layers.stet.
