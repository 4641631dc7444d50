# relate

This Stet package tells you whether two shapes touch, cross, overlap or contain one another. It's
for map, drawing and layout tools, which might ask whether a road enters a field, or which room the
cursor is in.

A shape is made of points, polylines and polygons with holes, and a coordinate may be any `Int`.
Comparing two shapes gives one exact table of how their interiors, boundaries and exteriors meet,
which GIS tools call DE-9IM. From it you can read the named relations, and an example point for each
meeting. To ask the same of many shapes at once, put them in a [layer](#layers).

The laws that the answers keep are proved, but that each answer is right is only tested.
[What's proved, and what's tested](#whats-proved-and-whats-tested) says more.

## Getting started

Make a project, and add this package to it:

```sh
stet new roads tool empty
cd roads
stet add PATH/TO/THIS/FOLDER local/relate
```

Put this program in src/main.stet, and run it with `stet run`. The comments show what it prints.

```stet
import local/relate { Point, Shape }

fn main() {
  field = Shape.polygon([Point(0, 0), Point(6, 0), Point(6, 6), Point(0, 6)])
  road = Shape.polyline([Point(2, 3), Point(10, 4)])

  found = road.relate(field)
  Console.print("{found}")  // 1010F0212
  Console.print("{found.relations()}")  // [intersects, crosses]
  Console.print("{found.holds(:within)}")  // false
  Console.print("{found.dimension(:interior, :interior)}")  // lines
  if found.example(:interior, :boundary) is some(gate) { Console.print("{gate}") }  // (6, 7/2)
}
```

The first line is the [table](#tables). The others say that the road crosses the field, that it
isn't within it, that a stretch of it is inside, and where it passes through the field's edge.

There's a longer example in demo/main.stet. To run it from this folder, use
`stet run demo/main.stet`.

## Shapes

| Call | Interior | Boundary |
|-|-|-|
| `Shape.point(point)` | The point | None |
| `Shape.polyline(vertices)` | All but its boundary | Its two ends, unless they're the same point |
| `Shape.polygon(shell, holes: […])` | What's inside the shell and outside the holes | Its rings, apart from cuts |

`Shape(points: […], polylines: […], polygons: [Polygon { shell, holes }, …])` makes the union of any
number of these, and each list is optional. They may overlap, and a border between two of the
polygons is interior. The boundary of several polylines is where an odd number of their ends meet,
so a polyline that's listed twice has none. Polygons hide the lines under them, and lines hide the
points. A vertex that repeats the one before it is ignored.

A ring may run either way, and needn't repeat its first vertex. Rings may touch at points. A shell
may have a cut: an edge that it retraces, with its inside on both sides. Making a shape fails with
an `InvalidShape`, which prints what's wrong and where, for:

- a polyline with no length, or a ring with no area
- a ring that's twisted like a bow tie, so that it goes around two areas in opposite directions
- a ring that goes twice around an area, as a five-pointed star does around its middle
- a ring that has no width somewhere, as on an outward spike or a bridge between two areas
- a hole that goes outside its shell, or overlaps another hole
- a hole that leaves an edge with none of the polygon beside it, because it runs along the shell's
  boundary or another hole, or has a cut through it

## Tables

`first.relate(second)` returns a `Table`, and can't fail. A part is `:interior`, `:boundary` or
`:exterior`, and the first shape's part is named first.

| Call | What it returns |
|-|-|
| `dimension(part, part)` | `:nothing`, `:points`, `:lines` or `:area` |
| `meets(part, part)` | Whether that's anything but `:nothing` |
| `example(part, part)` | A point in both parts, or none if they don't meet |
| `holds(relation)`, `relations()` | Whether one named relation holds, or all that do |
| `transposed()` | The table for `second.relate(first)` |
| `"{found}"` | The nine dimensions, row by row, as `F`, `0`, `1` or `2` |

| Relation | It holds when |
|-|-|
| `:equals` | Neither shape has a point outside the other |
| `:intersects`, `:disjoint` | They have a point in common, or they don't |
| `:touches` | They intersect, but their interiors don't meet |
| `:covers`, `:covered_by` | They intersect, and none of the second is outside the first, or the reverse |
| `:contains`, `:within` | The same, and their interiors meet |
| `:overlaps` | Each is partly outside the other, and both have the dimension of their interiors' meeting |
| `:crosses` | Each is partly outside the other, and their interiors meet in a lower dimension than one has |

## Example points

An example always lies in both of its parts. It's chosen in three steps:

1. The shapes cut the plane into points, lines and areas. Of the largest kind in the meeting, take
   the first from the left, and a point in the middle of it.
2. Round each coordinate to the nearest whole number. A half goes up, so 15/2 becomes 8, and -5/2
   becomes -2.
3. If the rounded point is in both parts, it's the example, even if it has landed on another piece
   of their meeting. Otherwise the example is the point from step 1, with neither coordinate
   rounded. No other whole point is tried.

The example for the two exteriors is one step left of the leftmost vertex, or (0, 0) if there's
none.

So **an example may still be a fraction.** The road above meets the field's edge only at (6, 7/2),
and a unit square has no whole point inside it. It also happens where rounding would step off a
slanted line, out of a thin area or onto a wall, even if the meeting has a whole point elsewhere.

An example's `to_point()` returns a `Point`, or none if it's a fraction or lies beyond the `Int`s.
Its `x` and `y` each have a `numerator`, a `denominator`, `to_float()` and `to_int()`. The point in
a refusal is never rounded.

## Layers

A `Layer` holds any shapes, numbered from 0, and finds those that have any of the ten relations.
Its answers are those that `relate` would give, one pair at a time.

```stet
import local/relate { Layer, Point, Shape }

fn room(left: Int, right: Int) -> Shape {
  Shape.polygon([Point(left, 0), Point(right, 0), Point(right, 5), Point(left, 5)])
}

fn main() {
  var rooms = Layer([room(0, 4), room(4, 9), room(8, 12)])
  cursor = Shape.point(Point(6, 2))
  Console.print("{rooms.search(:contains, cursor)}")  // [1]
  Console.print("{rooms.search(:within, room(0, 10))}")  // [0, 1]
  Console.print("{rooms.pairs(:overlaps)}")  // [(1, 2)]

  if rooms.replace(2, room(9, 12)) is none { Console.print("there's no room 2") }
  Console.print("{rooms.pairs(:touches)}")  // [(0, 1), (1, 2)]

  lamps = Layer([Shape.point(Point(10, 1)), Shape.point(Point(1, 1))])
  Console.print("{lamps.join(:within, rooms)}")  // [(0, 2), (1, 0)]
}
```

| Call | What it returns |
|-|-|
| `Layer(shapes)`, `Layer()` | A layer of those members, or of none |
| `size()` | How many members there are now |
| `get(number)` | That member's shape |
| `add(shape)` | Its number, which is the next that this layer has never used |
| `replace(number, shape)` | The shape that had this number |
| `remove(number)` | The shape that was removed. Nothing is renumbered |
| `search(relation, shape)` | The numbers of the members that have the relation to the shape, ascending |
| `join(relation, other)` | Each `(ours, theirs)` where our member has the relation to the other layer's |
| `pairs(relation)` | The same within one layer, never pairing a member with itself |

`get`, `replace` and `remove` return none, and change nothing, if the number isn't there. Pairs are
sorted by first number, then second. `pairs` gives each order that holds for `:contains`, `:within`,
`:covers` and `:covered_by`. For the other six it gives a pair once, lower number first.

## Speed

To compare two shapes once, use `relate`. It reads all of both on every call. To ask about many
shapes, or to ask many questions about one large shape, use a layer. A layer passes over the members
whose bounding boxes a question doesn't reach, and reads only the part of a large shape that's near
a small one.

The times here are rough. They were measured on one core of a noisy machine, in programs made by
`stet build`. `stet run` doesn't optimize, and is several times slower.

### What's quick

`relate` takes time roughly in proportion to the number of vertices, plus the number of places where
edges cross. A shape's crossings with itself count too.

| Your two shapes | Time to relate them |
|-|-|
| Each has a few vertices | About 12 µs |
| Each has a million vertices, and few edges cross | 0.5 to 2.5 s, after 1 to 5 s to make them |
| Their edges cross in a million places | 1 to 2.5 s |

Shapes of a million vertices need up to about 500 MB.

A layer usually takes some microseconds for each question, and for each match that it finds. It
doesn't matter if one axis has far larger numbers than the other, or if many members are empty.
These times include making the shapes and the layers.

| Your data | What you ask | Time |
|-|-|-|
| 100,000 small shapes that seldom overlap, such as parcels of land | Which one has each of 100,000 points | Under 1 s |
| The same | 100,000 additions, replacements or removals, each with a search | 1 to 2 s |
| 40,000 shapes that share borders, such as tiles | Which pairs touch, and which overlap | 1 to 2 s |
| One outline of 50,000 vertices, such as a county's | How each of 100,000 small shapes relates to it | Under 1 s, or up to 3 s if they're all on its border |

A large shape may wind around, have thousands of nested rings, or be the union of many overlapping
polygons. A small question about it still usually takes under a millisecond.

A layer of a million small polygons takes about 3 s and 1 GB to make. An edit takes a few
microseconds on average, or up to twice as long if your edits move steadily across the map. Now and
then one edit rebuilds much of the layer's index, which takes less time than making the layer did.

### What's slow

These are slow for `relate`:

- **A shape that crosses itself very often, even if the other shape is far away.** A GPS track of
  50,000 vertices that goes 500 times around one circuit takes about 10 s to compare with a single
  distant point.
- **Very many crossings between edges with huge coordinates.** A million crossings take 5 to 12 s if
  the coordinates have about 60 bits.
- **Huge outlines that are all long, ragged teeth.** Two with a million vertices each take about 9 s
  to make, and 13 s to relate.

These are slow for a layer:

- **Many searches by the same large shape.** Each search first indexes the shape that it's given,
  which takes about 20 ms at 50,000 vertices. Keep that shape in a layer of its own, and `join`.
- **Many members whose bounding boxes overlap, such as long, slanted lines or nested rings.** A
  search looks at each of them, so it takes about 10 ms among 25,000 such lines, or 6,000 such
  rings. They're quick if you can make them the pieces of one shape.
- **Very many long, thin questions.** A strip across n members looks at about √n of their boxes. So
  joining 100,000 points with 100,000 strips that each span the map, such as a timeline's events
  with its rows, takes 2 to 4 s.
- **Thousands of members piled in one place.** They're compared pair by pair, so finding that no two
  of 5,000 copies of a point touch takes about 3 s.
- **The pairs among many nested contour lines.** Each line is compared with all those inside it, so
  1,000 nested circles of 500 edges each take about a minute.
- **A question in a place where hundreds of one shape's edges cross each other.** That happens on a
  track that laps itself hundreds of times, and along the rim of a shape that's made of a thousand
  or more overlapping circles. A square over such a place takes about 35 ms, since the layer stops
  at each crossing. It's quick again if its bounding box is deep inside the overlapping polygons.
- **Two large shapes whose bounding boxes overlap.** The pair may take as long as `relate` does, or
  a little longer. Even a polygon with few vertices is slow if it lies over much of a large shape,
  since all of that part is read.

## What's proved, and what's tested

**That a table is right, and that a layer finds the right members, are only tested.** What's proved
is the laws that the answers keep, and the arithmetic under them.

These are proved, for every call that returns:

- Swapping the shapes transposes the table, examples included, and turns each relation around, so
  that contains becomes within.
- Adding a vertex along an edge, reversing a polyline or a ring, or starting a ring at another
  vertex changes no table, example or refusal. One case is only tested: reversing a ring whose
  clockwise and counterclockwise areas cancel, such as an even figure of eight. It's refused in the
  same words both ways.
- A shape has every point, polyline, shell and hole that it was given, and nothing else. It drops
  repeated vertices and those along a straight edge, which never changes the whole points that a
  polyline or a ring passes through.
- A polyline is refused exactly when it has no length. `Shape.polygon` refuses just what
  `Shape(polygons: […])` does, in the same words.
- Given a table, each named relation holds exactly when its rule under [Tables](#tables) says. A
  table never says two of disjoint, touches, crosses, overlaps and contains (or within), and never
  says that a shape is within another whose exterior it meets.
- The arithmetic is exact at any size for which side of a line a point is on, whether it's on an
  edge, where two lines cross, the point halfway between two, which of two comes first, and which
  whole point is nearest, with a half going up.

These are proved of a layer:

- A number stays with its member until that's removed, and is never given out again. Each change
  affects only its own number, and one to a number that isn't there changes nothing.
- After any changes, the index that it searches has each present member once, and no other.
- Each answer is in order, lists nothing twice, and names only present members. `pairs` never pairs
  a member with itself, and puts the lower number first for the six relations that have no order.
- When it compares two shapes, it lists the match exactly if it finds the relation. It takes those
  that it passes over as disjoint. That it compares them rightly, and passes over only shapes that
  really are disjoint, is only tested.

One rule is checked on every call: two shapes of polygons alone are said to touch exactly when their
table shows that their boundaries meet and their interiors don't. It's proved that `relate` would
panic before it returned a table that broke this. A layer makes the same check, with no proof.

The rest is only tested. That includes:

- that `dimension` and the printed table read the right cell
- that examples lie in their parts, and which of them are rounded
- turning an exact point into the fraction, `Point` or float that you read
- which polygons are refused
- that nothing panics, and how long anything takes

The tests use cases worked by hand, and two slow models that share no geometry with the package. No
other GIS tool has been compared.

- Tables, relations, examples and refusals are compared with a model for three kinds of random
  shape: small ones, ones with up to 12 pieces or dozens of holes, and huge ones that miss by one
  unit, up to the ends of `Int`. Some have spikes, bridges and cuts. A refusal's message has to name
  a fault that the model finds at its point. An example has to be rounded just when the model finds
  the rounded point in both parts.
- For small and many-piece shapes, every point, line and area that the two cut the plane into is
  compared with the model too, with the shapes in each order.
- Reordering the pieces changes nothing, and copies stretched over all of `Int` have the same table.
- After random changes, a layer's three questions are compared with `relate` on each pair, for all
  ten relations. That's done for small, many-piece and huge shapes, and so is the layer's comparison
  of a single pair.
- Scripts check the answers and the times of large layers like those under
  [What's quick](#whats-quick). The jobs with 100,000 shapes on one border are only run by hand.
- A layer's work is counted: the members that a question looks at, the boxes that a thin strip tests
  at any scale and after edits, and the edges that are read near a small shape.
- At 100,000 vertices, a script checks the tables of six regular patterns, and one test checks the
  examples of a ragged pair.
- The work of keeping 1.7 million edges in order is counted. A script that's run by hand times
  shapes of four million lines.

## Working on the package

relate.stet has all that a user can import, and NOTES.md has the rules that a change has to keep. A
change has to pass `stet prove --thorough`, and then `stet test --thorough --scripts`. If you find
another kind of slow input, name it under [What's slow](#whats-slow).

| Folder | What's in it |
|-|-|
| exact/ | The exact arithmetic of points, segments and boxes |
| sweep/ | The sweep that cuts the plane into points, lines and areas |
| topology/ | The checks on a shape, the table and the named relations |
| search/ | Layers, and the trees that find what's near a question |
| tests/ | Tests of the whole package, and the slow models and helpers that tests share. `stet test` runs them, along with the .tests file beside each module |
| test/ | Scripts, which are programs that time the package on large input. Only `stet test --scripts` runs them, and Stet looks for them under this name |
| slow/ | Scripts that need an optimized build, and are run by hand. The top of each says how |

The sweep makes O((n + k) log n) comparisons, for n vertices and k crossings. Keeping its edges in
order also moves O(∛n) of them at each step, which only shows once there are millions.

The proved laws are stated in relate.stet, redrawing_proofs.stet, topology/relation_proofs.stet,
topology/corner_proofs.stet and search/layers.stet. A claim's `spec fn` and a test's slow model may
look just like the code that they check. Keep them separate, so that one slip can't change both.
