# Reviews

The five bugs below have since been mended, and the owner has settled every question as the program
behaves. NOTES.md has those rules, and README.md has today's times.

## 2027-01-08, of commit 2ff6faf

Two bugs, both in a layer's speed. No wrong answer or panic was seen.

### Tried
All from a separate program that imports the package, made by `stet build`.

- 16,000 random polygons, with cuts, spikes and holes, were accepted or refused just as an exact
  Python model written for this review says. It also agreed on 7,916 pairs of mixed, empty and equal
  shapes, some missing by one unit at the ends of `Int`: their tables, that each example is in both
  parts, that none was left a fraction when its rounding fits, and their floats.
- 10,000 random pairs of layers, after removals and replacements, with questions cut from their
  members' own edges. `search`, `join` and `pairs` agreed with `relate` for all ten relations.
- The ticket's eight cases, README's two programs, and a bow tie drawn both ways. All as written.
- Times for street grids, tilings, 20,000 holes that touch, a line retraced 200,000 times, 100,000
  lines through one point, spirals, nested rings and empty members. The machine is noisy.

### Bugs
**1. A small question on the edge of nested round rings, or of a round spiral, takes a layer up to
50 times as long as `relate`.**

- Input: one member, of 6,000 round bands. Ring k, for k from 1 to 12,000, has the 64 vertices
  (1000k cos(2πi/64), 1000k sin(2πi/64)), rounded. Each even ring is a shell, with the ring before
  it as its hole. Call `search(:intersects, …)` once, with the box (997, -3) to (1003, 3).
- Right: `[0]`, in milliseconds. README gives "12 ms against 12,000 rings that lie inside one
  another" for a small square, and `relate` reads the whole pair in 0.9 s.
- Seen: `[0]`, after **49 s**. Moved 500 to the right, off the edge, the box takes 22 ms. The point
  (1000, 0) takes 0.15, 0.7 and 3.9 s against 1,000, 2,000 and 4,000 rings.
- A spiral does it too. Let p(i, r) be ((r + i) cos(i/10), (r + i) sin(i/10)), rounded, and the
  shell be p(i, 1020) for i from 0 to n - 1, and then p(i, 1000) back down to 0. With n = 6,300 it
  has 100 turns, and the same box takes 108 ms, where README gives 0.4 ms. With n = 25,000, a
  `join(:intersects, …)` with 500 points, every 100th vertex, takes **255 s**. Calling `relate` on
  all 500 pairs takes 14 s.

**2. `pairs` takes minutes on a layer with many empty members.**

- Input: a layer of 100,000 `Shape()`, as for records that have no geometry yet. Call
  `pairs(:overlaps)`.
- Right: `[]`, in about a second, as for 100,000 parcels (0.9 s). NOTES.md allows empty shapes and
  makes them disjoint from everything, and README's list of slow input doesn't have them.
- Seen: `[]`, after **323 s**. Adding 20,000 empty members to those parcels takes it from 0.9 to
  11 s. `pairs(:intersects)` is as slow, at 9 s for 20,000.

### For the owner to decide
These do what README.md or NOTES.md says, but could hurt a user.

- **Should an example be whole wherever its meeting has a whole point?** The ticket rounds every
  example, and NOTES.md's two open questions say why some aren't. Box (0, 0) to (100, 100), with box
  (1, -50) to (50, 50), gives (1/2, 50) for interior and exterior, though that meeting is three
  quarters of the room. The ticket's own case 5 gives (31/2, 2) for boundary and exterior.
  `to_point()` is none for both, so the ticket's layout tool still can't place a marker there.
- **Should two holes that share a wall be accepted?** Box (0, 0) to (10, 10), with the holes (2, 2)
  to (4, 4) and (4, 2) to (6, 4), is refused, though its inside is clear.
- **Should listing a polyline twice change an answer?** The line from (0, 0) to (4, 0) touches the
  point (0, 0). Listed twice in one shape, it contains the point and doesn't touch it.
- **Is it all right that members piled in one place are compared pair by pair?** `pairs(:touches)`
  on 5,000 copies of one point takes 2.8 s to find nothing.
- **Is testing enough for the main promises?** That a table is right, and that a layer agrees with
  `relate`, aren't proved. A layer that took every member as disjoint would meet its claims. The
  trials above found no fault in either.

## 2027-01-08, a second review, of commit b892a7f

Three more inputs take a layer minutes. No wrong answer or panic was seen. The code hasn't changed
since the review above, so its bugs and questions still stand.

### Tried
All from separate programs that import the package, made by `stet build`. The machine is noisy.

- 3,000 pairs whose tables are known from bitmaps, drawn as up to hundreds of boxes and triangles,
  some sheared out to 62-bit coordinates. Every table was right. Each of the 16,030 examples was in
  both parts, and was the one from before the ticket (commit 7d3c050), rounded just where that fits.
- The ticket's limit of half as long again, against that commit, on 30 kinds of small and large
  pair. The worst took 1.42 times as long.
- 9,000 questions cut from 18 kinds of long shape, such as meshes, random walks and a Hilbert curve,
  half of them sheared to huge coordinates. `search` and `join` agreed with `relate` for all ten
  relations. The same kinds were timed at 10,000 to 65,000 vertices.
- An index 252 boxes deep, read and copied by four tasks; two million rounds of removing and adding;
  a member replaced by itself; empty members beside the lowest point; empty rings and polylines; and
  `stet release` of a caller. All worked.

### Bugs
**1. Where x has a much wider range than y, a search by a level strip is slow, however few members
it reaches.** A timeline is like that, with milliseconds along x and a lane for each row.

- Input: a layer of 100,000 events, where event i is the point (300000i, 10(7919i mod 10000) + 5),
  and a layer of 10,000 lanes, where lane j is the box (-1, 10j) to (30000000000, 10j + 10). Both
  count from 0. Call `events.join(:within, lanes)`.
- Right: 100,000 pairs, in about a second. Each lane reaches ten events, and README says that a
  layer "passes over the members whose bounding boxes the question doesn't reach". No shape is large
  and no boxes overlap or have ragged ends, so it isn't in README's list of slow input.
- Seen: 100,000 pairs, after **191 s**. With events 300 apart, and lanes shortened to match, it
  takes 33 s, and with them 1 apart, 1 s. Adding 90,000 unrelated points to `lanes` brings the 191 s
  down to 0.4 s, and searching `lanes` by each event takes 0.3 s.

**2. A small square well inside a union of overlapping discs takes half a second.** That's a plain
way to draw the land within some distance of a route.

- Input: one member, of 1,500 polygons. Polygon k, from 0, has the 32 vertices (5000 cos(2πi/32),
  5000 sin(2πi/32)), rounded, and moved by (20k, 3000 sin(k/100)), rounded. Call
  `join(:contains, …)` with the 500 boxes (60j, 0) to (60j + 50, 50), for j from 0.
- Right: 500 pairs, within seconds. README lists overlapping pieces as slower, but says that "a
  search among 25,000 takes about 1.5 ms". These squares are all far from the shape's boundary.
- Seen: 500 pairs, after **278 s**. One search by the box with j = 250 takes 0.58 s. `relate` is
  slower still, at 2.7 s a pair.

**3. A point on the edge of a wavy comb takes a layer longer than `relate`.** It's like bug 1 of the
review above, but this is one simple ring that doesn't wind around anything.

- Input: row k, for k from 0 to 999, has the vertices (1000i, 3000 sin(i/3) + 20k), rounded, for i
  from 0 to 49, and backward if k is odd. The one member's shell is the rows in order, and then
  (-50, 19980) and (-50, 0). Call `join(:intersects, …)` with 2,174 points: every 23rd vertex of the
  rows.
- Right: 2,174 pairs, within seconds. README says that a layer "reads only the part of a large shape
  that's near a small one", and gives 1.6 s for 100,000 points on a border of this size.
- Seen: 2,174 pairs, after **199 s**. Calling `relate` on every pair takes 124 s. Moved up by 5, off
  the edge, the same points take 1.1 s.

### For the owner to decide
README.md's section on speed covers these, but they could hurt a user.

- **Should `relate` answer quickly when two shapes are far apart?** A track of 500 laps, whose
  vertex i of 50,000 is at radius 6200 + (i² mod 401) and angle 0.0631i, takes 14 s to be found
  disjoint from the point (1000000, 1000000). A layer takes under 0.1 s, including making it.
- **Is it all right that checking a contour map compares every pair?** Take 1,000 closed polylines,
  where the kth is a circle of radius 1000k around (0, 0), with 500 edges. `pairs(:intersects)`
  takes 94 s to find nothing.
