# Reviews

## 2027-01-08, of commit 2ff6faf

Two bugs, both in a layer's speed. No wrong answer or panic was seen.

### Tried
All from a separate program that imports the package, made by `stet build`.

- 16,000 random polygons, with cuts, spikes and holes, were accepted or refused just as an exact
  Python model written for this review says. It also agreed on 7,916 pairs of mixed, empty and equal
  shapes, some missing by one unit at the ends of `Int`: their tables, that each example is in both
  parts, that none was left a fraction when its rounding fits, and their floats.
- 10,000 random pairs of layers, after removals and replacements, with questions cut from their
  members' own edges. `search`, `join` and `pairs` agreed with `relate` for all ten relations.
- The ticket's eight cases, README's two programs, and a bow tie drawn both ways. All as written.
- Times for street grids, tilings, 20,000 holes that touch, a line retraced 200,000 times, 100,000
  lines through one point, spirals, nested rings and empty members. The machine is noisy.

### Bugs
**1. A small question on the edge of nested round rings, or of a round spiral, takes a layer up to
50 times as long as `relate`.**

- Input: one member, of 6,000 round bands. Ring k, for k from 1 to 12,000, has the 64 vertices
  (1000k cos(2πi/64), 1000k sin(2πi/64)), rounded. Each even ring is a shell, with the ring before
  it as its hole. Call `search(:intersects, …)` once, with the box (997, -3) to (1003, 3).
- Right: `[0]`, in milliseconds. README gives "12 ms against 12,000 rings that lie inside one
  another" for a small square, and `relate` reads the whole pair in 0.9 s.
- Seen: `[0]`, after **49 s**. Moved 500 to the right, off the edge, the box takes 22 ms. The point
  (1000, 0) takes 0.15, 0.7 and 3.9 s against 1,000, 2,000 and 4,000 rings.
- A spiral does it too. Let p(i, r) be ((r + i) cos(i/10), (r + i) sin(i/10)), rounded, and the
  shell be p(i, 1020) for i from 0 to n - 1, and then p(i, 1000) back down to 0. With n = 6,300 it
  has 100 turns, and the same box takes 108 ms, where README gives 0.4 ms. With n = 25,000, a
  `join(:intersects, …)` with 500 points, every 100th vertex, takes **255 s**. Calling `relate` on
  all 500 pairs takes 14 s.

**2. `pairs` takes minutes on a layer with many empty members.**

- Input: a layer of 100,000 `Shape()`, as for records that have no geometry yet. Call
  `pairs(:overlaps)`.
- Right: `[]`, in about a second, as for 100,000 parcels (0.9 s). NOTES.md allows empty shapes and
  makes them disjoint from everything, and README's list of slow input doesn't have them.
- Seen: `[]`, after **323 s**. Adding 20,000 empty members to those parcels takes it from 0.9 to
  11 s. `pairs(:intersects)` is as slow, at 9 s for 20,000.

### For the owner to decide
These do what README.md or NOTES.md says, but could hurt a user.

- **Should an example be whole wherever its meeting has a whole point?** The ticket rounds every
  example, and NOTES.md's two open questions say why some aren't. Box (0, 0) to (100, 100), with box
  (1, -50) to (50, 50), gives (1/2, 50) for interior and exterior, though that meeting is three
  quarters of the room. The ticket's own case 5 gives (31/2, 2) for boundary and exterior.
  `to_point()` is none for both, so the ticket's layout tool still can't place a marker there.
- **Should two holes that share a wall be accepted?** Box (0, 0) to (10, 10), with the holes (2, 2)
  to (4, 4) and (4, 2) to (6, 4), is refused, though its inside is clear.
- **Should listing a polyline twice change an answer?** The line from (0, 0) to (4, 0) touches the
  point (0, 0). Listed twice in one shape, it contains the point and doesn't touch it.
- **Is it all right that members piled in one place are compared pair by pair?** `pairs(:touches)`
  on 5,000 copies of one point takes 2.8 s to find nothing.
- **Is testing enough for the main promises?** That a table is right, and that a layer agrees with
  `relate`, aren't proved. A layer that took every member as disjoint would meet its claims. The
  trials above found no fault in either.
