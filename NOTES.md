# Notes

## Open questions about the spec
None.

## Rules that must always hold
1. The table is exact, however large the coordinates are and however near the miss.
2. Every example point really lies in both of the parts that it's an example of.
3. Swapping the shapes transposes the table exactly.
4. Adding a vertex along a straight edge, or reversing a ring, never changes an answer. An example
   point is an answer.
5. Two polygons are said to touch only when their boundaries meet and their interiors don't.
6. A polygon is accepted exactly when each ring goes once around its area, all in one direction, the
   holes only take away area that's there, and every edge has some of the polygon beside it.
7. After any additions, replacements and removals, a layer's answer is exactly what comparing its
   present members one pair at a time would give, however large the coordinates or near the miss.
8. A number stays with its member until that's removed, and its layer never gives it out again.

## Other rules
- A polygon is refused for an edge with none of its area beside it. That covers two holes side by
  side, a hole that's flush with the shell, a cut through a hole, a spike and a bridge.
- A shape may mix points, polylines and polygons, which may overlap. It's their union.
- The boundary of polylines is where an odd number of their ends meet. So a polyline that's listed
  twice has none.
- A shape may be empty. It's disjoint from every shape, equals only an empty one, and is never
  within or covered by anything.
- A shape that mixes kinds has the dimension of its largest kind, for `crosses` and `overlaps`.
- A vertex that repeats the one before it is ignored.
- A polyline may cross and retrace itself.
- A ring may cross itself if it keeps rule 6, as it does where two of a shell's cuts cross.
- A refusal's point is on a ring, beside the fault. It needn't be a vertex or a crossing.
- If several pieces are at fault, the refusal names the first. Polylines come before polygons, and a
  polygon's shell, then each hole, comes before how the holes are placed.
- Holes that touch may split a polygon's interior into pieces.
- Rule 2 outranks rounding, so an example stays a fraction where rounding would take it out of a
  part. No other whole point is tried, and no call gives a whole point that's only near the meeting.
- A rounded example that's in both parts is used even if it has landed on a stray line or point of
  its meeting, away from the larger piece that it came from.
- A copy of a layer is a layer of its own. It keeps the members and the numbers used so far, and the
  two then give out numbers separately.
- Three inputs may be slow, so long as README.md names each: thousands of members piled in one
  place, the pairs among many nested contour lines, and comparing two shapes, however far apart,
  when one crosses itself very often.
- Tests are enough for rules 1 and 7, so long as README.md says that they aren't proved.
