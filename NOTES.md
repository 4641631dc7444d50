# Notes

## Open questions about the spec
None.

## Rules that must always hold
1. The table is exact, however large the coordinates are and however near the miss.
2. Every example point really lies in both of the parts that it's an example of. So it stays a
   fraction where rounding would take it out of one, and no call gives a whole point that's only
   near the meeting.
3. Swapping the shapes transposes the table exactly.
4. Adding a vertex along a straight edge, or reversing a ring, never changes an answer. An example
   point is an answer.
5. Two polygons are said to touch only when their boundaries meet and their interiors don't.
6. A polygon is accepted exactly when each ring goes once around its area, all in one direction, the
   holes only take away area that's there, and every edge has some of the polygon beside it. That
   refuses two holes side by side, a hole that's flush with the shell, a cut through a hole, a spike
   and a bridge. It accepts a shell whose cuts cross each other, and holes that touch so as to split
   the interior into pieces.
7. After any additions, replacements and removals, a layer's answer is exactly what comparing its
   present members one pair at a time would give, however large the coordinates or near the miss.
8. A number stays with its member until that's removed, and its layer never gives it out again.

## Other rules
- A shape may be empty. It's disjoint from every shape, equals only an empty one, and is never
  within or covered by anything.
- A shape that mixes kinds has the dimension of its largest kind, for `crosses` and `overlaps`.
- A polyline may cross and retrace itself.
- A refusal's point is on a ring, beside the fault. It needn't be a vertex or a crossing.
- If several pieces are at fault, the refusal names the first. Polylines come before polygons, and a
  polygon's shell, then each hole, comes before how the holes are placed.
- A copy of a layer is a layer of its own. It keeps the members and the numbers used so far, and the
  two then give out numbers separately.
