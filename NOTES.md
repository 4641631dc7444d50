# Notes

## Open questions about the spec
- **May one shape mix points, polylines and polygons?** SPEC.md says "points, polylines or
  polygons". We allow any mix, and the parts may overlap. The shape is their union.
- **What is the boundary of several polylines?** We follow the OGC standard: it's the points where
  an odd number of their ends meet.
- **Is an example point an "answer" that must never change?** We take it to be one.

## Rules that must always hold
1. The table is exact, however large the coordinates are and however near the miss.
2. Every example point really lies in both of the parts that it's an example of.
3. Swapping the shapes transposes the table exactly.
4. Adding a vertex along a straight edge, or reversing a ring, never changes an answer.
5. Two polygons are said to touch only when their boundaries meet and their interiors don't.
6. A polygon with no clear inside is refused, and every other polygon is accepted.

## Other rules
- A shape may be empty. It's disjoint from every shape, equals only an empty one, and is never
  within or covered by anything.
- A shape that mixes kinds has the dimension of its largest kind, for `crosses` and `overlaps`.
- A vertex that repeats the one before it is ignored.
- A polyline may cross and retrace itself.
- A ring may retrace an edge that has its inside on both sides, as a cut to a hole does. That edge
  isn't part of the boundary of a shell. In a hole it's refused, since it borders no area.
- If several pieces are at fault, the refusal names the first. Polylines come before polygons, and a
  polygon's shell, then each hole, comes before how the holes are placed.
- Holes that touch may split a polygon's interior into pieces.
- An example comes from the largest kind of piece in its meeting, so a meeting in lines has one on a
  line and not at a stray point.
- The example for the two exteriors is one step left of the leftmost vertex, or (0, 0) if there's
  none.
