// The proof that a refusal depends only on outlines, so that redrawing can't change one. It says
// nothing about which outlines the sweep finds a flaw in.
part of outlines

// The refusal of the first piece that has one, leaving out those before position `from`.
pub spec fn polylines_refusal(polylines: [List<Point>], from: Int) -> InvalidShape? {
  decreases polylines.size - from

  if not is_position(from, polylines.size) { return none }
  if polyline_outline(polylines[from]).size < 4 { return :polyline_without_length(from) }
  polylines_refusal(polylines, from + 1)
}

pub spec fn polygons_refusal(polygons: [Polygon], from: Int) -> InvalidShape? {
  decreases polygons.size - from

  if not is_position(from, polygons.size) { return none }
  polygon_refusal(polygons[from], from) else polygons_refusal(polygons, from + 1)
}

// A proof's lists and numbers have no limit, and those that it passes to code do.
spec fn is_position(at: Int, size: Int) -> Bool { 0 <= at < size and at <= Size.max_items() }

spec fn polygon_refusal(polygon: Polygon, position: Int) -> InvalidShape? {
  require Int.of(position) is not none

  if ring_refusal(polygon.shell, Ring { polygon: position }) is some(refusal) { return refusal }
  if holes_refusal(polygon.holes, position, 0) is some(refusal) { return refusal }
  outline = in_order(polygon_outline(polygon))
  if polygon.holes.size == 0 or outline.size > Size.max_items() { return none }
  :misplaced_hole(position, try first_misplacement(outline))
}

spec fn holes_refusal(holes: [List<Point>], position: Int, from: Int) -> InvalidShape? {
  require Int.of(position) is not none
  decreases holes.size - from

  if not is_position(from, holes.size) { return none }
  ring = Ring { polygon: position, hole: from }
  ring_refusal(holes[from], ring) else holes_refusal(holes, position, from + 1)
}

// Each corner of a ring has two marks.
spec fn ring_refusal(vertices: [Point], ring: Ring) -> InvalidShape? {
  outline = in_order(ring_outline(vertices, ring.hole is not none))
  if outline.size < 6 { return :ring_without_area(ring) }
  if outline.size > Size.max_items() { return none }
  :tangled_ring(ring, try first_tangle(outline))
}

pub proof fn redrawn_polylines_keep_their_refusal(
  polylines: [List<Point>],
  redrawn: [List<Point>],
  from: Int,
) {
  require are_redrawn_polylines(polylines, redrawn)
  decreases polylines.size - from
  claim polylines_refusal(polylines, from) == polylines_refusal(redrawn, from)

  if is_position(from, polylines.size) {
    a_redrawn_polyline_keeps_its_outline(polylines[from], redrawn[from])
    redrawn_polylines_keep_their_refusal(polylines, redrawn, from + 1)
  }
}

pub proof fn redrawn_polygons_keep_their_refusal(
  polygons: [Polygon],
  redrawn: [Polygon],
  from: Int,
) {
  require are_redrawn_polygons(polygons, redrawn)
  decreases polygons.size - from
  claim polygons_refusal(polygons, from) == polygons_refusal(redrawn, from)

  if is_position(from, polygons.size) {
    (before, after) = (polygons[from], redrawn[from])
    a_redrawn_ring_keeps_its_refusal(before.shell, after.shell, Ring { polygon: from })
    redrawn_holes_keep_their_refusal(before.holes, after.holes, from, 0)
    a_redrawn_polygon_keeps_its_outline(before, after)
    there_is_one_order(in_order(polygon_outline(before)), in_order(polygon_outline(after)))
    redrawn_polygons_keep_their_refusal(polygons, redrawn, from + 1)
  }
}

proof fn redrawn_holes_keep_their_refusal(
  holes: [List<Point>],
  redrawn: [List<Point>],
  position: Int,
  from: Int,
) {
  require Int.of(position) is not none
  require holes.size == redrawn.size,
    every i in 0..holes.size { is_redrawn_ring(holes[i], redrawn[i]) }
  decreases holes.size - from
  claim holes_refusal(holes, position, from) == holes_refusal(redrawn, position, from)

  if is_position(from, holes.size) {
    a_redrawn_ring_keeps_its_refusal(holes[from], redrawn[from], Ring {
      polygon: position,
      hole: from,
    })

    redrawn_holes_keep_their_refusal(holes, redrawn, position, from + 1)
  }
}

proof fn a_redrawn_ring_keeps_its_refusal(vertices: [Point], redrawn: [Point], ring: Ring) {
  require is_redrawn_ring(vertices, redrawn)
  claim ring_refusal(vertices, ring) == ring_refusal(redrawn, ring)

  is_hole = ring.hole is not none
  a_redrawn_ring_keeps_its_outline(vertices, redrawn, is_hole)
  there_is_one_order(
    in_order(ring_outline(vertices, is_hole)),
    in_order(ring_outline(redrawn, is_hole)),
  )
}
