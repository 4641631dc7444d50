// The laws of the named relations: which tables each holds for, and how they bear on one another.
part of tables

// Whether a table fits a pattern in the OGC standard's notation, which goes row by row. T is any
// meeting, F is none, and * is either.
spec fn fits(found: Table, pattern: [u8]) -> Bool {
  require pattern.size == 9

  row_fits(found, :interior, pattern[0], pattern[1], pattern[2])
    and row_fits(found, :boundary, pattern[3], pattern[4], pattern[5])
    and row_fits(found, :exterior, pattern[6], pattern[7], pattern[8])
}

spec fn row_fits(found: Table, row: Part, interior: u8, boundary: u8, exterior: u8) -> Bool {
  symbol_fits(interior, found.dimension(row, :interior))
    and symbol_fits(boundary, found.dimension(row, :boundary))
    and symbol_fits(exterior, found.dimension(row, :exterior))
}

spec fn symbol_fits(symbol: u8, dimension: Dimension) -> Bool {
  symbol == '*' or (symbol == 'F') == (dimension == :nothing)
}

pub proof fn each_relation_has_its_patterns(found: Table) {
  spec apart = fits(found, "FF*FF****")
  claim found.holds(:disjoint) == apart
  claim found.holds(:intersects) == not apart
  claim found.holds(:equals) == fits(found, "**F**FFF*")
  claim found.holds(:contains) == fits(found, "T*****FF*")
  claim found.holds(:within) == fits(found, "T*F**F***")
  claim found.holds(:covers) == (fits(found, "******FF*") and not apart)
  claim found.holds(:covered_by) == (fits(found, "**F**F***") and not apart)
}

// Some of a shape's interior is of a larger kind than this, whatever it meets of the other shape.
spec fn first_is_larger(found: Table, than: Dimension) -> Bool {
  any part: Part { Int(found.dimension(:interior, part)) > Int(than) }
}

pub proof fn crossing_and_overlapping_differ_by_dimension(found: Table) {
  spec common = found.dimension(:interior, :interior)
  spec one_is_larger = first_is_larger(found, common) or first_is_larger(found.transposed(), common)
  spec is_partly_shared =
    common != :nothing and not fits(found, "**F**F***") and not fits(found, "******FF*")
  claim found.holds(:crosses) == (is_partly_shared and one_is_larger)
  claim found.holds(:overlaps) == (is_partly_shared and not one_is_larger)
}

pub proof fn the_list_has_just_the_relations_that_hold(found: Table, relation: Relation) {
  claim found.relations().has(relation) == found.holds(relation)
}

pub proof fn touching_is_meeting_only_at_a_boundary(found: Table) {
  claim found.holds(:touches)
    == (found.dimension(:interior, :interior) == :nothing
      and (found.dimension(:boundary, :boundary) != :nothing
        or found.dimension(:boundary, :interior) != :nothing
        or found.dimension(:interior, :boundary) != :nothing))
}

pub proof fn transposing_gives_the_converse(found: Table, relation: Relation) {
  claim found.transposed().holds(relation.converse) == found.holds(relation)
}

pub proof fn relations_never_contradict_each_other(found: Table) {
  claim found.holds(:disjoint) != found.holds(:intersects)
  claim if found.holds(:contains) { found.holds(:covers) }
  claim if found.holds(:covers) and found.holds(:covered_by) { found.holds(:equals) }
  claim Int(found.holds(:disjoint))
      + Int(found.holds(:touches))
      + Int(found.holds(:crosses))
      + Int(found.holds(:overlaps))
      + Int(found.holds(:contains) or found.holds(:within))
    <= 1
}

pub proof fn nothing_that_sticks_out_is_inside(found: Table, part: Part) {
  require part != :exterior and found.dimension(part, :exterior) != :nothing
  claim not found.holds(:within) and not found.holds(:covered_by) and not found.holds(:equals)
}
