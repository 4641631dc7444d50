// The laws that span several calls. This file is only here for its proofs.
import ./topology/tables { Part, Relation, Table }

pub proof fn touching_is_meeting_only_at_a_boundary(found: Table) {
  claim found.holds(:touches)
    == (found.dimension(:interior, :interior) == :nothing
      and (found.dimension(:boundary, :boundary) != :nothing
        or found.dimension(:boundary, :interior) != :nothing
        or found.dimension(:interior, :boundary) != :nothing))
}

pub proof fn transposing_gives_the_converse(found: Table, relation: Relation) {
  claim found.transposed().holds(relation.converse) == found.holds(relation)
}

pub proof fn relations_never_contradict_each_other(found: Table) {
  claim found.holds(:disjoint) != found.holds(:intersects)
  claim if found.holds(:contains) { found.holds(:covers) }
  claim if found.holds(:covers) and found.holds(:covered_by) { found.holds(:equals) }
  claim Int(found.holds(:disjoint))
      + Int(found.holds(:touches))
      + Int(found.holds(:crosses))
      + Int(found.holds(:overlaps))
      + Int(found.holds(:contains) or found.holds(:within))
    <= 1
}

pub proof fn nothing_that_sticks_out_is_inside(found: Table, part: Part) {
  require part != :exterior and found.dimension(part, :exterior) != :nothing
  claim not found.holds(:within) and not found.holds(:covered_by) and not found.holds(:equals)
}
