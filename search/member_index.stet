// Finds the members of a layer that a question could match. It knows where each number's shape is,
// and nothing about how numbers are given out.
import ../topology/tables { Relation }
import ./box_tree { BoxTree, Entry, count_in }
import ./prepared { Prepared }

// An empty member has no box, so it's kept out of the tree.
pub type MemberIndex { boxes: BoxTree, empties: Set<Int> }

// How many times the number is listed.
pub spec fn MemberIndex.count(self, number: Int) -> Int {
  @boxes.count(number) + Int(@empties.has(number))
}

// Whether the number is listed under this member's bounds, or as empty if it has none.
pub spec fn MemberIndex.has(self, number: Int, member: Prepared) -> Bool {
  @empties.has(number) == member.is_empty()
    and if member.bounds() is some(bounds) { @boxes.has(Entry { bounds, number }) }
}

// This is quicker than inserting each of them.
pub fn MemberIndex.new(members: Map<Int, Prepared>) -> MemberIndex {
  claim every number: Int { result.count(number) == Int(members.has(number)) }
  claim every number, member in members { result.has(number, member) }

  var entries = List<Entry>(), empties = Set<Int>()
  for number, member in members {
    invariant every other: Int {
      count_in(entries, other) + Int(empties.has(other))
        == Int(members.has(other) and not _rest.has(other))
    }

    invariant every other, listed in members {
      if not _rest.has(other) {
        empties.has(other) == listed.is_empty()
          and if listed.bounds() is some(bounds) { entries.has(Entry { bounds, number: other }) }
      }
    }

    match member.bounds() {
      some(bounds) => entries.push(Entry { bounds, number })
      none => _ = empties.add(number)
    }
  }

  MemberIndex { boxes: BoxTree(entries), empties }
}

pub fn MemberIndex.insert(edit self, number: Int, member: Prepared) {
  proved require @count(number) == 0

  match member.bounds() {
    some(bounds) => @boxes.insert(Entry { bounds, number })
    none => _ = @empties.add(number)
  }
}

pub fn MemberIndex.remove(edit self, number: Int, member: Prepared) {
  proved require @has(number, member)

  match member.bounds() {
    some(bounds) => @boxes.remove(Entry { bounds, number })
    none => _ = @empties.swap_remove(number)
  }
}

// Returns the numbers of all the members that could have the relation to the question, in no
// particular order. A member that's far away is still disjoint, so this can't find those.
pub fn MemberIndex.candidates(self, relation: Relation, question: Prepared) -> List<Int> {
  proved require relation != :disjoint

  // Empty shapes equal each other, and are disjoint from everything.
  if relation == :equals and question.is_empty() {
    @empties.keys()
  } else {
    @boxes.find(box => question.reaches(box))
  }
}
