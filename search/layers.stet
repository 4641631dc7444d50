// A numbered collection of shapes, and the three questions that it answers.
import ../exact/bounds { Bounds }
import ../relate { Shape }
import ../topology/tables { Relation }
import ./member_index { MemberIndex }
import ./prepared { Prepared }

pub type Layer { members: Map<Int, Prepared>, index: MemberIndex, next_number: Int }
  claim @next_number >= 0
  claim every number, _ in @members { 0 <= number < @next_number }

  // Each member is listed once, as the shape that it has now, and nothing else is.
  claim every number: Int { @index.count(number) == Int(@members.has(number)) }
  claim every number, member in @members { @index.has(number, member) }

  // A number that has been given out stays used, and once its member is gone it never has another.
  claim every pub method {
    @next_number >= old @next_number and every number in 0..(old @next_number) {
      if @members.has(number) { (old @members).has(number) }
    }
  }

// Whether every other number has the shape that it had before, or still has none.
spec fn Layer.differs_only_at(self, before: Layer, number: Int) -> Bool {
  every other: Int { other == number or identical(@get(other), before.get(other)) }
}

// The members are numbered from 0, in the order of the list.
pub fn Layer.new(take shapes: List<Shape> = []) -> Layer {
  claim result.size() == (old shapes).size and result.next_number == (old shapes).size
  claim every number, shape in old shapes { result.get(number) == shape }

  var members = Map<Int, Prepared>()
  for number, shape in take shapes {
    invariant members.size == number
    invariant every other: Int { members.has(other) == (0 <= other < number) }
    invariant every other, member in members { identical(member.shape, (old shapes)[other]) }

    members.put(number, Prepared(shape))
  }

  (index, next_number) = (MemberIndex(members), members.size)
  Layer { members, index, next_number }
}

// Returns how many members there are now.
pub fn Layer.size(self) -> Size { @members.size }

// Returns none if no member has this number.
pub fn Layer.get(self, number: Int) -> read Shape? { @members.get(number)?.shape }

// Returns the new member's number, which is the next that this layer has never used.
pub fn Layer.add(edit self, take shape: Shape) -> Int {
  claim result == old @next_number and @next_number == result + 1
  claim (old self).get(result) is none and @get(result) == old shape
  claim @differs_only_at(old self, result) and @size() == (old self).size() + 1

  number = @next_number
  @next_number += 1
  @put(number, shape)
  number
}

// Returns the shape that was replaced. If no member has this number, it returns none and changes
// nothing.
pub fn Layer.replace(edit self, number: Int, take shape: Shape) -> Shape? {
  claim result == (old self).get(number)
  claim if result is none { identical(self, old self) } else { @get(number) == old shape }
  claim @differs_only_at(old self, number)
  claim @size() == (old self).size() and @next_number == old @next_number

  replaced = try @remove(number)
  @put(number, shape)
  replaced
}

// Returns the shape that was removed, or none if no member has this number.
pub fn Layer.remove(edit self, number: Int) -> Shape? {
  claim result == (old self).get(number) and @get(number) is none
  claim if result is none { identical(self, old self) } else { @size() == (old self).size() - 1 }
  claim @differs_only_at(old self, number) and @next_number == old @next_number

  member = try @members.swap_remove(number)
  @index.remove(number, member)
  member.shape
}

fn Layer.put(edit self, number: Int, take shape: Shape) {
  proved require 0 <= number < @next_number and not @members.has(number)

  member = Prepared(shape)
  @index.insert(number, member)
  @members.put(number, member)
}

// A member is listed just if its contact with the question has the relation, unless it's in a box
// that the question doesn't reach. Then it may be taken as disjoint, without being compared.
spec fn is_verdict(
  is_listed: Bool,
  member: Prepared,
  relation: Relation,
  question: Prepared,
) -> Bool {
  is_listed == member.contact(question).holds(relation)
    or (is_listed == (relation == :disjoint)
      and member.bounds() is some(bounds)
      and any box: Bounds { box.encloses(bounds) and not question.reaches(box) })
}

// Returns the numbers of the members that have the relation to the shape, in ascending order. So
// `:within` finds the members that lie within it.
pub fn Layer.search(self, relation: Relation, shape: Shape) -> List<Int> {
  claim result.strictly_sorted((a, b) => a < b)
  claim every number in result { @members.has(number) }
  claim every number, member in @members {
    is_verdict(result.has(number), member, relation, Prepared(shape))
  }

  @matches(relation, Prepared(shape), _ => true)
}

// Returns each pair of numbers where this layer's member has the relation to the other's, in order.
pub fn Layer.join(self, relation: Relation, other: Layer) -> List<(Int, Int)> {
  claim result.strictly_sorted((a, b) => a < b)
  claim every pair in result { @members.has(pair.0) and other.members.has(pair.1) }
  claim every a, first in @members {
    every b, second in other.members {
      is_verdict(result.has((a, b)), first, relation, second)
        or is_verdict(result.has((a, b)), second, relation.converse, first)
    }
  }

  // Only the smaller layer is gone through, member by member.
  if @size() <= other.size() { return @pairs_with(other, relation, (_, _) => true) }
  swapped = other.pairs_with(self, relation.converse, (_, _) => true)
  swapped.map(((theirs, ours)) => (ours, theirs)).sorted()
}

// Returns each pair of different members that has the relation, in order. If the relation is the
// same both ways, a pair is given once, with its lower number first.
pub fn Layer.pairs(self, relation: Relation) -> List<(Int, Int)> {
  spec has_order = relation is :contains | :within | :covers | :covered_by
  claim result.strictly_sorted((a, b) => a < b)
  claim every pair in result {
    @members.has(pair.0)
      and @members.has(pair.1)
      and if has_order { pair.0 != pair.1 } else { pair.0 < pair.1 }
  }

  claim every a, first in @members {
    every b, second in @members {
      if a < b or (has_order and a != b) {
        is_verdict(result.has((a, b)), second, relation.converse, first)
      }
    }
  }

  is_mutual = relation.converse == relation
  @pairs_with(
    self,
    relation,
    (first, second) => first < second or (first > second and not is_mutual),
  )
}

fn Layer.pairs_with(
  self,
  other: Layer,
  relation: Relation,
  is_wanted: fn(Int, Int) -> Bool,
) -> List<(Int, Int)> {
  claim result.strictly_sorted((a, b) => a < b)
  claim every pair in result {
    @members.has(pair.0) and other.members.has(pair.1) and is_wanted(pair.0, pair.1)
  }

  claim every a, first in @members {
    every b, second in other.members {
      if is_wanted(a, b) {
        is_verdict(result.has((a, b)), second, relation.converse, first)
      }
    }
  }

  numbers = @numbers()
  prove every number, _ in @members { numbers.has(number) }
  var pairs = List<(Int, Int)>()
  for at, ours in numbers {
    invariant pairs.strictly_sorted((a, b) => a < b)
    invariant every pair in pairs { at > 0 and pair.0 <= numbers[at - 1] }
    invariant every pair in pairs {
      @members.has(pair.0) and other.members.has(pair.1) and is_wanted(pair.0, pair.1)
    }

    invariant every i in 0..at {
      every b, second in other.members {
        if is_wanted(numbers[i], b) {
          is_verdict(pairs.has((numbers[i], b)), second, relation.converse, @members[numbers[i]])
        }
      }
    }

    found = other.matches(relation.converse, @members[ours], theirs => is_wanted(ours, theirs))
    add_pairs(edit pairs, ours, found)
  }

  pairs
}

fn add_pairs(edit pairs: List<(Int, Int)>, first: Int, seconds: [Int]) {
  claim every a: Int {
    every b: Int {
      pairs.has((a, b)) == ((old pairs).has((a, b)) or (a == first and seconds.has(b)))
    }
  }

  pairs.append(seconds.map(second => (first, second)))
}

// A member that isn't wanted is never compared.
fn Layer.matches(
  self,
  relation: Relation,
  question: Prepared,
  is_wanted: fn(Int) -> Bool,
) -> List<Int> {
  claim result.strictly_sorted((a, b) => a < b)
  claim every number in result { @members.has(number) and is_wanted(number) }
  claim every number, member in @members {
    if is_wanted(number) { is_verdict(result.has(number), member, relation, question) }
  }

  if relation != :disjoint {
    return ascending(@near_matches(relation, question, is_wanted))
  }

  meeting = Set.of(@near_matches(:intersects, question, is_wanted))
  @numbers().filter(number => is_wanted(number) and not meeting.has(number))
}

fn Layer.near_matches(
  self,
  relation: Relation,
  question: Prepared,
  is_wanted: fn(Int) -> Bool,
) -> List<Int> {
  proved require relation != :disjoint
  claim every number: Int { result.count_of(number) <= 1 }
  claim every number in result { @members.has(number) and is_wanted(number) }
  claim every number, member in @members {
    if is_wanted(number) { is_verdict(result.has(number), member, relation, question) }
  }

  near = @index.candidates(relation, question)
  near.filter(number => is_wanted(number) and @members[number].contact(question).holds(relation))
}

fn Layer.numbers(self) -> List<Int> { ascending(@members.keys()) }

fn ascending(take numbers: List<Int>) -> List<Int> {
  proved require every number: Int { numbers.count_of(number) <= 1 }
  claim result.strictly_sorted((a, b) => a < b)
  claim every number: Int { result.has(number) == (old numbers).has(number) }

  numbers.sort_by_int(number => number)
  numbers
}
