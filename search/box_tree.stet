// Finds the boxes that are near something, without looking at the rest.
//
// It's a crit-bit tree, whose key is the bits of a box's four sides, taken in turn from the
// highest. Boxes of a similar place and size share a branch, so a few huge ones don't spoil the
// others'. It never needs rebalancing, since the order of the edits makes no difference to it.
import ../exact/bounds { Bounds }

pub data Entry { bounds: Bounds, number: Int }

pub type BoxTree { root: Node? }
  claim if @root is some(root) { root.is_nested() }

pub spec fn BoxTree.has(self, entry: Entry) -> Bool { @root is some(root) and root.has(entry) }

pub spec fn BoxTree.count(self, number: Int) -> Int {
  if @root is some(root) { root.count(number) } else { 0 }
}

// A fork's own entry has the box around all that are below it, and the number of one of them. So
// its key starts with the bits that theirs all share.
type Node = leaf(Entry) | fork(Entry, Node, Node)

spec fn Node.has(self, entry: Entry) -> Bool {
  match self {
    :leaf(own) => own == entry
    :fork(_, first, second) => first.has(entry) or second.has(entry)
  }
}

spec fn Node.count(self, number: Int) -> Int {
  claim result >= 0

  match self {
    :leaf(own) => Int(own.number == number)
    :fork(_, first, second) => first.count(number) + second.count(number)
  }
}

// Whether each fork's box is around every entry below it.
spec fn Node.is_nested(self) -> Bool {
  :fork(own, first, second) = self else return true
  first.is_nested() and second.is_nested() and every entry: Entry {
    if @has(entry) { own.bounds.encloses(entry.bounds) }
  }
}

pub fn BoxTree.new() -> BoxTree { BoxTree { root: none } }

// Returns the box around all the entries, if there are any.
pub fn BoxTree.bounds(self) -> Bounds? { @root?.entry().bounds }

// No other entry may have the same number.
pub fn BoxTree.insert(edit self, entry: Entry) {
  claim every other: Entry { @has(other) == ((old self).has(other) or other == entry) }
  claim every number: Int {
    @count(number) == (old self).count(number) + Int(number == entry.number)
  }

  @root = match @root.take() {
    some(root) => root.inserted(entry)
    none => :leaf(entry)
  }
}

// The entry has to be there.
pub fn BoxTree.remove(edit self, entry: Entry) {
  claim every other: Entry { other == entry or @has(other) == (old self).has(other) }
  claim every number: Int {
    @count(number) == (old self).count(number) - Int(number == entry.number)
  }

  root = @root.take() else panic("only an entry that's there is removed")
  @root = root.removed(entry)
}

// Returns the numbers of the entries whose boxes pass the test, in no particular order. If a box
// passes, then so must any box around it.
pub fn BoxTree.find(self, is_near: fn(Bounds) -> Bool) -> List<Int> {
  claim every number: Int { result.count_of(number) <= @count(number) }
  claim every entry: Entry {
    if @has(entry) and every box: Bounds {
      if box.encloses(entry.bounds) { is_near(box) }
    } {
      result.has(entry.number)
    }
  }

  var found = List<Int>()
  if @root is some(root) { root.find(is_near, edit found) }
  found
}

fn Node.find(self, is_near: fn(Bounds) -> Bool, edit found: List<Int>) {
  proved require @is_nested()
  claim every number: Int {
    0 <= found.count_of(number) - (old found).count_of(number) <= @count(number)
  }

  claim every entry: Entry {
    if @has(entry) and every box: Bounds {
      if box.encloses(entry.bounds) { is_near(box) }
    } {
      found.count_of(entry.number) > 0
    }
  }

  if not is_near(@entry().bounds) { return }
  match self {
    :leaf(entry) => found.push(entry.number)
    :fork(_, first, second) => {
      first.find(is_near, edit found)
      second.find(is_near, edit found)
    }
  }
}

// Whether one of the numbers that `find` would return is a match. It stops at the first.
pub fn BoxTree.any(self, is_near: fn(Bounds) -> Bool, is_match: fn(Int) -> Bool) -> Bool {
  @root is some(root) and root.any(is_near, is_match)
}

fn Node.any(self, is_near: fn(Bounds) -> Bool, is_match: fn(Int) -> Bool) -> Bool {
  if not is_near(@entry().bounds) { return false }
  match self {
    :leaf(entry) => is_match(entry.number)
    :fork(_, first, second) => first.any(is_near, is_match) or second.any(is_near, is_match)
  }
}

fn Node.entry(self) -> Entry {
  match self {
    :leaf(entry) | :fork(entry, _, _) => entry
  }
}

fn fork(take first: Node, take second: Node) -> Node {
  claim if (old first).is_nested() and (old second).is_nested() { result.is_nested() }

  bounds = first.entry().bounds.union(second.entry().bounds)
  :fork(Entry { bounds, number: first.entry().number }, first, second)
}

fn Node.inserted(take self, entry: Entry) -> Node {
  proved require @is_nested()
  claim result.is_nested()
  claim every other: Entry {
    result.has(other) == ((old self).has(other) or other == entry)
  }

  claim every number: Int {
    result.count(number) == (old self).count(number) + Int(number == entry.number)
  }

  match take self {
    :leaf(other) => fork(:leaf(other), :leaf(entry))
    :fork(_, first, second) => match side_for(entry, first.entry(), second.entry()) {
      :first => fork(first.inserted(entry), second)
      :second => fork(first, second.inserted(entry))
      :neither => fork(fork(first, second), :leaf(entry))
    }
  }
}

fn Node.removed(take self, entry: Entry) -> Node? {
  proved require @is_nested()
  claim if result is some(rest) { rest.is_nested() }
  claim every other: Entry {
    other == entry or (result is some(rest) and rest.has(other)) == (old self).has(other)
  }

  claim every number: Int {
    (result?.count(number) else 0) == (old self).count(number) - Int(number == entry.number)
  }

  match take self {
    :leaf(other) => if other == entry {
      none
    } else {
      panic("only an entry that's there is removed")
    }
    :fork(_, first, second) => if side_for(entry, first.entry(), second.entry()) == :first {
      if first.removed(entry) is some(rest) { fork(rest, second) } else { second }
    } else {
      if second.removed(entry) is some(rest) { fork(first, rest) } else { first }
    }
  }
}

type Side = first | second | neither

// An entry belongs in a fork's branch if it's more like that branch than the other branch is.
fn side_for(entry: Entry, first: Entry, second: Entry) -> Side {
  common = shared_bits(first, second)
  if shared_bits(entry, first) > common { return :first }
  if shared_bits(entry, second) > common { :second } else { :neither }
}

// Returns how far two keys agree. The number comes last in a key, to tell equal boxes apart.
fn shared_bits(a: Entry, b: Entry) -> Int {
  if a.bounds == b.bounds { return 4 * 64 + shared_high_bits(a.number, b.number) }
  left = 4 * shared_high_bits(a.bounds.left, b.bounds.left)
  bottom = 4 * shared_high_bits(a.bounds.bottom, b.bounds.bottom) + 1
  right = 4 * shared_high_bits(a.bounds.right, b.bounds.right) + 2
  top = 4 * shared_high_bits(a.bounds.top, b.bounds.top) + 3
  min(min(left, bottom), min(right, top))
}

fn shared_high_bits(a: Int, b: Int) -> Int { (a ^ b).leading_zeros() }
