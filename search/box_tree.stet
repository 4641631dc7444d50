// Finds the boxes that are near something, without looking at the rest.
//
// It's a k-d tree, whose levels halve the boxes by each of their four sides in turn. Boxes of a
// similar place and size share a branch, so a few huge ones don't spoil the others'. Only the order
// of the coordinates matters to it, and not their units.
import sorted { select_nth }
import ../exact/bounds { Bounds }

pub data Entry { bounds: Bounds, number: Int }

pub type BoxTree { root: Node? }
  claim if @root is some(root) { root.is_nested() }

pub spec fn BoxTree.has(self, entry: Entry) -> Bool { @root is some(root) and root.has(entry) }

pub spec fn BoxTree.count(self, number: Int) -> Int {
  if @root is some(root) { root.count(number) } else { 0 }
}

type Node = leaf(Entry) | fork(Fork, Node, Node)

// It has the box around all the entries that are below it, and how many there are.
data Fork { split: Split, bounds: Bounds, size: Int }

// The entries that come before the pivot, in order of this side, are in a fork's first branch.
data Split { side: Side, pivot: Entry }

table Side | next: Side {
  left     | :bottom
  bottom   | :right
  right    | :top
  top      | :left
}

spec fn Node.has(self, entry: Entry) -> Bool {
  match self {
    :leaf(own) => own == entry
    :fork(_, first, second) => first.has(entry) or second.has(entry)
  }
}

spec fn Node.count(self, number: Int) -> Int {
  claim result >= 0

  match self {
    :leaf(own) => Int(own.number == number)
    :fork(_, first, second) => first.count(number) + second.count(number)
  }
}

// Whether each fork's box is around every entry below it.
spec fn Node.is_nested(self) -> Bool {
  :fork(own, first, second) = self else return true
  first.is_nested() and second.is_nested() and every entry: Entry {
    if @has(entry) { own.bounds.encloses(entry.bounds) }
  }
}

pub spec fn count_in(entries: [Entry], number: Int) -> Int {
  entries.count(entry => entry.number == number)
}

// No two entries may have the same number. This is quicker than inserting each of them.
pub fn BoxTree.new(take entries: List<Entry> = []) -> BoxTree {
  claim every entry: Entry { result.has(entry) == (old entries).has(entry) }
  claim every number: Int { result.count(number) == count_in(old entries, number) }

  BoxTree { root: if entries.is_empty() { none } else { built(edit entries, :left) } }
}

// No other entry may have the same number.
pub fn BoxTree.insert(edit self, entry: Entry) {
  claim every other: Entry { @has(other) == ((old self).has(other) or other == entry) }
  claim every number: Int {
    @count(number) == (old self).count(number) + Int(number == entry.number)
  }

  @root = match @root.take() {
    some(root) => root.inserted(entry, :left)
    none => :leaf(entry)
  }
}

// The entry has to be there.
pub fn BoxTree.remove(edit self, entry: Entry) {
  claim every other: Entry { other == entry or @has(other) == (old self).has(other) }
  claim every number: Int {
    @count(number) == (old self).count(number) - Int(number == entry.number)
  }

  root = @root.take() else panic("only an entry that's there is removed")
  @root = root.removed(entry)
}

// Returns the numbers of the entries whose boxes pass the test, in no particular order. If a box
// passes, then so must any box around it.
pub fn BoxTree.find(self, is_near: fn(Bounds) -> Bool) -> List<Int> {
  claim every number: Int { result.count_of(number) <= @count(number) }
  claim every entry: Entry {
    if @has(entry) and every box: Bounds {
      if box.encloses(entry.bounds) { is_near(box) }
    } {
      result.has(entry.number)
    }
  }

  var found = List<Int>()
  if @root is some(root) { root.find(is_near, edit found) }
  found
}

fn Node.find(self, is_near: fn(Bounds) -> Bool, edit found: List<Int>) {
  proved require @is_nested()
  claim every number: Int {
    0 <= found.count_of(number) - (old found).count_of(number) <= @count(number)
  }

  claim every entry: Entry {
    if @has(entry) and every box: Bounds {
      if box.encloses(entry.bounds) { is_near(box) }
    } {
      found.count_of(entry.number) > 0
    }
  }

  if not is_near(@bounds()) { return }
  match self {
    :leaf(entry) => found.push(entry.number)
    :fork(_, first, second) => {
      first.find(is_near, edit found)
      second.find(is_near, edit found)
    }
  }
}

fn Node.bounds(self) -> Bounds {
  match self {
    :leaf(entry) => entry.bounds
    :fork(own, _, _) => own.bounds
  }
}

fn Node.size(self) -> Int {
  if self is :fork(own, _, _) { own.size } else { 1 }
}

fn fork(split: Split, take first: Node, take second: Node) -> Node {
  claim if (old first).is_nested() and (old second).is_nested() { result.is_nested() }

  bounds = first.bounds().union(second.bounds())
  :fork(Fork { split, bounds, size: first.size() + second.size() }, first, second)
}

// Returns a tree that's as even as can be, and whose first split is by this side.
// allow(may-not-terminate): no two entries tie, so each branch gets half of them.
fn built(edit entries: [Entry], side: Side) -> Node {
  require not entries.is_empty()
  claim result.is_nested()
  claim every entry: Entry { result.has(entry) == (old entries).has(entry) }
  claim every number: Int { result.count(number) == count_in(old entries, number) }

  if entries.size == 1 { return :leaf(entries[0]) }
  split = Split { side, pivot: side.median(entries) }
  middle = split.partition(edit entries)
  proof halves_have_every_entry(entries, middle, old entries)
  first = built(edit entries[..middle], side.next)
  second = built(edit entries[middle..], side.next)
  fork(split, first, second)
}

// It selects from a copy, since the prover can't see that `select_nth` loses no entry.
fn Side.median(self, take entries: List<Entry>) -> Entry {
  middle = entries.size / 2
  select_nth(edit entries, middle, (a, b) => @is_before(a, b))
  entries[middle]
}

// Moves the entries of the first branch to the front, and returns how many they are.
fn Split.partition(self, edit entries: [Entry]) -> Int {
  claim is_permutation(entries, old entries) and 0 <= result <= entries.size

  var count = 0
  for at in 0..entries.size {
    if not @puts_first(entries[at]) { continue }
    entries.swap(count, at)
    count += 1
  }

  count
}

proof fn halves_have_every_entry(entries: [Entry], middle: Int, before: [Entry]) {
  require is_permutation(entries, before), 0 <= middle <= entries.size

  spec first = entries[..middle]
  spec second = entries[middle..]
  claim every entry: Entry { (first.has(entry) or second.has(entry)) == before.has(entry) }
  claim every number: Int {
    count_in(first, number) + count_in(second, number) == count_in(before, number)
  }
}

// A fork is built afresh once one branch is this many times the size of the other. That takes about
// as many edits as it has entries, so an edit takes O(log² n) time on average.
const most_skew = 4

fn balanced(split: Split, take first: Node, take second: Node) -> Node {
  proved require first.is_nested() and second.is_nested()
  claim result.is_nested()
  claim every entry: Entry {
    result.has(entry) == ((old first).has(entry) or (old second).has(entry))
  }

  claim every number: Int {
    result.count(number) == (old first).count(number) + (old second).count(number)
  }

  if max(first.size(), second.size()) < most_skew * min(first.size(), second.size()) {
    return fork(split, first, second)
  }

  var entries = List<Entry>()
  first.add_entries(edit entries)
  second.add_entries(edit entries)
  built(edit entries, split.side)
}

fn Node.add_entries(self, edit entries: List<Entry>) {
  claim entries.size > (old entries).size
  claim every entry: Entry {
    entries.has(entry) == ((old entries).has(entry) or @has(entry))
  }

  claim every number: Int {
    count_in(entries, number) == count_in(old entries, number) + @count(number)
  }

  match self {
    :leaf(entry) => entries.push(entry)
    :fork(_, first, second) => {
      first.add_entries(edit entries)
      second.add_entries(edit entries)
    }
  }
}

// If this is a leaf, it's split by that side.
fn Node.inserted(take self, entry: Entry, side: Side) -> Node {
  proved require @is_nested()
  claim result.is_nested()
  claim every other: Entry {
    result.has(other) == ((old self).has(other) or other == entry)
  }

  claim every number: Int {
    result.count(number) == (old self).count(number) + Int(number == entry.number)
  }

  match take self {
    :leaf(other) => {
      var both = [other, entry]
      built(edit both, side)
    }
    :fork(Fork { split, .. }, first, second) => if split.puts_first(entry) {
      balanced(split, first.inserted(entry, split.side.next), second)
    } else {
      balanced(split, first, second.inserted(entry, split.side.next))
    }
  }
}

fn Node.removed(take self, entry: Entry) -> Node? {
  proved require @is_nested()
  claim if result is some(rest) { rest.is_nested() }
  claim every other: Entry {
    other == entry or (result is some(rest) and rest.has(other)) == (old self).has(other)
  }

  claim every number: Int {
    (result?.count(number) else 0) == (old self).count(number) - Int(number == entry.number)
  }

  match take self {
    :leaf(other) => if other == entry {
      none
    } else {
      panic("only an entry that's there is removed")
    }
    :fork(Fork { split, .. }, first, second) => if split.puts_first(entry) {
      if first.removed(entry) is some(rest) { balanced(split, rest, second) } else { second }
    } else {
      if second.removed(entry) is some(rest) { balanced(split, first, rest) } else { first }
    }
  }
}

fn Split.puts_first(self, entry: Entry) -> Bool { @side.is_before(entry, @pivot) }

fn Side.is_before(self, a: Entry, b: Entry) -> Bool { @key(a) < @key(b) }

// The next sides break a tie, and the number tells equal boxes apart.
fn Side.key(self, entry: Entry) -> (Int, Int, Int, Int, Int) {
  Bounds { left, bottom, right, top } = entry.bounds
  match self {
    :left => (left, bottom, right, top, entry.number)
    :bottom => (bottom, right, top, left, entry.number)
    :right => (right, top, left, bottom, entry.number)
    :top => (top, left, bottom, right, entry.number)
  }
}
