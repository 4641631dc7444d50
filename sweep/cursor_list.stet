// An ordered list that's edited at a cursor. It's kept in short blocks, so that an edit in the
// middle of a million items only moves a few of them.

// A block that's no longer than this is never split.
const short_block_size = 64

// No block is empty, unless it's the only one. The cursor is just before `blocks[block][index]`,
// and it's only at the start of a block if that's the start of the list.
pub type CursorList<T: Plain> { blocks: List<List<T>>, block: Int, index: Int }

pub fn CursorList.new() -> CursorList<T> { CursorList { blocks: [[]], block: 0, index: 0 } }

// Moves the cursor to just after the items that pass the test, which must all come before the rest.
pub fn CursorList.seek(edit self, is_before: fn(T) -> Bool) {
  @block = @blocks[1..].partition_point(block => is_before(block[0]))
  @index = @blocks[@block].partition_point(is_before)
}

pub fn CursorList.before(self) -> T? { @blocks[@block].get(@index - 1) }

pub fn CursorList.after(self) -> T? {
  (block, index) = @place_after()
  (try @blocks.get(block))[index]
}

// Puts an item just before the cursor.
pub fn CursorList.insert(edit self, item: T) {
  @blocks[@block].insert(@index, item)
  @index += 1
  if @is_block_too_long() { @split_block() }
}

// Removes the item just after the cursor, which has to exist.
pub fn CursorList.remove_after(edit self) {
  (block, index) = @place_after()
  @blocks[block].remove(index)
  if @blocks[block].is_empty() and @blocks.size > 1 { @blocks.remove(block) }
}

fn CursorList.place_after(self) -> (Int, Int) {
  if @index < @blocks[@block].size { (@block, @index) } else { (@block + 1, 0) }
}

// Adding or removing a block moves all the later ones, so blocks of a fixed size would make a long
// list quadratic. These grow with their number, so an edit to n items takes O(∛n) time on average.
fn CursorList.is_block_too_long(self) -> Bool {
  size = @blocks[@block].size
  size > short_block_size and size > @blocks.size.isqrt()
}

fn CursorList.split_block(edit self) {
  half = @blocks[@block].size / 2
  upper = @blocks[@block].split_off(half)
  @blocks.insert(@block + 1, upper)
  if @index > half {
    @block += 1
    @index -= half
  }
}
