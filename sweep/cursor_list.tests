// The counts go well past a block's size, so blocks are split and emptied.
data Splice { at: u16, removed: u8, inserted: u8 }
type Splices = List<Splice> where it.size <= 20

test "it behaves like a plain list" (splices: Splices) {
  var list = CursorList<Int>.new(), model = List<Int>(), next_item = 0
  for splice in splices {
    var at = Int(splice.at) % (model.size + 1)
    list.seek(item => model[..at].has(item))
    for _ in 0..min(Int(splice.removed), model.size - at) {
      expect list.after() == model.remove(at)
      list.remove_after()
    }

    expect list.before() == model.get(at - 1) and list.after() == model.get(at)
    for _ in 0..splice.inserted {
      list.insert(next_item)
      model.insert(at, next_item)
      next_item += 1
      at += 1
      expect list.before() == model.get(at - 1) and list.after() == model.get(at)
    }
  }

  list.seek(_ => false)
  for item in model {
    expect list.after() == item
    list.remove_after()
  }

  expect list.before() is none and list.after() is none
}

type Pattern = at_the_start | at_the_end | at_both_ends | in_the_middle | all_over

const cube_root = 120
const long = cube_root * cube_root * cube_root

fn item_at(step: Int, pattern: Pattern) -> Int {
  side = 1 - step % 2 * 2
  match pattern {
    :at_the_start => -step
    :at_the_end => step
    :at_both_ends => side * step
    :in_the_middle => side * (long - step)
    :all_over => step * 7919 % long
  }
}

// An edit may move all of a block's items, and all the blocks too if it adds or removes one.
test "wherever a list of n items is edited, it moves about ∛n things each time" {
  set_time_limit(120s)
  pattern = each(Pattern.all)
  var list = CursorList<Int>.new(), moves = 0
  for is_filling in [true, false] {
    for step in 0..long {
      item = item_at(step, pattern)
      list.seek(other => other < item)
      blocks = list.blocks.size
      if is_filling {
        moves += list.blocks[list.block].size
        list.insert(item)
      } else {
        expect list.after() == item
        moves += list.blocks[list.place_after().0].size
        list.remove_after()
      }

      if list.blocks.size != blocks { moves += blocks }
    }
  }

  expect list.before() is none and list.after() is none
  expect moves / (2 * long) <= 4 * cube_root
}
