// The counts go well past a block's size, so blocks are split and emptied.
data Splice { at: u16, removed: u8, inserted: u8 }
type Splices = List<Splice> where it.size <= 20

test "it behaves like a plain list" (splices: Splices) {
  var list = CursorList<Int>.new(), model = List<Int>(), next_item = 0
  for splice in splices {
    var at = Int(splice.at) % (model.size + 1)
    list.seek(item => model[..at].has(item))
    for _ in 0..min(Int(splice.removed), model.size - at) {
      expect list.after() == model.remove(at)
      list.remove_after()
    }

    expect list.before() == model.get(at - 1) and list.after() == model.get(at)
    for _ in 0..splice.inserted {
      list.insert(next_item)
      model.insert(at, next_item)
      next_item += 1
      at += 1
      expect list.before() == model.get(at - 1) and list.after() == model.get(at)
    }
  }

  list.seek(_ => false)
  for item in model {
    expect list.after() == item
    list.remove_after()
  }

  expect list.before() is none and list.after() is none
}
