type Slot = Int where 0 <= it <= 10
type Number = Int where 0 <= it <= 4

test "an empty slot is never found" {
  expect MinTree.new(each(0, 1, 5)).first_below(Int.max_value()) is none
}

test "the first number below the limit is found, and not the least" {
  var tree = MinTree.new(3)
  for slot, number in [9, 5, 1] { tree.set(slot, number) }
  expect tree.first_below(9) == 1
  tree.set(1, empty)
  expect tree.first_below(9) == 2
}

test "a tree agrees with a plain list" (last: Slot, changes: List<(Slot, Number?)>) {
  var tree = MinTree.new(last + 1), model = List.filled(last + 1, empty)
  for (drawn, number) in changes {
    slot = drawn % model.size
    tree.set(slot, number else empty)
    model[slot] = number else empty
    for limit in 0..=5 {
      expect tree.first_below(limit) == model.find_where(held => held < limit)
    }
  }
}
