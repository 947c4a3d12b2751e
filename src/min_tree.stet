// A row of slots that hold numbers. Setting a slot, or finding the first number below a limit,
// takes logarithmic time.
must only panic explicitly

// The last level is the slots. Each number above it is the lesser of the two below it.
pub type MinTree { levels: List<List<Int>> }
  claim has_tree_shape(@levels)
  claim every depth in 1..@levels.size {
    every index in 0..@levels[depth - 1].size { holds_lesser(@levels, depth, index) }
  }

// No limit is above this, so an empty slot is never found.
pub const empty = Int.max_value()

// Returns a tree with at least `size` slots, all empty.
pub fn MinTree.new(size: Size) -> MinTree {
  claim result.slots().size >= size and every number in result.slots() { number == empty }

  var levels: List<List<Int>> = [[empty]]
  while levels[levels.size - 1].size < size {
    invariant every level in levels {
      every number in level { number == empty }
    }

    levels.push(List.filled(2 * levels[levels.size - 1].size, empty))
  }

  MinTree { levels }
}

pub fn MinTree.set(edit self, slot: Size, number: Int) {
  proved require slot < @slots().size

  claim @slots() == (old self).slots().with_item_at(slot, number)

  var index = slot
  @levels[@levels.size - 1][index] = number
  for depth in reverse 1..@levels.size {
    // Only the number just above `index` can be out of date.
    invariant every d in 1..@levels.size {
      every i in 0..@levels[d - 1].size {
        holds_lesser(@levels, d, i) or d == depth - 1 and i == index / 2
      }
    }

    index /= 2
    @levels[depth - 1][index] = min(@levels[depth][2 * index], @levels[depth][2 * index + 1])
  }
}

// Returns the first slot whose number is less than `limit`.
pub fn MinTree.first_below(self, limit: Int) -> Size? {
  claim if result is some(slot) { slot < @slots().size and @slots()[slot] < limit }
  claim every i in 0..(result else @slots().size) { @slots()[i] >= limit }

  if @levels[0][0] >= limit {
    proof top_is_least(self, @levels.size - 1)
    return none
  }

  var index = 0
  for depth in 1..@levels.size {
    invariant 0 <= index < @levels[depth - 1].size and @levels[depth - 1][index] < limit
    invariant every i in 0..index { @levels[depth - 1][i] >= limit }

    index *= 2
    if @levels[depth][index] >= limit { index += 1 }
  }

  index
}

pub spec fn MinTree.slots(self) -> [Int] { @levels[@levels.size - 1] }

spec fn has_tree_shape(levels: [List<Int>]) -> Bool {
  levels.size > 0
    and levels[0].size == 1
    and every depth in 1..levels.size { levels[depth].size == 2 * levels[depth - 1].size }
}

// Whether the number at `index` in the level above `depth` is right.
spec fn holds_lesser(levels: [List<Int>], depth: Int, index: Int) -> Bool {
  0 < depth < levels.size
    and 0 <= index < levels[depth - 1].size
    and 2 * index + 1 < levels[depth].size
    and levels[depth - 1][index] == min(levels[depth][2 * index], levels[depth][2 * index + 1])
}

proof fn top_is_least(tree: MinTree, depth: Int) {
  require 0 <= depth < tree.levels.size

  claim every number in tree.levels[depth] { number >= tree.levels[0][0] }

  if depth > 0 { top_is_least(tree, depth - 1) }
}
