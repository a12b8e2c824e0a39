// Lemmas about the lines of a branch's children.

part of tree

proof fn starts_span_the_lines(trees: [Tree]) {
  claim start_of(trees, 0) == 0 and start_of(trees, trees.size) == joined(trees).size
}

proof fn cut_at(trees: [Tree], index: Int) {
  require 0 <= index <= trees.size
  claim 0 <= start_of(trees, index) <= joined(trees).size
  claim joined(trees[..index]) == joined(trees)[..start_of(trees, index)]
  claim joined(trees[index..]) == joined(trees)[start_of(trees, index)..]
}

proof fn child_is_at_its_start(trees: [Tree], index: Int) {
  spec start = start_of(trees, index)
  spec own = trees[index].ids()

  require 0 <= index < trees.size

  claim joined(trees) == joined(trees[..index]) + own + joined(trees[index + 1..])
  claim start == joined(trees[..index]).size
  claim start_of(trees, index + 1) == start + own.size <= joined(trees).size
  claim every i in 0..own.size { joined(trees)[start + i] == own[i] }
}

proof fn starts_are_in_order(trees: [Tree]) {
  claim every j in 0..=trees.size {
    every i in 0..=j {
      start_of(trees, i) <= start_of(trees, j) <= joined(trees).size
    }
  }
}

// One child has changed.
proof fn replace_child(before: [Tree], index: Int, after: [Tree]) {
  spec growth = after[index].ids().size - before[index].ids().size

  require 0 <= index < before.size and after.size == before.size
  require after[..index] == before[..index] and after[index + 1..] == before[index + 1..]

  claim joined(after) == joined(before[..index]) + after[index].ids() + joined(before[index + 1..])
  claim every i in 0..=index { start_of(after, i) == start_of(before, i) }

  claim every i in index + 1..=before.size { start_of(after, i) == start_of(before, i) + growth }
}

// One child has become two.
proof fn split_child(before: [Tree], index: Int, after: [Tree]) {
  require 0 <= index < before.size and after.size == before.size + 1
  require after[..index] == before[..index] and after[index + 2..] == before[index + 1..]
  require after[index].ids() + after[index + 1].ids() == before[index].ids()
  claim joined(after) == joined(before)
  claim every i in 0..=index { start_of(after, i) == start_of(before, i) }

  claim start_of(after, index + 1) == start_of(before, index) + after[index].ids().size
  claim every i in index + 2..=after.size { start_of(after, i) == start_of(before, i - 1) }
}

proof fn swap_children(before: [Tree], first: Int, second: Int, end: Int, after: [Tree]) {
  spec all = joined(before)
  spec low = start_of(before, first)
  spec middle = start_of(before, second)
  spec high = start_of(before, end)

  require 0 <= first <= second <= end <= before.size
  require after == before[..first] + before[second..end] + before[first..second] + before[end..]

  claim low <= middle <= high <= all.size
  claim joined(after) == all[..low] + all[middle..high] + all[low..middle] + all[high..]

  cut_at(before, first)
  cut_at(before, end)
}
