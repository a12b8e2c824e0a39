import random

const small = Limits { children: 4, listed: 8, short_run: 3 }

fn all_ids(tree: Tree) -> List<Int> {
  List.filled_by(tree.count(), position => match tree.find(position) {
    (:run(run), offset) => run.first + offset
    (:listed(ids), offset) => Int(ids[offset])
  })
}

// Returns the tree's height, after checking that it's balanced, counted and within the limits.
fn checked_height(tree: Tree, limits: Limits) -> Int {
  expect not tree.is_overfull(limits)
  :branch(branch) = tree else return 1
  heights = branch.children.map(child => checked_height(child, limits))
  expect heights.min() == heights.max() and branch.starts[0] == 0
  for index, child in branch.children {
    expect child.count() > 0 and child.count() == branch.starts[index + 1] - branch.starts[index]
  }

  heights[0] + 1
}

test "a cut can fall inside a run, which is one leaf at any length" {
  var tree = Tree.new(Int.max_value())
  expect tree.split_off(5) is :run(rest) and rest == Run { first: 5, end: Int.max_value() }
  expect all_ids(tree) == [0, 1, 2, 3, 4]
}

test "short runs are merged into a list" {
  var tree = Tree.new(300)
  tree.apply(:swap(0, 100, 200), Limits {})
  expect tree is :listed(_) and all_ids(tree)[99..101] == [199, 0]
}

// The new identities may start just short of those that are too large to be listed.
test "edits agree with a list, and keep the tree balanced" (seed: u64, is_high: Bool) {
  var rng = random.new(seed), tree = Tree.new(60), plain = List.filled_by(60, id => id)
  var issued = if is_high { (1 << 32) - 40 } else { 60 }
  for _ in 0..100 {
    low = rng.below(plain.size + 1)
    high = low + rng.below(min(plain.size - low, if rng.below(4) == 0 { 1000 } else { 6 }) + 1)
    match rng.below(5) {
      0 if low < high => {
        tree.apply(:delete(low, high), small)
        plain.remove_range(low, high)
      }
      1 | 2 if low + 1 < high => {
        middle = low + 1 + rng.below(high - low - 1)
        tree.apply(:swap(low, middle, high), small)
        plain = plain[..low] + plain[middle..high] + plain[low..middle] + plain[high..]
      }
      else => {
        count = 1 + rng.below(6)
        tree.apply(:insert(low, Run { first: issued, end: issued + count }), small)
        plain.replace_range(low, low, List.filled_by(count, n => issued + n))
        issued += count
      }
    }

    expect all_ids(tree) == plain
    _ = checked_height(tree, small)
  }
}

test "a tree stays shallow when it only grows at one end, and is one leaf once it's emptied" {
  at_front = each(true, false)
  limits = Limits { children: 8, short_run: 0 }
  var tree = Tree.new(0)
  for n in 0..4096 {
    tree.apply(:insert(if at_front { 0 } else { n }, Run { first: 2 * n, end: 2 * n + 1 }), limits)
  }

  expect tree.count() == 4096 and checked_height(tree, limits) <= 7
  tree.apply(:delete(0, 4096), limits)
  expect tree is :listed([])
}
