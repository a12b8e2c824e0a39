fn run(first: Int, end: Int) -> Tree { :leaf(Run { first, end }) }

fn listed(tree: Tree) -> List<Int> {
  List.filled_by(tree.count(), position => {
    found = tree.find(position)
    found.run.first + position - found.start
  })
}

test "a cut can fall inside a run" {
  (before, after) = split(join(run(10, 13), run(0, 2)), 2)
  expect listed(before) == [10, 11] and listed(after) == [12, 0, 1]
}

test "a run of any length is one leaf" {
  (_, after) = split(run(0, Int.max_value()), 5)
  expect after == run(5, Int.max_value())
}

test "splicing mends a cut" {
  whole = join(run(10, 13), run(0, 2))
  (before, after) = split(whole, each(0..=5))
  expect splice(before, after) == whole
}

test "cutting and joining agree with a list" (cuts: List<(u8, u8)>) {
  var tree = run(0, 60), model = List.filled_by(60, id => id)
  for (a, b) in cuts {
    low = min(Int(a) % 61, Int(b) % 61)
    high = max(Int(a) % 61, Int(b) % 61)
    (front, last) = split(tree, high)
    (first, middle) = split(front, low)
    tree = splice(splice(middle, first), last)
    model = model[low..high] + model[..low] + model[high..]
    expect listed(tree) == model
  }
}

test "a tree stays shallow when it only grows at one end" {
  at_front = each(true, false)
  var tree = Tree.empty
  for n in 0..4096 {
    leaf = run(2 * n, 2 * n + 1)
    tree = if at_front { join(leaf, tree) } else { join(tree, leaf) }
  }

  expect tree.count() == 4096 and tree.height() == 13
}
