// A counted tree, which holds the identities of an axis's lines in order.
//
// Each leaf is a run of consecutive identities, so the tree's size depends on how often it has been
// cut, and not on how many lines it holds. It's balanced as an AVL tree is.

// The identities first, first + 1 and so on, up to but not including end.
pub data Run { first: Int, end: Int } where 0 <= first < end

pub fn Run.count(self) -> Int { @end - @first }

pub spec fn Run.has(self, id: Int) -> Bool { @first <= id < @end }

pub type Tree = empty | leaf(Run) | branch(Branch)

type Branch { left: Tree, right: Tree, count: Int, height: Int }
  claim @left is not :empty and @right is not :empty
  claim @count == @left.count() + @right.count() and @count >= 2
  claim @height == max(@left.height(), @right.height()) + 1 and 2 <= @height <= @count
  claim -1 <= @left.height() - @right.height() <= 1

// A run, and the position of its first line.
pub data Placed { run: Run, start: Int } where 0 <= start <= Int.max_value() - (run.end - run.first)

pub fn Placed.position_of(self, id: Int) -> Int {
  require @run.first <= id < @run.end

  @start + (id - @run.first)
}

pub spec fn any_has(runs: [Placed], id: Int) -> Bool {
  any placed in runs { placed.run.has(id) }
}

// The identities in order. Every claim about a tree is in terms of this list.
pub spec fn Tree.ids(self) -> [Int] {
  claim result.size == @count()

  match self {
    :empty => []
    :leaf(run) => range_list(run.first, run.end)
    :branch(branch) => branch.left.ids() + branch.right.ids()
  }
}

pub fn Tree.count(self) -> Int {
  match self {
    :empty => 0
    :leaf(run) => run.count()
    :branch(branch) => branch.count
  }
}

fn Tree.height(self) -> Int {
  match self {
    :empty => 0
    :leaf(_) => 1
    :branch(branch) => branch.height
  }
}

// Returns the run that holds a position.
pub fn Tree.find(self, position: Int) -> Placed {
  require 0 <= position < @count()
  claim 0 <= result.start <= position < result.start + result.run.count() <= @count()
  claim every i in 0..result.run.count() { @ids()[result.start + i] == result.run.first + i }

  match self {
    :empty => panic("an empty tree has no positions")
    :leaf(run) => Placed { run, start: 0 }
    :branch(branch) => {
      skipped = branch.left.count()
      if position < skipped { return branch.left.find(position) }
      found = branch.right.find(position - skipped)
      Placed { run: found.run, start: skipped + found.start }
    }
  }
}

// Cuts a tree into its first `at` lines and the rest.
pub fn split(take tree: Tree, at: Int) -> (Tree, Tree) {
  require 0 <= at <= tree.count()
  claim result.0.ids() == (old tree).ids()[..at] and result.1.ids() == (old tree).ids()[at..]

  if at == 0 { return (:empty, tree) }
  if at == tree.count() { return (tree, :empty) }
  match take tree {
    :empty => panic("an empty tree can only be cut at 0")
    :leaf(run) => {
      cut = run.first + at
      (:leaf(Run { first: run.first, end: cut }), :leaf(Run { first: cut, end: run.end }))
    }
    :branch(Branch { left, right, .. }) => {
      skipped = left.count()
      if at < skipped {
        (before, after) = split(left, at)
        (before, join(after, right))
      } else {
        (before, after) = split(right, at - skipped)
        (join(left, before), after)
      }
    }
  }
}

// Puts one tree after another. If the runs at the seam are consecutive they become one, so that
// undoing an edit also undoes its cuts.
pub fn splice(take left: Tree, take right: Tree) -> Tree {
  proved require left.count() + right.count() <= Int.max_value()
  claim result.ids() == (old left).ids() + (old right).ids()

  if left is :empty or right is :empty { return join(left, right) }
  last = left.find(left.count() - 1)
  next = right.find(0)
  if last.run.end != next.run.first { return join(left, right) }

  (before, _) = split(left, last.start)
  (_, after) = split(right, next.run.count())
  join(join(before, :leaf(Run { first: last.run.first, end: next.run.end })), after)
}

// Puts one tree after another, in time that's proportional to the difference in their heights.
fn join(take left: Tree, take right: Tree) -> Tree {
  proved require left.count() + right.count() <= Int.max_value()
  claim result.ids() == (old left).ids() + (old right).ids()
  claim 0 <= result.height() - max((old left).height(), (old right).height()) <= 1

  if left is :empty { return right }
  if right is :empty { return left }
  if left.height() > right.height() + 1 {
    (outer, inner) = children(left)
    balanced(outer, join(inner, right))
  } else if right.height() > left.height() + 1 {
    (inner, outer) = children(right)
    balanced(join(left, inner), outer)
  } else {
    pair(left, right)
  }
}

// Joins trees whose heights differ by at most two, with a rotation if they do differ by two.
fn balanced(take left: Tree, take right: Tree) -> Tree {
  proved require left.count() + right.count() <= Int.max_value()
  proved require left is not :empty and right is not :empty
  proved require -2 <= left.height() - right.height() <= 2
  spec tallest = max((old left).height(), (old right).height())

  claim result.ids() == (old left).ids() + (old right).ids()
  claim tallest <= result.height() <= tallest + 1
  claim if -1 <= (old left).height() - (old right).height() <= 1 { result.height() == tallest + 1 }

  if left.height() > right.height() + 1 {
    (outer, inner) = children(left)
    if outer.height() >= inner.height() { return pair(outer, pair(inner, right)) }
    (inner_left, inner_right) = children(inner)
    pair(pair(outer, inner_left), pair(inner_right, right))
  } else if right.height() > left.height() + 1 {
    (inner, outer) = children(right)
    if outer.height() >= inner.height() { return pair(pair(left, inner), outer) }
    (inner_left, inner_right) = children(inner)
    pair(pair(left, inner_left), pair(inner_right, outer))
  } else {
    pair(left, right)
  }
}

fn pair(take left: Tree, take right: Tree) -> Tree {
  proved require left.count() + right.count() <= Int.max_value()
  proved require left is not :empty and right is not :empty
  proved require -1 <= left.height() - right.height() <= 1

  count = left.count() + right.count()
  height = max(left.height(), right.height()) + 1
  :branch(Branch { left, right, count, height })
}

fn children(take tree: Tree) -> (Tree, Tree) {
  proved require tree is :branch(_)

  :branch(Branch { left, right, .. }) = take tree else panic("only a branch has children")
  (left, right)
}
