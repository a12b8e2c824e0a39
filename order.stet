// The lines of one axis. Each has an identity that it keeps wherever it goes, and that no other
// line ever gets.

import ./action { Action, Span }
import ./grid { Heading }
import ./tree { Placed, Run, Tree, any_has, splice, split }

// `issued` counts the identities that have been given out, and so is also the next one.
pub type Order { tree: Tree, pub readonly issued: Int }
  claim 0 <= @tree.count() <= @issued
  claim every id in @tree.ids() { 0 <= id < @issued }
  claim are_distinct(@tree.ids())

spec fn are_distinct(ids: [Int]) -> Bool {
  every j in 0..ids.size {
    every i in 0..j { ids[i] != ids[j] }
  }
}

pub spec fn Order.ids(self) -> [Int] { @tree.ids() }

pub fn Order.new(count: Int) -> Order {
  require count >= 0
  claim result.count() == count and result.issued == count

  Order { tree: fresh(0, count), issued: count }
}

pub fn Order.count(self) -> Int { @tree.count() }

// Returns the identity of the line at a position, or none if there's no such line.
pub fn Order.id(self, position: Int) -> Int? {
  claim if 0 <= position < @count() { result == @ids()[position] } else { result is none }

  if not 0 <= position < @count() { return none }
  found = @tree.find(position)
  found.run.first + (position - found.start)
}

// Returns the identity of a line, and how many lines from it on have consecutive identities.
pub fn Order.run_toward(self, position: Int, heading: Heading) -> (Int, Int) {
  require 0 <= position < @count()
  claim result.1 > 0 and -1 <= heading.reach(position, result.1) <= @count()
  claim every i in 0..result.1 {
    @ids()[heading.reach(position, i)] == heading.reach(result.0, i)
  }

  found = @tree.find(position)
  offset = position - found.start
  length = match heading {
    :forward => found.run.count() - offset
    :backward => offset + 1
  }

  (found.run.first + offset, length)
}

// Returns the runs of identities that make up some lines, in order.
pub fn Order.runs(self, lines: Span) -> List<Placed> {
  require lines.is_within(@count())
  claim hold_exactly(result, @ids()[lines.start..lines.end()])

  var runs = List<Placed>(), start = lines.start
  while start < lines.end() {
    invariant lines.start <= start <= lines.end()
    invariant hold_exactly(runs, @ids()[lines.start..start])

    (first, length) = @run_toward(start, :forward)
    run = Run { first, end: first + min(length, lines.end() - start) }
    prove every id in run.first..run.end { @ids()[start + id - run.first] == id }

    runs.push(Placed { run, start })
    start += run.count()
  }

  runs
}

spec fn hold_exactly(runs: [Placed], ids: [Int]) -> Bool {
  every id: Int { any_has(runs, id) == ids.has(id) }
}

// Whether there are enough identities left for the action's new lines.
pub fn Order.has_room_for(self, action: Action) -> Bool {
  if action is :insert(span) { span.count <= Int.max_value() - @issued } else { true }
}

pub fn Order.apply(edit self, action: Action) {
  require action.is_within(@count()) and @has_room_for(action)
  claim @count() == (old self).count() + action.growth()

  // Each line that's left has the identity that it had, and each new line has a new one.
  claim every position in 0..(old self).count() {
    action.deletes(position) or @ids()[action.destination(position)] == (old self).ids()[position]
  }

  claim every position in 0..@count() {
    if action.creates(position) { @ids()[position] >= old @issued }
  }

  claim @issued == old @issued + max(action.growth(), 0)

  match action {
    :insert(span) => {
      paste(edit @tree, span.start, fresh(@issued, span.count))
      @issued += span.count
    }
    :delete(span) => _ = cut(edit @tree, span)
    :move(span, to) => {
      lines = cut(edit @tree, span)
      paste(edit @tree, to, lines)
    }
  }
}

fn fresh(first: Int, count: Int) -> Tree {
  proved require first >= 0 and count >= 0 and first + count <= Int.max_value()

  if count == 0 { :empty } else { :leaf(Run { first, end: first + count }) }
}

fn cut(edit tree: Tree, span: Span) -> Tree {
  proved require span.is_within(tree.count())

  (before, rest) = split(replace(edit tree, :empty), span.start)
  (lines, after) = split(rest, span.count)
  tree = splice(before, after)
  lines
}

fn paste(edit tree: Tree, at: Int, take lines: Tree) {
  proved require 0 <= at <= tree.count() and tree.count() + lines.count() <= Int.max_value()

  (before, after) = split(replace(edit tree, :empty), at)
  tree = splice(splice(before, lines), after)
}
