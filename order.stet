// The lines of one axis. Each has an identity that it keeps wherever it goes, and that no other
// line ever gets.

import ./action { Action, Span, swapped_by_move }
import ./grid { Heading }
import ./tree { Leaf, Limits, Placed, Run, Tree }

// `issued` counts the identities that have been given out, and so is also the next one.
pub type Order { tree: Tree, count: Int, pub readonly issued: Int }
  claim 0 <= @count <= @issued

pub fn Order.new(count: Int) -> Order {
  require count >= 0
  claim result.count() == count and result.issued == count

  Order { tree: Tree.new(count), count, issued: count }
}

pub fn Order.count(self) -> Int { @count }

// Returns the identity of the line at a position, or none if there's no such line.
pub inline fn Order.id(self, position: Int) -> Int? {
  if not 0 <= position < @count { return none }
  match @tree.find(position) {
    (:listed(ids), offset) => Int(ids[offset])
    (:run(run), offset) => run.first + offset
  }
}

// Returns the leaf that holds a line, and how far into the leaf it is.
pub fn Order.leaf(self, position: Int) -> (Leaf, Int) {
  require 0 <= position < @count

  @tree.find(position)
}

// Returns the identity of a line, and a number of lines from it on that have consecutive
// identities.
pub fn Order.run_toward(self, position: Int, heading: Heading) -> (Int, Int) {
  match @leaf(position) {
    (:run(run), offset) =>
      (run.first + offset, if heading is :forward { run.count() - offset } else { offset + 1 })
    (:listed(ids), offset) => {
      id = Int(ids[offset])
      var length = 1
      while ids.get(heading.step(offset, length)) is some(next)
          and next == heading.step(id, length) {
        length += 1
      }

      (id, length)
    }
  }
}

// Calls `visit` with the runs of identities that make up some lines, in order.
pub inline fn Order.for_each_run(self, lines: Span, visit: fn(Placed)) {
  require lines.is_within(@count)

  end = lines.start + lines.count
  var start = lines.start
  while start < end {
    (first, length) = @run_toward(start, :forward)
    run = Run { first, end: first + min(length, end - start) }
    visit(Placed { run, start })
    start += run.count()
  }
}

pub fn Order.runs(self, lines: Span) -> List<Placed> {
  var runs = List<Placed>()
  @for_each_run(lines, placed => runs.push(placed))
  runs
}

// Whether there are enough identities left for the action's new lines.
pub fn Order.has_room_for(self, action: Action) -> Bool {
  if action is :insert(span) { span.count <= Int.max_value() - @issued } else { true }
}

pub fn Order.apply(edit self, action: Action, limits: Limits = Limits {}) {
  require action.is_within(@count) and @has_room_for(action)
  claim @count() == (old self).count() + action.growth()
  claim @issued == old @issued + max(action.growth(), 0)

  if action.span().count == 0 { return }
  match action {
    :insert(span) => {
      @tree.apply(:insert(span.start, Run { first: @issued, end: @issued + span.count }), limits)
      @count += span.count
      @issued += span.count
    }
    :delete(span) => {
      @tree.apply(:delete(span.start, span.start + span.count), limits)
      @count -= span.count
    }
    :move(span, to) => if to != span.start {
      (low, middle, high) = swapped_by_move(span, to)
      @tree.apply(:swap(low, middle, high), limits)
    }
  }
}
