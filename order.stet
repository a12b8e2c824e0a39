// The lines of one axis. Each has an identity that it keeps wherever it goes, and that no other
// line ever gets. A deleted line can be put back, under the identity that it had.

import ./action { Action, Span, swapped_by_move }
import ./grid { Heading, Rect, are_distinct }
import ./tree { Leaf, Limits, Placed, Run, Tree }

// `issued` counts the identities that have been given out, and so is also the next one.
pub type Order { tree: Tree, count: Int, pub readonly issued: Int, edits: Size = 0 }
  claim @tree.is_valid() and @count == @tree.ids().size and @count <= @issued
  claim every id in @tree.ids() { 0 <= id < @issued }
  claim are_distinct(@tree.ids())

// The identities in order.
pub spec fn Order.ids(self) -> [Int] { @tree.ids() }

pub fn Order.new(count: Int) -> Order {
  require count >= 0
  claim result.count() == count and result.issued == count

  Order { tree: Tree.new(count), count, issued: count }
}

pub fn Order.count(self) -> Int { @count }

// Returns the identity of the line at a position, or none if there's no such line.
pub inline fn Order.id(self, position: Int) -> Int? {
  claim if 0 <= position < @count { result == @ids()[position] } else { result is none }

  if not 0 <= position < @count { return none }
  match @tree.find(position) {
    (:listed(ids), offset) => Int(ids[offset])
    (:run(run), offset) => run.first + offset
  }
}

// Returns the leaf that holds a line, and how far into the leaf it is.
pub fn Order.leaf(self, position: Int) -> (Leaf, Int) {
  require 0 <= position < @count
  claim 0 <= result.1 < result.0.ids().size and result.0.is_at(@ids(), position - result.1)

  @tree.find(position)
}

// Returns the identity of a line, and a number of lines from it on that have consecutive
// identities.
pub fn Order.run_toward(self, position: Int, heading: Heading) -> (Int, Int) {
  require 0 <= position < @count
  claim result.1 > 0 and -1 <= heading.reach(position, result.1) <= @count
  claim result.0 >= 0 and -1 <= heading.reach(result.0, result.1) <= @issued
  claim every i in 0..result.1 {
    @ids()[heading.reach(position, i)] == heading.reach(result.0, i)
  }

  match @leaf(position) {
    (:run(run), offset) =>
      (run.first + offset, if heading is :forward { run.count() - offset } else { offset + 1 })
    (:listed(ids), offset) => {
      id = Int(ids[offset])
      var length = 1
      while ids.get(heading.step(offset, length)) is some(next)
          and next == heading.step(id, length) {
        decreases ids.size - length

        length += 1
      }

      (id, length)
    }
  }
}

// Whether one of some lines has an identity below a limit.
pub fn Order.has_id_below(self, lines: Span, limit: Int) -> Bool {
  require lines.is_within(@count)
  claim result
    == any position in lines.start..lines.start + lines.count { @ids()[position] < limit }

  end = lines.start + lines.count
  var start = lines.start
  while start < end {
    invariant every position in lines.start..start { @ids()[position] >= limit }
    decreases end - start

    if @id(start) is some(id) and id < limit { return true }
    (_, length) = @run_toward(start, :forward)
    start += min(length, end - start)
  }

  false
}

// Returns the runs of identities that make up some lines, in order.
pub fn Order.runs(self, lines: Span) -> List<Placed> {
  require lines.is_within(@count)
  claim @is_made_of(lines, result)

  end = lines.start + lines.count
  var runs = List<Placed>(), start = lines.start
  while start < end {
    decreases end - start

    (first, length) = @run_toward(start, :forward)
    run = Run { first, end: first + min(length, end - start) }
    runs.push(Placed { run, start })
    start += run.count()
  }

  runs
}

// The runs are in order, and have the positions and identities of these lines and of no others.
pub spec fn Order.is_made_of(self, lines: Span, runs: [Placed]) -> Bool {
  (every placed in runs {
    lines.start <= placed.start and placed.end() <= lines.start + lines.count and @has_run(placed)
  })
    and (every j in 0..runs.size {
      every i in 0..j { runs[i].end() <= runs[j].start }
    })
    and every position in lines.start..lines.start + lines.count {
      any placed in runs { placed.has_position(position) }
    }
}

// Whether one of the lines has this identity.
pub spec fn Order.has_in(self, lines: Span, id: Int) -> Bool {
  any line in 0..@ids().size { lines.has(line) and @ids()[line] == id }
}

pub proof fn runs_hold_the_lines(order: Order, lines: Span, runs: [Placed], id: Int) {
  require order.is_made_of(lines, runs)
  claim order.has_in(lines, id) == any i in 0..runs.size { runs[i].run.has(id) }

  if runs.first_where(placed => placed.run.has(id)) is some(placed) {
    prove order.ids()[placed.start + id - placed.run.first] == id
  }
}

pub proof fn runs_leave_no_gap(order: Order, lines: Span, runs: [Placed], index: Int) {
  spec end = if index == 0 { lines.start } else { runs[index - 1].end() }
  spec next = if index == runs.size { lines.start + lines.count } else { runs[index].start }

  require order.is_made_of(lines, runs) and lines.count >= 0 and 0 <= index <= runs.size

  claim end == next

  prove every i in 0..runs.size { not (end < next and runs[i].has_position(end)) }
}

pub proof fn deletion_leaves_the_others(before: Order, lines: Span, after: Order) {
  spec action = Action.delete(lines)

  require action.takes(before.ids(), after.ids())

  claim every id: Int {
    after.ids().has(id) == (before.ids().has(id) and not before.has_in(lines, id))
  } by {
    if after.ids().find(id) is some(position) {
      prove action.destination(action.opposite().destination(position)) == position
    }
  }
}

pub spec fn Order.has_run(self, placed: Placed) -> Bool {
  placed.end() <= @ids().size and every position in placed.start..placed.end() {
    @ids()[position] == placed.run.first + (position - placed.start)
  }
}

// Whether there are enough identities left for the action's new lines.
pub fn Order.has_room_for(self, action: Action) -> Bool {
  if action is :insert(span) { span.count <= Int.max_value() - @issued } else { true }
}

pub fn Order.apply(edit self, action: Action, limits: Limits = Limits {}) {
  require action.is_within(@count) and @has_room_for(action)
  claim @count() == (old self).count() + action.growth()
  claim @issued == old @issued + max(action.growth(), 0)

  // Each line that's left has the identity that it had, and each new line has a new one.
  claim every position in 0..old @count {
    action.deletes(position) or @ids()[action.destination(position)] == (old self).ids()[position]
  }

  claim every position in 0..@count {
    if action.creates(position) { @ids()[position] >= old @issued }
  }

  if action.span().count == 0 { return }
  @edits += 1
  affordable = limits.afforded_by(@edits, @count)
  match action {
    :insert(span) => {
      @tree.apply(
        :insert(span.start, Run { first: @issued, end: @issued + span.count }),
        affordable,
      )
      @count += span.count
      @issued += span.count
    }
    :delete(span) => {
      @tree.apply(:delete(span.start, span.start + span.count), affordable)
      @count -= span.count
    }
    :move(span, to) => if to != span.start {
      (low, middle, high) = swapped_by_move(span, to)
      @tree.apply(:swap(low, middle, high), affordable)
    }
  }
}

// Puts back some lines that were deleted, given what `runs` returned for them. This uses up no
// identities.
internal fn Order.put_back(edit self, runs: [Placed], lines: Span, whole: ProofOnly<Order>) {
  proved require lines.is_within(whole.count()) and whole.is_made_of(lines, runs)
  proved require Action.insert(lines).takes(@ids(), whole.ids()) and whole.issued <= @issued
  claim @ids() == whole.ids() and @issued == old @issued

  limits = Limits {}.afforded_by(@edits, @count + lines.count)
  spec later = whole.ids()[lines.start + lines.count..]
  for done, placed in runs {
    invariant @tree.ids()
      == whole.ids()[..if done == 0 { lines.start } else { runs[done - 1].end() }] + later

    proof runs_leave_no_gap(whole, lines, runs, done)
    prove whole.ids()[..placed.end()]
      == whole.ids()[..placed.start] + range_list(placed.run.first, placed.run.end)
    @tree.apply(:insert(placed.start, placed.run), limits)
  }

  @count += lines.count
}

// Whether the rectangle is inside a sheet that has these lines.
pub spec fn is_on(rect: Rect, rows: Order, columns: Order) -> Bool {
  0 <= rect.top <= rect.top + rect.height <= rows.count()
    and 0 <= rect.left <= rect.left + rect.width <= columns.count()
}
