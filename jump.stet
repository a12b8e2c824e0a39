// Finds where a jump along one line ends.

import ./grid { Heading }
import ./index { Index }
import ./order { Order }

// One row or column, as a series of cells that are filled or empty. `crossing` is the other axis,
// which gives the cells their order.
pub data Lane { line: Int, index: read Index, crossing: read Order }

pub fn Lane.is_filled(self, position: Int) -> Bool {
  @crossing.id(position) is some(cross) and @index.has(@line, cross)
}

// Returns the number of cells that a jump from `start` travels.
pub fn Lane.jump_length(self, start: Int, heading: Heading) -> Int {
  require 0 <= start < @crossing.count()
  claim @is_jump(start, heading, result)

  room = match heading {
    :forward => @crossing.count() - 1 - start
    :backward => start
  }

  if room == 0 { return 0 }
  next = heading.step(start, 1)
  is_in_block = @is_filled(start) and @is_filled(next)
  length = @streak(next, heading, room, is_in_block)
  prove every i in 1..=length { @holds(heading.reach(start, i)) == is_in_block } by {
    prove @holds(heading.reach(next, i - 1)) == is_in_block
  }

  if is_in_block { length } else { min(length + 1, room) }
}

// Counts the cells from `start` on that are all filled, or all empty, up to a limit. It asks the
// index once for each run of identities, so a long gap costs no more than a short one.
fn Lane.streak(self, start: Int, heading: Heading, limit: Int, is_filled: Bool) -> Int {
  proved require 0 <= start < @crossing.count() and limit >= 0
  proved require heading.reach(start, limit)
    == if heading is :forward { @crossing.count() } else { -1 }
  claim 0 <= result <= limit
  claim every i in 0..result { @holds(heading.reach(start, i)) == is_filled }
  claim result == limit or @holds(heading.reach(start, result)) != is_filled

  var length = 0
  while length < limit {
    invariant 0 <= length <= limit
    invariant every i in 0..length { @holds(heading.reach(start, i)) == is_filled }

    (id, run_length) = @crossing.run_toward(heading.step(start, length), heading)
    found = if is_filled {
      @index.filled_streak(@line, id, heading, run_length)
    } else {
      @index.empty_streak(@line, id, heading, run_length)
    }

    // The run's identities are those of the next positions.
    prove every i in length..length + found { @holds(heading.reach(start, i)) == is_filled } by {
      prove @crossing.ids()[heading.reach(heading.reach(start, length), i - length)]
        == heading.reach(id, i - length)
    }

    length += found
    if found < run_length { break }
  }

  length
}

pub spec fn Lane.holds(self, position: Int) -> Bool {
  0 <= position < @crossing.count() and @index.holds(@line, @crossing.ids()[position])
}

pub spec fn Lane.is_jump(self, start: Int, heading: Heading, length: Int) -> Bool {
  end = heading.reach(start, length)
  beyond = heading.reach(start, length + 1)
  is_at_edge = not 0 <= beyond < @crossing.count()
  length >= 0
    and 0 <= end < @crossing.count()
    and (length > 0 or is_at_edge)
    and if @holds(start) and @holds(heading.reach(start, 1)) {
      (every i in 0..=length { @holds(heading.reach(start, i)) }) and not @holds(beyond)
    } else {
      (every i in 1..length { not @holds(heading.reach(start, i)) }) and (@holds(end) or is_at_edge)
    }
}
