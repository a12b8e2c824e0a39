// Finds where a jump along one line ends.

import ./grid { Heading }
import ./index { Index }
import ./order { Order }

// One row or column, as a series of cells that are filled or empty. `crossing` is the other axis,
// which gives the cells their order.
pub data Lane { line: Int, index: read Index, crossing: read Order }

pub fn Lane.is_filled(self, position: Int) -> Bool {
  @crossing.id(position) is some(cross) and @index.has(@line, cross)
}

// Returns the number of cells that a jump from `start` travels.
pub fn Lane.jump_length(self, start: Int, heading: Heading) -> Int {
  require 0 <= start < @crossing.count()

  room = match heading {
    :forward => @crossing.count() - 1 - start
    :backward => start
  }

  if room == 0 { return 0 }
  next = heading.step(start, 1)
  if @is_filled(start) and @is_filled(next) { return @streak(next, heading, room, true) }
  min(@streak(next, heading, room, false) + 1, room)
}

// Counts the cells from `start` on that are all filled, or all empty, up to a limit. It asks the
// index once for each run of identities, so a long gap costs no more than a short one.
fn Lane.streak(self, start: Int, heading: Heading, limit: Int, is_filled: Bool) -> Int {
  var length = 0
  while length < limit {
    (id, run_length) = @crossing.run_toward(heading.step(start, length), heading)
    found = if is_filled {
      @index.filled_streak(@line, id, heading, run_length)
    } else {
      @index.empty_streak(@line, id, heading, run_length)
    }

    length += found
    if found < run_length { break }
  }

  length
}
