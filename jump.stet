// Finds where a jump along one line ends.

import ./block { Column }
import ./cells { Cells }
import ./grid { Address, Axis, Heading }
import ./order { Order }

// One row or column, as a series of cells that are filled or empty. `crossing` is the other axis,
// which gives the cells their order.
pub data Lane<T: Owned> { axis: Axis, line: Int, cells: read Cells<T>, crossing: read Order }

pub fn Lane.is_filled(self, position: Int) -> Bool {
  @crossing.id(position) is some(cross) and @cells.get(Address.on(@axis, @line, cross)) is not none
}

// Returns the number of cells that a jump from `start` travels.
pub fn Lane.jump_length(self, start: Int, heading: Heading) -> Int {
  require 0 <= start < @crossing.count()

  room = match heading {
    :forward => @crossing.count() - 1 - start
    :backward => start
  }

  if room == 0 { return 0 }
  next = heading.step(start, 1)
  is_in_block = @is_filled(start) and @is_filled(next)
  length = @streak(next, heading, room, is_in_block)
  if is_in_block { length } else { min(length + 1, room) }
}

// Counts the cells from `start` to the edge, which is `limit` away, for as long as they're all
// filled or all empty. The first of them is filled if `is_filled` is true.
fn Lane.streak(self, start: Int, heading: Heading, limit: Int, is_filled: Bool) -> Int {
  block = @cells.block
  is_all_in_block = not @cells.has_loose_in(@axis, @line)
  column: read Column<T>? = if is_all_in_block and @axis is :columns {
    block.columns.get(@line)
  } else {
    none
  }

  if is_all_in_block and (@line >= block.size(@axis) or column?.count == 0) { return limit }

  var length = 0
  while length < limit {
    position = heading.step(start, length)
    (found, most) = if column is some(whole)
        and @crossing.leaf(position) is (:listed(ids), offset) {
      // A list's runs are short, so it's quicker to test each of its rows than to find them.
      rows = if heading is :forward { ids[offset..] } else { ids[..=offset] }
      (whole.streak_in(rows, heading, is_filled), rows.size)
    } else {
      (id, run_length) = @crossing.run_toward(position, heading)
      (@cells.streak(@axis, @line, id, heading, run_length, is_filled), run_length)
    }

    length += found
    if found < most { break }
  }

  length
}
