// Finds where a jump along one line ends.

import ./block { Column, empty_column_has_no_cells }
import ./cells { Cells, holds_the_filled_cells }
import ./grid { Address, Axis, Heading }
import ./order { Order }

// One row or column, as a series of cells that are filled or empty. `crossing` is the other axis,
// which gives the cells their order.
pub data Lane<T: Owned> { axis: Axis, line: Int, cells: read Cells<T>, crossing: read Order }

fn Lane.is_filled(self, position: Int) -> Bool {
  claim result == @holds(position)

  cross = @crossing.id(position) else return false
  @cells.get(Address.on(@axis, @line, cross)) is not none
}

// Returns the number of cells that a jump from `start` travels.
internal fn Lane.jump_length(self, start: Int, heading: Heading) -> Int {
  proved require @line >= 0 and 0 <= start < @crossing.count()
  claim @is_jump(start, heading, result)

  room = match heading {
    :forward => @crossing.count() - 1 - start
    :backward => start
  }

  if room == 0 { return 0 }
  next = heading.step(start, 1)
  is_in_block = @is_filled(start) and @is_filled(next)
  length = @streak(next, heading, room, is_in_block)

  if is_in_block { length } else { min(length + 1, room) }
}

// Counts the cells from `start` to the edge, which is `limit` away, for as long as they're all
// filled or all empty. The first of them is filled if `is_filled` is true.
fn Lane.streak(self, start: Int, heading: Heading, limit: Int, is_filled: Bool) -> Int {
  proved require @line >= 0 and 0 <= start < @crossing.count()
  proved require heading.reach(start, limit)
    == if heading is :forward { @crossing.count() } else { -1 }
  proved require not is_filled or @holds(start)
  claim @is_streak(start, heading, limit, is_filled, result)

  packed = @cells.packed
  is_all_packed = not @cells.has_loose_in(@axis, @line)
  column: read Column<T>? = if is_all_packed and @axis is :columns {
    packed.column(@line)
  } else {
    none
  }

  proof if column is some(whole) { empty_column_has_no_cells(whole) }
  is_empty = if @axis is :rows { @line >= packed.block.height } else { (column?.count else 0) == 0 }
  if is_all_packed and is_empty { return limit }

  var length = 0
  while length < limit {
    invariant 0 <= length <= limit
    invariant every other: Int {
      if heading.passes(start, length, other) { @holds(other) == is_filled }
    }

    decreases limit - length

    position = heading.step(start, length)
    (found, most) = if column is some(whole)
        and @crossing.leaf(position) is (:listed(ids), offset) {
      @streak_in_list(whole, ids, offset, proof_only(position), heading, is_filled)
    } else {
      @streak_in_run(position, heading, is_filled)
    }

    length += found
    if found < most { break }
  }

  length
}

// A list's runs are short, so it's quicker to test each of its rows than to find them. This and the
// next return the streak's length, and the most that it could have been.
inline fn Lane.streak_in_list(
  self,
  column: Column<T>,
  ids: [u32],
  offset: Int,
  position: ProofOnly<Int>,
  heading: Heading,
  is_filled: Bool,
) -> (Int, Int) {
  proved require 0 <= offset < ids.size and 0 <= position - offset <= @crossing.count() - ids.size
  proved require every other in position - offset..position - offset + ids.size {
    @holds(other) == column.holds(ids[other - position + offset])
  }

  claim @is_streak(position, heading, result.1, is_filled, result.0)
    and @has_room(position, heading, result.1)

  rows = if heading is :forward { ids[offset..] } else { ids[..=offset] }
  spec first = if heading is :forward { position } else { position - offset }
  prove every other in first..first + rows.size {
    @holds(other) == column.holds(rows[other - first])
  }

  (column.streak_in(rows, heading, is_filled), rows.size)
}

inline fn Lane.streak_in_run(self, position: Int, heading: Heading, is_filled: Bool) -> (Int, Int) {
  proved require @line >= 0 and 0 <= position < @crossing.count()
  claim @is_streak(position, heading, result.1, is_filled, result.0)
    and @has_room(position, heading, result.1)

  (id, length) = @crossing.run_toward(position, heading)
  prove every other: Int {
    if heading.passes(position, length, other) { @crossing.ids()[other] == id + other - position }
  }

  (@cells.streak(@axis, @line, id, heading, length, is_filled), length)
}

pub spec fn Lane.holds(self, position: Int) -> Bool {
  0 <= position < @crossing.count() and @cells.holds(@axis, @line, @crossing.ids()[position])
}

spec fn Lane.has_room(self, start: Int, heading: Heading, count: Int) -> Bool {
  count > 0 and -1 <= heading.reach(start, count) <= @crossing.count()
}

spec fn Lane.is_streak(
  self,
  start: Int,
  heading: Heading,
  limit: Int,
  is_filled: Bool,
  length: Int,
) -> Bool {
  0 <= length <= limit
    and (every other: Int {
      if heading.passes(start, length, other) { @holds(other) == is_filled }
    })
    and (length == limit or @holds(heading.reach(start, length)) != is_filled)
}

pub spec fn Lane.is_jump(self, start: Int, heading: Heading, length: Int) -> Bool {
  end = heading.reach(start, length)
  beyond = heading.reach(start, length + 1)
  is_at_edge = not 0 <= beyond < @crossing.count()
  length >= 0
    and 0 <= end < @crossing.count()
    and (length > 0 or is_at_edge)
    and if @holds(start) and @holds(heading.reach(start, 1)) {
      (every i in 0..=length { @holds(heading.reach(start, i)) }) and not @holds(beyond)
    } else {
      (every i in 1..length { not @holds(heading.reach(start, i)) }) and (@holds(end) or is_at_edge)
    }
}
