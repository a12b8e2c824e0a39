// The filled cells, stored under the identities of their rows and columns. Nothing here knows about
// positions, which is why a rearrangement has nothing to rewrite.
//
// A cell is in the block if the block covers its address, and is loose otherwise. The block grows
// whenever the sheet would have four cells for each of its strips, so its memory is in proportion
// to what has been filled, and it soon takes in all of a sheet that's not very sparse. It always
// starts at identity 0, so the lines that have been deleted count as empty ones.

import ./block { Block, band_of, most_bands, offset_of, lists_its_cells }
import ./grid { Address, Axis, Heading, are_distinct }
import ./loose { Loose }
import ./tree { Run }

// A few strips are allowed from the start, so that a small sheet has no loose cells.
const free_strips = 16

pub type Cells<T: Owned> { pub readonly block: Block<T>, pub readonly loose: Loose<T> }
  claim every at: Address {
    @loose.get(at) is none or (is_address(at) and not @block.covers(at))
  }

// A cell that has been taken out, so that it can be put back.
pub data Taken<T: Owned> { at: Address, value: T }

spec fn is_address(at: Address) -> Bool {
  0 <= at.row < Int.max_value() and 0 <= at.column < Int.max_value()
}

// A cell's value, wherever it's kept.
pub spec fn Cells.at(self, at: Address) -> T? { value_in(@block, @loose, at) }

// Whether there's a cell where a line of the axis meets a line of the other one.
pub spec fn Cells.holds(self, axis: Axis, line: Int, cross: Int) -> Bool {
  @block.holds(axis, line, cross) or @loose.index(axis).holds(line, cross)
}

// A list of all the filled cells' addresses, with none twice, is as long as `count` says.
pub proof fn count_is_right<T: Owned>(cells: Cells<T>, filled: [Address]) {
  require are_distinct(filled)
    and every at: Address { filled.has(at) == (cells.at(at) is not none) }
  claim filled.size == cells.count()

  spec in_block = cells.block.addresses(cells.block.columns.size)
  spec stored = in_block + cells.loose.addresses()
  lists_its_cells(cells.block, cells.block.columns.size)

  // Both lists have the same addresses, and neither has one twice.
  prove every at: Address { stored.has(at) == filled.has(at) }
  pigeonhole(stored, at => at, filled)
  pigeonhole(filled, at => at, stored)
}

pub proof fn holds_the_filled_cells<T: Owned>(cells: Cells<T>, axis: Axis, line: Int, cross: Int) {
  spec at = Address.on(axis, line, cross)

  claim cells.holds(axis, line, cross) == (cells.at(at) is not none)
}

pub proof fn keeps_a_cell_in_one_place<T: Owned>(cells: Cells<T>) {
  claim every row: Int, column: Int {
    not cells.loose.index(:rows).has(row, column)
      or (cells.loose.count() > 0 and not cells.block.holds(:rows, row, column))
  }
}

spec fn value_in<T: Owned>(block: Block<T>, loose: Loose<T>, at: Address) -> T? {
  if block.at(at) is none { loose.get(at) } else { block.at(at) }
}

pub fn Cells.new() -> Cells<T> {
  claim result.count() == 0 and every at: Address { result.at(at) is none }

  Cells { block: Block.new(), loose: Loose.new() }
}

pub fn Cells.count(self) -> Int { @block.count + @loose.count() }

pub inline fn Cells.get(self, at: Address) -> read T? {
  claim identical(result, @at(at))

  if @block.strip(at) is some(strip) { strip.get(offset_of(at.row)) } else { @loose.get(at) }
}

internal inline fn Cells.put(edit self, at: Address, take value: T) {
  proved require is_address(at)
  claim @count() == (old self).count() + Int((old self).at(at) is none)
  claim every other: Address {
    identical(@at(other), if other == at { some(old value) } else { (old self).at(other) })
  }

  if @block.covers(at) or @try_to_cover(at) { @block.put(at, value) } else { @loose.put(at, value) }
}

internal inline fn Cells.remove(edit self, at: Address) -> T? {
  proved require is_address(at)
  claim identical(result, (old self).at(at))
  claim @count() == (old self).count() - Int(result is not none)
  claim every other: Address {
    identical(@at(other), if other == at { none } else { (old self).at(other) })
  }

  if @block.covers(at) { @block.remove(at) } else { @loose.remove(at) }
}

// Frees the cells of some lines.
pub fn Cells.remove_lines(edit self, axis: Axis, lines: Run) {
  claim every at: Address {
    identical(@at(at), if lines.has(at.line(axis)) { none } else { (old self).at(at) })
  }

  @block.remove_lines(axis, lines)
  if @loose.count() > 0 { @loose.remove_run(axis, lines) }
}

// These cells and the taken ones are together just those of `whole`.
pub spec fn Cells.is_rest_of(self, whole: Cells<T>, taken: [Taken<T>]) -> Bool {
  (every cell in taken { identical(whole.at(cell.at), some(cell.value)) }) and every at: Address {
    identical(@at(at), whole.at(at)) or (@at(at) is none and any cell in taken { cell.at == at })
  }
}

pub spec fn Cells.is_same_as(self, other: Cells<T>) -> Bool {
  every at: Address { identical(@at(at), other.at(at)) }
}

// Empties some lines, and adds their cells to a list.
internal fn Cells.take_lines(
  edit self,
  axis: Axis,
  lines: Run,
  edit taken: List<Taken<T>>,
  whole: ProofOnly<Cells<T>>,
) {
  proved require @is_rest_of(whole, taken)
  claim @is_rest_of(whole, taken)
  claim every at: Address {
    identical(@at(at), if lines.has(at.line(axis)) { none } else { (old self).at(at) })
  }

  // The last value is the quickest to remove from a strip.
  filled = @block.filled_on(axis, lines)
  for index, next in reverse filled {
    invariant @is_rest_of(whole, taken) and @has_only_lost(old self, axis, lines)
    invariant every done in index..filled.size { @at(filled[done]) is none }
    invariant every at: Address { @block.at(at) is none or (old @block).at(at) is not none }

    @take_cell(next, edit taken, whole)
  }

  prove every at: Address { @block.at(at) is none or not lines.has(at.line(axis)) }
  if axis is :rows { @block.unmark(lines) }

  while @loose.index(axis).first_from(lines.first, Int.min_value()) is some((line, cross))
      and line < lines.end {
    invariant @is_rest_of(whole, taken) and @has_only_lost(old self, axis, lines)
    invariant every at: Address { @block.at(at) is none or not lines.has(at.line(axis)) }
    decreases @count()

    @take_cell(Address.on(axis, line, cross), edit taken, whole)
  }
}

// Each cell is as it was, or is on one of the lines and has been emptied.
spec fn Cells.has_only_lost(self, earlier: Cells<T>, axis: Axis, lines: Run) -> Bool {
  every at: Address {
    identical(@at(at), earlier.at(at)) or (lines.has(at.line(axis)) and @at(at) is none)
  }
}

inline fn Cells.take_cell(
  edit self,
  at: Address,
  edit taken: List<Taken<T>>,
  whole: ProofOnly<Cells<T>>,
) {
  proved require is_address(at) and @is_rest_of(whole, taken)
  claim @is_rest_of(whole, taken)
  claim @count() == (old self).count() - Int((old self).at(at) is not none)
  claim every other: Address {
    identical(@at(other), if other == at { none } else { (old self).at(other) })
      and (@block.at(other) is none or (old @block).at(other) is not none)
  }

  if @remove(at) is some(value) { taken.push(Taken { at, value }) }
}

internal fn Cells.put_back(edit self, take taken: List<Taken<T>>, whole: ProofOnly<Cells<T>>) {
  proved require @is_rest_of(whole, taken)
  claim @is_same_as(whole)

  while taken.pop() is some(Taken { at, value }) {
    invariant @is_rest_of(whole, taken)
    decreases taken.size

    @put(at, value)
  }
}

// Grows the block to cover an address, unless it would then be too sparse.
fn Cells.try_to_cover(edit self, at: Address) -> Bool {
  proved require is_address(at)
  claim if result { @block.covers(at) } else { identical(self, old self) }
  claim @count() == (old self).count()
  claim every other: Address { identical(@at(other), (old self).at(other)) }

  (height, width) = (@block.size(:rows), @block.size(:columns))
  bands = max(band_of(height), band_of(at.row) + 1)
  new_width = max(width, at.column + 1)
  if bands > most_bands or i128(bands) * new_width > @count() / 4 + free_strips { return false }

  @block.grow(bands, new_width)
  gather(edit @block, edit @loose, :rows, height)
  gather(edit @block, edit @loose, :columns, width)
  true
}

// Moves the loose cells that the block now covers into it, from the lines that it has just gained.
fn gather<T: Owned>(edit block: Block<T>, edit loose: Loose<T>, axis: Axis, first_line: Int) {
  proved require are_apart(block, loose)
  claim is_regrouped(block, loose, old block, old loose)
  claim every at: Address {
    if loose.get(at) is not none and block.covers(at) { at.line(axis) < first_line }
  }

  var next = (first_line, 0)
  while next.0 < block.size(axis)
      and loose.index(axis).first_from(next.0, next.1) is some((line, cross)) {
    invariant is_regrouped(block, loose, old block, old loose)
    invariant next.1 >= 0 and every at: Address {
      if loose.get(at) is not none and block.covers(at) {
        at.line(axis) < first_line or (at.line(axis), at.line(axis.other())) >= next
      }
    }

    decreases (loose.count(), block.size(axis) - min(next.0, block.size(axis)))

    at = Address.on(axis, line, cross)
    if block.covers(at) {
      block.put(at, loose.remove(at) else never)
      next = (line, cross + 1)
    } else {
      next = (line + 1, 0)
    }
  }
}

spec fn are_apart<T: Owned>(block: Block<T>, loose: Loose<T>) -> Bool {
  every at: Address {
    loose.get(at) is none or (is_address(at) and block.at(at) is none)
  }
}

// Some loose cells have gone into the block, and nothing else has changed.
spec fn is_regrouped<T: Owned>(
  block: Block<T>,
  loose: Loose<T>,
  was_block: Block<T>,
  was_loose: Loose<T>,
) -> Bool {
  are_apart(block, loose)
    and block.has_size_of(was_block)
    and block.count + loose.count() == was_block.count + was_loose.count()
    and every at: Address {
      identical(value_in(block, loose, at), value_in(was_block, was_loose, at))
        and (loose.get(at) is none or was_loose.get(at) is not none)
    }
}

pub fn Cells.has_loose_in(self, axis: Axis, line: Int) -> Bool {
  claim result or every cross: Int { not @loose.index(axis).has(line, cross) }

  prove every cross: Int {
    @loose.index(axis).has(line, cross) == (@loose.get(Address.on(axis, line, cross)) is not none)
  }

  @loose.count() > 0 and @loose.index(axis).first_from(line, 0)?.0 == line
}

// Counts a line's cells from `cross` on, by identity, that are all filled or all empty, up to a
// limit.
internal fn Cells.streak(
  self,
  axis: Axis,
  line: Int,
  cross: Int,
  heading: Heading,
  limit: Int,
  is_filled: Bool,
) -> Int {
  proved require line >= 0 and 0 <= cross < Int.max_value() and limit >= 0
  proved require -1 <= heading.reach(cross, limit) <= Int.max_value()
  claim 0 <= result <= limit
  claim result == limit or @holds(axis, line, heading.reach(cross, result)) != is_filled
  claim every other: Int {
    if heading.passes(cross, result, other) { @holds(axis, line, other) == is_filled }
  }

  covered = if line < @block.size(axis) { @block.size(axis.other()) } else { 0 }
  var length = 0
  prove every other: Int {
    not (other < covered and @loose.index(axis).has(line, other))
  }

  // There's a pass for each side of the block's edge.
  while length < limit {
    invariant 0 <= length <= limit
    invariant every other: Int {
      if heading.passes(cross, length, other) { @holds(axis, line, other) == is_filled }
    }

    decreases limit - length

    at = heading.step(cross, length)
    to_edge = match heading {
      :forward => if at < covered { covered - at } else { limit }
      :backward => if at < covered { limit } else { at - covered + 1 }
    }

    most = min(to_edge, limit - length)
    found = if at < covered {
      @block.streak(axis, line, at, heading, most, is_filled)
    } else if is_filled {
      @loose.index(axis).filled_streak(line, at, heading, most)
    } else {
      @loose.index(axis).empty_streak(line, at, heading, most)
    }

    prove every other: Int {
      if heading.passes(at, found, other) { @holds(axis, line, other) == is_filled }
    } by {
      prove heading.reach(at, heading.distance(at, other)) == other
    }

    length += found
    if found < most { break }
  }

  length
}
