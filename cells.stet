// The filled cells, stored under the identities of their rows and columns. Nothing here knows about
// positions, which is why a rearrangement has nothing to rewrite.
//
// A cell is packed in a strip if the layout covers its address, and is loose otherwise. What gets
// covered is decided in budget.stet.

import ./block { Height, offset_of }
import ./budget { Budget, growth_for, heights_to_keep }
import ./grid { Address, Axis, Heading, are_distinct }
import ./loose { Loose }
import ./packed { Packed, lists_the_packed_cells }
import ./tree { Run }

pub type Cells<T: Owned> {
  pub readonly packed: Packed<T>,
  pub readonly loose: Loose<T>,
  budget: Budget = Budget.new(),
}
  claim every at: Address {
    @loose.get(at) is none or (at.is_valid() and not @packed.layout.covers(at))
  }

// A cell that has been taken out, so that it can be put back.
pub data Taken<T: Owned> { at: Address, value: T }

// A cell's value, wherever it's kept.
pub spec fn Cells.at(self, at: Address) -> T? { value_in(@packed, @loose, at) }

// Whether there's a cell where a line of the axis meets a line of the other one.
pub spec fn Cells.holds(self, axis: Axis, line: Int, cross: Int) -> Bool {
  @packed.holds(axis, line, cross) or @loose.index(axis).holds(line, cross)
}

// A list of all the filled cells' addresses, with none twice, is as long as `count` says.
pub proof fn count_is_right<T: Owned>(cells: Cells<T>, filled: [Address]) {
  require are_distinct(filled)
    and every at: Address { filled.has(at) == (cells.at(at) is not none) }
  claim filled.size == cells.count()

  spec stored = cells.packed.addresses() + cells.loose.addresses()
  lists_the_packed_cells(cells.packed)

  // Both lists have the same addresses, and neither has one twice.
  prove every at: Address { stored.has(at) == filled.has(at) }
  pigeonhole(stored, at => at, filled)
  pigeonhole(filled, at => at, stored)
}

pub proof fn holds_the_filled_cells<T: Owned>(cells: Cells<T>, axis: Axis, line: Int, cross: Int) {
  spec at = Address.on(axis, line, cross)

  claim cells.holds(axis, line, cross) == (cells.at(at) is not none)
}

pub proof fn keeps_a_cell_in_one_place<T: Owned>(cells: Cells<T>) {
  claim every row: Int, column: Int {
    not cells.loose.index(:rows).has(row, column)
      or (cells.loose.count() > 0 and not cells.packed.holds(:rows, row, column))
  } by {
    if cells.loose.index(:rows).has(row, column) {
      holds_the_filled_cells(cells, :rows, row, column)
    }
  }
}

spec fn value_in<T: Owned>(packed: Packed<T>, loose: Loose<T>, at: Address) -> T? {
  if packed.at(at) is none { loose.get(at) } else { packed.at(at) }
}

pub fn Cells.new() -> Cells<T> {
  claim result.count() == 0 and every at: Address { result.at(at) is none }

  Cells { packed: Packed.new(), loose: Loose.new() }
}

pub fn Cells.count(self) -> Int { @packed.count() + @loose.count() }

pub inline fn Cells.get(self, at: Address) -> read T? {
  claim identical(result, @at(at))

  if @packed.strip(at) is some(strip) { strip.get(offset_of(at.row)) } else { @loose.get(at) }
}

internal inline fn Cells.put(edit self, at: Address, take value: T) {
  proved require at.is_valid()
  claim @count() == (old self).count() + Int((old self).at(at) is none)
  claim every other: Address {
    identical(@at(other), if other == at { some(old value) } else { (old self).at(other) })
  }

  inner = @packed.layout.find(at) else @try_to_cover(at) else return @loose.put(at, value)
  @packed.put(proof_only(at), inner, value)
}

internal inline fn Cells.remove(edit self, at: Address) -> T? {
  proved require at.is_valid()
  claim identical(result, (old self).at(at))
  claim @count() == (old self).count() - Int(result is not none)
  claim every other: Address {
    identical(@at(other), if other == at { none } else { (old self).at(other) })
  }

  @budget.note_held(@count())
  inner = @packed.layout.find(at) else return @loose.remove(at)
  @packed.remove(proof_only(at), inner)
}

// Frees the cells of some lines.
pub fn Cells.remove_lines(edit self, axis: Axis, lines: Run) {
  claim every at: Address {
    identical(@at(at), if lines.has(at.line(axis)) { none } else { (old self).at(at) })
  }

  @budget.note_held(@count())
  @packed.remove_lines(axis, lines)
  if @loose.count() > 0 { @loose.remove_run(axis, lines) }
}

// These cells and the taken ones are together just those of `whole`.
pub spec fn Cells.is_rest_of(self, whole: Cells<T>, taken: [Taken<T>]) -> Bool {
  (every cell in taken { identical(whole.at(cell.at), some(cell.value)) }) and every at: Address {
    identical(@at(at), whole.at(at)) or (@at(at) is none and any cell in taken { cell.at == at })
  }
}

pub spec fn Cells.is_same_as(self, other: Cells<T>) -> Bool {
  every at: Address { identical(@at(at), other.at(at)) }
}

// Empties some lines, and adds their cells to a list.
internal fn Cells.take_lines(
  edit self,
  axis: Axis,
  lines: Run,
  edit taken: List<Taken<T>>,
  whole: ProofOnly<Cells<T>>,
) {
  proved require @is_rest_of(whole, taken)
  claim @is_rest_of(whole, taken)
  claim every at: Address {
    identical(@at(at), if lines.has(at.line(axis)) { none } else { (old self).at(at) })
  }

  // The last value is the quickest to remove from a strip.
  filled = @packed.filled_on(axis, lines)
  for index, next in reverse filled {
    invariant @is_rest_of(whole, taken) and @has_only_lost(old self, axis, lines)
    invariant every done in index..filled.size { @at(filled[done]) is none }
    invariant every at: Address { @packed.at(at) is none or (old @packed).at(at) is not none }

    @take_cell(next, edit taken, whole)
  }

  prove every at: Address { @packed.at(at) is none or not lines.has(at.line(axis)) }
  if axis is :rows { @packed.unmark(lines) }

  while @loose.index(axis).first_from(lines.first, Int.min_value()) is some((line, cross))
      and line < lines.end {
    invariant @is_rest_of(whole, taken) and @has_only_lost(old self, axis, lines)
    invariant every at: Address { @packed.at(at) is none or not lines.has(at.line(axis)) }
    decreases @count()

    @take_cell(Address.on(axis, line, cross), edit taken, whole)
  }
}

// Each cell is as it was, or is on one of the lines and has been emptied.
spec fn Cells.has_only_lost(self, earlier: Cells<T>, axis: Axis, lines: Run) -> Bool {
  every at: Address {
    identical(@at(at), earlier.at(at)) or (lines.has(at.line(axis)) and @at(at) is none)
  }
}

inline fn Cells.take_cell(
  edit self,
  at: Address,
  edit taken: List<Taken<T>>,
  whole: ProofOnly<Cells<T>>,
) {
  proved require at.is_valid() and @is_rest_of(whole, taken)
  claim @is_rest_of(whole, taken)
  claim @count() == (old self).count() - Int((old self).at(at) is not none)
  claim every other: Address {
    identical(@at(other), if other == at { none } else { (old self).at(other) })
      and (@packed.at(other) is none or (old @packed).at(other) is not none)
  }

  if @remove(at) is some(value) { taken.push(Taken { at, value }) }
}

internal fn Cells.put_back(edit self, take taken: List<Taken<T>>, whole: ProofOnly<Cells<T>>) {
  proved require @is_rest_of(whole, taken)
  claim @is_same_as(whole)

  while taken.pop() is some(Taken { at, value }) {
    invariant @is_rest_of(whole, taken)
    decreases taken.size

    @put(at, value)
  }
}

// Covers an address and returns its place in the block, unless that would then be too sparse.
fn Cells.try_to_cover(edit self, at: Address) -> Address? {
  proved require at.is_valid() and not @packed.layout.covers(at)
  claim if result is some(inner) {
    @packed.layout.leads(at, inner)
  } else {
    not @packed.layout.covers(at)
  }

  claim @count() == (old self).count() and @is_same_as(old self)

  if @budget.is_overspent(@count()) { @cut_back() }
  match try growth_for(@packed, @loose, at) {
    :corner(height, width) => {
      (old_height, old_width) = (@packed.layout.height, @packed.layout.width)
      @packed.grow_corner(height, width)
      gather(edit @packed, edit @loose, :rows, old_height)
      gather(edit @packed, edit @loose, :columns, old_width)
    }
    :column(height) => {
      @budget.charge(@packed, at.column, height)
      @packed.deepen(at.column, height)
      gather_column(edit @packed, edit @loose, at.column)
    }
  }

  @packed.layout.find(at)
}

// Moves the loose cells that are now in the corner into strips, from the lines that it just gained.
fn gather<T: Owned>(edit packed: Packed<T>, edit loose: Loose<T>, axis: Axis, first_line: Int) {
  proved require are_apart(packed, loose)
  claim is_regrouped(packed, loose, old packed, old loose)
  claim every at: Address {
    if loose.get(at) is not none and packed.layout.is_in_corner(at) { at.line(axis) < first_line }
  }

  end = if axis is :rows { packed.layout.height } else { packed.layout.width }
  var next = (first_line, 0)
  while next.0 < end and loose.index(axis).first_from(next.0, next.1) is some((line, cross)) {
    invariant is_regrouped(packed, loose, old packed, old loose)
    invariant next.1 >= 0 and every at: Address {
      if loose.get(at) is not none and packed.layout.is_in_corner(at) {
        at.line(axis) < first_line or (at.line(axis), at.line(axis.other())) >= next
      }
    }

    decreases (loose.count(), end - min(next.0, end))

    at = Address.on(axis, line, cross)
    if packed.layout.find(at) is some(inner) {
      packed.put(proof_only(at), inner, loose.remove(at) else never)
      next = (line, cross + 1)
    } else {
      next = (line + 1, 0)
    }
  }
}

// Moves a column's loose cells into strips, as far down as it's now covered.
fn gather_column<T: Owned>(edit packed: Packed<T>, edit loose: Loose<T>, column: Int) {
  proved require are_apart(packed, loose)
  claim is_regrouped(packed, loose, old packed, old loose)
  claim every at: Address {
    if loose.get(at) is not none and packed.layout.covers(at) { at.column != column }
  }

  while loose.index(:columns).first_from(column, 0) is some((line, row)) and line == column {
    invariant is_regrouped(packed, loose, old packed, old loose)
    decreases loose.count()

    at = Address { row, column }
    inner = packed.layout.find(at) else return
    packed.put(proof_only(at), inner, loose.remove(at) else never)
  }
}

// Shortens each tall column to the height that its cells still pay for.
fn Cells.cut_back(edit self) {
  claim @count() == (old self).count() and @is_same_as(old self) and @budget.is_settled()
  claim every at: Address {
    (old @packed).layout.covers(at) or not @packed.layout.covers(at)
  }

  for slot, height in heights_to_keep(@packed.block) {
    invariant @count() == (old self).count() and @is_same_as(old self)
    invariant every at: Address {
      (old @packed).layout.covers(at) or not @packed.layout.covers(at)
    }

    if @packed.layout.id(slot) is some(column) and height < @packed.layout.own_height(column) {
      scatter_column(edit @packed, edit @loose, column, height)
      @packed.shorten(column, height)
    }
  }

  @packed.trim()
  @budget.settle()
}

// Makes loose the cells that a column would no longer cover, if it were shortened to a height.
fn scatter_column<T: Owned>(
  edit packed: Packed<T>,
  edit loose: Loose<T>,
  column: Int,
  height: Height,
) {
  proved require 0 <= column < Int.max_value() and are_apart(packed, loose)
  claim is_scattered(packed, loose, old packed, old loose, column, height)
  claim every at: Address {
    packed.at(at) is none or not packed.layout.would_uncover(column, height, at)
  }

  // The last value is the quickest to remove from a strip.
  filled = packed.filled_on(:columns, Run { first: column, end: column + 1 })
  for index, at in reverse filled {
    invariant is_scattered(packed, loose, old packed, old loose, column, height)
    invariant every done in index..filled.size {
      packed.at(filled[done]) is none
        or not packed.layout.would_uncover(column, height, filled[done])
    }

    if packed.layout.would_uncover(column, height, at)
        and packed.layout.find(at) is some(inner)
        and packed.remove(proof_only(at), inner) is some(value) {
      loose.put(at, value)
    }
  }
}

spec fn are_apart<T: Owned>(packed: Packed<T>, loose: Loose<T>) -> Bool {
  every at: Address {
    loose.get(at) is none or (at.is_valid() and packed.at(at) is none)
  }
}

// Some loose cells have gone into strips, and nothing else has changed.
spec fn is_regrouped<T: Owned>(
  packed: Packed<T>,
  loose: Loose<T>,
  was_packed: Packed<T>,
  was_loose: Loose<T>,
) -> Bool {
  are_apart(packed, loose)
    and identical(packed.layout, was_packed.layout)
    and packed.count() + loose.count() == was_packed.count() + was_loose.count()
    and every at: Address {
      identical(value_in(packed, loose, at), value_in(was_packed, was_loose, at))
        and (loose.get(at) is none or was_loose.get(at) is not none)
    }
}

// Some cells that a shortened column wouldn't cover have become loose, and nothing else has
// changed.
spec fn is_scattered<T: Owned>(
  packed: Packed<T>,
  loose: Loose<T>,
  was_packed: Packed<T>,
  was_loose: Loose<T>,
  column: Int,
  height: Height,
) -> Bool {
  are_apart(packed, loose)
    and is_regrouped(was_packed, was_loose, packed, loose)
    and every at: Address {
      loose.get(at) is none
        or was_loose.get(at) is not none
        or packed.layout.would_uncover(column, height, at)
    }
}

pub fn Cells.has_loose_in(self, axis: Axis, line: Int) -> Bool {
  claim result or every cross: Int { not @loose.index(axis).has(line, cross) }

  prove every cross: Int {
    @loose.index(axis).has(line, cross) == (@loose.get(Address.on(axis, line, cross)) is not none)
  }

  @loose.count() > 0 and @loose.index(axis).first_from(line, 0)?.0 == line
}

// Counts a line's cells from `cross` on, by identity, that are all filled or all empty, up to a
// limit.
internal fn Cells.streak(
  self,
  axis: Axis,
  line: Int,
  cross: Int,
  heading: Heading,
  limit: Int,
  is_filled: Bool,
) -> Int {
  proved require line >= 0 and 0 <= cross < Int.max_value() and limit >= 0
  proved require -1 <= heading.reach(cross, limit) <= Int.max_value()
  claim 0 <= result <= limit
  claim result == limit or @holds(axis, line, heading.reach(cross, result)) != is_filled
  claim every other: Int {
    if heading.passes(cross, result, other) { @holds(axis, line, other) == is_filled }
  }

  // There's a pass for each stretch that's covered, or that isn't.
  var length = 0
  while length < limit {
    invariant 0 <= length <= limit
    invariant every other: Int {
      if heading.passes(cross, length, other) { @holds(axis, line, other) == is_filled }
    }

    decreases limit - length

    at = heading.step(cross, length)
    (found, is_over) = if @packed.layout.find(Address.on(axis, line, at)) is none {
      @loose_streak(axis, line, at, heading, limit - length, is_filled)
    } else {
      covered = @packed.streak(axis, line, at, heading, limit - length, is_filled)
      (covered, covered == 0)
    }

    length += found
    if is_over { break }
  }

  length
}

// The same from an uncovered cell, but it may stop short. Also says whether the streak is over.
inline fn Cells.loose_streak(
  self,
  axis: Axis,
  line: Int,
  cross: Int,
  heading: Heading,
  limit: Int,
  is_filled: Bool,
) -> (Int, Bool) {
  proved require line >= 0 and 0 <= cross < Int.max_value() and limit > 0
  proved require -1 <= heading.reach(cross, limit) <= Int.max_value()
  proved require not @packed.layout.covers(Address.on(axis, line, cross))
  claim 0 <= result.0 <= limit
  claim if result.1 {
    @holds(axis, line, heading.reach(cross, result.0)) != is_filled
  } else {
    result.0 > 0
  }

  claim every other: Int {
    if heading.passes(cross, result.0, other) { @holds(axis, line, other) == is_filled }
  }

  most = @packed.gap(axis, line, cross, heading, limit)
  found = if is_filled {
    @loose.index(axis).filled_streak(line, cross, heading, most)
  } else {
    @loose.index(axis).empty_streak(line, cross, heading, most)
  }

  prove every other: Int {
    if heading.passes(cross, found, other) { @holds(axis, line, other) == is_filled }
  } by {
    prove heading.reach(cross, heading.distance(cross, other)) == other
  }

  (found, found < most)
}
