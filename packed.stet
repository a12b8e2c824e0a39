// The cells that are kept in strips, under the identities of their rows and columns. The block only
// knows a column by its slot, so this translates between the two.

import ./block { Block, Column, Height, band_of, lists_its_cells, offset_of }
import ./grid { Address, Axis, Heading, are_distinct }
import ./layout { Layout }
import ./strip { Strip }
import ./tree { Run }

pub type Packed<T: Owned> { pub readonly block: Block<T>, pub readonly layout: Layout }
  claim @block.columns.size == @layout.slot_count and @layout.height <= @block.height
  claim every id: Int { @layout.height_of(id) <= @block.height }
  claim every inner: Address {
    @block.at(inner) is none or @layout.leads(@layout.outer(inner), inner)
  }

// A cell's value. Every claim about these cells is in terms of this.
pub spec fn Packed.at(self, at: Address) -> T? {
  claim result is none or @layout.covers(at)

  if @layout.slot(at.column) is some(slot) {
    @block.at(Address { ..at, column: slot })
  } else {
    none
  }
}

// Whether there's a cell where a line of the axis meets a line of the other one.
pub spec fn Packed.holds(self, axis: Axis, line: Int, cross: Int) -> Bool {
  (row, column) = if axis is :rows { (line, cross) } else { (cross, line) }
  0 <= column <= Int.max_value() and @layout.slot(column) is some(slot) and @block.holds(row, slot)
}

// Each filled cell's address, once.
pub spec fn Packed.addresses(self) -> [Address] {
  @block.addresses(@block.columns.size).map(inner => @layout.outer(inner))
}

pub proof fn lists_the_packed_cells<T: Owned>(packed: Packed<T>) {
  spec listed = packed.addresses()

  claim are_distinct(listed) and listed.size == packed.count()
  claim every at: Address { listed.has(at) == (packed.at(at) is not none) }

  lists_its_cells(packed.block, packed.block.columns.size)
  spec inner = packed.block.addresses(packed.block.columns.size)
  prove every i in 0..inner.size {
    inner.has(inner[i]) and packed.layout.leads(listed[i], inner[i])
  }
}

pub fn Packed.new() -> Packed<T> {
  claim result.count() == 0 and every at: Address { not result.layout.covers(at) }

  Packed { block: Block.new(), layout: Layout.new() }
}

pub fn Packed.count(self) -> Size { @block.count }

// Whether it's cheap to treat all its columns as being as deep as the deepest.
pub fn Packed.is_even(self) -> Bool {
  not @layout.has_tall_columns()
    or i128(band_of(@block.height)) * @layout.slot_count <= @count() / 4
}

pub inline fn Packed.column(self, id: Int) -> read Column<T>? {
  claim every row: Int {
    @holds(:columns, id, row) == (result is some(column) and column.holds(row))
  }

  @block.columns.get(try @layout.slot(id))
}

// Returns the strip for an address. There may be none even if it's covered.
pub inline fn Packed.strip(self, at: Address) -> read Strip<T>? {
  claim match result {
    none => @at(at) is none
    some(strip) => @layout.covers(at) and identical(strip.at(offset_of(at.row)), @at(at))
  }

  if at.row < 0 or at.column < 0 { return none }
  @block.strip(try @layout.find(at))
}

pub spec fn Packed.is_changed(self, earlier: Packed<T>, at: Address, value: T?) -> Bool {
  identical(@layout, earlier.layout) and every other: Address {
    identical(@at(other), if other == at { value } else { earlier.at(other) })
  }
}

// Here and in `remove`, `inner` is what the layout found for `at`.
internal inline fn Packed.put(edit self, at: ProofOnly<Address>, inner: Address, take value: T) {
  proved require @layout.leads(at, inner)
  claim @is_changed(old self, at, some(old value))
  claim @count() == (old self).count() + Int((old self).at(at) is none)

  @block.put(inner, value)
}

internal inline fn Packed.remove(edit self, at: ProofOnly<Address>, inner: Address) -> T? {
  proved require @layout.leads(at, inner)
  claim identical(result, (old self).at(at)) and @is_changed(old self, at, none)
  claim @count() == (old self).count() - Int(result is not none)

  @block.remove(inner)
}

pub spec fn Packed.has_cells_of(self, other: Packed<T>) -> Bool {
  @count() == other.count() and every at: Address { identical(@at(at), other.at(at)) }
}

internal fn Packed.grow_corner(edit self, height: Height, width: Size) {
  proved require height >= @layout.height and width >= @layout.width
  claim @has_cells_of(old self) and @layout.height == height and @layout.width == width
  claim every id: Int {
    @layout.height_of(id) == max((old @layout).height_of(id), if id < width { height } else { 0 })
  }

  @layout.grow_corner(height, width)
  @block.grow(band_of(max(height, @block.height)), @layout.slot_count)
}

internal fn Packed.deepen(edit self, id: Int, height: Height) {
  proved require 0 <= id < Int.max_value() and height > @layout.height_of(id)
  claim @has_cells_of(old self)
  claim every other: Int {
    @layout.height_of(other) == if other == id { height } else { (old @layout).height_of(other) }
  }

  @layout.deepen(id, height)
  @block.grow(band_of(max(height, @block.height)), @layout.slot_count)
}

// Uncovers a tall column from a height on, apart from the corner. It has no cells there.
internal fn Packed.shorten(edit self, id: Int, height: Height) {
  proved require height < @layout.own_height(id)
  proved require every at: Address { @at(at) is none or not @layout.would_uncover(id, height, at) }
  claim @has_cells_of(old self)
  claim every at: Address {
    @layout.covers(at)
      == ((old @layout).covers(at) and not (old @layout).would_uncover(id, height, at))
  }

  prove every inner: Address {
    identical(@at(@layout.outer(inner)), @block.at(inner)) or @block.at(inner) is none
  }

  @layout.shorten(id, height)
}

// Frees the strips that are below each column's lowest cell.
pub fn Packed.trim(edit self) {
  claim @has_cells_of(old self) and identical(@layout, old @layout)

  @block.trim()
}

// Frees the cells that it has in some lines.
pub fn Packed.remove_lines(edit self, axis: Axis, lines: Run) {
  claim @has_lost(old self, axis, lines.first, lines.end)

  if axis is :rows { return @block.remove_lines(axis, lines) }
  var id = @layout.next_with_slot(lines.first, lines.end)
  while id < lines.end {
    invariant lines.first <= id <= lines.end and @has_lost(old self, :columns, lines.first, id)
    decreases lines.end - id

    @remove_column(id)
    id = @layout.next_with_slot(id + 1, lines.end)
  }
}

// It has the same cells as an earlier one, apart from those in the lines from first up to end.
pub spec fn Packed.has_lost(self, earlier: Packed<T>, axis: Axis, first: Int, end: Int) -> Bool {
  (every id: Int { @layout.height_of(id) <= earlier.layout.height_of(id) }) and every at: Address {
    identical(@at(at), if first <= at.line(axis) < end { none } else { earlier.at(at) })
  }
}

fn Packed.remove_column(edit self, id: Int) {
  proved require id >= 0
  claim @has_lost(old self, :columns, id, id + 1)

  slot = @layout.slot(id) else return
  @block.remove_lines(:columns, Run { first: slot, end: slot + 1 })
  @layout.release(id)
}

// Lists the cells that it has in some lines. It visits just what `remove_lines` would.
pub fn Packed.filled_on(self, axis: Axis, lines: Run) -> List<Address> {
  claim @is_listed(result, axis, lines.first, lines.end)

  if axis is :rows { return @filled_in_block(axis, lines) }
  var found = List<Address>(), id = @layout.next_with_slot(lines.first, lines.end)
  while id < lines.end {
    invariant lines.first <= id <= lines.end and @is_listed(found, :columns, lines.first, id)
    decreases lines.end - id

    if @layout.slot(id) is some(slot) {
      found.append(@filled_in_block(axis, Run { first: slot, end: slot + 1 }))
    }

    id = @layout.next_with_slot(id + 1, lines.end)
  }

  found
}

// Whether these are the addresses of its cells in the lines from first up to end.
pub spec fn Packed.is_listed(self, found: [Address], axis: Axis, first: Int, end: Int) -> Bool {
  every at: Address {
    found.has(at) == (first <= at.line(axis) < end and @at(at) is not none)
  }
}

// Lists its cells in some rows, or in some slots.
fn Packed.filled_in_block(self, axis: Axis, lines: Run) -> List<Address> {
  claim every at: Address {
    result.has(at)
      == (@at(at) is not none
        and lines.has(if axis is :rows { at.row } else { @layout.slot(at.column) else -1 }))
  }

  var found = @block.filled_on(axis, lines)
  spec inner = found
  for edit at in found { at.column = @layout.id(at.column) else never }
  prove every i in 0..found.size { inner.has(inner[i]) and @layout.leads(found[i], inner[i]) }
  found
}

// Forgets where some empty rows used to have cells.
internal fn Packed.unmark(edit self, rows: Run) {
  proved require every at: Address { @at(at) is none or not rows.has(at.row) }
  claim @has_cells_of(old self) and identical(@layout, old @layout)

  prove every inner: Address {
    identical(@at(@layout.outer(inner)), @block.at(inner)) or @block.at(inner) is none
  }

  @block.unmark(rows)
}

// Counts a line's cells from `cross` on, by identity, that are covered and are all filled or all
// empty, up to a limit.
internal fn Packed.streak(
  self,
  axis: Axis,
  line: Int,
  cross: Int,
  heading: Heading,
  limit: Int,
  is_filled: Bool,
) -> Int {
  proved require @layout.covers(Address.on(axis, line, cross)) and limit >= 0
  proved require -1 <= heading.reach(cross, limit) <= Int.max_value()
  claim 0 <= result <= limit
  claim result == limit or not @matches(axis, line, heading.reach(cross, result), is_filled)
  claim every other: Int {
    if heading.passes(cross, result, other) { @matches(axis, line, other, is_filled) }
  }

  if axis is :columns {
    most = if heading is :forward { min(limit, @layout.height_of(line) - cross) } else { limit }
    return (@column(line) else never).streak(cross, heading, most, is_filled)
  }

  for length in 0..limit {
    inner =
      @layout.find(Address { row: line, column: heading.step(cross, length) }) else return length
    if @block.columns[inner.column].has(line) != is_filled { return length }
  }

  limit
}

// Counts some of a line's addresses from an uncovered one on, none of which is covered.
internal fn Packed.gap(
  self,
  axis: Axis,
  line: Int,
  cross: Int,
  heading: Heading,
  limit: Int,
) -> Int {
  proved require line >= 0 and 0 <= cross < Int.max_value() and limit > 0
  proved require not @layout.covers(Address.on(axis, line, cross))
  claim 0 < result <= limit
  claim every other: Int {
    if heading.passes(cross, result, other) { not @layout.covers(Address.on(axis, line, other)) }
  }

  claim every other: Int {
    if heading.passes(cross, result, other) { not @holds(axis, line, other) }
  } by {
    prove @holds(axis, line, other) == (@at(Address.on(axis, line, other)) is not none)
  }

  match axis {
    :columns if heading is :backward => min(limit, cross - @layout.height_of(line) + 1)
    :rows if line < @block.height =>
      @layout.gap_in_row(Address { row: line, column: cross }, heading, limit)
    else => limit
  }
}

pub spec fn Packed.matches(self, axis: Axis, line: Int, cross: Int, is_filled: Bool) -> Bool {
  0 <= cross <= Int.max_value()
    and @layout.covers(Address.on(axis, line, cross))
    and @holds(axis, line, cross) == is_filled
}
