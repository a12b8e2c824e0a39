// Shows that a block's count is the number of its filled cells.

part of block

// The addresses of a column's filled cells, in the rows before `end`.
spec fn Column.addresses(self, column: Int, end: Int) -> [Address] {
  require 0 <= column <= Int.max_value() and end <= Int.max_value()
  claim are_distinct(result)
  claim every at: Address {
    result.has(at) == (at.column == column and at.row < end and @holds(at.row))
  }

  if end <= 0 { return [] }
  earlier = @addresses(column, end - 1)
  if @holds(end - 1) { earlier + [Address { row: end - 1, column }] } else { earlier }
}

// The addresses of the filled cells in the columns before `end`.
pub spec fn Block.addresses(self, end: Int) -> [Address] {
  if not 0 < end <= @columns.size { return [] }
  last = @columns[end - 1]
  @addresses(end - 1) + last.addresses(end - 1, last.strips.size * strip_height)
}

proof fn lists_a_band<T: Owned>(column: Column<T>, slot: Int, band: Int, end: Int) {
  require 0 <= slot <= Int.max_value()
    and 0 <= band < column.strips.size <= most_bands
    and 0 <= end <= strip_height
  decreases end
  claim column.addresses(slot, band * strip_height + end).size
    == column.addresses(slot, band * strip_height).size + column.strips[band].filled_before(end)

  if end > 0 { lists_a_band(column, slot, band, end - 1) }
}

proof fn lists_a_column<T: Owned>(column: Column<T>, slot: Int, bands: Int) {
  require 0 <= slot <= Int.max_value() and 0 <= bands <= column.strips.size <= most_bands
  decreases bands
  claim column.addresses(slot, bands * strip_height).size
    == column.strips[..bands].sum(strip => strip.count())

  if bands > 0 {
    lists_a_column(column, slot, bands - 1)
    lists_a_band(column, slot, bands - 1, strip_height)
    counts_its_cells(column.strips[bands - 1], strip_height)
  }
}

pub proof fn lists_its_cells<T: Owned>(block: Block<T>, end: Int) {
  spec listed = block.addresses(end)

  require 0 <= end <= block.columns.size
  decreases end

  claim are_distinct(listed) and listed.size == block.columns[..end].sum(column => column.count)
  claim every at: Address {
    listed.has(at) == (at.column < end and block.at(at) is not none)
  }

  if end > 0 {
    spec last = block.columns[end - 1]
    lists_its_cells(block, end - 1)
    lists_a_column(last, end - 1, last.strips.size)
    prove every at in block.addresses(end - 1) { at.column < end - 1 }
    prove every at in last.addresses(end - 1, last.strips.size * strip_height) {
      at.column == end - 1
    }
  }
}
