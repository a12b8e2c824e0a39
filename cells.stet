// The filled cells, stored under the identities of their rows and columns. Nothing here knows about
// positions, which is why a rearrangement has nothing to rewrite.

import ./index { Index }

pub data Address { row: Int, column: Int }

pub type Cells<T: Owned> { values: Map<Address, T>, by_row: Index, by_column: Index }
  claim every at: Address { @by_row.has(at.row, at.column) == @values.has(at) }
  claim every at: Address { @by_column.has(at.column, at.row) == @values.has(at) }

pub fn Cells.new() -> Cells<T> {
  claim every at: Address { result.get(at) is none }

  Cells { values: Map(), by_row: Index(), by_column: Index() }
}

pub fn Cells.count(self) -> Int { @values.size }

pub fn Cells.get(self, at: Address) -> read T? { @values.get(at) }

pub fn Cells.put(edit self, at: Address, take value: T) {
  claim identical(@get(at), some(old value))
  claim every other: Address { other == at or identical(@get(other), (old self).get(other)) }

  if @values.put(at, value) is none {
    @by_row.add(at.row, at.column)
    @by_column.add(at.column, at.row)
  }
}

pub fn Cells.remove(edit self, at: Address) -> T? {
  claim identical(result, (old self).get(at)) and @get(at) is none
  claim every other: Address { other == at or identical(@get(other), (old self).get(other)) }

  value = try @values.swap_remove(at)
  @by_row.remove(at.row, at.column)
  @by_column.remove(at.column, at.row)
  value
}
