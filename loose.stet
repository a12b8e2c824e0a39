// Filled cells that are stored one by one, which suits those that have few neighbors.

import ./grid { Address, Axis, are_distinct }
import ./index { Index }
import ./tree { Placed, Run }

pub type Loose<T: Owned> { values: Map<Address, T>, by_row: Index, by_column: Index }
  claim every at: Address { @by_row.has(at.row, at.column) == @values.has(at) }
  claim every at: Address { @by_column.has(at.column, at.row) == @values.has(at) }

pub fn Loose.new() -> Loose<T> {
  claim result.count() == 0 and every at: Address { result.get(at) is none }

  Loose { values: Map(), by_row: Index(), by_column: Index() }
}

pub fn Loose.count(self) -> Int { @values.size }

// Each filled cell's address, once.
pub spec fn Loose.addresses(self) -> [Address] {
  claim result.size == @count() and are_distinct(result)
  claim every at: Address { result.has(at) == (@get(at) is not none) }

  @values.entry_list().map(entry => entry.key)
}

pub fn Loose.get(self, at: Address) -> read T? { @values.get(at) }

pub fn Loose.put(edit self, at: Address, take value: T) {
  claim identical(@get(at), some(old value))
  claim @count() == (old self).count() + Int((old self).get(at) is none)
  claim every other: Address { other == at or identical(@get(other), (old self).get(other)) }

  if @values.put(at, value) is none {
    @by_row.add(at.row, at.column)
    @by_column.add(at.column, at.row)
  }
}

pub fn Loose.remove(edit self, at: Address) -> T? {
  claim identical(result, (old self).get(at)) and @get(at) is none
  claim @count() == (old self).count() - Int(result is not none)
  claim every other: Address { other == at or identical(@get(other), (old self).get(other)) }

  value = try @values.swap_remove(at)
  @by_row.remove(at.row, at.column)
  @by_column.remove(at.column, at.row)
  value
}

// Finding this many cells takes one search of an index, where each would take its own.
const batch = 64

// Frees the cells of some lines, without visiting the lines that are empty.
pub fn Loose.remove_run(edit self, axis: Axis, lines: Run) {
  claim every at: Address {
    if lines.has(at.line(axis)) {
      @get(at) is none
    } else {
      identical(@get(at), (old self).get(at))
    }
  }

  loop {
    invariant every at: Address {
      identical(@get(at), (old self).get(at)) or (lines.has(at.line(axis)) and @get(at) is none)
    }

    decreases @count()

    found = @index(axis).first_in(lines, batch)
    @remove_all(axis, found)
    if found.size < batch { return }
  }
}

inline fn Loose.remove_all(edit self, axis: Axis, cells: [(Int, Int)]) {
  proved require every cell in cells { @index(axis).has(cell.0, cell.1) }
  claim every at: Address {
    is_removed = cells.has((at.line(axis), at.line(axis.other())))
    identical(@get(at), if is_removed { none } else { (old self).get(at) })
  }

  claim cells.is_empty() or @count() < (old self).count()

  for done, cell in cells {
    invariant every at: Address {
      is_removed = cells[..done].has((at.line(axis), at.line(axis.other())))
      identical(@get(at), if is_removed { none } else { (old self).get(at) })
    }

    invariant @count() <= (old self).count()

    _ = @remove(Address.on(axis, cell.0, cell.1))
  }
}

pub fn Loose.index(self, axis: Axis) -> read Index {
  match axis {
    :rows => @by_row
    :columns => @by_column
  }
}

// Returns the axis on which it takes fewer lookups to visit those of some lines that have cells. It
// tries both in step, so it stops as soon as the quicker one does. This only affects the speed.
pub fn Loose.axis_to_walk(self, row_runs: [Placed], column_runs: [Placed]) -> Axis {
  var rows = Walk {}, columns = Walk {}
  loop {
    decreases (row_runs.size - rows.runs_done, Int.max_value() - rows.next_line)

    if rows.runs_done >= row_runs.size { return :rows }
    if columns.runs_done >= column_runs.size { return :columns }
    rows = rows.step(@by_row, row_runs)
    columns = columns.step(@by_column, column_runs)
  }
}

// How far a visit to the lines of some runs has come.
data Walk { runs_done: Size = 0, next_line: Int = 0 }

// Passes the next line that has cells, or the rest of the current run if it has none.
fn Walk.step(self, index: Index, runs: [Placed]) -> Walk {
  proved require @runs_done < runs.size

  run = runs[@runs_done].run
  if index.first_from(max(@next_line, run.first), 0) is some((line, _)) and line < run.end {
    Walk { ..self, next_line: line + 1 }
  } else {
    Walk { runs_done: @runs_done + 1 }
  }
}
