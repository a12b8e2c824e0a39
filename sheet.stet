// A sparse sheet whose rows and columns can be inserted, deleted and moved without rewriting its
// cells.
//
// A *line* is a row or a column. Positions are counted from 0.

pub module

import ./cells { Address, Cells }
import ./grid
import ./order { Order }

pub type Axis = grid.Axis

// Why a call was refused. A call that's refused changes nothing.
pub type Refusal = outside_sheet | negative_count

Refusal is Shown {
  fn text(self) -> Text {
    match self {
      :outside_sheet => "that reaches outside the sheet"
      :negative_count => "a number of rows or columns can't be negative"
    }
  }
}

pub type Sheet<T: Owned> { rows: Order, columns: Order, cells: Cells<T> }

// Makes an empty sheet. Empty lines take no memory, however many there are.
pub fn Sheet.new(rows: Int, columns: Int) -> Sheet<T> fails Refusal {
  claim fails == (rows < 0 or columns < 0)
  claim if succeeds {
    result.count(:rows) == rows and result.count(:columns) == columns
  }

  claim if succeeds {
    every row: Int, column: Int { result.get(row, column) is none }
  }

  if rows < 0 or columns < 0 { fail :negative_count }
  Sheet { rows: Order(rows), columns: Order(columns), cells: Cells.new() }
}

// Returns the number of rows or columns.
pub fn Sheet.count(self, axis: Axis) -> Int { @order(axis).count() }

pub fn Sheet.filled_count(self) -> Int { @cells.count() }

pub fn Sheet.contains(self, row: Int, column: Int) -> Bool {
  0 <= row < @count(:rows) and 0 <= column < @count(:columns)
}

// Returns a cell's value, or none if the cell is empty or outside the sheet.
pub fn Sheet.get(self, row: Int, column: Int) -> read T? { @cells.get(try @address(row, column)) }

pub fn Sheet.set(edit self, row: Int, column: Int, take value: T) fails Refusal {
  claim fails == not (old self).contains(row, column)
  claim if fails { identical(self, old self) }
  claim if succeeds { identical(@get(row, column), some(old value)) }
  claim @differs_only_at(old self, row, column)

  at = @address(row, column) else fail :outside_sheet
  @cells.put(at, value)
}

// Empties a cell, and returns the value that it had, if any.
pub fn Sheet.clear(edit self, row: Int, column: Int) -> ignorable T? {
  claim identical(result, (old self).get(row, column)) and @get(row, column) is none
  claim @differs_only_at(old self, row, column)

  @cells.remove(try @address(row, column))
}

fn Sheet.order(self, axis: Axis) -> read Order {
  match axis {
    :rows => @rows
    :columns => @columns
  }
}

fn Sheet.address(self, row: Int, column: Int) -> Address? {
  Address { row: try @rows.id(row), column: try @columns.id(column) }
}

spec fn Sheet.differs_only_at(self, before: Sheet<T>, row: Int, column: Int) -> Bool {
  identical(self, Sheet { ..before, cells: @cells }) and every r: Int, c: Int {
    (r, c) == (row, column) or identical(@get(r, c), before.get(r, c))
  }
}
