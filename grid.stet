// The terms for places on a sheet. Rows and columns are counted from 0.

import ./action { Span }

pub type Axis = rows | columns

pub table Axis.other(self) -> Axis {
  :rows    => :columns
  :columns => :rows
}

pub data Position { row: Int, column: Int }

// The identities of a cell's row and column.
pub data Address { row: Int, column: Int }

// Whether some row and some column could have these identities.
pub spec fn Address.is_valid(self) -> Bool {
  0 <= @row < Int.max_value() and 0 <= @column < Int.max_value()
}

// The address of the cell where a line of the axis meets a line of the other one.
pub fn Address.on(axis: Axis, line: Int, cross: Int) -> Address {
  match axis {
    :rows => Address { row: line, column: cross }
    :columns => Address { row: cross, column: line }
  }
}

pub fn Address.line(self, axis: Axis) -> Int {
  match axis {
    :rows => @row
    :columns => @column
  }
}

pub spec fn are_distinct<T: Exact>(items: [T]) -> Bool {
  every j in 0..items.size {
    every i in 0..j { items[i] != items[j] }
  }
}

// Toward the higher numbers, or the lower.
pub type Heading = forward | backward

internal fn Heading.step(self, start: Int, distance: Int) -> Int {
  proved require Int.min_value() <= @reach(start, distance) <= Int.max_value()

  match self {
    :forward => start + distance
    :backward => start - distance
  }
}

// The same as `step`, for claims, in which it can't overflow.
pub spec fn Heading.reach(self, start: Int, distance: Int) -> Int {
  if self is :forward { start + distance } else { start - distance }
}

// The number of steps from `start` to `other`, which is negative if that's behind it.
pub spec fn Heading.distance(self, start: Int, other: Int) -> Int {
  if self is :forward { other - start } else { start - other }
}

// Whether `other` is one of the `count` numbers from `start` on.
pub spec fn Heading.passes(self, start: Int, count: Int, other: Int) -> Bool {
  0 <= @distance(start, other) < count
}

pub type Direction = up | down | left | right

pub table heading_of(direction: Direction) -> Heading {
  :down or :right => :forward
  :up or :left    => :backward
}

// The cells in `height` rows from `top`, and in `width` columns from `left`.
pub data Rect { top: Int, left: Int, height: Int, width: Int }

// A rectangle's rows or its columns.
pub fn span_of(rect: Rect, axis: Axis) -> Span {
  match axis {
    :rows => Span { start: rect.top, count: rect.height }
    :columns => Span { start: rect.left, count: rect.width }
  }
}

pub fn with_span(rect: Rect, axis: Axis, span: Span) -> Rect {
  claim span_of(result, axis) == span
    and span_of(result, axis.other()) == span_of(rect, axis.other())

  match axis {
    :rows => Rect { ..rect, top: span.start, height: span.count }
    :columns => Rect { ..rect, left: span.start, width: span.count }
  }
}

// The same rectangle, once rows and columns have changed places.
pub fn transposed(rect: Rect) -> Rect {
  Rect { top: rect.left, left: rect.top, height: rect.width, width: rect.height }
}

pub spec fn is_in(rect: Rect, at: Position) -> Bool {
  rect.top <= at.row < rect.top + rect.height and rect.left <= at.column < rect.left + rect.width
}

// From the top down and then from left to right, with no position twice.
pub spec fn is_in_reading_order(positions: [Position]) -> Bool {
  every j in 0..positions.size {
    every i in 0..j {
      (positions[i].row, positions[i].column) < (positions[j].row, positions[j].column)
    }
  }
}
