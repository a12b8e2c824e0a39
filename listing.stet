// Lists the filled cells of a rectangle, by joining the lists of its packed and its loose ones.

import ./cells { Cells, keeps_a_cell_in_one_place }
import ./grid { Position, Rect, are_distinct, is_in, is_in_reading_order, span_of }
import ./listing_loose { list_loose }
import ./listing_packed { list_packed }
import ./order { Order, is_on }

// Returns the filled cells of a rectangle, in reading order.
internal fn filled_positions<T: Owned>(
  cells: Cells<T>,
  rows: Order,
  columns: Order,
  rect: Rect,
) -> List<Position> {
  proved require is_on(rect, rows, columns)
  claim is_in_reading_order(result)
  claim every at: Position {
    result.has(at)
      == (is_in(rect, at) and cells.holds(:rows, rows.ids()[at.row], columns.ids()[at.column]))
  }

  column_runs = columns.runs(span_of(rect, :columns))
  var (positions, is_sorted) = list_packed(cells.packed, rows, columns, rect, column_runs)
  if cells.loose.count() > 0 {
    proof keeps_a_cell_in_one_place(cells)
    in_order = positions.size
    positions.append(list_loose(cells.loose, rows, columns, rect, column_runs))
    if positions.size > in_order { is_sorted = false }
  }

  if not is_sorted { sort(edit positions) }
  positions
}

inline fn sort(edit positions: List<Position>) {
  proved require are_distinct(positions)
  claim is_in_reading_order(positions)
    and every at: Position { positions.has(at) == (old positions).has(at) }

  positions.sort_by(at => (at.row, at.column))
}
