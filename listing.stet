// Lists the filled cells of a rectangle, without visiting its empty ones.

import ./grid { Position }
import ./index { Index }
import ./tree { Placed }

// Returns the filled cells where some rows meet some columns, in reading order.
pub fn filled_positions(
  by_row: Index,
  rows: [Placed],
  take columns: List<Placed>,
) -> List<Position> {
  columns.sort_by_int(placed => placed.run.first)

  var positions = List<Position>()
  for placed_rows in rows {
    // Each pass either lists a cell, or skips to the next identity that's in the rectangle.
    var next = (placed_rows.run.first, 0)
    while by_row.first_from(next.0, next.1) is some((row, column)) and row < placed_rows.run.end {
      next = match columns.get(columns.partition_point(placed => placed.run.end <= column)) {
        none => (row + 1, 0)
        some(placed) if column < placed.run.first => (row, placed.run.first)
        some(placed) => {
          positions.push(Position {
            row: placed_rows.position_of(row),
            column: placed.position_of(column),
          })

          (row, column + 1)
        }
      }
    }
  }

  positions.sort_by(at => (at.row, at.column))
  positions
}
