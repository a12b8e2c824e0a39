// Lists the filled cells of a rectangle, without visiting its empty ones.

import masks { clear_first_set_bit, first_set_bit }
import ./block { Block, Column }
import ./cells { Cells }
import ./grid { Position, Rect, span_of }
import ./index { Index }
import ./order { Order }
import ./tree { Placed }

// Returns the filled cells of a rectangle, in reading order.
pub fn filled_positions<T: Owned>(
  cells: Cells<T>,
  rows: Order,
  columns: Order,
  rect: Rect,
) -> List<Position> {
  column_runs = columns.runs(span_of(rect, :columns))
  var positions = List<Position>()
  list_block(cells.block, rows, rect, column_runs, edit positions)
  if cells.loose.count() > 0 {
    in_order = positions.size
    list_loose(
      cells.loose.index(:rows),
      rows.runs(span_of(rect, :rows)),
      column_runs,
      edit positions,
    )
    if positions.size > in_order { positions.sort_by(at => (at.row, at.column)) }
  }

  positions
}

data Source<T: Owned> { position: Int, column: read Column<T> }

// Which of some consecutive rows are filled in a column, as a bit for each.
data Hit { column: Int, rows: u64 }

// Lists cells in reading order. It takes up to 64 rows at a time, and reads each column once for
// them.
fn list_block<T: Owned>(
  block: Block<T>,
  rows: Order,
  rect: Rect,
  column_runs: [Placed],
  edit positions: List<Position>,
) {
  var sources = List<Source<T>>(), most = 0
  for placed in column_runs {
    for id in placed.run.first..min(placed.run.end, block.columns.size) {
      column = block.columns[id]
      if column.count > 0 {
        sources.push(Source { position: placed.position_of(id), column })
      }

      most += min(column.count, rect.height)
    }
  }

  if most == 0 { return }
  positions.reserve_exact(most)
  var hits = List.filled(sources.size, Hit { column: 0, rows: 0 })
  rows.for_each_run(span_of(rect, :rows), placed => {
    var id = placed.run.first
    end = min(placed.run.end, block.height)
    while id < end {
      count = min(64 - id % 64, end - id)
      var found = 0
      for source in sources {
        filled = source.column.filled_from(id) & (u64.max_value() >> (64 - count))
        hits[found] = Hit { column: source.position, rows: filled }
        found += Int(filled != 0)
      }

      list_hits(hits[..found], placed.position_of(id), edit positions)
      id += count
    }
  })
}

inline fn list_hits(hits: [Hit], top: Int, edit positions: List<Position>) {
  var rows: u64 = 0
  for hit in hits { rows |= hit.rows }
  while rows != 0 {
    offset = first_set_bit(rows)
    for hit in hits {
      if (hit.rows >> offset) & 1 != 0 {
        positions.push(Position { row: top + offset, column: hit.column })
      }
    }

    rows = clear_first_set_bit(rows)
  }
}

// Lists the loose cells where some rows meet some columns, in no particular order.
fn list_loose(
  by_row: Index,
  rows: [Placed],
  take columns: List<Placed>,
  edit positions: List<Position>,
) {
  columns.sort_by_int(placed => placed.run.first)

  for placed_rows in rows {
    // Each pass either lists a cell, or skips to the next identity that's in the rectangle.
    var next = (placed_rows.run.first, 0)
    while by_row.first_from(next.0, next.1) is some((row, column)) and row < placed_rows.run.end {
      next = match columns.get(columns.partition_point(placed => placed.run.end <= column)) {
        none => (row + 1, 0)
        some(placed) if column < placed.run.first => (row, placed.run.first)
        some(placed) => {
          positions.push(Position {
            row: placed_rows.position_of(row),
            column: placed.position_of(column),
          })

          (row, column + 1)
        }
      }
    }
  }
}
