// Lists a rectangle's loose cells, by searching the index of its rows or of its columns.

part proofs/listing_loose

import ./action { Span }
import ./grid { Position, Rect, are_distinct, is_in, span_of, transposed }
import ./index { Index }
import ./loose { Loose }
import ./order { Order, is_on }
import ./tree { Placed }

// Lists the loose cells in a rectangle, in no particular order.
internal fn list_loose<T: Owned>(
  loose: Loose<T>,
  rows: Order,
  columns: Order,
  rect: Rect,
  take column_runs: List<Placed>,
) -> List<Position> {
  proved require is_on(rect, rows, columns)
    and columns.is_made_of(span_of(rect, :columns), column_runs)
  claim lists_loose(result, loose.index(:rows), rows, columns, rect, rect.top + rect.height)

  row_runs = rows.runs(span_of(rect, :rows))

  // A walk by rows wastes a lookup on each row whose cells are all beside the rectangle.
  wastes_little = rect.height <= few_rows or rect.width == columns.count()
  if wastes_little or loose.axis_to_walk(row_runs, column_runs) is :rows {
    return walk_rows(loose.index(:rows), rows, columns, rect, row_runs, column_runs)
  }

  // The columns are the rows of the transposed sheet.
  by_column = loose.index(:columns)
  transpose_all(walk_rows(by_column, columns, rows, transposed(rect), column_runs, row_runs))
}

inline fn transpose_all(positions: [Position]) -> List<Position> {
  proved require are_distinct(positions)
  claim are_distinct(result) and every at: Position {
    result.has(at) == positions.has(Position { row: at.column, column: at.row })
  }

  positions.map(at => Position { row: at.column, column: at.row })
}

// It's quicker to visit this many rows than to find out whether the columns would be better.
const few_rows = 64

// Lists the index's cells in a rectangle, by visiting each of its rows that has a cell anywhere.
fn walk_rows(
  by_row: Index,
  rows: Order,
  columns: Order,
  rect: Rect,
  row_runs: [Placed],
  take column_runs: List<Placed>,
) -> List<Position> {
  proved require is_on(rect, rows, columns)
    and rows.is_made_of(span_of(rect, :rows), row_runs)
    and columns.is_made_of(span_of(rect, :columns), column_runs)
  claim lists_loose(result, by_row, rows, columns, rect, rect.top + rect.height)

  sort_by_identity(edit column_runs, columns, span_of(rect, :columns))
  var positions = List<Position>()
  for done, placed in row_runs {
    invariant lists_loose(
      positions,
      by_row,
      rows,
      columns,
      rect,
      if done == 0 { rect.top } else { row_runs[done - 1].end() },
    )

    list_loose_run(by_row, placed, column_runs, edit positions, rows, columns, rect)
  }

  positions
}

inline fn sort_by_identity(edit runs: List<Placed>, _order: Order, _lines: Span) {
  proved require _lines.is_within(_order.count()) and _order.is_made_of(_lines, runs)
  claim are_by_identity(runs, _order, _lines)

  proof runs_are_apart(_order, _lines, runs)
  runs.sort_by_int(placed => placed.run.first)
}

inline fn list_loose_run(
  by_row: Index,
  row_run: Placed,
  column_runs: [Placed],
  edit positions: List<Position>,
  _rows: Order,
  columns: Order,
  rect: Rect,
) {
  proved require is_on(rect, _rows, columns)
    and are_by_identity(column_runs, columns, span_of(rect, :columns))
  proved require _rows.has_run(row_run)
    and rect.top <= row_run.start
    and row_run.end() <= rect.top + rect.height
  proved require are_distinct(positions) and every at in positions {
    not (row_run.has_position(at.row) and is_loose(by_row, _rows, columns, rect, at))
  }

  claim are_distinct(positions)
  claim every at: Position {
    positions.has(at)
      == ((old positions).has(at)
        or (row_run.has_position(at.row) and is_loose(by_row, _rows, columns, rect, at)))
  }

  // Each pass either lists a cell, or skips to the next identity that's in the rectangle.
  var next = (row_run.run.first, 0)
  while by_row.first_from(next.0, next.1) is some((row, column)) and row < row_run.run.end {
    invariant every at: Position {
      positions.has(at)
        == ((old positions).has(at)
          or (row_run.has_position(at.row)
            and is_loose(by_row, _rows, columns, rect, at)
            and (_rows.ids()[at.row], columns.ids()[at.column]) < next))
    }

    decreases (row_run.run.end - next.0, Int.max_value() - next.1)

    next = match first_run_from(column_runs, column, columns, span_of(rect, :columns)) {
      none => (row + 1, 0)
      some(placed) if column < placed.run.first => (row, placed.run.first)
      some(placed) => {
        cell = Position { row: row_run.position_of(row), column: placed.position_of(column) }
        prove _rows.ids()[cell.row] == row and columns.ids()[cell.column] == column
        positions.push(cell)
        (row, column + 1)
      }
    }
  }
}

// Returns the run that has an identity, or else the first after it.
inline fn first_run_from(runs: [Placed], id: Int, _order: Order, _lines: Span) -> Placed? {
  proved require _lines.is_within(_order.count()) and are_by_identity(runs, _order, _lines)
  claim if result is some(placed) { id < placed.run.end and is_run_in(placed, _order, _lines) }
  claim every position in _lines.start.._lines.start + _lines.count {
    _order.ids()[position] < id
      or (result is some(placed) and placed.run.first <= _order.ids()[position])
  }

  runs.get(runs.partition_point(placed => placed.run.end <= id))
}
