// Lists the filled cells of a rectangle, passing quickly over its empty parts.

import masks { clear_first_set_bit, first_set_bit }
import ./action { Span }
import ./block { Block, Column }
import ./cells { Cells }
import ./grid { Position, Rect, span_of }
import ./index { Index }
import ./order { Order }
import ./tree { Placed }

// Returns the filled cells of a rectangle, in reading order.
pub fn filled_positions<T: Owned>(
  cells: Cells<T>,
  rows: Order,
  columns: Order,
  rect: Rect,
) -> List<Position> {
  column_runs = columns.runs(span_of(rect, :columns))
  var positions = list_block(cells.block, rows, span_of(rect, :rows), column_runs)
  if cells.loose.count() > 0 {
    in_order = positions.size
    list_loose(
      cells.loose.index(:rows),
      rows.runs(span_of(rect, :rows)),
      column_runs,
      edit positions,
    )
    if positions.size > in_order { positions.sort_by(at => (at.row, at.column)) }
  }

  positions
}

// A listing of up to this many cells is likely to be read at once, and fits in the cache.
const most_prefetched = 4096

data Source<T: Owned> { column: read Column<T>, position: Int }

// Lists the cells that are in the block, in reading order.
fn list_block<T: Owned>(
  block: Block<T>,
  rows: Order,
  lines: Span,
  column_runs: [Placed],
) -> List<Position> {
  var sources = List<Source<T>>(), most = 0, in_columns = 0
  for placed in column_runs {
    for id in placed.run.first..min(placed.run.end, block.columns.size) {
      column = block.columns[id]
      if column.count > 0 {
        sources.push(Source { column, position: placed.position_of(id) })
      }

      most += min(column.count, lines.count)
      in_columns += column.count
    }
  }

  if most == 0 { return [] }

  // Testing every cell of a row is quickest, unless there are several columns and they're sparse.
  is_sparse = sources.size > 1 and in_columns / sources.size < block.height / 16
  var found = Found.new(most, sources.size), hits = List<Source<T>>(), top = lines.start
  end = lines.start + lines.count
  while top < end {
    if not is_sparse and rows.leaf(top) is (:listed(all), offset) {
      ids = all[offset..offset + min(all.size - offset, end - top)]
      if most <= most_prefetched { prefetch(sources, ids) }
      found.add_listed(sources, ids, top)
      top += ids.size
    } else {
      (first, length) = rows.run_toward(top, :forward)
      count = min(length, end - top)
      found.add_run(sources, first, min(first + count, block.height), top, edit hits)
      top += count
    }
  }

  var positions = take found.positions
  positions.truncate(found.count)

  // A caller may keep the list, so a short one shouldn't hold the room for a long one.
  if positions.size < most / 8 { positions.shrink_to_fit() }
  positions
}

fn prefetch<T: Owned>(sources: [Source<T>], rows: [u32]) {
  for i, row in rows {
    if i == 0 or row / 8 != rows[i - 1] / 8 {
      for source in sources { source.column.prefetch(row) }
    }
  }
}

// The first `count` positions are of filled cells, and the rest are room for more. An empty cell's
// position is written too, but isn't counted, which is quicker than a branch that goes both ways.
type Found { positions: List<Position> = [], count: Int = 0, step: Int }

fn Found.new(most: Int, width: Int) -> Found {
  var found = Found { step: min(most, 256) }
  found.positions.reserve_exact(most + found.step + width)
  found
}

inline fn Found.make_room(edit self, room: Int) {
  if @positions.size - @count < room {
    @positions.grow_to(@count + room + @step, Position { row: 0, column: 0 })
  }
}

inline fn Found.add_row<T: Owned>(edit self, sources: [Source<T>], id: Int, row: Int) {
  @make_room(sources.size)
  edit room = @positions[@count..]
  var count = 0
  for source in sources {
    room[count] = Position { row, column: source.position }
    count += Int(source.column.has(id))
  }

  @count += count
}

// Adds rows with any identities, the first of which has the position `top`.
simd fn Found.add_listed<T: Owned>(edit self, sources: [Source<T>], ids: [u32], top: Int) {
  [only] = sources else {
    for i, id in ids { @add_row(sources, id, top + i) }
    return
  }

  // One column, as for a total, is worth a loop of its own.
  @make_room(min(ids.size, only.column.count - @count + 1))
  edit room = @positions[@count..]
  var count = 0
  for i, id in ids {
    room[count] = Position { row: top + i, column: only.position }
    count += Int(only.column.has(id))
  }

  @count += count
}

// Adds the rows whose identities are from `first` up to `end`. It takes 64 at a time, and skips the
// rows and the columns that are empty there. `hits` is scratch space for the other columns.
fn Found.add_run<T: Owned>(
  edit self,
  sources: [Source<T>],
  first: Int,
  end: Int,
  top: Int,
  edit hits: List<Source<T>>,
) {
  from sources

  var id = first
  while id < end {
    count = min(64 - id % 64, end - id)
    var filled: u64 = 0
    hits.clear()
    for source in sources {
      rows = (source.column.word(id) >> (id % 64)) & (u64.max_value() >> (64 - count))
      if rows != 0 { hits.push(source) }
      filled |= rows
    }

    while filled != 0 {
      row = id + first_set_bit(filled)
      @add_row(hits, row, top + (row - first))
      filled = clear_first_set_bit(filled)
    }

    id += count
  }
}

// Lists the loose cells where some rows meet some columns, in no particular order.
fn list_loose(
  by_row: Index,
  rows: [Placed],
  take columns: List<Placed>,
  edit positions: List<Position>,
) {
  columns.sort_by_int(placed => placed.run.first)

  for placed_rows in rows {
    // Each pass either lists a cell, or skips to the next identity that's in the rectangle.
    var next = (placed_rows.run.first, 0)
    while by_row.first_from(next.0, next.1) is some((row, column)) and row < placed_rows.run.end {
      next = match columns.get(columns.partition_point(placed => placed.run.end <= column)) {
        none => (row + 1, 0)
        some(placed) if column < placed.run.first => (row, placed.run.first)
        some(placed) => {
          positions.push(Position {
            row: placed_rows.position_of(row),
            column: placed.position_of(column),
          })

          (row, column + 1)
        }
      }
    }
  }
}
