// What's true of a listing of packed cells that's partly made, and some lemmas.

part of listing_packed

// The identities of all the sheet's rows, and the position of the rectangle's first.
spec data Rows { ids: List<Int>, top: Int }

spec fn are_in_order<T: Owned>(sources: [Source<T>]) -> Bool {
  every j in 0..sources.size {
    every i in 0..j { sources[i].position < sources[j].position }
  }
}

// Whether the source at a position has a cell in the row with this identity.
spec fn is_hit<T: Owned>(sources: [Source<T>], id: Int, position: Int) -> Bool {
  any i in 0..sources.size {
    sources[i].position == position and sources[i].column.holds(id)
  }
}

spec fn has_cell<T: Owned>(packed: Packed<T>, depths: Depths, row: Int, id: Int) -> Bool {
  0 <= id <= Int.max_value()
    and packed.column(id) is some(column)
    and depths.has(column)
    and column.holds(row)
}

// These are the rectangle's packed cells in the columns of some depths, each once.
spec fn lists_packed<T: Owned>(
  positions: [Position],
  packed: Packed<T>,
  depths: Depths,
  rows: Order,
  columns: Order,
  rect: Rect,
) -> Bool {
  is_on(rect, rows, columns) and are_distinct(positions) and every at: Position {
    positions.has(at)
      == (is_in(rect, at)
        and has_cell(packed, depths, rows.ids()[at.row], columns.ids()[at.column]))
  }
}

// The sources have just the packed cells of those depths, in the columns from `left` up to `end`.
spec fn are_sources<T: Owned>(
  sources: [Source<T>],
  packed: Packed<T>,
  depths: Depths,
  ids: [Int],
  left: Int,
  end: Int,
) -> Bool {
  0 <= left <= end <= ids.size
    and are_in_order(sources)
    and (every source in sources { source.position < end })
    and every id: Int, position: Int {
      is_hit(sources, id, position)
        == (left <= position < end and has_cell(packed, depths, id, ids[position]))
    }
}

// In `count` rows from `first` on, the hits have all the sources' cells, and only in the rows that
// have a bit in `filled`.
spec fn are_hits<T: Owned>(
  hits: [Source<T>],
  filled: u64,
  sources: [Source<T>],
  first: Int,
  count: Int,
) -> Bool {
  are_in_order(hits)
    and (every k in count..64 { not has_bit(filled, k) })
    and every id: Int, position: Int {
      if first <= id < first + count {
        is_hit(hits, id, position) == is_hit(sources, id, position)
          and (has_bit(filled, id - first) or not is_hit(sources, id, position))
      }
    }
}

spec fn hits_in_row<T: Owned>(sources: [Source<T>], id: Int, row: Int) -> [Position] {
  require Int.min_value() <= row <= Int.max_value()

  if sources.size == 0 { return [] }
  last = sources[sources.size - 1]
  earlier = hits_in_row(sources[..sources.size - 1], id, row)
  if last.column.holds(id) { earlier + [Position { row, column: last.position }] } else { earlier }
}

spec fn Found.list(self) -> [Position] { @positions[..min(@count, @positions.size)] }

spec fn Found.lists<T: Owned>(self, sources: [Source<T>], ids: [Int], top: Int, end: Int) -> Bool {
  is_listing(@list(), sources, ids, top, end)
}

// These are the sources' cells in the rows from `top` up to `end`.
spec fn is_listing<T: Owned>(
  positions: [Position],
  sources: [Source<T>],
  ids: [Int],
  top: Int,
  end: Int,
) -> Bool {
  0 <= top <= end <= ids.size and is_in_reading_order(positions) and every at: Position {
    positions.has(at) == (top <= at.row < end and is_hit(sources, ids[at.row], at.column))
  }
}

proof fn hits_are_in_order<T: Owned>(sources: [Source<T>], id: Int, row: Int) {
  spec hits = hits_in_row(sources, id, row)

  require are_in_order(sources) and 0 <= row <= Int.max_value() and 0 <= id <= Int.max_value()
  decreases sources.size

  claim is_in_reading_order(hits)
  claim every at: Position {
    hits.has(at) == (at.row == row and is_hit(sources, id, at.column))
  }

  if sources.size > 0 { hits_are_in_order(sources[..sources.size - 1], id, row) }
}

proof fn one_more_row<T: Owned>(
  listed: [Position],
  hits: [Source<T>],
  sources: [Source<T>],
  rows: Rows,
  row: Int,
) {
  spec id = rows.ids[row]

  require is_listing(listed, sources, rows.ids, rows.top, row) and are_in_order(hits)
  require row < min(rows.ids.size, Int.max_value()) and 0 <= id <= Int.max_value()
  require every position: Int { is_hit(hits, id, position) == is_hit(sources, id, position) }

  claim is_listing(listed + hits_in_row(hits, id, row), sources, rows.ids, rows.top, row + 1)

  hits_are_in_order(hits, id, row)
}
