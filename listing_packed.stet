// Lists a rectangle's cells that are in strips, passing quickly over its empty parts.

part proofs/listing_packed

import masks { first_set_bit }
import ./action { Span }
import ./bits { bits_from, is_rest_of, union, without_first_bit }
import ./block { Column, empty_column_has_no_cells }
import ./grid { Heading, Position, Rect, are_distinct, is_in, is_in_reading_order, span_of }
import ./order { Order, is_on, runs_leave_no_gap }
import ./packed { Packed }
import ./strip { strip_height }
import ./tree { Placed }

// A listing of up to this many cells is likely to be read at once, and fits in the cache.
const most_prefetched = 4096

data Source<T: Owned> { column: read Column<T>, position: Int }

// The columns whose strips have more than `low` rows, and at most `high`.
data Depths { low: Int, high: Int }

inline fn Depths.has<T: Owned>(self, column: Column<T>) -> Bool {
  @low < column.strips.size * strip_height <= @high
}

// Lists the packed cells, and says whether they're in reading order. A listing goes down all its
// columns together, so if some are far deeper than most, it takes those of like depth in turn.
internal fn list_packed<T: Owned>(
  packed: Packed<T>,
  rows: Order,
  columns: Order,
  rect: Rect,
  column_runs: [Placed],
) -> (List<Position>, Bool) {
  proved require is_on(rect, rows, columns)
    and columns.is_made_of(span_of(rect, :columns), column_runs)
  claim are_distinct(result.0) and (is_in_reading_order(result.0) or not result.1)
  claim every at: Position {
    result.0.has(at)
      == (is_in(rect, at) and packed.holds(:rows, rows.ids()[at.row], columns.ids()[at.column]))
  }

  deepest = packed.block.height
  var done = if packed.is_even() { deepest } else { min(strip_height, deepest) }
  var positions =
    list_depths(packed, Depths { low: 0, high: done }, rows, columns, rect, column_runs)
  var is_sorted = true
  while done < deepest {
    invariant (0 < done or deepest == 0)
      and done <= deepest
      and (is_in_reading_order(positions) or not is_sorted)
    invariant lists_packed(positions, packed, Depths { low: 0, high: done }, rows, columns, rect)
    decreases deepest - done

    depths = Depths { low: done, high: min(4 * done, deepest) }
    more = list_depths(packed, depths, rows, columns, rect, column_runs)
    done = depths.high
    if positions.is_empty() {
      positions = more
    } else if not more.is_empty() {
      positions.append(more)
      is_sorted = false
    }
  }

  (positions, is_sorted)
}

// Lists the packed cells in the columns of some depths, in reading order.
fn list_depths<T: Owned>(
  packed: Packed<T>,
  depths: Depths,
  rows: Order,
  columns: Order,
  rect: Rect,
  column_runs: [Placed],
) -> List<Position> {
  proved require is_on(rect, rows, columns)
    and columns.is_made_of(span_of(rect, :columns), column_runs)
  proved require 0 <= depths.high <= packed.block.height
  claim is_in_reading_order(result) and lists_packed(result, packed, depths, rows, columns, rect)

  height = depths.high
  if not rows.has_id_below(span_of(rect, :rows), height) { return [] }
  sources = sources_in(packed, depths, columns, span_of(rect, :columns), column_runs)
  if sources.is_empty() { return [] }
  (most, in_columns) = estimates(sources, rect.height, packed.count())

  // Testing every cell of a row is quickest, unless there are several columns and they're sparse.
  is_sparse = sources.size > 1 and in_columns / sources.size < height / 16
  var found = Found.new(most, sources.size), hits = List<Source<T>>(), top = rect.top
  end = rect.top + rect.height
  while top < end {
    decreases end - top

    if not is_sparse and rows.leaf(top) is (:listed(all), offset) {
      ids = all[offset..offset + min(all.size - offset, end - top)]
      if most <= most_prefetched { prefetch(sources, ids, height) }

      found.add_listed(
        sources,
        ids,
        height,
        top,
        proof_only(Rows { ids: rows.ids(), top: rect.top }),
      )
      top += ids.size
    } else {
      (first, length) = rows.run_toward(top, :forward)
      count = min(length, end - top)
      covered = max(min(count, height - first), 0)
      prove every row in top..top + count { rows.ids()[row] == first + (row - top) } by {
        prove rows.ids()[Heading.forward.reach(top, row - top)] == first + (row - top)
      }

      found.add_run(
        sources,
        first,
        first + covered,
        top,
        edit hits,
        proof_only(Rows { ids: rows.ids(), top: rect.top }),
      )
      prove every row in top + covered..top + count {
        every column: Int { not is_hit(sources, rows.ids()[row], column) }
      }

      top += count
    }
  }

  var positions = take found.positions
  positions.truncate(found.count)

  // A caller may keep the list, so a short one shouldn't hold the room for a long one.
  if positions.size < most / 8 { positions.shrink_to_fit() }
  positions
}

// Returns those of some columns that have any packed cells and one of the depths, from left to
// right.
inline fn sources_in<T: Owned>(
  packed: Packed<T>,
  depths: Depths,
  _columns: Order,
  _lines: Span,
  runs: [Placed],
) -> List<Source<T>> {
  from packed
  proved require _lines.is_within(_columns.count()) and _columns.is_made_of(_lines, runs)
  claim are_sources(
    result,
    packed,
    depths,
    _columns.ids(),
    _lines.start,
    _lines.start + _lines.count,
  )

  var sources = List<Source<T>>()
  for done, placed in runs {
    invariant are_sources(
      sources,
      packed,
      depths,
      _columns.ids(),
      _lines.start,
      if done == 0 { _lines.start } else { runs[done - 1].end() },
    )

    proof runs_leave_no_gap(_columns, _lines, runs, done)
    var id = packed.layout.next_with_slot(placed.run.first, placed.run.end)
    while id < placed.run.end {
      invariant placed.run.first <= id <= placed.run.end
        and are_sources(
          sources,
          packed,
          depths,
          _columns.ids(),
          _lines.start,
          placed.start + (id - placed.run.first),
        )
      decreases placed.run.end - id

      if packed.column(id) is some(column) {
        proof empty_column_has_no_cells(column)
        if column.count > 0 and depths.has(column) {
          sources.push(Source { column, position: placed.position_of(id) })
        }
      }

      id = packed.layout.next_with_slot(id + 1, placed.run.end)
    }
  }

  proof runs_leave_no_gap(_columns, _lines, runs, runs.size)
  sources
}

// Returns the most cells that some columns could have in this many rows, and how many they have in
// all. These only affect the speed, and neither can be more than the block's `total`.
inline fn estimates<T: Owned>(sources: [Source<T>], height: Int, total: Size) -> (Size, Size) {
  require height >= 0

  var most: Size = 0, in_columns: Size = 0
  for source in sources {
    most = min(most + min(source.column.count, height), total)
    in_columns = min(in_columns + source.column.count, total)
  }

  (most, in_columns)
}

fn prefetch<T: Owned>(sources: [Source<T>], rows: [u32], height: Int) {
  for i, row in rows {
    if row < height and (i == 0 or row / 8 != rows[i - 1] / 8) {
      for source in sources { source.column.prefetch(row) }
    }
  }
}

// The first `count` positions are of filled cells, and the rest are room for more. An empty cell's
// position is written too, but isn't counted, which is quicker than a branch that goes both ways.
type Found { positions: List<Position> = [], count: Size = 0, step: Size }
  claim @count <= @positions.size

fn Found.new(most: Size, width: Size) -> Found {
  claim result.count == 0

  var found = Found { step: min(most, 256) }
  found.positions.reserve_exact(most + found.step + width)
  found
}

inline fn Found.make_room(edit self, room: Size) {
  claim @count == old @count and @list() == (old self).list() and @positions.size >= @count + room

  if @positions.size - @count < room {
    @positions.grow_to(@count + room + @step, Position { row: 0, column: 0 })
  }
}

inline fn Found.add_row<T: Owned>(edit self, sources: [Source<T>], id: Int, row: Int) {
  proved require id >= 0 and are_in_order(sources)
  claim @list() == (old self).list() + hits_in_row(sources, id, row)

  @make_room(sources.size)
  edit room = @positions[@count..]
  var count = 0
  for source in sources {
    room[count] = Position { row, column: source.position }
    count += Int(source.column.has(id))
  }

  @count += count
}

// Adds rows with any identities, the first of which has the position `top`. Those whose identities
// are `height` or more are below all the sources' strips.
simd fn Found.add_listed<T: Owned>(
  edit self,
  sources: [Source<T>],
  ids: [u32],
  height: Int,
  top: Int,
  rows: ProofOnly<Rows>,
) {
  proved require are_in_order(sources) and @lists(sources, rows.ids, rows.top, top)
  proved require top + ids.size <= min(rows.ids.size, Int.max_value())
    and every i in 0..ids.size { rows.ids[top + i] == ids[i] }
  proved require every id: Int, position: Int { id < height or not is_hit(sources, id, position) }
  claim @lists(sources, rows.ids, rows.top, top + ids.size)

  [only] = sources else {
    for i, id in ids {
      proof one_more_row(@list(), sources, sources, rows, top + i)
      if id < height { @add_row(sources, id, top + i) }
    }

    return
  }

  // One column, as for a total, is worth a loop of its own.
  @make_room(min(ids.size, max(only.column.count - @count, 0) + 1))
  spec earlier = @list()
  edit room = @positions[@count..]
  var count = 0
  for i, id in ids {
    invariant 0 <= count <= room.size
      and is_listing(earlier + room[..count], sources, rows.ids, rows.top, top + i)

    spec listed = earlier + room[..count]
    proof one_more_row(listed, sources, sources, rows, top + i)
    if count >= room.size { panic("no column lists more cells than it has") }
    room[count] = Position { row: top + i, column: only.position }
    count += Int(only.column.has(id))
  }

  spec listed = earlier + room[..count]
  @count += count
  prove @list() == listed
}

// Adds the rows whose identities are from `first` up to `end`. It takes 64 at a time, and skips the
// rows and the columns that are empty there. `hits` is scratch space for the other columns.
fn Found.add_run<T: Owned>(
  edit self,
  sources: [Source<T>],
  first: Int,
  end: Int,
  top: Int,
  edit hits: List<Source<T>>,
  rows: ProofOnly<Rows>,
) {
  from sources
  proved require are_in_order(sources)
    and @lists(sources, rows.ids, rows.top, top)
    and 0 <= first <= end
  proved require top + (end - first) <= min(rows.ids.size, Int.max_value())
  proved require every row in top..top + (end - first) { rows.ids[row] == first + (row - top) }
  claim @lists(sources, rows.ids, rows.top, top + (end - first))

  var id = first
  while id < end {
    decreases end - id

    count = min(64 - id % 64, end - id)
    filled = find_hits(sources, id, count, edit hits)
    @add_rows(hits, filled, id, top + (id - first), proof_only(count), sources, rows)
    id += count
  }
}

// Finds the columns that have cells in `count` rows from `id` on, which share a word. Returns a bit
// for each of those rows that has any.
inline fn find_hits<T: Owned>(
  sources: [Source<T>],
  id: Int,
  count: Int,
  edit hits: List<Source<T>>,
) -> u64 {
  from sources
  proved require are_in_order(sources) and id >= 0 and 0 < count <= 64 - id % 64
  claim are_hits(hits, result, sources, id, count)

  var filled: u64 = 0
  hits.clear()
  for done, source in sources {
    invariant are_hits(hits, filled, sources[..done], id, count)
    invariant every hit in hits {
      every later in done..sources.size { hit.position < sources[later].position }
    }

    word = source.column.word(id)
    rows = bits_from(word, id % 64, count)

    if rows != 0 { hits.push(source) }

    filled = union(filled, rows)
  }

  filled
}

// Adds the rows that have a bit in `filled`. The first bit's identity is `id`, and its position
// `top`.
inline fn Found.add_rows<T: Owned>(
  edit self,
  hits: [Source<T>],
  filled: u64,
  id: Int,
  top: Int,
  count: ProofOnly<Int>,
  _sources: [Source<T>],
  rows: ProofOnly<Rows>,
) {
  proved require are_hits(hits, filled, _sources, id, count)
    and @lists(_sources, rows.ids, rows.top, top)
  proved require id >= 0
    and 0 < count <= 64
    and id + count <= Int.max_value()
    and top + count <= min(rows.ids.size, Int.max_value())
  proved require every row in top..top + count { rows.ids[row] == id + (row - top) }
  claim @lists(_sources, rows.ids, rows.top, top + count)

  var rest = filled
  spec var done = 0
  while rest != 0 {
    invariant is_rest_of(rest, filled, done)
      and done <= count
      and @lists(_sources, rows.ids, rows.top, top + done)
    decreases rest

    bit = first_set_bit(rest)
    proof one_more_row(@list(), hits, _sources, rows, top + bit)
    @add_row(hits, id + bit, top + bit)
    rest = without_first_bit(rest)
    spec done = bit + 1
  }
}
