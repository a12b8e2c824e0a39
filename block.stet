// Cells that are stored as a list of strips for each column. It takes no search to find one, but
// empty places take some memory too. Here a column's number is its slot (see layout.stet).

part proofs/block

import ./bits { streak_down, streak_up }
import ./grid { Address, Axis, Heading, are_distinct }
import ./marks { Marks, page_width, pages_for, panel_width }
import ./strip { Offset, Strip, counts_its_cells, strip_height }
import ./tiles { Tile, Tiles, is_in_one_band }
import ./tree { Run }

// The list only reaches as far as the lowest cell that the column has had since it was trimmed.
pub type Column<T: Owned> {
  pub readonly strips: List<Strip<T>> = [],
  room: Size = 0,  // The list's capacity, which grows in smaller steps than it would by itself.
  pub readonly count: Size = 0,
}
  claim @count == @strips.sum(strip => strip.count())

pub spec fn Column.at(self, row: Int) -> T? {
  if 0 <= row < @strips.size * strip_height {
    @strips[row / strip_height].at(row % strip_height)
  } else {
    none
  }
}

pub spec fn Column.holds(self, row: Int) -> Bool { @at(row) is not none }

// The block covers the rows whose identities are below `height`, in each of its columns.
pub type Block<T: Owned> {
  pub readonly columns: List<Column<T>> = [],
  pub readonly height: Height = 0,
  pub readonly count: Size = 0,
  marks: Marks = Marks.new(),
}
  claim @count == @columns.sum(column => column.count)
  claim every column in @columns { column.strips.size * strip_height <= @height }
  claim every at: Address { @at(at) is none or @marks.has(at) }

// No list could be long enough for this many strips.
pub const most_bands = 1 << 48

// A number of rows that's a whole number of strips.
pub type Height = Int where 0 <= it <= most_bands * strip_height and it % strip_height == 0

// A cell's value. Every claim about a block is in terms of this.
pub spec fn Block.at(self, at: Address) -> T? {
  if 0 <= at.column < @columns.size { @columns[at.column].at(at.row) } else { none }
}

pub spec fn Block.holds(self, row: Int, slot: Int) -> Bool {
  0 <= slot < @columns.size and @columns[slot].holds(row)
}

// It has the same cells as an earlier block, apart from one.
spec fn Block.is_changed(self, earlier: Block<T>, at: Address, value: T?) -> Bool {
  @has_size_of(earlier) and every other: Address {
    identical(@at(other), if other == at { value } else { earlier.at(other) })
  }
}

pub spec fn Block.has_size_of(self, other: Block<T>) -> Bool {
  @height == other.height and @columns.size == other.columns.size
}

// A band is the rows that share a strip.
pub inline fn band_of(row: Int) -> Int {
  claim if row >= 0 { result == row / strip_height } else { result < 0 }

  row >> 8
}

pub inline fn offset_of(row: Int) -> Offset {
  claim row < 0 or result == row % strip_height

  row & (strip_height - 1)
}

pub inline fn Column.has(self, row: Int) -> Bool {
  claim row < 0 or result == @holds(row)

  (@word(row) >> (row & 63)) & 1 != 0
}

// Starts loading the values from a row on into the cache.
pub inline fn Column.prefetch(self, row: Int) {
  if @strips.get(band_of(row)) is some(strip) { strip.prefetch(offset_of(row)) }
}

// Returns a bit for each of the 64 rows that include this one.
pub inline fn Column.word(self, row: Int) -> u64 {
  claim if row >= 0 {
    every k in 0..64 { has_bit(result, k) == @holds(row / 64 * 64 + k) }
  }

  if @strips.get(band_of(row)) is some(strip) { strip.word(offset_of(row)) } else { 0 }
}

// Counts the cells in some rows, from the first or from the last, that are all filled or all empty.
pub fn Column.streak_in(self, rows: [u32], heading: Heading, is_filled: Bool) -> Int {
  spec first = if heading is :forward { 0 } else { rows.size - 1 }

  claim 0 <= result <= rows.size
  claim every i in 0..rows.size {
    if heading.passes(first, result, i) { @holds(rows[i]) == is_filled }
  }

  claim result == rows.size or @holds(rows[heading.reach(first, result)]) != is_filled

  match heading {
    :forward => rows.find_where(row => @has(row) != is_filled) else rows.size
    :backward => rows.size - 1 - (rows.find_last_where(row => @has(row) != is_filled) else -1)
  }
}

// Counts the cells from a row on that are all filled or all empty, up to a limit.
internal fn Column.streak(self, row: Int, heading: Heading, limit: Int, is_filled: Bool) -> Int {
  proved require 0 <= row < most_bands * strip_height and limit >= 0
  proved require -1 <= heading.reach(row, limit) <= most_bands * strip_height
  claim 0 <= result <= limit
    and (result == limit or @holds(heading.reach(row, result)) != is_filled)
  claim every other: Int {
    if heading.passes(row, result, other) { @holds(other) == is_filled }
  }

  var length = 0
  while length < limit {
    decreases limit + 64 - length

    (alike, is_whole) = @streak_in_word(heading.step(row, length), heading, is_filled)
    length += alike
    if not is_whole { break }
  }

  min(length, limit)
}

// Also says whether the streak reached the word's edge.
inline fn Column.streak_in_word(self, row: Int, heading: Heading, is_filled: Bool) -> (Int, Bool) {
  proved require row >= 0
  claim 0 <= result.0 <= 64
  claim if result.1 { result.0 > 0 } else { @holds(heading.reach(row, result.0)) != is_filled }
  claim every other: Int {
    if heading.passes(row, result.0, other) { @holds(other) == is_filled }
  }

  word = @word(row)
  bit = row % 64

  (alike, in_word) = match heading {
    :forward => (streak_up(word, bit, is_filled), 64 - bit)
    :backward => (streak_down(word, bit, is_filled), bit + 1)
  }

  (alike, alike == in_word)
}

pub proof fn empty_column_has_no_cells<T: Owned>(column: Column<T>) {
  claim if column.count == 0 {
    every row: Int { not column.holds(row) }
  }
}

pub fn Block.new() -> Block<T> {
  claim result.count == 0 and result.height == 0 and result.columns.size == 0

  Block {}
}

pub inline fn Block.covers(self, at: Address) -> Bool {
  at.row < @height and at.column < @columns.size
}

pub fn Block.grow(edit self, bands: Int, width: Int) {
  require 0 <= bands <= most_bands and bands * strip_height >= @height
  claim @height == bands * strip_height and @columns.size == max(width, old @columns.size)
  claim @count == old @count and every at: Address { identical(@at(at), (old self).at(at)) }

  @height = bands * strip_height
  while @columns.size < width { @columns.push(Column {}) }
}

// Returns the strip for an address. There may be none even if the block covers it.
pub inline fn Block.strip(self, at: Address) -> read Strip<T>? {
  claim match result {
    none => @at(at) is none
    some(strip) => @covers(at) and identical(strip.at(offset_of(at.row)), @at(at))
  }

  (try @columns.get(at.column)).strips.get(band_of(at.row))
}

internal inline fn Block.put(edit self, at: Address, take value: T) {
  proved require at.row >= 0 and at.column >= 0 and @covers(at)
  claim @is_changed(old self, at, some(old value))
  claim @count == old @count + Int((old self).at(at) is none)

  if @columns[at.column].put(at.row, value) {
    @count += 1
    @marks.add(at)
  }
}

// Returns true if the cell was empty.
inline fn Column.put(edit self, row: Int, take value: T) -> Bool {
  proved require 0 <= row < most_bands * strip_height
  claim result == not (old self).holds(row) and @count == old @count + Int(result)
  claim @strips.size == max(old @strips.size, row / strip_height + 1)
  claim every other: Int {
    identical(@at(other), if other == row { some(old value) } else { (old self).at(other) })
  }

  band = band_of(row)
  if band >= @strips.size or @strips[band].is_full() { @make_room(band) }
  is_new = @strips[band].put(offset_of(row), value)
  if is_new { @count += 1 }
  is_new
}

fn Column.make_room(edit self, band: Int) {
  proved require 0 <= band < most_bands
  claim @count == old @count and @strips.size == max(old @strips.size, band + 1)
  claim every row: Int { identical(@at(row), (old self).at(row)) }

  if band >= @room {
    @room = band + 1 + band / 8
    @strips.reserve_exact(@room - @strips.size)
  }

  while @strips.size <= band { @strips.push(Strip.new()) }

  // A column tends to be as full in one band as in the one before.
  @strips[band].make_room(expected: @strips.get(band - 1)?.count() else 0)
}

internal inline fn Block.remove(edit self, at: Address) -> T? {
  proved require at.row >= 0 and at.column >= 0 and @covers(at)
  claim identical(result, (old self).at(at)) and @is_changed(old self, at, none)
  claim @count == old @count - Int(result is not none)

  value = try @columns[at.column].remove(at.row)
  @count -= 1
  value
}

inline fn Column.remove(edit self, row: Int) -> T? {
  proved require row >= 0
  claim identical(result, (old self).at(row))
  claim @count == old @count - Int(result is not none) and @strips.size == old @strips.size
  claim every other: Int {
    identical(@at(other), if other == row { none } else { (old self).at(other) })
  }

  band = band_of(row)
  if band >= @strips.size { return none }
  value = try @strips[band].remove(offset_of(row))
  @count -= 1
  value
}

// Frees the cells that it has in some lines.
pub inline fn Block.remove_lines(edit self, axis: Axis, lines: Run) {
  claim @has_lost(old self, axis, lines.first, lines.end)

  match axis {
    :columns => for slot in lines.first..min(lines.end, @columns.size) { @remove_column(slot) }
    :rows => if lines.first < @height { @remove_rows(lines) }
  }
}

// It has the same cells as an earlier block, apart from those in the lines from first up to end.
spec fn Block.has_lost(self, earlier: Block<T>, axis: Axis, first: Int, end: Int) -> Bool {
  @has_size_of(earlier) and every at: Address {
    identical(@at(at), if first <= at.line(axis) < end { none } else { earlier.at(at) })
  }
}

inline fn Block.remove_column(edit self, slot: Int) {
  proved require 0 <= slot < @columns.size
  claim @has_lost(old self, :columns, slot, slot + 1)

  removed = replace(edit @columns[slot], Column {})
  @count -= removed.count
}

// Begins a walk over the places where some rows may have cells.
inline fn Block.tiles(self, rows: Run) -> Tiles {
  claim every at: Address { @at(at) is none or result.is_ahead(at) == rows.has(at.row) }

  Tiles.new(rows.first, min(rows.end, @height), @columns.size)
}

fn Block.remove_rows(edit self, rows: Run) {
  claim @has_lost(old self, :rows, rows.first, rows.end)

  var tiles = @tiles(rows)
  while tiles.next(@marks) is some(tile) {
    invariant @has_size_of(old self) and every at: Address {
      if @at(at) is none {
        rows.has(at.row) or (old self).at(at) is none
      } else {
        identical(@at(at), (old self).at(at)) and tiles.is_ahead(at) == rows.has(at.row)
      }
    }

    decreases tiles.to_go()

    @remove_tile(tile)
  }
}

fn Block.remove_tile(edit self, tile: Tile) {
  claim @has_size_of(old self) and identical(@marks, old @marks)
  claim every at: Address {
    identical(@at(at), if tile.has(at) { none } else { (old self).at(at) })
  }

  Tile { first, last, left } = tile
  end = min(left + panel_width, @columns.size)
  for slot in left..end { @columns[slot].prefetch(first) }
  for slot in left..end {
    removed = @columns[slot].remove_rows(first, last)
    @count -= removed
  }
}

// Returns how many cells it freed.
inline fn Column.remove_rows(edit self, first: Int, last: Int) -> Int {
  proved require is_in_one_band(first, last)
  claim result >= 0 and @count == old @count - result and @strips.size == old @strips.size
  claim every row: Int {
    identical(@at(row), if first <= row <= last { none } else { (old self).at(row) })
  }

  band = band_of(first)
  if band >= @strips.size { return 0 }
  removed = @strips[band].remove_all(offset_of(first), offset_of(last))
  @count -= removed
  removed
}

// Lists the cells that it has in some lines. It visits just what `remove_lines` would.
pub fn Block.filled_on(self, axis: Axis, lines: Run) -> List<Address> {
  claim @is_listed(result, axis, lines.first, lines.end)

  var found = List<Address>()
  match axis {
    :columns => for slot in lines.first..min(lines.end, @columns.size) {
      @list_column(slot, edit found)
    }
    :rows => {
      var tiles = @tiles(lines)
      while tiles.next(@marks) is some(tile) {
        invariant every at: Address {
          if @at(at) is none {
            not found.has(at)
          } else {
            lines.has(at.row) == (found.has(at) or tiles.is_ahead(at))
          }
        }

        decreases tiles.to_go()

        @list_tile(tile, edit found)
      }
    }
  }

  found
}

// Whether these are the addresses of its cells in the lines from first up to end.
pub spec fn Block.is_listed(self, found: [Address], axis: Axis, first: Int, end: Int) -> Bool {
  every at: Address {
    found.has(at) == (first <= at.line(axis) < end and @at(at) is not none)
  }
}

// The list has gained its cells in the rows from `first` to `last`, and the columns from `left` up
// to `right`.
spec fn Block.are_added(
  self,
  found: [Address],
  earlier: [Address],
  first: Int,
  last: Int,
  left: Int,
  right: Int,
) -> Bool {
  every at: Address {
    is_inside = first <= at.row <= last and left <= at.column < right
    found.has(at) == (earlier.has(at) or (is_inside and @at(at) is not none))
  }
}

fn Block.list_column(self, slot: Int, edit found: List<Address>) {
  proved require 0 <= slot < @columns.size
  claim @are_added(found, old found, 0, Int.max_value(), slot, slot + 1)

  for band in 0..@columns[slot].strips.size {
    invariant @are_added(found, old found, 0, band * strip_height - 1, slot, slot + 1)

    @list_strip(slot, band * strip_height, (band + 1) * strip_height - 1, edit found)
  }
}

fn Block.list_tile(self, tile: Tile, edit found: List<Address>) {
  claim @are_added(found, old found, tile.first, tile.last, tile.left, tile.left + panel_width)

  Tile { first, last, left } = tile
  for slot in left..min(left + panel_width, @columns.size) {
    @list_strip(slot, first, last, edit found)
  }
}

inline fn Block.list_strip(self, slot: Int, first: Int, last: Int, edit found: List<Address>) {
  proved require 0 <= slot < @columns.size and is_in_one_band(first, last)
  claim @are_added(found, old found, first, last, slot, slot + 1)

  strip = @columns[slot].strips.get(band_of(first)) else return
  if strip.count() == 0 { return }
  for row in first..last + 1 {
    if strip.get(offset_of(row)) is not none { found.push(Address { row, column: slot }) }
  }
}

// Whether the marks have room for a column's cells down to a band.
pub fn Block.has_marks_for(self, slot: Int, band: Int) -> Bool {
  slot < panel_width or band_of(@marks.rows_in(slot / page_width) - 1) >= band
}

// Forgets where some empty rows used to have cells.
internal fn Block.unmark(edit self, rows: Run) {
  proved require every at: Address { @at(at) is none or not rows.has(at.row) }
  claim identical(@columns, old @columns) and @height == old @height and @count == old @count

  @marks.remove_rows(rows.first, rows.end)
}

// Counts the cells in the slots from `left` up to `right`.
internal fn Block.count_in(self, left: Int, right: Int) -> Size {
  proved require 0 <= left <= right <= @columns.size

  var count: Size = 0
  for slot in left..right {
    invariant count <= @columns[..slot].sum(column => column.count)

    count += @columns[slot].count
  }

  count
}

// Frees the strips that are below each column's lowest cell, and the marks that only those needed.
pub fn Block.trim(edit self) {
  claim @has_cells_of(old self)

  for slot in 0..@columns.size { @columns[slot].trim() }

  for page in 0..pages_for(@columns.size) { @trim_marks(page) }
}

spec fn Block.has_cells_of(self, other: Block<T>) -> Bool {
  @has_size_of(other)
    and @count == other.count
    and every at: Address { identical(@at(at), other.at(at)) }
}

fn Column.trim(edit self) {
  claim @count == old @count and @strips.size <= old @strips.size
  claim every row: Int { identical(@at(row), (old self).at(row)) }

  bands = (@strips.find_last_where(strip => strip.count() > 0) else -1) + 1
  if bands == @strips.size { return }
  @strips.truncate(bands)
  @strips.shrink_to_fit()
  @room = bands
}

fn Block.trim_marks(edit self, page: Size) {
  proved require page * page_width < @columns.size
  claim identical(@columns, old @columns) and @height == old @height and @count == old @count

  (left, right) = (max(page * page_width, panel_width), min((page + 1) * page_width, @columns.size))
  var bands = 0
  for slot in left..right {
    invariant 0 <= bands <= most_bands
      and every done in left..slot { @columns[done].strips.size <= bands }

    bands = max(bands, @columns[slot].strips.size)
  }

  @marks.truncate(page, bands * strip_height)
}
