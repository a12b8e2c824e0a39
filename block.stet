// The cells whose row and column both have a low identity, stored as a list of strips for each
// column. It takes no search to find one, but empty places take some memory too.

import masks { clear_first_set_bit, first_set_bit }
import ./grid { Address, Axis, Heading }
import ./marks { Marks, page_width, panel_width }
import ./strip { Offset, Strip, strip_height }
import ./tree { Run }

// The list only reaches as far as the lowest cell that the column has ever had.
pub type Column<T: Owned> {
  strips: List<Strip<T>> = [],
  room: Int = 0,  // The list's capacity, which grows in smaller steps than it would by itself.
  pub readonly count: Int = 0,
}

// The block covers the rows whose identities are below `height`, in each of its columns.
pub type Block<T: Owned> {
  pub readonly columns: List<Column<T>> = [],
  pub readonly height: Int = 0,
  pub readonly count: Int = 0,
  marks: Marks = Marks.new(),
}

// A band is the rows that share a strip.
pub inline fn band_of(row: Int) -> Int { row >> 8 }

pub inline fn offset_of(row: Int) -> Offset { row & (strip_height - 1) }

pub inline fn Column.has(self, row: Int) -> Bool { (@word(row) >> (row & 63)) & 1 != 0 }

// Starts loading the values from a row on into the cache.
pub inline fn Column.prefetch(self, row: Int) {
  if @strips.get(band_of(row)) is some(strip) { strip.prefetch(offset_of(row)) }
}

// Returns a bit for each of the 64 rows that include this one.
pub inline fn Column.word(self, row: Int) -> u64 {
  if @strips.get(band_of(row)) is some(strip) { strip.word(offset_of(row)) } else { 0 }
}

// Counts the cells in some rows, from the first or from the last, that are all filled or all empty.
pub fn Column.streak_in(self, rows: [u32], heading: Heading, is_filled: Bool) -> Int {
  match heading {
    :forward => rows.find_where(row => @has(row) != is_filled) else rows.size
    :backward => rows.size - 1 - (rows.find_last_where(row => @has(row) != is_filled) else -1)
  }
}

fn Column.streak(self, row: Int, heading: Heading, limit: Int, is_filled: Bool) -> Int {
  var length = 0
  while length < limit {
    at = heading.step(row, length)
    others = if is_filled { ~@word(at) } else { @word(at) }
    (alike, in_word) = match heading {
      :forward => ((others >> (at & 63)).trailing_zeros(), 64 - (at & 63))
      :backward => ((others <<% (63 - (at & 63))).leading_zeros(), (at & 63) + 1)
    }

    length += min(alike, in_word)
    if alike < in_word { break }
  }

  min(length, limit)
}

pub fn Block.new() -> Block<T> { Block {} }

// How many identities it covers on an axis.
pub fn Block.size(self, axis: Axis) -> Int {
  if axis is :rows { @height } else { @columns.size }
}

pub inline fn Block.covers(self, at: Address) -> Bool {
  at.row < @height and at.column < @columns.size
}

pub fn Block.grow(edit self, bands: Int, width: Int) {
  require bands * strip_height >= @height

  @height = bands * strip_height
  while @columns.size < width { @columns.push(Column {}) }
}

// Returns the strip for an address. There may be none even if the block covers it.
pub inline fn Block.strip(self, at: Address) -> read Strip<T>? {
  (try @columns.get(at.column)).strips.get(band_of(at.row))
}

pub inline fn Block.put(edit self, at: Address, take value: T) {
  edit column = @columns[at.column]
  band = band_of(at.row)
  if band >= column.strips.size or column.strips[band].is_full() { column.make_room(band) }
  if column.strips[band].put(offset_of(at.row), value) {
    column.count += 1
    @count += 1
    @marks.add(at)
  }
}

fn Column.make_room(edit self, band: Int) {
  if band >= @room {
    @room = band + 1 + band / 8
    @strips.reserve_exact(@room - @strips.size)
  }

  while @strips.size <= band { @strips.push(Strip.new()) }

  // A column tends to be as full in one band as in the one before.
  @strips[band].make_room(expected: @strips.get(band - 1)?.count() else 0)
}

pub fn Block.remove(edit self, at: Address) -> T? {
  edit column = @columns[at.column]
  edit strip = column.strips.get(band_of(at.row)) else return none
  value = try strip.remove(offset_of(at.row))
  column.count -= 1
  @count -= 1
  value
}

// Frees the cells that it has in some lines.
pub fn Block.remove_lines(edit self, axis: Axis, lines: Run) {
  end = min(lines.end, @size(axis))
  match axis {
    :columns => for id in lines.first..end {
      @count -= @columns[id].count
      @columns[id] = Column {}
    }
    :rows => {
      var first = lines.first
      while first < end {
        last = min(first | (strip_height - 1), end - 1)
        @remove_rows_in_band(first, last)
        first = last + 1
      }
    }
  }
}

// Visits only the panels in which these rows have had cells.
fn Block.remove_rows_in_band(edit self, first: Int, last: Int) {
  for page in 0..@columns.size.ceil_div(page_width) {
    var panels = @marks.panels(page, first, last)
    while panels != 0 {
      @remove_rows_in_panel(page * page_width + first_set_bit(panels) * panel_width, first, last)
      panels = clear_first_set_bit(panels)
    }
  }
}

fn Block.remove_rows_in_panel(edit self, left: Int, first: Int, last: Int) {
  end = min(left + panel_width, @columns.size)
  for id in left..end { @columns[id].prefetch(first) }
  for id in left..end {
    edit column = @columns[id]
    edit strip = column.strips.get(band_of(first)) else continue
    removed = strip.remove_all(offset_of(first), offset_of(last))
    column.count -= removed
    @count -= removed
  }
}

// Counts a line's cells from `cross` on, by identity, that are all filled or all empty, up to a
// limit. The block has to cover them.
pub fn Block.streak(
  self,
  axis: Axis,
  line: Int,
  cross: Int,
  heading: Heading,
  limit: Int,
  is_filled: Bool,
) -> Int {
  if axis is :columns {
    return @columns[line].streak(cross, heading, limit, is_filled)
  }

  for length in 0..limit {
    if @columns[heading.step(cross, length)].has(line) != is_filled { return length }
  }

  limit
}
