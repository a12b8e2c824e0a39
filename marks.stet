// Records roughly where each row of the block has had cells, so that deleting a row needn't visit
// every column.
//
// A *panel* is 64 columns with consecutive slots, and a *page* is 64 panels. A row's marks are
// only taken off if a history may delete it again, or if it's below all of the page's strips. The
// first panel always counts as marked, so a narrow sheet spends no time or memory here.

import ./bits { union, with_bit }
import ./grid { Address }

pub const panel_width = 64
pub const page_width = 64 * panel_width

// How many pages it takes to have this many slots.
pub inline fn pages_for(width: Size) -> Size { (width + page_width - 1) / page_width }

// Each page has a word for each row, with a bit for each panel.
pub type Marks { pages: List<List<u64>> = [] }

pub spec fn Marks.has(self, at: Address) -> Bool {
  at.column < panel_width
    or has_bit(@word(at.column / page_width, at.row), at.column / panel_width % 64)
}

spec fn Marks.word(self, page: Int, row: Int) -> u64 {
  if 0 <= page < @pages.size and 0 <= row < @pages[page].size { @pages[page][row] } else { 0 }
}

pub fn Marks.new() -> Marks { Marks {} }

// How many rows a page has room for.
pub fn Marks.rows_in(self, page: Int) -> Size { @pages.get(page)?.size else 0 }

internal inline fn Marks.add(edit self, at: Address) {
  proved require 0 <= at.row < Int.max_value() and at.column >= 0
  claim @has(at) and every other: Address {
    if (old self).has(other) { @has(other) }
  }

  if at.column >= panel_width { @set_bit(at) }
}

fn Marks.set_bit(edit self, at: Address) {
  proved require 0 <= at.row < Int.max_value() and at.column >= 0
  claim @has(at) and every other: Address {
    if (old self).has(other) { @has(other) }
  }

  page = at.column / page_width
  @pages.grow_to(page + 1, [])
  @pages[page].grow_to(at.row + 1, 0)

  @pages[page][at.row] = with_bit(@pages[page][at.row], at.column / panel_width % 64)
}

// Takes the marks off the rows from `first` up to `end`.
internal fn Marks.remove_rows(edit self, first: Int, end: Int) {
  proved require first >= 0
  claim every at: Address {
    if (old self).has(at) { @has(at) or first <= at.row < end }
  }

  for page in 0..@pages.size {
    invariant @pages.size == old @pages.size and every other: Int, row: Int {
      first <= row < end or @word(other, row) == (old self).word(other, row)
    }

    edit rows = @pages[page]
    for row in first..min(end, rows.size) { rows[row] = 0 }
  }
}

// Frees a page's marks for the rows from `height` on.
internal fn Marks.truncate(edit self, page: Size, height: Size) {
  claim every at: Address {
    if (old self).has(at) {
      @has(at) or (at.column >= panel_width and at.column / page_width == page and at.row >= height)
    }
  }

  if page >= @pages.size or @pages[page].size <= height { return }
  @pages[page].truncate(height)
  @pages[page].shrink_to_fit()
}

// Returns a bit for each of a page's panels that's marked in some row from `first` to `last`.
internal fn Marks.panels(self, page: Int, first: Int, last: Int) -> u64 {
  proved require 0 <= first <= last < Int.max_value()
  claim every at: Address {
    if @has(at) and first <= at.row <= last and at.column >= 0 and at.column / page_width == page {
      has_bit(result, at.column / panel_width % 64)
    }
  }

  var panels: u64 = if page == 0 { 1 } else { 0 }
  rows = @pages.get(page) else return panels
  for row in first..min(last + 1, rows.size) {
    invariant page != 0 or has_bit(panels, 0)

    panels = union(panels, rows[row])
  }

  panels
}
