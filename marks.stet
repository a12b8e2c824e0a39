// Records roughly where each row of the block has had cells, so that deleting a row needn't visit
// every column.
//
// A *panel* is 64 columns with consecutive identities, and a *page* is 64 panels. A mark is never
// taken off, since a row is only deleted once. The first panel always counts as marked, so a narrow
// sheet spends no time or memory here.

import ./grid { Address }

pub const panel_width = 64
pub const page_width = 64 * panel_width

// Each page has a word for each row, with a bit for each panel.
pub type Marks { pages: List<List<u64>> = [] }

pub fn Marks.new() -> Marks { Marks {} }

pub inline fn Marks.add(edit self, at: Address) {
  if at.column >= panel_width { @set_bit(at) }
}

fn Marks.set_bit(edit self, at: Address) {
  page = at.column / page_width
  while @pages.size <= page { @pages.push([]) }
  @pages[page].grow_to(at.row + 1, 0)
  @pages[page][at.row] |= u64(1) << (at.column / panel_width % 64)
}

// Returns a bit for each of a page's panels that's marked in some row from `first` to `last`.
pub fn Marks.panels(self, page: Int, first: Int, last: Int) -> u64 {
  var panels: u64 = if page == 0 { 1 } else { 0 }
  rows = @pages.get(page) else return panels
  for row in first..min(last + 1, rows.size) { panels |= rows[row] }
  panels
}
