// Decides which cells get strips. That only affects time and memory, and cells.stet carries it out.
//
// Strips are quick, but take memory even where they're empty. So they have to be *paid for* by
// cells that would otherwise be loose, and every price here is a number of cells.
//
// The corner grows whenever the whole sheet's cells would pay for its strips, so it soon takes in
// all of a sheet that's not very sparse. It always starts at identity 0, so the lines that have
// been deleted count as empty ones. Outside it, a column gets strips once its own cells would pay.
//
// Cells that paid may since have gone. So whenever the columns have spent more than the sheet has
// ever held at once, each is cut back to what its cells still pay for. That can't be done as cells
// go, or a table would lose its strips each time that it's emptied to be filled again.

import ./bits { scrambled }
import ./block { Block, Column, Height, band_of, most_bands }
import ./grid { Address }
import ./loose { Loose }
import ./marks { page_width, panel_width }
import ./packed { Packed }
import ./strip { strip_height }

// Fewer cells than this would take less memory if they stayed loose.
const strip_price = 4

// The price of a strip that also needs new marks. A band's marks take as much as 32 strips, but are
// shared with the other columns of their page.
const marked_strip_price = 32

const slot_price = 16

// The corner gets a few strips for nothing, so that a small sheet has no loose cells.
const free_strips = 16

// Widening the corner may give its new columns places (see places.stet). Each takes about as much
// memory as a loose cell, even if its column is empty, so all but this many need one to pay for it.
const free_places = 16

// A column has to have this many cells beyond the price of its new strips. That pays for its slot,
// but is asked of it even if it has one.
const spare_cells = slot_price

// The packed cells and the loose ones are each counted by a Size. This is no further limit, and is
// only here to prove that the accounts can't overflow.
const most_cells = 2 * Size.largest()

// The accounts that say when the columns have to be cut back.
pub type Budget {
  // The most cells that the sheet had held at once, as of the last removal.
  most_held: Int where 0 <= it <= most_cells = 0,
  // The price of the strips and slots that columns have got since they were last cut back.
  spent: Int = 0,
}

pub fn Budget.new() -> Budget { Budget {} }

// Notes how many cells the sheet holds, just before some are removed.
internal inline fn Budget.note_held(edit self, held: Int) {
  proved require held <= most_cells

  @most_held = max(@most_held, held)
}

// Whether it's time to cut back, on a sheet that now holds this many cells.
pub inline fn Budget.is_overspent(self, held: Int) -> Bool { @spent > max(@most_held, held) }

// Starts the spending again, once the columns have been cut back.
pub fn Budget.settle(edit self) { @spent = 0 }

pub spec fn Budget.is_settled(self) -> Bool { @spent == 0 }

// Charges for a column that's about to be deepened to a height.
internal inline fn Budget.charge<T: Owned>(edit self, packed: Packed<T>, id: Int, height: Height) {
  proved require height > 0 and not @is_overspent(most_cells)

  for_slot = if packed.column(id) is none { slot_price } else { 0 }
  @spent += for_slot + price_of_strips(packed, id, band_of(height))
}

// A new size for the corner, or a new height for one column.
pub type Growth = corner(height: Height, width: Size) | column(height: Height)

// Returns how to cover an address, or none if the cells wouldn't pay for that.
internal inline fn growth_for<T: Owned>(
  packed: Packed<T>,
  loose: Loose<T>,
  at: Address,
) -> Growth? {
  proved require at.is_valid()
  claim if result is some(:corner(height, width)) {
    height >= packed.layout.height and width >= packed.layout.width
  }

  claim if result is some(:column(height)) { height > at.row }

  bands = max(band_of(packed.layout.height), band_of(at.row) + 1)
  width = max(packed.layout.width, at.column + 1)
  if bands > most_bands { return none }
  if i128(bands) * width <= (packed.count() + loose.count()) / strip_price + free_strips
      and packed.layout.places_for(width) <= loose.count() + free_places {
    return :corner(bands * strip_height, width)
  }

  :column(try height_to_grow_to(packed, loose, at))
}

// Returns a height for an address's column that covers it, if the column's cells would pay for
// that.
fn height_to_grow_to<T: Owned>(packed: Packed<T>, loose: Loose<T>, at: Address) -> Height? {
  proved require at.is_valid() and band_of(at.row) < most_bands
  claim if result is some(height) { height > at.row }

  bands = band_of(at.row) + 1
  needed = cells_needed(packed, at.column, bands)

  // A column tends to be as full in one band as in the one before.
  if (packed.strip(Address { ..at, row: at.row - strip_height })?.count() else 0) >= needed {
    return bands * strip_height
  }

  if not is_time_to_count(at.row, needed) { return none }

  // The lowest cell comes first, in case the column is being filled from the bottom up.
  index = loose.index(:columns)
  for most in [max(band_of(try index.last_in(at.column)) + 1, bands), bands] {
    if most <= most_bands
        and index.count_before(at.column, most * strip_height)
          >= cells_needed(packed, at.column, most) {
      return most * strip_height
    }
  }

  none
}

// Counting a column's loose cells takes a search. So it's only done about this many times while the
// column gains the cells that it needs.
const counts_while_filling = 8

// However few it needs, this many are set for each count, on average.
const fewest_sets_per_count = 8

// It goes by a hash of the row, which needs no counter for each column.
inline fn is_time_to_count(row: Int, needed: Size) -> Bool {
  Int(scrambled(row)) % (needed / counts_while_filling + fewest_sets_per_count) == 0
}

// How many cells a column needs, to be given strips in this many bands.
inline fn cells_needed<T: Owned>(packed: Packed<T>, id: Int, bands: Int) -> Size {
  proved require 0 < bands <= most_bands

  price_of_strips(packed, id, bands) + spare_cells
}

// The price of the strips that a column lacks, in this many bands.
fn price_of_strips<T: Owned>(packed: Packed<T>, id: Int, bands: Int) -> Size {
  proved require 0 < bands <= most_bands
  claim result <= bands * marked_strip_price

  strips = max(bands - (packed.column(id)?.strips.size else 0), 0)
  slot = packed.layout.slot(id) else packed.layout.next_slot()
  strips
    * if packed.block.has_marks_for(slot, bands - 1) { strip_price } else { marked_strip_price }
}

// Returns the height that each slot may keep, when the columns are cut back. Its cells have to pay
// for its strips, and its page's cells for the marks, which the first panel doesn't need.
pub fn heights_to_keep<T: Owned>(block: Block<T>) -> List<Height> {
  var heights = List<Height>()
  for left in 0..block.columns.size by page_width {
    right = min(left + page_width, block.columns.size)
    marked_bands = block.count_in(left, right) / marked_strip_price
    for slot in left..right {
      bands = if slot < panel_width { most_bands } else { marked_bands }
      heights.push(height_to_keep(block.columns[slot], bands))
    }
  }

  heights
}

// Returns how far down a column's cells still pay for its strips, within some bands.
fn height_to_keep<T: Owned>(column: Column<T>, bands: Int) -> Height {
  var cells = 0, height: Height = 0
  for band in 0..min(column.strips.size, bands) {
    invariant cells == column.strips[..band].sum(strip => strip.count())

    count = column.strips[band].count()
    cells += count
    if count > 0 and cells >= (band + 1) * strip_price { height = (band + 1) * strip_height }
  }

  height
}
