// Walks over the parts of the block in which some rows may have cells. It takes the rows a band at
// a time, and in each band visits just the panels that are marked (see marks.stet).

import masks { first_set_bit }
import ./bits { without_first_bit }
import ./grid { Address }
import ./marks { Marks, page_width, pages_for, panel_width }
import ./strip { strip_height }

// The rows from `first` to `last`, which share a band, in the panel whose first slot is `left`.
pub data Tile { first: Int, last: Int, left: Size }
  where 0 <= first <= last < Int.max_value() and first / strip_height == last / strip_height

pub spec fn Tile.has(self, at: Address) -> Bool {
  @first <= at.row <= @last and @left <= at.column < @left + panel_width
}

pub spec fn is_in_one_band(first: Int, last: Int) -> Bool {
  0 <= first <= last < Int.max_value() and first / strip_height == last / strip_height
}

// It doesn't borrow the marks, so that the block can be changed along the way.
pub type Tiles {
  end: Int,  // The row at which the walk stops.
  pages: Size,
  // The rows and the page that it has come to, and the marked panels that are left there.
  first: Int,
  last: Int,
  page: Size,
  panels: u64 = 0,
}
  claim @end <= Int.max_value() - strip_height and @pages * page_width <= Size.largest()
  claim -1 <= @last < Int.max_value()
  claim if @page < @pages { is_in_one_band(@first, @last) } else { @panels == 0 }

// Begins a walk over the rows from `first` up to `end`, in a block that has `width` slots.
internal inline fn Tiles.new(first: Int, end: Int, width: Size) -> Tiles {
  proved require first >= 0 and end <= Int.max_value() - strip_height
  claim every at: Address {
    if 0 <= at.column < width { result.is_ahead(at) == (first <= at.row < end) }
  }

  // It's as if it had just finished the rows before those.
  pages = pages_for(width)
  Tiles { end, pages, first, last: first - 1, page: pages }
}

// Returns the next marked tile, or none if the walk is over.
pub inline fn Tiles.next(edit self, marks: Marks) -> Tile? {
  claim if result is not none { @to_go() < (old self).to_go() }
  claim every at: Address {
    if marks.has(at) {
      (old self).is_ahead(at) == (result is some(tile) and (tile.has(at) or @is_ahead(at)))
    }
  }

  while @panels == 0 {
    invariant @to_go() <= (old self).to_go()
    invariant every at: Address {
      if marks.has(at) { @is_ahead(at) == (old self).is_ahead(at) }
    }

    decreases (@end - @last, @pages - @page)

    if @page + 1 < @pages {
      @page += 1
    } else if @last + 1 < @end and @pages > 0 {
      @first = @last + 1
      @last = min(@first / strip_height * strip_height + strip_height, @end) - 1
      @page = 0
    } else {
      return none
    }

    @panels = marks.panels(@page, @first, @last)
  }

  left = @page * page_width + first_set_bit(@panels) * panel_width
  @panels = without_first_bit(@panels)
  Tile { first: @first, last: @last, left }
}

// Whether the walk has yet to come to an address, if that's marked.
pub spec fn Tiles.is_ahead(self, at: Address) -> Bool {
  page = at.column / page_width
  0 <= at.column
    and page < @pages
    and if at.row > @last {
      at.row < @end
    } else {
      at.row >= @first
        and (page > @page or (page == @page and has_bit(@panels, at.column / panel_width % 64)))
    }
}

// This gets smaller with each tile, which shows that the walk ends. A row that's left outweighs any
// number of pages, and a page outweighs any mask of panels.
pub spec fn Tiles.to_go(self) -> Int {
  pages = max(@end - @last, 0) * Int.max_value() + max(@pages - @page, 0)
  pages * (u64.max_value() + 1) + @panels
}
