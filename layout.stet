// Says which addresses are *covered*, which means kept in strips, and where each column's are.
//
// The *corner* covers the addresses whose row and column both have a low identity. A column with
// any identity can also be covered down to a height of its own, and is then called *tall*.
//
// Each column that's covered anywhere has a *slot* in the block. The slots are given out from 0 on,
// so the columns in between take no room.

import sorted { SortedMap }
import ./block { Height }
import ./grid { Address, Heading }
import ./places { Place, Places }

pub type Layout {
  // The corner's size.
  pub readonly height: Height = 0,
  pub readonly width: Size = 0,
  pub readonly slot_count: Size = 0,
  // The identities below this are their own slots. On most sheets, that's all of the corner's.
  direct: Size = 0,
  places: Places = Places.new(),  // For the other columns, and for the tall ones.
  ids: Map<Int, Int> = Map(),     // For the slots from `direct` on, apart from the free ones.
  free: Set<Size> = Set(),
  tall: SortedMap<Int, ()> = SortedMap.new(),
}
  claim @direct <= @width and @direct <= @slot_count and @tall.is_valid()
  claim every id: Int {
    if @places.at(id) is some(place) {
      0 <= id < Int.max_value()
        and place.slot < @slot_count
        and (if id < @direct { place.slot == id } else { @ids.get(place.slot) == id })
        and (id < @width or place.height > 0)
        and @tall.has(id) == (place.height > 0)
    } else {
      not @direct <= id < @width and not @tall.has(id)
    }
  }
  claim every slot: Int {
    if @ids.get(slot) is some(id) {
      slot >= @direct and id >= @direct and @places.at(id) is some(place) and place.slot == slot
    }
  }
  claim every slot: Size {
    if @free.has(slot) { @direct <= slot < @slot_count and not @ids.has(slot) }
  }

pub fn Layout.new() -> Layout {
  claim result.slot_count == 0 and every at: Address { not result.covers(at) }

  Layout {}
}

pub inline fn Layout.slot(self, id: Int) -> Int? {
  claim if result is some(slot) {
    slot < @slot_count and (slot < 0) == (id < 0) and @id(slot) == id
  }

  if id < @direct { id } else { (try @places.get(id)).slot }
}

// Returns the identity of the column that has a slot.
pub inline fn Layout.id(self, slot: Int) -> Int? {
  if slot < @direct { slot } else { try @ids.get(slot) }
}

// The address of a place in the block.
pub spec fn Layout.outer(self, inner: Address) -> Address {
  Address { ..inner, column: @id(inner.column) else -1 }
}

pub inline fn Layout.is_in_corner(self, at: Address) -> Bool {
  at.row < @height and at.column < @width
}

// How many of a column's rows are covered.
pub fn Layout.height_of(self, id: Int) -> Height {
  max(if id < @width { @height } else { 0 }, @own_height(id))
}

// The same, leaving out the corner.
pub fn Layout.own_height(self, id: Int) -> Height { @places.get(id)?.height else 0 }

pub spec fn Layout.covers(self, at: Address) -> Bool {
  at.column >= 0 and 0 <= at.row < @height_of(at.column)
}

pub spec fn Layout.leads(self, at: Address, inner: Address) -> Bool {
  @covers(at) and inner.row == at.row and @slot(at.column) == inner.column
}

// Returns an address's place in the block, if it's covered.
internal inline fn Layout.find(self, at: Address) -> Address? {
  proved require at.row >= 0 and at.column >= 0
  claim if result is some(inner) { @leads(at, inner) } else { not @covers(at) }

  if at.row < @height and at.column < @direct { return at }
  place = try @places.get(at.column)
  if at.row < place.height or @is_in_corner(at) {
    Address { ..at, column: place.slot }
  } else {
    none
  }
}

pub fn Layout.has_tall_columns(self) -> Bool { not @tall.is_empty() }

// Returns the first column from `id` on that has a slot, or `end` if there's none before that.
internal inline fn Layout.next_with_slot(self, id: Int, end: Int) -> Int {
  proved require 0 <= id <= end
  claim id <= result <= end and (result == end or @slot(result) is not none)
  claim every other: Int {
    if id <= other < result { @slot(other) is none }
  }

  if id < @width or id == end { id } else { min(@next_tall(id, :forward) else end, end) }
}

// Counts some of a row's addresses from an uncovered one on, none of which is covered.
internal fn Layout.gap_in_row(self, at: Address, heading: Heading, limit: Int) -> Int {
  proved require at.row >= 0 and 0 <= at.column < Int.max_value() and not @covers(at) and limit > 0
  claim 0 < result <= limit
  claim every column: Int {
    if heading.passes(at.column, result, column) { not @covers(Address { ..at, column }) }
  }

  var length = limit
  if heading is :backward and at.row < @height { length = min(length, at.column - @width + 1) }
  next = @next_tall(heading.step(at.column, 1), heading) else return length
  min(length, (next - at.column).abs())
}

// Returns the nearest tall column from `id` on.
fn Layout.next_tall(self, id: Int, heading: Heading) -> Int? {
  claim if result is some(next) { @tall.has(next) and heading.distance(id, next) >= 0 }
  claim every other: Int {
    if @tall.has(other) and heading.distance(id, other) >= 0 {
      result is some(next) and heading.distance(next, other) >= 0
    }
  }

  match heading {
    :forward => (try @tall.iter().at_least(id).first()).key
    :backward => (try @tall.iter().at_most(id).descending().first()).key
  }
}

// The slot that the next column will get.
pub fn Layout.next_slot(self) -> Size {
  if @free.is_empty() { @slot_count } else { @free.key_at(0) }
}

// Each column that had a slot still has it, and no slot has gone.
pub spec fn Layout.keeps_slots_of(self, earlier: Layout) -> Bool {
  @slot_count >= earlier.slot_count
    and (every id: Int { earlier.slot(id) is none or @slot(id) == earlier.slot(id) })
    and every slot: Int { earlier.id(slot) is none or @id(slot) == earlier.id(slot) }
}

// At most how many columns would need a place, if the corner were widened. Those that can be their
// own slots need none.
pub fn Layout.places_for(self, width: Int) -> Int {
  if @direct == @slot_count or width <= @width { 0 } else { width - @width }
}

internal fn Layout.grow_corner(edit self, height: Height, width: Size) {
  proved require height >= @height and width >= @width
  claim @height == height and @width == width and @keeps_slots_of(old self)
  claim every id: Int {
    @height_of(id) == max((old self).height_of(id), if id < width { height } else { 0 })
  }

  @height = height
  while @width < width {
    decreases width - @width

    @widen()
  }
}

fn Layout.widen(edit self) {
  claim @width == old @width + 1 and @height == old @height and @keeps_slots_of(old self)
  claim every id: Int { @own_height(id) == (old self).own_height(id) }

  id = @width
  @width += 1
  if id == @direct and id == @slot_count {
    @direct += 1
    @slot_count += 1
  } else if @places.get(id) is none {
    @places.put(id, Place { slot: take_slot(id, edit @ids, edit @free, edit @slot_count) })
  }
}

// Covers more of one column.
internal fn Layout.deepen(edit self, id: Int, height: Height) {
  proved require 0 <= id < Int.max_value() and height > @height_of(id)
  claim @height == old @height and @width == old @width and @keeps_slots_of(old self)
  claim every other: Int {
    @height_of(other) == if other == id { height } else { (old self).height_of(other) }
  }

  slot = @slot(id) else take_slot(id, edit @ids, edit @free, edit @slot_count)
  @places.put(id, Place { slot, height })
  _ = @tall.put(id, ())
}

// Whether a covered address would no longer be, if a column were shortened to a height.
pub fn Layout.would_uncover(self, id: Int, height: Height, at: Address) -> Bool {
  at.column == id and at.row >= height and not @is_in_corner(at)
}

// Covers less of a tall column. If that leaves none of it covered, its slot is freed.
internal fn Layout.shorten(edit self, id: Int, height: Height) {
  proved require height < @own_height(id)
  claim @height == old @height and @width == old @width and @slot_count == old @slot_count
  claim every other: Int {
    @own_height(other) == if other == id { height } else { (old self).own_height(other) }
  }

  claim every other: Int {
    @slot(other)
      == if other == id and height == 0 and id >= @width { none } else { (old self).slot(other) }
  }

  if height == 0 and id >= @width { return @release(id) }
  @places.put(id, Place { slot: @slot(id) else never, height })
  if height == 0 { _ = @tall.remove(id) }
}

inline fn take_slot(
  id: Int,
  edit ids: Map<Int, Int>,
  edit free: Set<Size>,
  edit count: Size,
) -> Size {
  slot = if free.is_empty() { count } else { free.key_at(0) }
  if not free.swap_remove(slot) { count += 1 }
  ids[slot] = id
  slot
}

// Frees an empty column's slot, unless it's in the corner.
pub fn Layout.release(edit self, id: Int) {
  claim @height == old @height and @width == old @width and @slot_count == old @slot_count
  claim @height_of(id) <= (old self).height_of(id)
  claim @slot(id) is none or @slot(id) == (old self).slot(id)
  claim every other: Int {
    other == id
      or (@slot(other) == (old self).slot(other)
        and @height_of(other) == (old self).height_of(other))
  }

  if id < @width { return }
  place = @places.get(id) else return
  @places.remove(id)
  @ids.swap_remove(place.slot)
  @free.add(place.slot)
  _ = @tall.remove(id)
}
