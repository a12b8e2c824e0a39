// The rectangles that are newer than the steps on one side of a journal's cursor. A step doesn't
// put back a rectangle that wasn't tracked when it was made, so it mustn't pin one.
//
// The steps are seen as a stack, whose top is at the cursor, and `top` is the boundary there.

import ./arrivals { Arrivals }
import ./tracker { RectId }

// A rectangle is newer than a step if it was tracked after it, or was lost and has returned since.
// Both kinds are kept as Arrivals, so that no step has a set of ids to carry along or to search.
//
// Arrivals need numbers that rise with time. New ids do, but old ones return in any order. So the
// returns are numbered as they're noted, and an id is looked up by the number of its latest one.
pub type Newcomers {
  tracked: Arrivals = Arrivals.new(),   // By the serial numbers of their ids.
  returned: Arrivals = Arrivals.new(),  // By the numbers of their returns.
  latest_return: Map<RectId, Int> = Map(),
  return_count: Size = 0,
}
  claim every _, number in @latest_return { number < @return_count }

pub fn Newcomers.new() -> Newcomers {
  claim every bottom: Int, top: Int { result.is_between(bottom, top) }

  Newcomers {}
}

// Whether a rectangle is newer than the top step.
pub fn Newcomers.has(self, top: Int, id: RectId) -> Bool {
  claim if result { @is_newer(id, top - 1) }

  @tracked.has(top, id.serial)
    or (@latest_return.get(id) is some(number) and @returned.has(top, number))
}

// Notes that the ids from a serial number on are newer than all the steps.
internal inline fn Newcomers.add_tracked(edit self, top: Int, serial: Int) {
  proved require any bottom: Int { @is_between(bottom, top) }
  claim @still_fits_under(old self, top)
  claim every id: RectId, boundary: Int {
    if @is_newer(id, boundary) {
      (old self).is_newer(id, boundary) or (boundary < top and id.serial >= serial)
    }
  }

  @tracked.add_from(top, serial)
}

// Notes that a rectangle that came back is newer than all the steps.
internal fn Newcomers.add_returned(edit self, top: Int, id: RectId) {
  proved require any bottom: Int { @is_between(bottom, top) }
  claim @still_fits_under(old self, top)
  claim every other: RectId, boundary: Int {
    if @is_newer(other, boundary) {
      (old self).is_newer(other, boundary) or (boundary < top and other == id)
    }
  }

  @latest_return[id] = @return_count
  @returned.add_from(top, @return_count)
  @return_count += 1
}

// Forgets a rectangle that's gone for good.
pub inline fn Newcomers.forget(edit self, id: RectId) {
  claim @has_only_forgotten_ids_of(old self)

  if id.serial < Int.max_value() { @tracked.forget(id.serial) }
  if not @latest_return.is_empty() { @latest_return.swap_remove(id) }
}

pub inline fn Newcomers.forget_all(edit self, ids: [RectId]) {
  claim @has_only_forgotten_ids_of(old self)

  for id in ids { @forget(id) }
}

// The top step has left the stack. What was newer than it is newer than the rest too.
internal inline fn Newcomers.descend(edit self, top: Int, bottom: Int) {
  proved require bottom < top and @is_between(bottom, top)
  claim @is_between(bottom, top - 1) and @notes_no_more_than(old self)

  @tracked.descend(top, bottom)
  @returned.descend(top, bottom)
  @clear_unused_returns()
}

// Forgets the lowest boundary, once there's no step below it.
pub inline fn Newcomers.drop(edit self, boundary: Int) {
  claim @notes_no_more_than(old self)
  claim every top: Int {
    if (old self).is_between(boundary - 1, top) { @is_between(boundary, top) }
  }

  @tracked.drop(boundary)
  @returned.drop(boundary)
  @clear_unused_returns()
}

// Frees the numbers and starts them again from 0, once no return is newer than any step.
inline fn Newcomers.clear_unused_returns(edit self) {
  claim @has_only_forgotten_ids_of(old self)

  if @return_count > 0 and @returned.size() == 0 { (@latest_return, @return_count) = (Map(), 0) }
}

pub fn Newcomers.shrink_to_fit(edit self) {
  @tracked.shrink_to_fit()
  @returned.shrink_to_fit()
  @latest_return.shrink_to_fit()
}

// Whether the id is noted as newer than the step that has this boundary.
pub spec fn Newcomers.is_newer(self, id: RectId, boundary: Int) -> Bool {
  @tracked.is_newer(id.serial, boundary)
    or (@latest_return.get(id) is some(number) and @returned.is_newer(number, boundary))
}

// It notes nothing that the earlier one didn't.
pub spec fn Newcomers.notes_no_more_than(self, earlier: Newcomers) -> Bool {
  every id: RectId, boundary: Int {
    if @is_newer(id, boundary) { earlier.is_newer(id, boundary) }
  }
}

// It notes no more than the earlier one, and still fits the same stacks.
pub spec fn Newcomers.has_only_forgotten_ids_of(self, earlier: Newcomers) -> Bool {
  @notes_no_more_than(earlier) and every bottom: Int, top: Int {
    if earlier.is_between(bottom, top) { @is_between(bottom, top) }
  }
}

// Each of its boundaries is just above one of the stack's steps.
pub spec fn Newcomers.is_between(self, bottom: Int, top: Int) -> Bool {
  @tracked.is_between(bottom, top) and @returned.is_between(bottom, top)
}

// It fits each stack that has this top, if the earlier one did.
pub spec fn Newcomers.still_fits_under(self, earlier: Newcomers, top: Int) -> Bool {
  every bottom: Int {
    if bottom < top and earlier.is_between(bottom, top) { @is_between(bottom, top) }
  }
}
