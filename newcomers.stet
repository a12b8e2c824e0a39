// The rectangles that are newer than the steps on one side of a journal's cursor. A step doesn't
// put back a rectangle that wasn't tracked when it was made, so it mustn't pin one.
//
// The steps are seen as a stack, whose top is at the cursor, and `top` is the level of that.

import ./arrivals { Arrivals }
import ./tracker { RectId }

pub type Newcomers {
  tracked: Arrivals = Arrivals.new(),  // By the serial numbers of their ids.
  // An older rectangle is newer than some steps too, if it was lost and came back. It then gets a
  // ticket, so that no level has a set of ids to carry along or to search.
  returned: Arrivals = Arrivals.new(),
  tickets: Map<RectId, Int> = Map(),
  next_ticket: Size = 0,
}
  claim every _, ticket in @tickets { ticket < @next_ticket }

pub fn Newcomers.new() -> Newcomers {
  claim every bottom: Int, top: Int { result.is_between(bottom, top) }

  Newcomers {}
}

pub fn Newcomers.has(self, top: Int, id: RectId) -> Bool {
  claim if result { @is_newer(id, top - 1) }

  @tracked.has(top, id.serial) or (@tickets.get(id) is some(ticket) and @returned.has(top, ticket))
}

// Adds the ids from a serial number on.
internal inline fn Newcomers.add_from(edit self, top: Int, serial: Int) {
  proved require any bottom: Int { @is_between(bottom, top) }
  claim @is_between_like(old self, top)
  claim every id: RectId, level: Int {
    if @is_newer(id, level) {
      (old self).is_newer(id, level) or (level < top and id.serial >= serial)
    }
  }

  @tracked.add_from(top, serial)
}

internal fn Newcomers.add_returned(edit self, top: Int, id: RectId) {
  proved require any bottom: Int { @is_between(bottom, top) }
  claim @is_between_like(old self, top)
  claim every other: RectId, level: Int {
    if @is_newer(other, level) {
      (old self).is_newer(other, level) or (level < top and other == id)
    }
  }

  @tickets[id] = @next_ticket
  @returned.add_from(top, @next_ticket)
  @next_ticket += 1
}

// Forgets a rectangle that's gone for good.
pub inline fn Newcomers.forget(edit self, id: RectId) {
  claim @is_within(old self)

  if id.serial < Int.max_value() { @tracked.forget(id.serial) }
  if not @tickets.is_empty() { @tickets.swap_remove(id) }
}

pub inline fn Newcomers.forget_all(edit self, ids: [RectId]) {
  claim @is_within(old self)

  for id in ids { @forget(id) }
}

// The top step has left the stack. What was newer than it is newer than the rest too.
internal inline fn Newcomers.descend(edit self, top: Int, bottom: Int) {
  proved require bottom < top and @is_between(bottom, top)
  claim @is_between(bottom, top - 1) and @is_part_of(old self)

  @tracked.descend(top, bottom)
  @returned.descend(top, bottom)
  @drop_spent_tickets()
}

// Forgets the lowest level, once there's no step below it.
pub inline fn Newcomers.drop(edit self, level: Int) {
  claim @is_part_of(old self)
  claim every top: Int {
    if (old self).is_between(level - 1, top) { @is_between(level, top) }
  }

  @tracked.drop(level)
  @returned.drop(level)
  @drop_spent_tickets()
}

inline fn Newcomers.drop_spent_tickets(edit self) {
  claim @is_within(old self)

  if @next_ticket > 0 and @returned.size() == 0 { (@tickets, @next_ticket) = (Map(), 0) }
}

pub fn Newcomers.shrink_to_fit(edit self) {
  @tracked.shrink_to_fit()
  @returned.shrink_to_fit()
  @tickets.shrink_to_fit()
}

// Whether the id is noted as newer than the step that has this level.
pub spec fn Newcomers.is_newer(self, id: RectId, level: Int) -> Bool {
  @tracked.is_newer(id.serial, level)
    or (@tickets.get(id) is some(ticket) and @returned.is_newer(ticket, level))
}

// It notes nothing that the earlier one didn't.
pub spec fn Newcomers.is_part_of(self, earlier: Newcomers) -> Bool {
  every id: RectId, level: Int {
    if @is_newer(id, level) { earlier.is_newer(id, level) }
  }
}

// Nor does it have any other levels.
pub spec fn Newcomers.is_within(self, earlier: Newcomers) -> Bool {
  @is_part_of(earlier) and every bottom: Int, top: Int {
    if earlier.is_between(bottom, top) { @is_between(bottom, top) }
  }
}

// Each of its levels is just above one of the stack's steps.
pub spec fn Newcomers.is_between(self, bottom: Int, top: Int) -> Bool {
  @tracked.is_between(bottom, top) and @returned.is_between(bottom, top)
}

pub spec fn Newcomers.is_between_like(self, earlier: Newcomers, top: Int) -> Bool {
  every bottom: Int {
    if bottom < top and earlier.is_between(bottom, top) { @is_between(bottom, top) }
  }
}
