// The rectangles that are newer than the steps on one side of a journal's cursor. A step doesn't
// put back a rectangle that wasn't tracked when it was made, so it mustn't pin one.
//
// The steps are seen as a stack, whose top is at the cursor. A *level* is a place between two of
// them, and each has the level that's just below it.

import ./tracker { RectId }

// The ids from this serial number on are newer than the steps below the level.
data Arrival { level: Int, serial: Int }

pub type Newcomers {
  arrivals: Deque<Arrival> = Deque(),  // Lowest first.
  // Older ids that are newer than the steps below a level, since they were lost and came back.
  returned: Map<Int, Set<RectId>> = Map(),
}
  claim every j in 0..@arrivals.size {
    every i in 0..j { @arrivals[i].level < @arrivals[j].level }
  }

pub fn Newcomers.new() -> Newcomers {
  claim every bottom: Int, top: Int { result.is_between(bottom, top) }

  Newcomers {}
}

// Here and below, `top` is the level of the top of the stack.
pub fn Newcomers.has(self, top: Int, id: RectId) -> Bool {
  claim if result { @is_newer(id, top - 1) }

  (@arrivals.last() is some(last) and last.level == top and id.serial >= last.serial)
    or (@returned.get(top) is some(ids) and ids.has(id))
}

// Adds the ids from a serial number on. If the level has some already, they begin before these.
internal inline fn Newcomers.add_from(edit self, top: Int, serial: Int) {
  proved require every arrival in @arrivals { arrival.level <= top }
  claim @is_between_like(old self, top)
  claim every id: RectId, level: Int {
    if @is_newer(id, level) {
      (old self).is_newer(id, level) or (level < top and id.serial >= serial)
    }
  }

  if edit @arrivals.last() is some(last) and (last.level == top or last.serial == serial) {
    last.level = top
  } else {
    @arrivals.push_back(Arrival { level: top, serial })
  }
}

pub fn Newcomers.add_returned(edit self, top: Int, id: RectId) {
  claim @is_between_like(old self, top)
  claim every other: RectId, level: Int {
    if @is_newer(other, level) {
      (old self).is_newer(other, level) or (level < top and other == id)
    }
  }

  @returned.get_or_insert(top, Set()).add(id)
}

// Passes over an untracked id if it's the first of the latest arrival. Once it has passed them all,
// the next arrival takes that one's place, so replacing a rectangle after each edit takes no room.
internal inline fn Newcomers.forget(edit self, id: RectId) {
  proved require id.serial < Int.max_value()
  claim @is_part_of(old self)
  claim every bottom: Int, top: Int {
    if (old self).is_between(bottom, top) { @is_between(bottom, top) }
  }

  if edit @arrivals.last() is some(last) and last.serial == id.serial { last.serial += 1 }
}

// The top step has left the stack. What was newer than it is newer than the rest too.
internal inline fn Newcomers.descend(edit self, top: Int, bottom: Int) {
  proved require bottom < top and @is_between(bottom, top)
  claim @is_between(bottom, top - 1) and @is_part_of(old self)

  if top - 1 == bottom { return @drop(top) }
  if @arrivals.last() is some(last) and last.level == top {
    serial = last.serial
    @arrivals.pop_back()
    @add_from(top - 1, serial)
  }

  if not @returned.is_empty() { @lower_returned(top) }
}

fn Newcomers.lower_returned(edit self, top: Int) {
  proved require top > Int.min_value()

  var ids = @returned.swap_remove(top) else return
  if @returned.get(top - 1) is some(others) { ids.add_all(others) }
  @returned[top - 1] = ids
}

// Forgets the lowest level, once there's no step below it.
pub inline fn Newcomers.drop(edit self, level: Int) {
  claim @is_part_of(old self)
  claim every top: Int {
    if (old self).is_between(level - 1, top) { @is_between(level, top) }
  }

  if @arrivals.first()?.level == level {
    @arrivals.pop_front()
    prove every i in 0..@arrivals.size { @arrivals[i] == (old @arrivals)[i + 1] }
  }

  if not @returned.is_empty() { @returned.swap_remove(level) }
}

pub fn Newcomers.shrink_to_fit(edit self) {
  @arrivals.shrink_to_fit()
  @returned.shrink_to_fit()
}

// Whether the id is noted as newer than the step that has this level.
pub spec fn Newcomers.is_newer(self, id: RectId, level: Int) -> Bool {
  (any arrival in @arrivals { level < arrival.level and id.serial >= arrival.serial })
    or any above: Int {
      level < above and @returned.get(above) is some(ids) and ids.has(id)
    }
}

// It notes nothing that the earlier one didn't.
pub spec fn Newcomers.is_part_of(self, earlier: Newcomers) -> Bool {
  every id: RectId, level: Int {
    if @is_newer(id, level) { earlier.is_newer(id, level) }
  }
}

// Each of its levels is just above one of the stack's steps.
pub spec fn Newcomers.is_between(self, bottom: Int, top: Int) -> Bool {
  (every arrival in @arrivals { bottom < arrival.level <= top }) and every level: Int {
    if @returned.has(level) { bottom < level <= top }
  }
}

pub spec fn Newcomers.is_between_like(self, earlier: Newcomers, top: Int) -> Bool {
  every bottom: Int {
    if bottom < top and earlier.is_between(bottom, top) { @is_between(bottom, top) }
  }
}
