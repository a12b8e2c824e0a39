// The rectangles that are newer than the patches on one side of a journal's cursor. A patch doesn't
// put back a rectangle that wasn't tracked when it was made, so it mustn't pin one.
//
// The patches are seen as a stack, whose top is at the cursor. A *level* is a place between two of
// them, and each has the level that's just below it.

import ./tracker { RectId }

// The ids from this serial number on are newer than the patches below the level.
data Arrival { level: Int, serial: Int }

pub type Newcomers {
  arrivals: Deque<Arrival> = Deque(),  // Lowest first.
  // Older ids that are newer than the patches below a level, since they were lost and came back.
  returned: Map<Int, Set<RectId>> = Map(),
}

pub fn Newcomers.new() -> Newcomers { Newcomers {} }

// Here and below, `top` is the level of the top of the stack.
pub fn Newcomers.has(self, top: Int, id: RectId) -> Bool {
  (@arrivals.last() is some(last) and last.level == top and id.serial >= last.serial)
    or (@returned.get(top) is some(ids) and ids.has(id))
}

// Adds the ids from a serial number on. If the level has some already, they begin before these.
pub inline fn Newcomers.add_from(edit self, top: Int, serial: Int) {
  if edit @arrivals.last() is some(last) and (last.level == top or last.serial == serial) {
    last.level = top
  } else {
    @arrivals.push_back(Arrival { level: top, serial })
  }
}

pub fn Newcomers.add_returned(edit self, top: Int, id: RectId) {
  @returned.get_or_insert(top, Set()).add(id)
}

// Passes over an untracked id if it's the first of the latest arrival. Once it has passed them all,
// the next arrival takes that one's place, so replacing a rectangle after each edit takes no room.
pub inline fn Newcomers.forget(edit self, id: RectId) {
  if edit @arrivals.last() is some(last) and last.serial == id.serial { last.serial += 1 }
}

// The top patch has left the stack. What was newer than it is newer than the rest too.
pub inline fn Newcomers.descend(edit self, top: Int, bottom: Int) {
  if top - 1 == bottom { return @drop(top) }
  if @arrivals.last() is some(last) and last.level == top {
    serial = last.serial
    @arrivals.pop_back()
    @add_from(top - 1, serial)
  }

  if not @returned.is_empty() { @lower_returned(top) }
}

fn Newcomers.lower_returned(edit self, top: Int) {
  var ids = @returned.swap_remove(top) else return
  if @returned.get(top - 1) is some(others) { ids.add_all(others) }
  @returned[top - 1] = ids
}

// Forgets the lowest level, once there's no patch below it.
pub inline fn Newcomers.drop(edit self, level: Int) {
  if @arrivals.first()?.level == level { @arrivals.pop_front() }
  if not @returned.is_empty() { @returned.swap_remove(level) }
}

pub fn Newcomers.shrink_to_fit(edit self) {
  @arrivals.shrink_to_fit()
  @returned.shrink_to_fit()
}
