// Says which of some rising serial numbers came after the steps of a stack.
//
// A *level* is a place between two of the steps, and each has the level that's just below it. Here
// `top` is always the level of the top of the stack.

// The serial numbers from this one on are newer than the steps below the level.
data Arrival { level: Int, serial: Int }

pub type Arrivals { list: Deque<Arrival> = Deque() }  // Lowest first.
  claim every j in 0..@list.size {
    every i in 0..j { @list[i].level < @list[j].level }
  }

pub fn Arrivals.new() -> Arrivals {
  claim every bottom: Int, top: Int { result.is_between(bottom, top) }

  Arrivals {}
}

// Whether a serial number is newer than the top step.
pub fn Arrivals.has(self, top: Int, serial: Int) -> Bool {
  claim if result { @is_newer(serial, top - 1) }

  @list.last() is some(last) and last.level == top and serial >= last.serial
}

// Adds the serial numbers from one on. If the level has some already, they begin before these.
internal inline fn Arrivals.add_from(edit self, top: Int, serial: Int) {
  proved require every arrival in @list { arrival.level <= top }
  claim @is_between_like(old self, top)
  claim every other: Int, level: Int {
    if @is_newer(other, level) {
      (old self).is_newer(other, level) or (level < top and other >= serial)
    }
  }

  if edit @list.last() is some(last) and (last.level == top or last.serial == serial) {
    last.level = top
  } else {
    @list.push_back(Arrival { level: top, serial })
  }
}

// Passes over a serial number if it's the first of the latest arrival. Once it has passed them all,
// the next arrival takes that one's place, so replacing a rectangle after each edit takes no room.
internal inline fn Arrivals.forget(edit self, serial: Int) {
  proved require serial < Int.max_value()
  claim @is_part_of(old self)
  claim every bottom: Int, top: Int {
    if (old self).is_between(bottom, top) { @is_between(bottom, top) }
  }

  if edit @list.last() is some(last) and last.serial == serial { last.serial += 1 }
}

// The top step has left the stack. What was newer than it is newer than the rest too.
internal inline fn Arrivals.descend(edit self, top: Int, bottom: Int) {
  proved require bottom < top and @is_between(bottom, top)
  claim @is_between(bottom, top - 1) and @is_part_of(old self)

  if top - 1 == bottom { return @drop(top) }
  if @list.last() is some(last) and last.level == top {
    serial = last.serial
    @list.pop_back()
    @add_from(top - 1, serial)
  }
}

// Forgets the lowest level, once there's no step below it.
pub inline fn Arrivals.drop(edit self, level: Int) {
  claim @is_part_of(old self)
  claim every top: Int {
    if (old self).is_between(level - 1, top) { @is_between(level, top) }
  }

  if @list.first()?.level == level {
    @list.pop_front()
    prove every i in 0..@list.size { @list[i] == (old @list)[i + 1] }
  }
}

pub fn Arrivals.shrink_to_fit(edit self) { @list.shrink_to_fit() }

pub fn Arrivals.size(self) -> Size { @list.size }

// Whether the serial number is noted as newer than the step that has this level.
pub spec fn Arrivals.is_newer(self, serial: Int, level: Int) -> Bool {
  any arrival in @list { level < arrival.level and serial >= arrival.serial }
}

// It notes nothing that the earlier one didn't.
pub spec fn Arrivals.is_part_of(self, earlier: Arrivals) -> Bool {
  every serial: Int, level: Int {
    if @is_newer(serial, level) { earlier.is_newer(serial, level) }
  }
}

// Each of its levels is just above one of the stack's steps.
pub spec fn Arrivals.is_between(self, bottom: Int, top: Int) -> Bool {
  every arrival in @list { bottom < arrival.level <= top }
}

pub spec fn Arrivals.is_between_like(self, earlier: Arrivals, top: Int) -> Bool {
  every bottom: Int {
    if bottom < top and earlier.is_between(bottom, top) { @is_between(bottom, top) }
  }
}
