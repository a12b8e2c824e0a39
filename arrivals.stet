// Says which of some rising serial numbers came after the steps of a stack.
//
// A *boundary* is a place between two of the steps, or at either end, and they're numbered upward.
// A step is known by the boundary that's just below it. Here `top` is always the one above them
// all.

// The serial numbers from this one on are newer than the steps below the boundary.
data Arrival { boundary: Int, serial: Int }

pub type Arrivals { list: Deque<Arrival> = Deque() }  // Lowest first.
  claim every j in 0..@list.size {
    every i in 0..j { @list[i].boundary < @list[j].boundary }
  }

pub fn Arrivals.new() -> Arrivals {
  claim every bottom: Int, top: Int { result.is_between(bottom, top) }

  Arrivals {}
}

// Whether a serial number is newer than the top step.
pub fn Arrivals.has(self, top: Int, serial: Int) -> Bool {
  claim if result { @is_newer(serial, top - 1) }

  @list.last() is some(last) and last.boundary == top and serial >= last.serial
}

// Adds the serial numbers from one on. If the boundary has some already, they begin before these.
internal inline fn Arrivals.add_from(edit self, top: Int, serial: Int) {
  proved require every arrival in @list { arrival.boundary <= top }
  claim @still_fits_under(old self, top)
  claim every other: Int, boundary: Int {
    if @is_newer(other, boundary) {
      (old self).is_newer(other, boundary) or (boundary < top and other >= serial)
    }
  }

  if edit @list.last() is some(last) and (last.boundary == top or last.serial == serial) {
    last.boundary = top
  } else {
    @list.push_back(Arrival { boundary: top, serial })
  }
}

// Passes over a serial number if it's the first of the latest arrival. Once it has passed them all,
// the next arrival takes that one's place, so replacing a rectangle after each edit takes no room.
internal inline fn Arrivals.forget(edit self, serial: Int) {
  proved require serial < Int.max_value()
  claim @notes_no_more_than(old self)
  claim every bottom: Int, top: Int {
    if (old self).is_between(bottom, top) { @is_between(bottom, top) }
  }

  if edit @list.last() is some(last) and last.serial == serial { last.serial += 1 }
}

// The top step has left the stack. What was newer than it is newer than the rest too.
internal inline fn Arrivals.descend(edit self, top: Int, bottom: Int) {
  proved require bottom < top and @is_between(bottom, top)
  claim @is_between(bottom, top - 1) and @notes_no_more_than(old self)

  if top - 1 == bottom { return @drop(top) }
  if @list.last() is some(last) and last.boundary == top {
    serial = last.serial
    @list.pop_back()
    @add_from(top - 1, serial)
  }
}

// Forgets the lowest boundary, once there's no step below it.
pub inline fn Arrivals.drop(edit self, boundary: Int) {
  claim @notes_no_more_than(old self)
  claim every top: Int {
    if (old self).is_between(boundary - 1, top) { @is_between(boundary, top) }
  }

  if @list.first()?.boundary == boundary {
    @list.pop_front()
    prove every i in 0..@list.size { @list[i] == (old @list)[i + 1] }
  }
}

pub fn Arrivals.shrink_to_fit(edit self) { @list.shrink_to_fit() }

pub fn Arrivals.size(self) -> Size { @list.size }

// Whether the serial number is noted as newer than the step that has this boundary.
pub spec fn Arrivals.is_newer(self, serial: Int, boundary: Int) -> Bool {
  any arrival in @list { boundary < arrival.boundary and serial >= arrival.serial }
}

// It notes nothing that the earlier one didn't.
pub spec fn Arrivals.notes_no_more_than(self, earlier: Arrivals) -> Bool {
  every serial: Int, boundary: Int {
    if @is_newer(serial, boundary) { earlier.is_newer(serial, boundary) }
  }
}

// Each of its boundaries is just above one of the stack's steps.
pub spec fn Arrivals.is_between(self, bottom: Int, top: Int) -> Bool {
  every arrival in @list { bottom < arrival.boundary <= top }
}

// It fits each stack that has this top, if the earlier one did.
pub spec fn Arrivals.still_fits_under(self, earlier: Arrivals, top: Int) -> Bool {
  every bottom: Int {
    if bottom < top and earlier.is_between(bottom, top) { @is_between(bottom, top) }
  }
}
