// The three ways to rearrange an axis, and what each does to the positions of its lines.

// Some lines that are side by side.
pub data Span { start: Int, count: Int }

// A move takes its lines out, and puts them back so that the first of them has the given position.
pub type Action = insert(Span) | delete(Span) | move(Span, Int)

pub fn Span.is_within(self, size: Int) -> Bool {
  claim result == (@start >= 0 and @count >= 0 and @start + @count <= size)

  0 <= @start <= size and 0 <= @count <= size - @start
}

// Whether some axis could have these lines.
pub spec fn Span.is_valid(self) -> Bool {
  @start >= 0 and @count >= 0 and @start + @count <= Int.max_value()
}

internal fn Span.end(self) -> Int {
  proved require @is_valid()

  @start + @count
}

internal fn Span.includes(self, other: Span) -> Bool {
  proved require @is_valid() and other.is_valid()

  @start <= other.start and other.end() <= @end()
}

// How many of the lines come before a position.
internal fn Span.count_before(self, position: Int) -> Int {
  proved require @is_valid() and position >= 0

  min(max(position - @start, 0), @count)
}

pub spec fn Span.has(self, position: Int) -> Bool { @start <= position < @start + @count }

pub fn Action.span(self) -> Span {
  match self {
    :insert(span) | :delete(span) | :move(span, _) => span
  }
}

// The action that takes each line back to where it was before this one.
pub fn Action.opposite(self) -> Action {
  match self {
    :insert(span) => :delete(span)
    :delete(span) => :insert(span)
    :move(span, to) => :move(Span { ..span, start: to }, span.start)
  }
}

// Whether it has no lines, or moves them to where they are.
pub inline fn Action.does_nothing(self) -> Bool {
  @span().count == 0 or (self is :move(span, to) and to == span.start)
}

// Whether every position that the action names exists, on an axis with this many lines.
pub fn Action.is_within(self, size: Int) -> Bool {
  match self {
    :insert(span) => 0 <= span.start <= size and span.count >= 0
    :delete(span) => span.is_within(size)
    :move(span, to) => span.is_within(size) and 0 <= to <= size - span.count
  }
}

// Returns how far some lines go, if the action neither deletes any of them nor comes between them.
// It may also return none for an action that changes nothing.
internal fn Action.shift_of(self, lines: Span) -> Int? {
  proved require lines.is_valid() and @is_within(Int.max_value())
  claim if result is some(distance) {
    every line: Int {
      if lines.has(line) { not @deletes(line) and @destination(line) == line + distance }
    }
  }

  start = lines.start
  end = lines.start + lines.count
  match self {
    :insert(span) => if end <= span.start {
      0
    } else if start >= span.start {
      span.count
    } else {
      none
    }
    :delete(span) => if end <= span.start {
      0
    } else if start >= span.start + span.count {
      -span.count
    } else {
      none
    }
    :move(span, to) => {
      (low, middle, high) = swapped_by_move(span, to)
      if end <= low or start >= high { return 0 }
      if start >= low and end <= middle { return high - middle }
      if start >= middle and end <= high { low - middle } else { none }
    }
  }
}

// A move makes two stretches of lines change places. Returns where the first starts, where they
// meet, and where the second ends.
internal fn swapped_by_move(span: Span, to: Int) -> (Int, Int, Int) {
  proved require Action.move(span, to).is_within(Int.max_value())

  if to < span.start {
    (to, span.start, span.start + span.count)
  } else {
    (span.start, span.start + span.count, to + span.count)
  }
}

// How many lines the axis gains.
pub spec fn Action.growth(self) -> Int {
  match self {
    :insert(span) => span.count
    :delete(span) => -span.count
    :move(_, _) => 0
  }
}

pub spec fn Action.deletes(self, position: Int) -> Bool {
  self is :delete(span) and span.has(position)
}

// Whether the line that has this position afterward is a new one.
pub spec fn Action.creates(self, position: Int) -> Bool {
  self is :insert(span) and span.has(position)
}

// Where a line ends up, unless it's deleted. The claims about cells and about rectangles both use
// this, which is what keeps the two in step.
pub spec fn Action.destination(self, position: Int) -> Int {
  match self {
    :insert(span) => after_inserting(span.start, span.count, position)
    :delete(span) => after_deleting(span, position)
    :move(span, to) => if span.has(position) {
      to + position - span.start
    } else {
      after_inserting(to, span.count, after_deleting(span, position))
    }
  }
}

// Whether the action takes each line of one list of identities to its place in another.
pub spec fn Action.takes(self, before: [Int], after: [Int]) -> Bool {
  0 <= before.size <= Int.max_value()
    and @is_within(before.size)
    and after.size == before.size + @growth()
    and after.size <= Int.max_value()
    and every position in 0..before.size {
      @deletes(position) or after[@destination(position)] == before[position]
    }
}

pub proof fn opposite_takes_them_back(action: Action, before: [Int], after: [Int]) {
  require action.takes(before, after)
  claim action.opposite().takes(after, before)
}

// Only an insertion leaves any choice of identities.
pub proof fn takes_them_one_way(action: Action, before: [Int], a: [Int], b: [Int]) {
  require action is not :insert(_) and action.takes(before, a) and action.takes(before, b)
  claim a == b

  // Each position of `a` came from some line of `before`, which has that position in `b` too.
  opposite_takes_them_back(action, before, a)
}

spec fn after_inserting(at: Int, count: Int, position: Int) -> Int {
  if position < at { position } else { position + count }
}

spec fn after_deleting(span: Span, position: Int) -> Int {
  if position < span.start { position } else { position - span.count }
}
