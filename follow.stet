// How a tracked rectangle's rows, or its columns, follow a rearrangement of that axis.

import ./action { Action, Span }

// Returns the lines that a span covers after an action, or none if they were all deleted.
internal fn follow(span: Span, action: Action) -> Span? {
  proved require can_follow(span, action)
  claim match result {
    none => is_wiped_out(span, action)
    some(after) => has_followed(span, action, after)
  }

  // It never grows at an edge, or because of a deletion.
  claim if result is some(after) and after.count > span.count {
    match action {
      :insert(added) => span.start < added.start < span.end()
      :delete(_) => false
      :move(_, to) => lands_inside(span, action, to)
    }
  }

  match action {
    :insert(added) => stretch(span, added)
    :delete(removed) => shrink(span, removed)
    :move(moved, to) => carry(span, moved, to)
  }
}

fn stretch(span: Span, added: Span) -> Span {
  proved require span.is_valid()
    and added.count >= 0
    and span.end() + added.count <= Int.max_value()

  if added.start <= span.start {
    Span { ..span, start: span.start + added.count }
  } else if added.start < span.end() {
    Span { ..span, count: span.count + added.count }
  } else {
    span
  }
}

fn shrink(span: Span, removed: Span) -> Span? {
  proved require span.is_valid() and removed.is_valid()

  start = span.start - removed.count_before(span.start)
  end = span.end() - removed.count_before(span.end())
  if start == end { none } else { Span { start, count: end - start } }
}

// A move is a deletion and then an insertion, unless it leaves the span's lines side by side.
fn carry(span: Span, moved: Span, to: Int) -> Span {
  proved require can_follow(span, :move(moved, to))
  claim has_followed(span, :move(moved, to), result)

  // The outermost lines that move and that stay decide whether the span holds together.
  spec action = Action.move(moved, to)
  spec first_moved = max(span.start, moved.start)
  spec last_moved = min(span.end(), moved.end()) - 1
  spec first_kept = if moved.has(span.start) { moved.end() } else { span.start }
  spec last_kept = if moved.has(span.end() - 1) { moved.start - 1 } else { span.end() - 1 }
  prove if stays_together(span, action) and first_moved <= last_moved and first_kept <= last_kept {
    action.destination(last_moved) - action.destination(first_kept) < span.count
      and action.destination(last_kept) - action.destination(first_moved) < span.count
  }

  landed = Span { ..moved, start: to }
  if landed == moved or (span.includes(moved) and span.includes(landed)) { return span }
  match shrink(span, moved) {
    some(rest) => stretch(rest, landed)
    none => Span { ..span, start: to + (span.start - moved.start) }  // All of its lines moved.
  }
}

pub fn can_follow(span: Span, action: Action) -> Bool {
  most = Int.max_value()
  span.count > 0
    and action.span().is_within(most)
    and action.is_within(most)
    and span.is_within(if action is :insert(added) { most - added.count } else { most })
}

pub spec fn is_wiped_out(span: Span, action: Action) -> Bool {
  every line in span.start..span.start + span.count { action.deletes(line) }
}

pub spec fn has_followed(span: Span, action: Action, after: Span) -> Bool {
  not is_wiped_out(span, action)
    and covers_the_right_lines(span, action, after)
    and stays_on_the_axis(span, action, after)
}

spec fn stays_on_the_axis(span: Span, action: Action, after: Span) -> Bool {
  0 <= after.start and after.count > 0 and every size: Int {
    if span.is_within(size) and action.is_within(size) {
      after.start + after.count <= size + action.growth()
    }
  }
}

// Says of each line whether it's in the span afterward.
spec fn covers_the_right_lines(span: Span, action: Action, after: Span) -> Bool {
  // A line that the action didn't name neither joins nor leaves.
  others_stay = every line: Int {
    (action is not :insert(_) and action.span().has(line))
      or after.has(action.destination(line)) == span.has(line)
  }

  others_stay and match action {
    :insert(added) => every line in added.start..added.start + added.count {
      after.has(line) == (span.start < added.start < span.start + span.count)
    }
    :delete(_) => true
    :move(moved, to) => every line in moved.start..moved.start + moved.count {
      after.has(action.destination(line))
        == (lands_inside(span, action, to) or (span.has(line) and stays_together(span, action)))
    }
  }
}

// Whether a move leaves lines of the span that didn't move on both sides of the position `to`.
spec fn lands_inside(span: Span, action: Action, to: Int) -> Bool {
  (any line in span.start..span.start + span.count {
    not action.span().has(line) and action.destination(line) < to
  })
    and any line in span.start..span.start + span.count {
      not action.span().has(line) and action.destination(line) >= to
    }
}

// Whether the span's lines are still side by side after a move, in any order.
spec fn stays_together(span: Span, action: Action) -> Bool {
  every a in span.start..span.start + span.count {
    every b in span.start..span.start + span.count {
      action.destination(b) - action.destination(a) < span.count
    }
  }
}

// The rules leave no choice, so they give just what `follow` does.
pub proof fn follows_one_way(span: Span, action: Action, after: Span) {
  require can_follow(span, action) and has_followed(span, action, after)
  claim follow(span, action) == after

  if follow(span, action) is some(other) {
    covers_the_same_line(span, action, after, other, after.start)
    covers_the_same_line(span, action, after, other, other.start)
    covers_the_same_line(span, action, after, other, after.start + after.count - 1)
    covers_the_same_line(span, action, after, other, other.start + other.count - 1)
  }
}

proof fn covers_the_same_line(span: Span, action: Action, a: Span, b: Span, position: Int) {
  require can_follow(span, action)
  require has_followed(span, action, a) and has_followed(span, action, b)
  claim a.has(position) == b.has(position)

  if (a.has(position) or b.has(position)) and not action.creates(position) {
    spec line = action.opposite().destination(position)
    prove action.destination(line) == position and not action.deletes(line)
  }
}

// This is why a history needn't keep the rectangles that only shifted.
pub proof fn opposite_shifts_it_back(span: Span, action: Action, after: Span) {
  require can_follow(span, action) and can_follow(after, action.opposite())
  require follow(span, action) == after and after.count == span.count
  claim follow(after, action.opposite()) == span
}
