// What's proved here, and not again in each program that imports the package. This file is only
// here for its proofs, and the package's users can't import it.

// This covers sheet.stet and all that it imports. In one of those it would also bind an importer's
// release, which doesn't prove the guards that rest on the package's claims, and so would fail.
must only panic explicitly

import ./action { Action, Span }
import ./follow { can_follow, follow }
import ./sheet { Sheet }

// The guards of a call that takes or stores a function are only proved if this file makes the call.
pub fn start_history(edit grid: Sheet<Int>, limit: Int) { grid.start_history(limit) }

// The rest are laws about the harm that an edit must never do. The other claims all rely on
// `Action.destination` to say where a line goes, so these check it without repeating its
// arithmetic.

pub proof fn no_line_falls_off_the_sheet(action: Action, size: Int, line: Int) {
  require action.is_within(size) and 0 <= line < size and not action.deletes(line)

  claim 0 <= action.destination(line) < size + action.growth()
  claim not action.creates(action.destination(line))
}

pub proof fn no_line_lands_on_another(action: Action, size: Int, a: Int, b: Int) {
  require action.is_within(size)
    and 0 <= a < b < size
    and not action.deletes(a)
    and not action.deletes(b)

  claim action.destination(a) != action.destination(b)
}

// Two lines only change places if one of them was moved and the other wasn't.
pub proof fn lines_keep_their_order(action: Action, size: Int, a: Int, b: Int) {
  require action.is_within(size)
    and 0 <= a < b < size
    and not action.deletes(a)
    and not action.deletes(b)

  claim action.destination(a) < action.destination(b)
    or (action is :move(moved, _) and moved.has(a) != moved.has(b))
}

pub proof fn moving_back_undoes_a_move(size: Int, at: Int, to: Int, count: Int, line: Int) {
  spec there = Action.move(Span { start: at, count }, to)
  spec back = Action.move(Span { start: to, count }, at)

  require there.is_within(size) and 0 <= line < size

  claim back.destination(there.destination(line)) == line
  claim count == 0 or there.destination(at) == to
}

// The tracker shifts a whole group of rectangles at once, without asking `follow` about each.
pub proof fn shifting_a_group_follows_the_rules(action: Action, group: Span, span: Span) {
  require can_follow(group, action) and can_follow(span, action) and group.includes(span)

  claim if action.shift_of(group) is some(distance) {
    follow(span, action) == Span { ..span, start: span.start + distance }
  }
}
