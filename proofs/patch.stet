// When a rearrangement's patch is right, and why carrying one out leaves a patch that's right too.

part of patch

spec fn Rearrangement.leads(self, from: Contents<T>, to: Contents<T>) -> Bool {
  lines_lead(@lines, @axis, @action, from, to)
}

spec fn Rearrangement.turn(self) -> Turn { :lines(@axis, @action) }

spec fn lines_lead<T: Owned>(
  lines: Lines<T>,
  axis: Axis,
  action: Action,
  from: Contents<T>,
  to: Contents<T>,
) -> Bool {
  to.is_rearranged(from, axis, action)
    and if action is :insert(span) { lines.complete(from, to, axis, span) } else { true }
}

proof fn rearranges_one_way<T: Owned>(
  before: Contents<T>,
  axis: Axis,
  action: Action,
  a: Contents<T>,
  b: Contents<T>,
) {
  spec ids = before.order(axis).ids()

  require action is not :insert(_)
  require a.is_rearranged(before, axis, action) and b.is_rearranged(before, axis, action)

  claim a.has_cells_of(b)

  takes_them_one_way(action, ids, a.order(axis).ids(), b.order(axis).ids())
  opposite_takes_them_back(action, ids, a.order(axis).ids())
  prove every i in 0..a.order(axis).ids().size { ids.has(a.order(axis).ids()[i]) }
}

// The opposite action shifts back all the rectangles but those that were resized or lost.
proof fn opposite_shifts_them_back<T: Owned>(
  before: Contents<T>,
  axis: Axis,
  action: Action,
  after: Contents<T>,
  report: Report,
) {
  spec back = Turn.lines(axis, action.opposite())

  require after.is_rearranged(before, axis, action) and after.has_issued_all_of(before)
  require after.tracker.followed(before.tracker, axis, action)
  require after.tracker.is_described_by(before.tracker, report)

  claim Made { before, after, turn: back }.is_reported_by(report)

  prove every id: RectId {
    report.get(id) is some(:resized(_, _) | :lost(_))
      or before.tracker.get(id) is none
      or back.shifts(after.tracker.get(id), before.tracker.get(id))
  } by {
    if report.get(id) is not some(:resized(_, _))
        and before.tracker.get(id) is some(first)
        and after.tracker.get(id) is some(second) {
      shifts_back(first, axis, action, second, before.order(axis).count())
    }
  }
}

proof fn shifts_back(before: Rect, axis: Axis, action: Action, after: Rect, size: Int) {
  spec (first, second) = (span_of(before, axis), span_of(after, axis))

  require action.is_within(size) and 0 <= size + action.growth() <= Int.max_value()
  require first.count > 0 and first.is_within(size) and second.count == first.count
  require rect_followed(before, axis, action, after)

  claim Turn.lines(axis, action.opposite()).shifts(after, before)

  follows_one_way(first, action, second)
  opposite_shifts_it_back(first, action, second)
}

proof fn followers_shift_into_place<T: Owned>(
  before: Contents<T>,
  axis: Axis,
  action: Action,
  after: Contents<T>,
  to: Contents<T>,
) {
  spec turn = Turn.lines(axis, action)

  require after.tracker.followed(before.tracker, axis, action)

  claim turn.has_shifted(before, after, to)

  prove every id: RectId {
    if turn.shifts(before.tracker.get(id), to.tracker.get(id)) {
      after.tracker.get(id) == to.tracker.get(id)
    }
  } by {
    if before.tracker.get(id) is some(rect) and turn.shifts(rect, to.tracker.get(id)) {
      shifts_one_way(rect, axis, action, to.tracker.get(id), after.tracker.get(id))
    }
  }
}

proof fn shifts_one_way(before: Rect, axis: Axis, action: Action, wanted: Rect?, now: Rect?) {
  require Turn.lines(axis, action).shifts(before, wanted)
    and rect_followed(before, axis, action, now)
  claim now == wanted

  if now is some(after) {
    follows_one_way(span_of(before, axis), action, span_of(after, axis))
  }
}

// A patch works just as well between other contents that have the same lines and cells.
pub proof fn leads_between_any_like<T: Owned>(
  patch: Patch<T>,
  from: Contents<T>,
  to: Contents<T>,
  other_from: Contents<T>,
  other_to: Contents<T>,
) {
  require patch.leads(from, to) and other_from.has_issued_all_of(other_to)
  require other_from.has_cells_of(from) and to.has_cells_of(other_to)
  claim patch.leads(other_from, other_to)
}
