// When a rearrangement's patch is right, and why carrying one out leaves a patch that's right too.

part of patch

spec fn Rearrangement.leads(self, from: Contents<T>, to: Contents<T>) -> Bool {
  lines_lead(@lines, @axis, @action, from, to)
    and from.has_issued_all_of(to)
    and are_kept(@rects, from.tracker, @axis, @action, to.tracker)
}

spec fn CellAndRects.leads(self, from: Contents<T>, to: Contents<T>) -> Bool {
  to.is_changed(from, @at, @value) and from.has_issued_all_of(to) and every id: RectId {
    to.tracker.get(id) == (@rects.get(id) else from.tracker.get(id))
      and (from.tracker.get(id) is not none or not @rects.has(id))
  }
}

spec fn CellAndRects.restores(
  self,
  from: Contents<T>,
  to: Contents<T>,
  untracked: SpecSet<RectId>,
) -> Bool {
  to.is_changed(from, @at, @value) and from.has_issued_all_of(to) and every id: RectId {
    if @rects.get(id) is some(rect) {
      can_put_back(id, rect, from, to, untracked)
        and (from.tracker.get(id) is not none or untracked.has(id))
    } else {
      to.tracker.get(id) is none or untracked.has(id) or to.tracker.get(id) == from.tracker.get(id)
    }
  }
}

spec fn Rearrangement.restores(
  self,
  from: Contents<T>,
  to: Contents<T>,
  untracked: SpecSet<RectId>,
) -> Bool {
  lines_lead(@lines, @axis, @action, from, to)
    and from.has_issued_all_of(to)
    and (every id: RectId {
      if @rects.get(id) is some(rect) { can_put_back(id, rect, from, to, untracked) }
    })
    and others_shift(@rects, from.tracker, @axis, @action, to.tracker, untracked)
}

// These are the bounds that `to` has. If it has none, any will do, as long as they revive nothing.
spec fn can_put_back<T: Owned>(
  id: RectId,
  rect: Rect,
  from: Contents<T>,
  to: Contents<T>,
  untracked: SpecSet<RectId>,
) -> Bool {
  to.can_track(rect) and from.tracker.has_issued(id) and match to.tracker.get(id) {
    some(wanted) => rect == wanted
    none => from.tracker.get(id) is not none or untracked.has(id)
  }
}

spec fn others_shift(
  rects: Map<RectId, Rect>,
  from: Tracker,
  axis: Axis,
  action: Action,
  to: Tracker,
  untracked: SpecSet<RectId>,
) -> Bool {
  every id: RectId {
    rects.has(id)
      or untracked.has(id)
      or to.get(id) is none
      or shifts(from.get(id), axis, action, to.get(id))
  }
}

spec fn lines_lead<T: Owned>(
  lines: Lines<T>,
  axis: Axis,
  action: Action,
  from: Contents<T>,
  to: Contents<T>,
) -> Bool {
  to.is_rearranged(from, axis, action)
    and if action is :insert(span) { lines.complete(from, to, axis, span) } else { true }
}

// Each rectangle of `to` is in the map, or else the action shifts it there from where `from` has
// it.
spec fn are_kept(
  rects: Map<RectId, Rect>,
  from: Tracker,
  axis: Axis,
  action: Action,
  to: Tracker,
) -> Bool {
  every id: RectId {
    if rects.has(id) {
      rects.get(id) == to.get(id)
    } else {
      to.get(id) is none or shifts(from.get(id), axis, action, to.get(id))
    }
  }
}

spec fn shifts(from: Rect?, axis: Axis, action: Action, to: Rect?) -> Bool {
  opaque

  claim if result { from is not none }

  before = from else return false
  after = to else return false
  can_follow(span_of(before, axis), action)
    and follow(span_of(before, axis), action) == span_of(after, axis)
    and span_of(before, axis.other()) == span_of(after, axis.other())
}

spec fn reshaped_from(report: Report, id: RectId) -> Rect? {
  if report.get(id) is some(:resized(before, _) | :lost(before)) { before } else { none }
}

spec fn noted(earlier: Earlier, report: Report, id: RectId) -> Rect?? {
  if not earlier.has(id) and report.get(id) is some(change) {
    some(some(change.before()))
  } else {
    earlier.get(id)
  }
}

// All that `put_back_rects` has for one id.
spec data View { rect: Rect?, kept: Rect?, lost: Int? }

spec fn view(tracker: Tracker, kept: Map<RectId, Rect>, lost: Lost, id: RectId) -> View {
  View { rect: tracker.get(id), kept: kept.get(id), lost: lost.get(id) }
}

spec fn View.put_back(self, rect: Rect?, before: Rect?) -> View {
  if rect is none or (before is none and @lost is none) { return self }
  if before is none {
    View { ..self, rect, lost: none }
  } else {
    View { ..self, rect, kept: before }
  }
}

proof fn opposite_rearranges_it_back<T: Owned>(
  before: Contents<T>,
  axis: Axis,
  action: Action,
  after: Contents<T>,
) {
  require after.is_rearranged(before, axis, action)
  claim before.is_rearranged(after, axis, action.opposite())
}

proof fn rearranges_one_way<T: Owned>(
  before: Contents<T>,
  axis: Axis,
  action: Action,
  a: Contents<T>,
  b: Contents<T>,
) {
  spec ids = before.order(axis).ids()

  require action is not :insert(_)
  require a.is_rearranged(before, axis, action) and b.is_rearranged(before, axis, action)

  claim a.has_cells_of(b)

  takes_them_one_way(action, ids, a.order(axis).ids(), b.order(axis).ids())
  opposite_takes_them_back(action, ids, a.order(axis).ids())
  prove every i in 0..a.order(axis).ids().size { ids.has(a.order(axis).ids()[i]) }
}

// The opposite action shifts back all the rectangles but those that were resized or lost.
proof fn report_has_those_to_keep<T: Owned>(
  before: Contents<T>,
  axis: Axis,
  action: Action,
  after: Contents<T>,
  report: Report,
  kept: Map<RectId, Rect>,
) {
  require after.is_rearranged(before, axis, action)
  require after.tracker.followed(before.tracker, axis, action)
  require after.tracker.is_described_by(before.tracker, report)
  require every id: RectId { kept.get(id) == reshaped_from(report, id) }
  claim are_kept(kept, after.tracker, axis, action.opposite(), before.tracker)

  prove every id: RectId {
    kept.has(id)
      or before.tracker.get(id) is none
      or shifts(after.tracker.get(id), axis, action.opposite(), before.tracker.get(id))
  } by {
    if not kept.has(id)
        and before.tracker.get(id) is some(first)
        and after.tracker.get(id) is some(second) {
      shifts_back(first, axis, action, second, before.order(axis).count())
    }
  }
}

proof fn shifts_back(before: Rect, axis: Axis, action: Action, after: Rect, size: Int) {
  spec (first, second) = (span_of(before, axis), span_of(after, axis))

  require action.is_within(size) and 0 <= size + action.growth() <= Int.max_value()
  require first.count > 0 and first.is_within(size) and second.count == first.count
  require rect_followed(before, axis, action, after)

  claim shifts(after, axis, action.opposite(), before)

  follows_one_way(first, action, second)
  opposite_shifts_it_back(first, action, second)
}

// The rectangles that a patch doesn't keep get their bounds by following its action.
proof fn others_shift_into_place<T: Owned>(
  before: Contents<T>,
  axis: Axis,
  action: Action,
  after: Contents<T>,
  rects: Map<RectId, Rect>,
  setting: Setting<T>,
) {
  require before.has_rects_of(setting.from, setting.untracked)
  require others_shift(
    rects, setting.from.tracker, axis, action, setting.to.tracker, setting.untracked,
  )
  require after.tracker.followed(before.tracker, axis, action)
  claim every id: RectId {
    wanted = setting.to.tracker.get(id)
    wanted is none or rects.has(id) or setting.untracked.has(id) or after.tracker.get(id) == wanted
  } by {
    if before.tracker.get(id) is some(rect)
        and shifts(rect, axis, action, setting.to.tracker.get(id)) {
      shifts_one_way(rect, axis, action, setting.to.tracker.get(id), after.tracker.get(id))
    }
  }
}

proof fn shifts_one_way(before: Rect, axis: Axis, action: Action, wanted: Rect?, now: Rect?) {
  require shifts(before, axis, action, wanted) and rect_followed(before, axis, action, now)
  claim now == wanted

  if now is some(after) {
    follows_one_way(span_of(before, axis), action, span_of(after, axis))
  }
}

// A patch works just as well on later contents that have all that it was made on.
pub proof fn restores_from_later<T: Owned>(
  patch: Patch<T>,
  from: Contents<T>,
  to: Contents<T>,
  skipped: SpecSet<RectId>,
  later: Contents<T>,
  untracked: SpecSet<RectId>,
) {
  require patch.restores(from, to, skipped) and later.continues(from, untracked)
  require every id: RectId { untracked.has(id) or not skipped.has(id) }
  claim patch.restores(later, to, untracked)
}

pub proof fn leading_restores<T: Owned>(
  patch: Patch<T>,
  from: Contents<T>,
  to: Contents<T>,
  untracked: SpecSet<RectId>,
) {
  require patch.leads(from, to)
  claim patch.restores(from, to, untracked)
}

// The bounds of a rectangle that a patch has pinned, or needn't restore, don't matter to it.
pub proof fn restores_from_any_bounds<T: Owned>(
  patch: Patch<T>,
  from: Contents<T>,
  to: Contents<T>,
  untracked: SpecSet<RectId>,
  id: RectId,
  rect: Rect,
  changed: Contents<T>,
) {
  require patch.restores(from, to, untracked) and (patch.pins(id) or to.tracker.get(id) is none)
  require changed.has_put_back(from, id, rect)
  claim patch.restores(changed, to, untracked)
}

// Where a rectangle goes under a patch's action, if the patch doesn't keep it.
proof fn following_gives_what_it_restores<T: Owned>(
  rearrangement: Rearrangement<T>,
  id: RectId,
  bounds: Rect,
  setting: Setting<T>,
) {
  spec (axis, action) = (rearrangement.axis, rearrangement.action)

  require rearrangement.restores(setting.from, setting.to, setting.untracked)
  require setting.from.tracker.get(id) == bounds and not setting.untracked.has(id)
  require not rearrangement.rects.has(id)

  claim can_follow(span_of(bounds, axis), action)
  claim if follow(span_of(bounds, axis), action) is some(span) {
    can_put_back(id, with_span(bounds, axis, span), setting.from, setting.to, setting.untracked)
  } else {
    setting.to.tracker.get(id) is none
  }

  cases axis
}
