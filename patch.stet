// What it takes to reverse one edit. Carrying a patch out turns it into the patch that reverses it,
// so undo and redo work in the same way.

part proofs/patch

import ./action { Action, opposite_takes_them_back, takes_them_one_way }
import ./contents { Contents, Lines }
import ./follow { can_follow, follow, follows_one_way, opposite_shifts_it_back }
import ./grid { Address, Axis, Position, Rect, span_of, with_span }
import ./replay { Earlier, Edit, edit_of, recalls }
import ./tracker { RectId, Report, Tracker, rect_followed }

// A cell's patch has the value to give it. The Boxes keep those small, since a paste makes many.
pub type Patch<T: Owned> =
  | cell(Position, T?)
  | cell_and_rects(Box<CellAndRects<T>>)
  | lines(Box<Rearrangement<T>>)

// A cell's patch, once it also has to put back some rectangles that were given new bounds.
pub type CellAndRects<T: Owned> { at: Position, value: T?, rects: Map<RectId, Rect> }

pub type Rearrangement<T: Owned> {
  axis: Axis,
  action: Action,
  lines: Lines<T>,  // This is empty unless the action is an insertion.
  // The bounds to put back. A rectangle that only shifted isn't here, as the action shifts it back.
  pub readonly rects: Map<RectId, Rect>,
}

// The lost rectangles that can still come back, each with the number of the patch that has it.
pub type Lost = Map<RectId, Int>

// Sets or clears a cell, and returns the patch that reverses that.
internal fn change_cell<T: Owned>(
  edit contents: Contents<T>,
  at: Position,
  take value: T?,
) -> Patch<T> {
  proved require contents.address(at.row, at.column) is not none
  claim contents.is_changed(old contents, at, old value)
  claim contents.differs_only_in_cells(old contents)
  claim result.leads(contents, old contents)

  :cell(at, contents.exchange(at, value))
}

// Makes an insertion, a deletion or a move, and returns the patch that reverses it too.
internal fn change_lines<T: Owned>(
  edit contents: Contents<T>,
  axis: Axis,
  action: Action,
) -> (Report, Patch<T>) {
  proved require contents.allows(axis, action)
  claim contents.has_made(old contents, axis, action, result.0)
  claim result.1.leads(contents, old contents)

  var lines = Lines<T> {}
  report = contents.rearrange_keeping(axis, action, edit lines)
  opposite = Rearrangement { axis, action: action.opposite(), lines, rects: reshaped_in(report) }
  proof report_has_those_to_keep(old contents, axis, action, contents, report, opposite.rects)
  (report, :lines(Box.of(opposite)))
}

// The bounds that the resized and lost rectangles had.
fn reshaped_in(report: Report) -> Map<RectId, Rect> {
  claim every id: RectId { result.get(id) == reshaped_from(report, id) }

  var rects = Map<RectId, Rect>()
  for id, change in report {
    invariant every other: RectId {
      rects.get(other) == if _rest.has(other) { none } else { reshaped_from(report, other) }
    }

    if change is not :moved(_, _) { rects[id] = change.before() }
  }

  rects
}

// Makes the patch do to a rectangle what it would with these bounds, whatever bounds it's given
// later. Returns false, and keeps nothing, if that's to lose it.
internal fn Patch.pin(edit self, id: RectId, bounds: Rect, setting: ProofOnly<Setting<T>>) -> Bool {
  proved require @restores(setting.from, setting.to, setting.untracked)
  proved require setting.from.tracker.get(id) == bounds and not setting.untracked.has(id)
  claim @restores(setting.from, setting.to, setting.untracked)
  claim if result { @pins(id) } else { setting.to.tracker.get(id) is none }

  match edit self {
    :cell(at, value) => {
      rects = Map.of_pairs([(id, bounds)])
      self = :cell_and_rects(Box.of(CellAndRects { at, value: value.take(), rects }))
    }
    :cell_and_rects(both) => _ = both.rects.position_or_insert(id, bounds)
    :lines(rearrangement) => return rearrangement.pin(id, bounds, setting)
  }

  true
}

fn Rearrangement.pin(edit self, id: RectId, bounds: Rect, setting: ProofOnly<Setting<T>>) -> Bool {
  proved require @restores(setting.from, setting.to, setting.untracked)
  proved require setting.from.tracker.get(id) == bounds and not setting.untracked.has(id)
  claim @restores(setting.from, setting.to, setting.untracked)
  claim if result { @rects.has(id) } else { setting.to.tracker.get(id) is none }

  if @rects.has(id) { return true }
  proof following_gives_what_it_restores(self, id, bounds, setting)
  span = follow(span_of(bounds, @axis), @action) else return false
  @rects[id] = with_span(bounds, @axis, span)
  true
}

// Returns the edit that it made. The rectangles that come back are removed from `lost`.
internal fn Patch.carry_out(
  edit self,
  edit contents: Contents<T>,
  edit lost: Lost,
  edit earlier: Earlier,
  setting: ProofOnly<Setting<T>>,
) -> Edit {
  proved require @restores(setting.from, setting.to, setting.untracked)
  proved require setting.is_before(contents, lost, earlier)
  claim @leads(contents, old contents) and contents.has_issued_just(old contents)
  claim setting.is_after(contents, lost, old lost, earlier)
  claim every id: RectId {
    not revives(old contents, contents, id) or (old lost).has(id)
  }

  match edit self {
    :cell(at, value) => {
      value = contents.exchange(at, value.take())
      :cell(at)
    }
    :cell_and_rects(both) => {
      both.carry_out(edit contents, edit lost, edit earlier, setting)
      :cell(both.at)
    }
    :lines(rearrangement) => {
      done = edit_of(rearrangement.axis, rearrangement.action)
      rearrangement.carry_out(edit contents, edit lost, edit earlier, setting)
      done
    }
  }
}

fn CellAndRects.carry_out(
  edit self,
  edit contents: Contents<T>,
  edit lost: Lost,
  edit earlier: Earlier,
  setting: ProofOnly<Setting<T>>,
) {
  proved require @restores(setting.from, setting.to, setting.untracked)
  proved require setting.is_before(contents, lost, earlier)
  claim @leads(contents, old contents) and contents.has_issued_just(old contents)
  claim setting.is_after(contents, lost, old lost, earlier)
  claim every id: RectId { not revives(old contents, contents, id) }

  @value = contents.exchange(@at, @value.take())
  var kept = Map<RectId, Rect>()
  put_back_rects(
    edit contents,
    @rects,
    Report(),
    edit kept,
    edit lost,
    edit earlier,
    proof_only(old contents.tracker),
    proof_only(setting.start),
  )
  @rects = kept
}

fn Rearrangement.carry_out(
  edit self,
  edit contents: Contents<T>,
  edit lost: Lost,
  edit earlier: Earlier,
  setting: ProofOnly<Setting<T>>,
) {
  proved require @restores(setting.from, setting.to, setting.untracked)
  proved require setting.is_before(contents, lost, earlier)
  claim @leads(contents, old contents) and contents.has_issued_just(old contents)
  claim setting.is_after(contents, lost, old lost, earlier)
  claim every id: RectId {
    not revives(old contents, contents, id) or (old lost).has(id)
  }

  report = rearrange(edit contents, @axis, @action, edit @lines, setting)
  note_changes(edit earlier, report)
  var kept = reshaped_in(report)
  spec followed = contents
  proof {
    opposite_rearranges_it_back(old contents, @axis, @action, contents)
    report_has_those_to_keep(old contents, @axis, @action, contents, report, kept)
    others_shift_into_place(old contents, @axis, @action, contents, @rects, setting)
  }

  put_back_rects(
    edit contents,
    @rects,
    report,
    edit kept,
    edit lost,
    edit earlier,
    proof_only(old contents.tracker),
    proof_only(setting.start),
  )
  @action = @action.opposite()
  @rects = kept
  prove contents.has_cells_of(setting.to)
  prove contents.has_rects_of(setting.to, setting.untracked)
  prove are_kept(@rects, contents.tracker, @axis, @action, old contents.tracker)
}

// Makes a patch's insertion, deletion or move, which every rectangle follows by the usual rules.
// Leaves `lines` with what the opposite patch needs.
fn rearrange<T: Owned>(
  edit contents: Contents<T>,
  axis: Axis,
  action: Action,
  edit lines: Lines<T>,
  setting: ProofOnly<Setting<T>>,
) -> Report {
  proved require lines_lead(lines, axis, action, setting.from, setting.to)
  proved require contents.has_cells_of(setting.from) and contents.has_issued_all_of(setting.to)
  claim contents.has_cells_of(setting.to) and contents.has_issued_just(old contents)
  claim contents.is_rearranged(old contents, axis, action)
  claim if action is :delete(span) { lines.complete(contents, old contents, axis, span) }
  claim contents.tracker.followed(old contents.tracker, axis, action)
  claim contents.tracker.is_described_by(old contents.tracker, result)

  if action is :insert(span) {
    return contents.put_back_lines(
      axis,
      span,
      replace(edit lines, Lines {}),
      proof_only(setting.to),
    )
  }

  report = contents.rearrange_keeping(axis, action, edit lines)
  proof rearranges_one_way(old contents, axis, action, contents, setting.to)
  report
}

fn note_changes(edit earlier: Earlier, report: Report) {
  claim every id: RectId { earlier.get(id) == noted(old earlier, report, id) }

  earlier.reserve(max(report.size - earlier.size, 0))
  for id, change in report { _ = earlier.position_or_insert(id, change.before()) }
}

// Puts back those of some rectangles that haven't been untracked, after the edit that gave the
// report. Adds the bounds that they had before that edit to `kept`.
fn put_back_rects<T: Owned>(
  edit contents: Contents<T>,
  rects: Map<RectId, Rect>,
  report: Report,
  edit kept: Map<RectId, Rect>,
  edit lost: Lost,
  edit earlier: Earlier,
  was: ProofOnly<Tracker>,
  start: ProofOnly<Tracker>,
) {
  proved require every id, rect in rects {
    contents.can_track(rect) and contents.tracker.has_issued(id)
  }

  proved require contents.tracker.is_described_by(was, report)
  proved require every id: RectId { was.get(id) is not none or contents.tracker.get(id) is none }
  proved require recalls(earlier, contents.tracker, start)
  proved require every id: RectId { earlier.has(id) or not report.has(id) }
  claim contents.differs_only_in_rects(old contents) and contents.has_issued_just(old contents)
  claim recalls(earlier, contents.tracker, start)
  claim every id: RectId {
    view(contents.tracker, kept, lost, id)
      == view(old contents.tracker, old kept, old lost, id).put_back(rects.get(id), was.get(id))
  }

  for id, rect in rects {
    invariant contents.differs_only_in_rects(old contents)
      and contents.has_issued_just(old contents)
    invariant recalls(earlier, contents.tracker, start)
    invariant every other: RectId { earlier.has(other) or not report.has(other) }
    invariant every other: RectId {
      first = view(old contents.tracker, old kept, old lost, other)
      view(contents.tracker, kept, lost, other)
        == if _rest.has(other) { first } else { first.put_back(rects.get(other), was.get(other)) }
    }

    before: Rect? = report.get(id)?.before() else contents.tracker.get(id)
    prove before == was.get(id)
    if before is some(bounds) {
      kept[id] = bounds
    } else if lost.swap_remove(id) is none {
      continue  // It has been untracked.
    }

    _ = earlier.position_or_insert(id, before)
    contents.put_back_rect(id, rect)
  }
}

// Carrying the patch out on `from` gives all that `to` has.
pub spec fn Patch.leads(self, from: Contents<T>, to: Contents<T>) -> Bool {
  match self {
    :cell(at, value) => to.is_changed(from, at, value)
      and from.has_issued_all_of(to)
      and every id: RectId { to.tracker.get(id) == from.tracker.get(id) }
    :cell_and_rects(both) => both.leads(from, to)
    :lines(rearrangement) => rearrangement.leads(from, to)
  }
}

// The same, apart from the untracked rectangles. It may also have pinned some that `to` lacks.
pub spec fn Patch.restores(
  self,
  from: Contents<T>,
  to: Contents<T>,
  untracked: SpecSet<RectId>,
) -> Bool {
  match self {
    :cell(at, value) => to.is_changed(from, at, value)
      and from.has_issued_all_of(to)
      and from.has_rects_of(to, untracked)
    :cell_and_rects(both) => both.restores(from, to, untracked)
    :lines(rearrangement) => rearrangement.restores(from, to, untracked)
  }
}

pub spec fn Patch.pins(self, id: RectId) -> Bool {
  match self {
    :cell(_, _) => false
    :cell_and_rects(both) => both.rects.has(id)
    :lines(rearrangement) => rearrangement.rects.has(id)
  }
}

// The patch is that of a caller's edit, which brings back no rectangle.
pub spec fn Patch.reverses_edit(self, before: Contents<T>, after: Contents<T>) -> Bool {
  @leads(after, before) and every id: RectId { not revives(before, after, id) }
}

// What a proof knows as a patch is carried out. The patch leads from `from` to `to`, and the undo
// or redo began with the rectangles of `start`.
pub spec data Setting<T: Owned> {
  from: Contents<T>,
  to: Contents<T>,
  start: Tracker,
  untracked: SpecSet<RectId>,
}

pub spec fn Setting.is_before(self, contents: Contents<T>, lost: Lost, earlier: Earlier) -> Bool {
  contents.continues(@from, @untracked)
    and are_gone(lost, @untracked, contents.tracker)
    and recalls(earlier, contents.tracker, @start)
    and every id: RectId {
      if revives(@from, @to, id) { lost.has(id) or @untracked.has(id) }
    }
}

pub spec fn Setting.is_after(
  self,
  contents: Contents<T>,
  lost: Lost,
  was_lost: Lost,
  earlier: Earlier,
) -> Bool {
  contents.continues(@to, @untracked)
    and are_gone(lost, @untracked, contents.tracker)
    and recalls(earlier, contents.tracker, @start)
    and every id: RectId {
      lost.get(id) == if revives(@from, @to, id) { none } else { was_lost.get(id) }
    }
}

// Whether a patch from one to the other brings back a lost rectangle.
pub spec fn revives<T: Owned>(from: Contents<T>, to: Contents<T>, id: RectId) -> Bool {
  from.tracker.get(id) is none and to.tracker.get(id) is not none
}

// The lost and the untracked rectangles were tracked once and aren't now, and none is both.
pub spec fn are_gone(lost: Lost, untracked: SpecSet<RectId>, tracker: Tracker) -> Bool {
  every id: RectId {
    if lost.has(id) or untracked.has(id) {
      tracker.has_issued(id) and tracker.get(id) is none and lost.has(id) != untracked.has(id)
    }
  }
}
