// What it takes to reverse one edit to the cells and lines. Carrying a patch out turns it into the
// patch that reverses it. The rectangles just follow it, and its step puts back those that need it.

part proofs/patch

import ./action { Action, opposite_takes_them_back, takes_them_one_way }
import ./contents { Contents, Lines }
import ./follow { follow, follows_one_way, opposite_shifts_it_back }
import ./grid { Address, Axis, Position, Rect, span_of }
import ./kept { Made, Path, Turn }
import ./replay { Edit, edit_of }
import ./tracker { RectId, Report, rect_followed }

// A cell's patch has the value to give it. The Box keeps those small, since a paste makes many.
pub type Patch<T: Owned> = cell(Position, T?) | lines(Box<Rearrangement<T>>)

pub type Rearrangement<T: Owned> {
  axis: Axis,
  action: Action,
  lines: Lines<T>,  // This is empty unless the action is an insertion.
}

// Sets or clears a cell, and returns the patch that reverses that.
internal fn change_cell<T: Owned>(
  edit contents: Contents<T>,
  at: Position,
  take value: T?,
) -> Patch<T> {
  proved require contents.address(at.row, at.column) is not none
  claim contents.is_changed(old contents, at, old value)
  claim contents.differs_only_in_cells(old contents)
  claim result.reverses(result.made(old contents, contents), Report())

  :cell(at, contents.exchange(at, value))
}

// Makes an insertion, a deletion or a move, and returns the patch that reverses it too.
internal fn change_lines<T: Owned>(
  edit contents: Contents<T>,
  axis: Axis,
  action: Action,
) -> (Report, Patch<T>) {
  proved require contents.allows(axis, action)
  claim contents.has_made(old contents, axis, action, result.0)
  claim result.1.reverses(result.1.made(old contents, contents), result.0)

  var lines = Lines<T> {}
  report = contents.rearrange_keeping(axis, action, edit lines)
  proof opposite_shifts_them_back(old contents, axis, action, contents, report)
  (report, :lines(Box.of(Rearrangement { axis, action: action.opposite(), lines })))
}

// Whether a rectangle that follows the patch is lost.
internal fn Patch.loses(
  self,
  bounds: Rect,
  from: ProofOnly<Contents<T>>,
  to: ProofOnly<Contents<T>>,
) -> Bool {
  proved require @leads(from, to) and from.can_track(bounds)
  claim if result {
    every after: Rect? { not @turn().shifts(bounds, after) }
  }

  self is :lines(it) and follow(span_of(bounds, it.axis), it.action) is none
}

// Returns the edit that it made, and what that did to the rectangles.
internal inline fn Patch.carry_out(
  edit self,
  edit contents: Contents<T>,
  to: ProofOnly<Contents<T>>,
) -> (Edit, Report) {
  proved require @leads(contents, to)
  claim contents.has_cells_of(to) and contents.has_issued_just(old contents)
  claim @reverses(@made(old contents, contents), result.1)
  claim (old self).turn().has_shifted(old contents, contents, to)

  match edit self {
    :cell(at, value) => {
      value = contents.exchange(at, value.take())
      (:cell(at), Report())
    }
    :lines(rearrangement) => {
      done = edit_of(rearrangement.axis, rearrangement.action)
      (done, rearrangement.carry_out(edit contents, to))
    }
  }
}

fn Rearrangement.carry_out(
  edit self,
  edit contents: Contents<T>,
  to: ProofOnly<Contents<T>>,
) -> Report {
  proved require @leads(contents, to) and contents.has_issued_all_of(to)
  claim contents.has_cells_of(to) and contents.has_issued_just(old contents)
  claim @leads(contents, old contents)
  claim Made { before: old contents, after: contents, turn: @turn() }.is_reported_by(result)
  claim (old self).turn().has_shifted(old contents, contents, to)

  report = rearrange(edit contents, @axis, @action, edit @lines, to)
  proof {
    opposite_shifts_them_back(old contents, @axis, @action, contents, report)
    followers_shift_into_place(old contents, @axis, @action, contents, to)
  }

  @action = @action.opposite()
  report
}

// Makes a patch's insertion, deletion or move, which every rectangle follows by the usual rules.
// Leaves `lines` with what the opposite patch needs.
fn rearrange<T: Owned>(
  edit contents: Contents<T>,
  axis: Axis,
  action: Action,
  edit lines: Lines<T>,
  to: ProofOnly<Contents<T>>,
) -> Report {
  proved require lines_lead(lines, axis, action, contents, to) and contents.has_issued_all_of(to)
  claim contents.has_cells_of(to) and contents.has_issued_just(old contents)
  claim contents.is_rearranged(old contents, axis, action)
  claim if action is :delete(span) { lines.complete(contents, old contents, axis, span) }
  claim contents.tracker.followed(old contents.tracker, axis, action)
  claim contents.tracker.is_described_by(old contents.tracker, result)

  if action is :insert(span) {
    return contents.put_back_lines(axis, span, replace(edit lines, Lines {}), to)
  }

  report = contents.rearrange_keeping(axis, action, edit lines)
  proof rearranges_one_way(old contents, axis, action, contents, to)
  report
}

// Carrying the patch out on `from` gives the lines and cells that `to` has.
pub spec fn Patch.leads(self, from: Contents<T>, to: Contents<T>) -> Bool {
  from.has_issued_all_of(to) and match self {
    :cell(at, value) => to.is_changed(from, at, value)
    :lines(rearrangement) => rearrangement.leads(from, to)
  }
}

// It leads to a level of a path, from the one above.
pub spec fn Patch.leads_to(self, path: Path<T>, level: Int) -> Bool {
  0 <= level < path.turns.size < path.states.size
    and path.turns[level] == @turn()
    and @leads(path.states[level + 1], path.states[level])
}

pub spec fn Patch.turn(self) -> Turn {
  if self is :lines(rearrangement) { rearrangement.turn() } else { :still }
}

pub spec fn Patch.made(self, before: Contents<T>, after: Contents<T>) -> Made<T> {
  Made { before, after, turn: @turn() }
}

// It's the patch of the edit that was made, and that gave the report.
pub spec fn Patch.reverses(self, made: Made<T>, report: Report) -> Bool {
  made.turn == @turn() and @leads(made.after, made.before) and made.is_reported_by(report)
}
