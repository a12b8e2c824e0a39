// What it takes to reverse one edit. Carrying a patch out turns it into the patch that reverses it,
// so undo and redo work in the same way.

import ./action { Action }
import ./contents { Contents, Lines }
import ./grid { Axis, Position, Rect }
import ./replay { Earlier, Edit, edit_of }
import ./tracker { RectId, Report }

// A cell's patch has the value to give it. The Box keeps those small, since a paste makes many.
pub type Patch<T: Owned> = cell(Position, T?) | lines(Box<Rearrangement<T>>)

pub type Rearrangement<T: Owned> {
  axis: Axis,
  action: Action,
  lines: Lines<T>,  // This is empty unless the action is an insertion.
  // The bounds to put back. A rectangle that only shifted isn't here, as the action shifts it back.
  pub readonly rects: Map<RectId, Rect>,
}

// The lost rectangles that can still come back, each with the number of the patch that has it.
pub type Lost = Map<RectId, Int>

// Sets or clears a cell, and returns the patch that reverses that.
pub fn change_cell<T: Owned>(edit contents: Contents<T>, at: Position, take value: T?) -> Patch<T> {
  :cell(at, contents.exchange(at, value))
}

// Makes an insertion, a deletion or a move, and returns the patch that reverses it too.
pub fn change_lines<T: Owned>(
  edit contents: Contents<T>,
  axis: Axis,
  action: Action,
) -> (Report, Patch<T>) {
  var lines = Lines<T> {}
  report = contents.rearrange_keeping(axis, action, edit lines)
  opposite = Rearrangement { axis, action: action.opposite(), lines, rects: reshaped_in(report) }
  (report, :lines(Box.of(opposite)))
}

// The bounds that the resized and lost rectangles had.
fn reshaped_in(report: Report) -> Map<RectId, Rect> {
  var rects = Map<RectId, Rect>()
  for id, change in report {
    if change is not :moved(_, _) { rects[id] = change.before() }
  }

  rects
}

// Returns the edit that it made. The rectangles that come back are removed from `lost`.
pub fn Patch.carry_out(
  edit self,
  edit contents: Contents<T>,
  edit lost: Lost,
  edit earlier: Earlier,
) -> Edit {
  match edit self {
    :cell(at, value) => {
      value = contents.exchange(at, value.take())
      :cell(at)
    }
    :lines(rearrangement) => {
      done = edit_of(rearrangement.axis, rearrangement.action)
      rearrangement.carry_out(edit contents, edit lost, edit earlier)
      done
    }
  }
}

fn Rearrangement.carry_out(
  edit self,
  edit contents: Contents<T>,
  edit lost: Lost,
  edit earlier: Earlier,
) {
  report = if @action is :insert(span) {
    contents.put_back_lines(@axis, span, replace(edit @lines, Lines {}), proof_only(contents))
  } else {
    contents.rearrange_keeping(@axis, @action, edit @lines)
  }

  @action = @action.opposite()
  earlier.reserve(max(report.size - earlier.size, 0))
  for id, change in report { _ = earlier.position_or_insert(id, change.before()) }

  returning = replace(edit @rects, reshaped_in(report))
  for id, rect in returning {
    before: Rect? = report.get(id)?.before() else contents.tracker.get(id)
    if before is some(bounds) {
      @rects[id] = bounds
    } else if lost.swap_remove(id) is none {
      continue  // It has been untracked.
    }

    _ = earlier.position_or_insert(id, before)
    contents.put_back_rect(id, rect)
  }
}
