// What an undo or a redo tells its caller.

import ./action { Action }
import ./grid { Axis, Position, Rect }
import ./tracker { RectId, Tracker }

// An edit that was carried out. Its positions are those that the sheet had at that moment, and mean
// what they do in the call of the same name.
pub type Edit =
  | cell(Position)
  | insert(axis: Axis, at: Int, count: Int)
  | delete(axis: Axis, at: Int, count: Int)
  | move(axis: Axis, at: Int, to: Int, count: Int)

pub fn edit_of(axis: Axis, action: Action) -> Edit {
  match action {
    :insert(span) => :insert(axis, span.start, span.count)
    :delete(span) => :delete(axis, span.start, span.count)
    :move(span, to) => :move(axis, span.start, to, span.count)
  }
}

// What a whole undo or redo did to a rectangle. These are a Change's cases, and one for a lost
// rectangle that came back. Adding that to Change would break the programs that match on one.
pub type StepChange =
  | moved(before: Rect, after: Rect)
  | resized(before: Rect, after: Rect)
  | lost(before: Rect)
  | back(after: Rect)

// Has an entry for each rectangle that differs from before the call, in no particular order.
pub type StepReport = Map<RectId, StepChange>

pub data Replay { edits: List<Edit>, report: StepReport }

// The bounds that some rectangles had before an undo or a redo began. All the others still have
// theirs.
pub type Earlier = Map<RectId, Rect?>

pub fn report_since(earlier: Earlier, tracker: Tracker) -> StepReport {
  var report = StepReport()
  report.reserve(earlier.size)
  for id, before in earlier {
    if change_between(before, tracker.get(id)) is some(change) { report[id] = change }
  }

  report
}

fn change_between(earlier: Rect?, now: Rect?) -> StepChange? {
  before = earlier else return :back(try now)
  after = now else return :lost(before)
  if after == before { return none }
  is_same_size = after.height == before.height and after.width == before.width
  if is_same_size { :moved(before, after) } else { :resized(before, after) }
}
