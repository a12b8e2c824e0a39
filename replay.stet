// What an undo or a redo tells its caller.

import ./action { Action }
import ./grid { Axis, Position, Rect }
import ./tracker { RectId, Report, Tracker }

// An edit that was carried out. Its positions are those that the sheet had at that moment, and mean
// what they do in the call of the same name.
pub type Edit =
  | cell(Position)
  | insert(axis: Axis, at: Int, count: Int)
  | delete(axis: Axis, at: Int, count: Int)
  | move(axis: Axis, at: Int, to: Int, count: Int)

pub fn edit_of(axis: Axis, action: Action) -> Edit {
  match action {
    :insert(span) => :insert(axis, span.start, span.count)
    :delete(span) => :delete(axis, span.start, span.count)
    :move(span, to) => :move(axis, span.start, to, span.count)
  }
}

// What a whole undo or redo did to a rectangle. These are a Change's cases, and one for a lost
// rectangle that came back. Adding that to Change would break the programs that match on one.
pub type StepChange =
  | moved(before: Rect, after: Rect)
  | resized(before: Rect, after: Rect)
  | lost(before: Rect)
  | back(after: Rect)

// Has an entry for each rectangle that differs from before the call, in no particular order.
pub type StepReport = Map<RectId, StepChange>

pub data Replay { edits: List<Edit>, report: StepReport }

// The bounds that some rectangles had before an undo or a redo began. All the others still have
// theirs.
pub type Earlier = Map<RectId, Rect?>

// The map and the tracker together give the rectangles of `start`.
pub spec fn recalls(earlier: Earlier, tracker: Tracker, start: Tracker) -> Bool {
  every id: RectId {
    start.get(id) == if earlier.get(id) is some(before) { before } else { tracker.get(id) }
  }
}

// Notes the bounds that an edit's rectangles had, unless they had changed already.
pub inline fn note_changes(edit earlier: Earlier, report: Report) {
  claim every id: RectId { earlier.get(id) == noted(old earlier, report, id) }

  earlier.reserve(max(report.size - earlier.size, 0))
  for id, change in report { _ = earlier.position_or_insert(id, change.before()) }
}

pub spec fn noted(earlier: Earlier, report: Report, id: RectId) -> Rect?? {
  if not earlier.has(id) and report.get(id) is some(change) {
    some(some(change.before()))
  } else {
    earlier.get(id)
  }
}

// The report has each rectangle that differs between two trackers, and no other.
pub spec fn is_report_of(report: StepReport, start: Tracker, end: Tracker) -> Bool {
  every id: RectId { describes(report.get(id), start.get(id), end.get(id)) }
}

spec fn describes(entry: StepChange?, earlier: Rect?, now: Rect?) -> Bool {
  match entry {
    none => earlier == now
    some(:back(after)) => earlier is none and now == after
    some(:lost(before)) => earlier == before and now is none
    some(:moved(before, after)) => earlier == before
      and now == after
      and before != after
      and (before.height, before.width) == (after.height, after.width)
    some(:resized(before, after)) => earlier == before
      and now == after
      and (before.height, before.width) != (after.height, after.width)
  }
}

internal fn report_since(
  earlier: Earlier,
  tracker: Tracker,
  start: ProofOnly<Tracker>,
) -> StepReport {
  proved require recalls(earlier, tracker, start)
  claim is_report_of(result, start, tracker)

  var report = StepReport()
  report.reserve(earlier.size)
  for id, before in earlier {
    invariant every other: RectId {
      if earlier.has(other) and not _rest.has(other) {
        describes(report.get(other), start.get(other), tracker.get(other))
      } else {
        not report.has(other)
      }
    }

    if change_between(before, tracker.get(id)) is some(change) { report[id] = change }
  }

  report
}

fn change_between(earlier: Rect?, now: Rect?) -> StepChange? {
  claim describes(result, earlier, now)

  before = earlier else return :back(try now)
  after = now else return :lost(before)
  if after == before { return none }
  is_same_size = after.height == before.height and after.width == before.width
  if is_same_size { :moved(before, after) } else { :resized(before, after) }
}
