// The tracked rectangles, and the reports of what each rearrangement did to them.
//
// They're kept as positions. An insertion near the top has to report nearly all of them anyway, so
// anchoring them to identities would save nothing.

import ./action { Action }
import ./follow { can_follow, follow, has_followed, is_wiped_out }
import ./grid { Axis, Rect, span_of, with_span }

// Names a tracked rectangle, on the sheet that it came from. No id is given out twice.
pub type RectId { serial: Int }

pub RectId is Equal

// What an edit did to a rectangle. One that changed its size is `resized`, even if it also moved.
pub type Change =
  | moved(before: Rect, after: Rect)
  | resized(before: Rect, after: Rect)
  | lost(before: Rect)

// Where the rectangle is after the edit, or none if it was lost.
pub fn Change.after(self) -> Rect? {
  match self {
    :moved(_, after) | :resized(_, after) => after
    :lost(_) => none
  }
}

// Has an entry for each rectangle that an edit changed, in no particular order.
pub type Report = Map<RectId, Change>

pub type Tracker { rects: Map<RectId, Rect> = Map(), issued: Int = 0 }
  claim every id, _ in @rects { id.serial < @issued }

pub fn Tracker.new() -> Tracker { Tracker {} }

pub fn Tracker.get(self, id: RectId) -> Rect? { @rects.get(id) }

pub fn Tracker.add(edit self, rect: Rect) -> RectId {
  claim (old self).get(result) is none and @get(result) == rect
  claim every other: RectId { other == result or @get(other) == (old self).get(other) }

  id = RectId { serial: @issued }
  @issued += 1
  @rects[id] = rect
  id
}

pub fn Tracker.remove(edit self, id: RectId) -> Rect? {
  claim result == (old self).get(id) and @get(id) is none
  claim every other: RectId { other == id or @get(other) == (old self).get(other) }

  @rects.swap_remove(id)
}

// Updates every rectangle for an action, and forgets those that are lost.
pub fn Tracker.apply(edit self, axis: Axis, action: Action) -> Report {
  proved require every id: RectId {
    if @get(id) is some(rect) { can_follow(span_of(rect, axis), action) }
  }

  claim @followed(old self, axis, action) and @is_described_by(old self, result)

  var report = Report()
  for id, before in @rects {
    invariant every other: RectId {
      if @rects.has(other) and not _rest.has(other) {
        is_right_entry(report.get(other), @rects[other], axis, action)
      } else {
        not report.has(other)
      }
    }

    if change_to(before, axis, action) is some(change) { report[id] = change }
  }

  for id, change in report {
    invariant @issued == old @issued
    invariant every other: RectId {
      is_done = report.has(other) and not _rest.has(other)
      @get(other) == if is_done { report[other].after() } else { (old self).get(other) }
    }

    if change.after() is some(after) { @rects[id] = after } else { @rects.swap_remove(id) }
  }

  report
}

fn change_to(before: Rect, axis: Axis, action: Action) -> Change? {
  proved require can_follow(span_of(before, axis), action)
  claim is_right_entry(result, before, axis, action)

  lines = span_of(before, axis)
  now = follow(lines, action) else return :lost(before)
  if now == lines { return none }
  after = with_span(before, axis, now)
  if now.count == lines.count { :moved(before, after) } else { :resized(before, after) }
}

// Every rectangle has some cells, and is inside a sheet of this size.
pub spec fn Tracker.fits(self, rows: Int, columns: Int) -> Bool {
  every id: RectId {
    if @get(id) is some(rect) {
      0 <= rect.top < rect.top + rect.height <= rows
        and 0 <= rect.left < rect.left + rect.width <= columns
    }
  }
}

// Each rectangle followed the action along its axis, and stayed as it was along the other.
pub spec fn Tracker.followed(self, earlier: Tracker, axis: Axis, action: Action) -> Bool {
  every id: RectId {
    match earlier.get(id) {
      none => @get(id) is none
      some(before) => rect_followed(before, axis, action, @get(id))
    }
  }
}

spec fn rect_followed(before: Rect, axis: Axis, action: Action, now: Rect?) -> Bool {
  after = now else return is_wiped_out(span_of(before, axis), action)
  has_followed(span_of(before, axis), action, span_of(after, axis))
    and span_of(after, axis.other()) == span_of(before, axis.other())
}

// The report has each rectangle that differs between the two trackers, and no other.
pub spec fn Tracker.is_described_by(self, earlier: Tracker, report: Report) -> Bool {
  every id: RectId {
    match earlier.get(id) {
      none => not report.has(id)
      some(before) => describes(report.get(id), before, @get(id))
    }
  }
}

spec fn describes(entry: Change?, before: Rect, now: Rect?) -> Bool {
  after = now else return entry == :lost(before)
  if after == before {
    entry is none
  } else if after.height == before.height and after.width == before.width {
    entry == :moved(before, after)
  } else {
    entry == :resized(before, after)
  }
}

spec fn is_right_entry(entry: Change?, before: Rect, axis: Axis, action: Action) -> Bool {
  now: Rect? = if entry is some(change) { change.after() } else { before }
  rect_followed(before, axis, action, now) and describes(entry, before, now)
}
