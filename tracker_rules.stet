// The rules that the tracked rectangles and the reports are proved to follow.

part of tracker

// Every rectangle has some cells, and is inside a sheet of this size.
pub spec fn Tracker.fits(self, rows: Int, columns: Int) -> Bool {
  every id: RectId {
    if @get(id) is some(rect) {
      0 <= rect.top < rect.top + rect.height <= rows
        and 0 <= rect.left < rect.left + rect.width <= columns
    }
  }
}

// Each rectangle followed the action along its axis, and stayed as it was along the other.
pub spec fn Tracker.followed(self, earlier: Tracker, axis: Axis, action: Action) -> Bool {
  every id: RectId {
    match earlier.get(id) {
      none => @get(id) is none
      some(before) => rect_followed(before, axis, action, @get(id))
    }
  }
}

pub spec fn rect_followed(before: Rect, axis: Axis, action: Action, now: Rect?) -> Bool {
  after = now else return is_wiped_out(span_of(before, axis), action)
  has_followed(span_of(before, axis), action, span_of(after, axis))
    and span_of(after, axis.other()) == span_of(before, axis.other())
}

// The report has each rectangle that differs between the two trackers, and no other.
pub spec fn Tracker.is_described_by(self, earlier: Tracker, report: Report) -> Bool {
  every id: RectId {
    match earlier.get(id) {
      none => not report.has(id)
      some(before) => describes(report.get(id), before, @get(id))
    }
  }
}

spec fn describes(entry: Change?, before: Rect, now: Rect?) -> Bool {
  after = now else return entry == :lost(before)
  if after == before {
    entry is none
  } else if after.height == before.height and after.width == before.width {
    entry == :moved(before, after)
  } else {
    entry == :resized(before, after)
  }
}

// The rectangle followed the action to `now`, and the entry says so.
spec fn is_outcome(before: Rect, axis: Axis, action: Action, now: Rect?, entry: Change?) -> Bool {
  opaque

  rect_followed(before, axis, action, now) and describes(entry, before, now)
}

spec fn bounds_after(entry: Change?, before: Rect) -> Rect? {
  if entry is some(change) { change.after() } else { before }
}
