// The terms in which the public calls' claims are written.

part of sheet

// ---- What's refused ----

// This calls none of the code's own checks, so that a slip in one of them can't hide.
spec fn Sheet.allows(self, axis: Axis, action: Action) -> Bool {
  size = @count(axis)
  match action {
    :insert(Span { start, count }) =>
      0 <= start <= size and count >= 0 and @contents.order(axis).issued + count <= Int.max_value()
    :delete(Span { start, count }) => 0 <= start <= start + count <= size
    :move(Span { start, count }, to) =>
      0 <= start <= start + count <= size and 0 <= to <= size - count
  }
}

spec fn Sheet.is_exceeded_by(self, rect: Rect) -> Bool {
  min(rect.top, rect.left) < 0
    or rect.top + rect.height > @count(:rows)
    or rect.left + rect.width > @count(:columns)
}

// ---- Cells ----

spec fn Sheet.differs_only_at(self, before: Sheet<T>, row: Int, column: Int) -> Bool {
  @contents.differs_only_in_cells(before.contents) and every r: Int, c: Int {
    (r, c) == (row, column) or identical(@get(r, c), before.get(r, c))
  }
}

// Every cell that wasn't deleted is where its line went, and the new lines are empty.
spec fn Sheet.cells_followed(self, before: Sheet<T>, axis: Axis, action: Action) -> Bool {
  @count(axis) == before.count(axis) + action.growth()
    and @count(axis.other()) == before.count(axis.other())
    and (every line in 0..before.count(axis) {
      every cross: Int {
        action.deletes(line)
          or identical(@cell(axis, action.destination(line), cross), before.cell(axis, line, cross))
      }
    })
    and every line: Int, cross: Int {
      if action.creates(line) { @cell(axis, line, cross) is none }
    }
}

// The value where a line of the axis meets a line of the other one.
fn Sheet.cell(self, axis: Axis, line: Int, cross: Int) -> read T? {
  match axis {
    :rows => @get(line, cross)
    :columns => @get(cross, line)
  }
}

// ---- Listing and jumping ----

// Whether these are the positions of a rectangle's filled cells, each once and in reading order.
spec fn Sheet.is_listing(self, rect: Rect, positions: [Position]) -> Bool {
  is_in_reading_order(positions) and every at: Position {
    positions.has(at) == (is_in(rect, at) and @get(at.row, at.column) is not none)
  }
}

// The rule that `jump` describes, in terms of `get`.
spec fn Sheet.is_jump(self, start: Position, direction: Direction, end: Position) -> Bool {
  length = (end.row - start.row).abs() + (end.column - start.column).abs()
  is_at_edge = not @is_inside(start, direction, length + 1)
  (end.row, end.column) == ahead(start, direction, length)
    and @is_inside(start, direction, length)
    and if @is_filled(start, direction, 0) and @is_filled(start, direction, 1) {
      (every i in 0..=length { @is_filled(start, direction, i) })
        and not @is_filled(start, direction, length + 1)
    } else {
      (every i in 1..length { not @is_filled(start, direction, i) })
        and (is_at_edge or (length > 0 and @is_filled(start, direction, length)))
    }
}

spec fn Sheet.is_filled(self, start: Position, direction: Direction, distance: Int) -> Bool {
  (row, column) = ahead(start, direction, distance)
  @is_inside(start, direction, distance) and @get(row, column) is not none
}

spec fn Sheet.is_inside(self, start: Position, direction: Direction, distance: Int) -> Bool {
  (row, column) = ahead(start, direction, distance)
  0 <= row < @count(:rows) and 0 <= column < @count(:columns)
}

spec fn ahead(start: Position, direction: Direction, distance: Int) -> (Int, Int) {
  match direction {
    :up => (start.row - distance, start.column)
    :down => (start.row + distance, start.column)
    :left => (start.row, start.column - distance)
    :right => (start.row, start.column + distance)
  }
}

// ---- Rectangles ----

spec fn Sheet.rects_followed(
  self,
  before: Sheet<T>,
  axis: Axis,
  action: Action,
  report: Report,
) -> Bool {
  @contents.tracker.followed(before.contents.tracker, axis, action)
    and @contents.tracker.is_described_by(before.contents.tracker, report)
}

spec fn Sheet.differs_only_in(self, before: Sheet<T>, id: RectId) -> Bool {
  @contents.differs_only_in_rects(before.contents)
    and every other: RectId { other == id or @tracked(other) == before.tracked(other) }
}

spec fn Sheet.has_issued(self, id: RectId) -> Bool { @contents.tracker.has_issued(id) }

// Whether the rectangle is neither tracked nor one that the history could bring back.
spec fn Sheet.is_gone(self, id: RectId) -> Bool {
  @tracked(id) is none and not (@history is some(history) and history.holds(id))
}

// Whether the rectangle has been untracked since the history was started.
spec fn Sheet.is_untracked(self, id: RectId) -> Bool {
  @history is some(history) and history.untracked().has(id)
}

// ---- Calls that make no step, from the strictest comparison to the loosest ----

// Nothing at all has changed in any history or group.
spec fn Sheet.has_untouched_history(self, before: Sheet<T>) -> Bool {
  identical(@history, before.history) and @open_groups == before.open_groups
}

// Any history has the same steps, is as far into any group, and can bring back the same rectangles.
spec fn Sheet.has_same_steps_groups_and_lost_as(self, before: Sheet<T>) -> Bool {
  earlier = before.history else return @has_untouched_history(before)
  @history is some(history)
    and history.has_same_steps_groups_and_lost_as(earlier)
    and @open_groups == before.open_groups
}

// Any history can go back to the same moments. Its groups and lost rectangles may differ.
spec fn Sheet.has_same_steps_as(self, before: Sheet<T>) -> Bool {
  earlier = before.history else return @history is none
  @history is some(history) and history.has_same_steps_as(earlier)
}

// ---- Edits, undo and redo ----

spec fn Sheet.has_group_step(self) -> Bool {
  @history is some(history) and history.grouping is :has_step
}

// Any history has saved the earlier contents, as History.has_recorded describes.
spec fn Sheet.has_recorded(self, before: Sheet<T>) -> Bool {
  earlier = before.history else return @has_untouched_history(before)
  @history is some(history)
    and history.has_recorded(earlier, before.contents)
    and @open_groups == before.open_groups
}

spec fn Sheet.history_followed(self, before: Sheet<T>, action: Action) -> Bool {
  is_edit = match action {
    :insert(span) | :delete(span) => span.count > 0
    :move(span, to) => span.count > 0 and to != span.start
  }

  if is_edit { @has_recorded(before) } else { identical(self, before) }
}

// The sheet has gone back to the top copy of one of its history's stacks, if that had any.
spec fn Sheet.has_replayed(self, before: Sheet<T>, stack: Stack, replay: Replay?) -> Bool {
  done = replay else return identical(self, before)
  before.history is some(earlier)
    and @history is some(history)
    and history.has_replayed(earlier, stack, @contents, before.contents, replay)
    and earlier.saved(stack, 0) is some(saved)
    and @has_gone_back_to(saved)
    and is_report_of(done.report, before.contents.tracker, @contents.tracker)
    and @contents.rows.issued == before.contents.rows.issued
    and @contents.columns.issued == before.contents.columns.issued
    and @open_groups == 0
}

// Its size, its cells and the rectangles that haven't been untracked are exactly as they were.
spec fn Sheet.has_gone_back_to(self, saved: Contents<T>) -> Bool {
  @count(:rows) == saved.rows.count()
    and @count(:columns) == saved.columns.count()
    and (every row: Int, column: Int { identical(@get(row, column), saved.get(row, column)) })
    and every id: RectId {
      if @is_untracked(id) {
        @tracked(id) is none
      } else {
        saved.tracker.get(id) is none or @tracked(id) == saved.tracker.get(id)
      }
    }
}
