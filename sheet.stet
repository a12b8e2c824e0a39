// A sparse sheet whose rows and columns can be inserted, deleted and moved without rewriting its
// cells.
//
// A *line* is a row or a column. Positions are counted from 0.

pub module

part sheet_rules, proofs/sheet

import ./action { Action, Span }
import ./cells { count_is_right }
import ./contents { Contents }
import ./grid { Address, heading_of, is_in, is_in_reading_order, span_of }
import ./history { History, Stack }
import ./jump { Lane }
import ./listing { filled_positions }
import ./replay { is_report_of }
import ./tracker

pub type Axis = grid.Axis
pub type Direction = grid.Direction
pub type Position = grid.Position
pub type Rect = grid.Rect
pub type RectId = tracker.RectId
pub type Change = tracker.Change
pub type Report = tracker.Report
pub type Edit = replay.Edit
pub type StepChange = replay.StepChange
pub type StepReport = replay.StepReport
pub type Replay = replay.Replay

// Why a call was refused. A call that's refused changes nothing.
pub type Refusal = outside_sheet | negative_count | too_many_lines | empty_rectangle

Refusal is Shown {
  fn text(self) -> Text {
    match self {
      :outside_sheet => "that reaches outside the sheet"
      :negative_count => "a number of rows or columns can't be negative"
      :too_many_lines => "a sheet can only be given 2^63 - 1 rows, and as many columns, in its life"
      :empty_rectangle => "a tracked rectangle needs at least one row and one column"
    }
  }
}

// Why a call about the history was refused. Adding these to Refusal would break the programs that
// match on one.
pub type HistoryRefusal = negative_limit | group_is_open | no_open_group

HistoryRefusal is Shown {
  fn text(self) -> Text {
    match self {
      :negative_limit => "the number of steps to keep can't be negative"
      :group_is_open => "that can't be done while a group of edits is open"
      :no_open_group => "there's no open group of edits to close"
    }
  }
}

pub type Sheet<T: Owned> {
  contents: Contents<T>,
  history: Box<History<T>>? = none,
  open_groups: Size = 0,
}
  claim if @history is some(history) {
    history.is_at(@contents) and (history.grouping is :none_open) == (@open_groups == 0)
  }
  claim if @history is some(history) {
    every value: T { identical(history.duplicate(value).value, value) }
  }
  // An id stays given out for good, and once its rectangle is gone for good it never names another.
  claim every method {
    every id: RectId {
      if (old self).has_issued(id) {
        @has_issued(id) and (@is_gone(id) or not (old self).is_gone(id))
      }
    }
  }
  // Only `untrack` makes a rectangle count as untracked.
  claim every method except [untrack, start_history] {
    every id: RectId { @is_untracked(id) == (old self).is_untracked(id) }
  }
  // Only an undo or a redo brings back a rectangle that was lost.
  claim every method except [undo, redo] {
    every id: RectId {
      if (old self).has_issued(id) { (old self).tracked(id) is not none or @tracked(id) is none }
    }
  }

// Makes an empty sheet. It takes the same memory, however many lines it has.
pub fn Sheet.new(rows: Int, columns: Int) -> Sheet<T> fails Refusal {
  claim if rows < 0 or columns < 0 { fails :negative_count } else { succeeds }
  claim if succeeds {
    result.count(:rows) == rows and result.count(:columns) == columns
  }

  claim if succeeds {
    every row: Int, column: Int { result.get(row, column) is none }
  }

  if rows < 0 or columns < 0 { fail :negative_count }
  Sheet { contents: Contents.new(rows, columns) }
}

// Returns the number of rows or columns.
pub fn Sheet.count(self, axis: Axis) -> Int { @contents.order(axis).count() }

pub fn Sheet.filled_count(self) -> Int {
  spec whole = Rect { top: 0, left: 0, height: @count(:rows), width: @count(:columns) }

  // It's the length of what `filled_in` lists for the whole sheet.
  claim every positions: List<Position> {
    if @is_listing(whole, positions) { result == positions.size }
  } by {
    if @is_listing(whole, positions) { listing_has_every_cell(self, positions) }
  }

  @contents.cells.count()
}

pub fn Sheet.contains(self, row: Int, column: Int) -> Bool {
  claim result == (@contents.address(row, column) is not none)
  claim result or @get(row, column) is none

  0 <= row < @count(:rows) and 0 <= column < @count(:columns)
}

// Returns a cell's value, or none if the cell is empty or outside the sheet.
pub fn Sheet.get(self, row: Int, column: Int) -> read T? {
  claim terminates

  @contents.get(row, column)
}

pub fn Sheet.set(edit self, row: Int, column: Int, take value: T) fails Refusal {
  claim terminates
  claim succeeds
    == (0 <= row < (old self).count(:rows) and 0 <= column < (old self).count(:columns))
  claim if fails { fails :outside_sheet and identical(self, old self) }
  claim if succeeds { identical(@get(row, column), some(old value)) }
  claim @differs_only_at(old self, row, column)
  claim if succeeds { @has_recorded(old self) }

  at = @contents.address(row, column) else fail :outside_sheet
  if edit @history is some(history) {
    history.change_cell(edit @contents, Position { row, column }, value)
  } else {
    @contents.put(at, value)
  }
}

// Empties a cell, and returns the value that it had, if any.
pub fn Sheet.clear(edit self, row: Int, column: Int) -> ignorable T? {
  claim terminates
  claim identical(result, (old self).get(row, column)) and @get(row, column) is none
  claim @differs_only_at(old self, row, column)
  claim if result is none { @has_untouched_history(old self) } else { @has_recorded(old self) }

  if edit @history is some(history) and @contents.get(row, column) is some(value) {
    cleared = history.duplicate(value)
    history.change_cell(edit @contents, Position { row, column }, none)
    return take cleared.value
  }

  @contents.remove(try @contents.address(row, column))
}

// Returns the positions of the filled cells in a rectangle, row by row and from left to right.
pub fn Sheet.filled_in(self, rect: Rect) -> List<Position> fails Refusal {
  claim terminates
  claim succeeds
    == (0 <= rect.top <= rect.top + rect.height <= @count(:rows)
      and 0 <= rect.left <= rect.left + rect.width <= @count(:columns))
  claim if fails {
    if rect.height < 0 or rect.width < 0 { fails :negative_count } else { fails :outside_sheet }
  }

  claim if succeeds { @is_listing(rect, result) }

  @check_rect(rect)
  filled_positions(@contents.cells, @contents.rows, @contents.columns, rect)
}

// Returns where Ctrl and an arrow key would go in a spreadsheet. If this cell and the next are both
// filled, that's the last filled cell before a gap. Otherwise it's the next filled cell, or the
// edge of the sheet if there's none.
pub fn Sheet.jump(self, row: Int, column: Int, direction: Direction) -> Position fails Refusal {
  claim terminates
  claim succeeds == (0 <= row < @count(:rows) and 0 <= column < @count(:columns))
  claim succeeds or fails :outside_sheet
  claim if succeeds { @is_jump(Position { row, column }, direction, result) }

  at = @contents.address(row, column) else fail :outside_sheet
  heading = heading_of(direction)
  match direction {
    :up | :down => {
      lane = Lane {
        axis: :columns,
        line: at.column,
        cells: @contents.cells,
        crossing: @contents.rows,
      }

      length = lane.jump_length(row, heading)
      proof lane_jumps_by_the_rule(self, Position { row, column }, direction, lane, length)
      Position { row: heading.step(row, length), column }
    }
    :left | :right => {
      lane = Lane { axis: :rows, line: at.row, cells: @contents.cells, crossing: @contents.columns }
      length = lane.jump_length(column, heading)
      proof lane_jumps_by_the_rule(self, Position { row, column }, direction, lane, length)
      Position { row, column: heading.step(column, length) }
    }
  }
}

// Inserts empty lines, the first of which gets the position `at`. To append lines, pass
// `count(axis)` for it.
pub fn Sheet.insert(edit self, axis: Axis, at: Int, count: Int = 1) -> Report fails Refusal {
  spec action = Action.insert(Span { start: at, count })

  claim terminates
  claim succeeds == (old self).allows(axis, action)
  claim if fails { identical(self, old self) }
  claim if fails {
    if count < 0 {
      fails :negative_count
    } else if 0 <= at <= @count(axis) {
      fails :too_many_lines
    } else {
      fails :outside_sheet
    }
  }

  claim if succeeds { @cells_followed(old self, axis, action) }
  claim if succeeds { @rects_followed(old self, axis, action, result) }
  claim if succeeds { @history_followed(old self, action) }
  claim identical(@contents.cells, old @contents.cells)

  @rearrange(axis, :insert(Span { start: at, count }))
}

// Deletes the lines from `at` on, along with their cells.
pub fn Sheet.delete(edit self, axis: Axis, at: Int, count: Int = 1) -> Report fails Refusal {
  spec action = Action.delete(Span { start: at, count })

  claim terminates
  claim succeeds == (old self).allows(axis, action)
  claim if fails { identical(self, old self) }
  claim if fails {
    if count < 0 { fails :negative_count } else { fails :outside_sheet }
  }

  claim if succeeds { @cells_followed(old self, axis, action) }
  claim if succeeds { @rects_followed(old self, axis, action, result) }
  claim if succeeds { @history_followed(old self, action) }

  @rearrange(axis, :delete(Span { start: at, count }))
}

// Moves the lines from `at` on, so that the first of them ends up at the position `to`.
pub fn Sheet.move(edit self, axis: Axis, at: Int, to: Int, count: Int = 1) -> Report fails Refusal {
  spec action = Action.move(Span { start: at, count }, to)

  claim terminates
  claim succeeds == (old self).allows(axis, action)
  claim if fails { identical(self, old self) }
  claim if fails {
    if count < 0 { fails :negative_count } else { fails :outside_sheet }
  }

  claim if succeeds { @cells_followed(old self, axis, action) }
  claim if succeeds { @rects_followed(old self, axis, action, result) }
  claim if succeeds { @history_followed(old self, action) }
  claim identical(@contents.cells, old @contents.cells)

  @rearrange(axis, :move(Span { start: at, count }, to))
}

// Starts tracking a rectangle, until it's lost or untracked. Rectangles may overlap or be equal.
pub fn Sheet.track(edit self, rect: Rect) -> RectId fails Refusal {
  claim terminates
  claim succeeds
    == (0 <= rect.top < rect.top + rect.height <= (old self).count(:rows)
      and 0 <= rect.left < rect.left + rect.width <= (old self).count(:columns))
  claim if fails { identical(self, old self) }
  claim (fails :negative_count) == (rect.height < 0 or rect.width < 0)
  claim if fails :empty_rectangle { rect.height == 0 or rect.width == 0 }
  claim (fails :outside_sheet) == (min(rect.height, rect.width) >= 0 and @is_exceeded_by(rect))
  claim never fails :too_many_lines
  claim if succeeds {
    (old self).tracked(result) is none and @tracked(result) == rect
  }

  claim if succeeds { @differs_only_in(old self, result) }
  claim if succeeds { not (old self).has_issued(result) and @has_issued(result) }
  claim @has_same_steps_groups_and_lost_as(old self)

  @check_bounds(rect)
  if edit @history is some(history) { return history.track(edit @contents, rect) }
  @contents.track(rect)
}

// Gives a tracked rectangle new bounds, and returns those that it had. If it's lost or untracked,
// this returns none and changes nothing. It makes no step, but an undo or a redo still puts back a
// rectangle that was tracked at the moment that it goes back to.
pub fn Sheet.set_bounds(edit self, id: RectId, rect: Rect) -> ignorable Rect? fails Refusal {
  claim terminates
  claim succeeds
    == (0 <= rect.top < rect.top + rect.height <= (old self).count(:rows)
      and 0 <= rect.left < rect.left + rect.width <= (old self).count(:columns))
  claim (fails :negative_count) == (rect.height < 0 or rect.width < 0)
  claim if fails :empty_rectangle { rect.height == 0 or rect.width == 0 }
  claim (fails :outside_sheet) == (min(rect.height, rect.width) >= 0 and @is_exceeded_by(rect))
  claim never fails :too_many_lines
  claim if succeeds { result == (old self).tracked(id) }
  claim if succeeds and (old self).tracked(id) is not none {
    @tracked(id) == rect
  } else {
    identical(self, old self)
  }

  claim if (old self).tracked(id) == rect { identical(self, old self) }
  claim @differs_only_in(old self, id) and @has_same_steps_groups_and_lost_as(old self)

  @check_bounds(rect)
  before = try @tracked(id)
  if before == rect { return before }
  if edit @history is some(history) {
    history.set_bounds(edit @contents, id, rect)
  } else {
    @contents.put_back_rect(id, rect)
  }

  before
}

// Returns where a rectangle is now, or none if it has been lost or untracked.
pub fn Sheet.tracked(self, id: RectId) -> Rect? { @contents.tracker.get(id) }

// Stops tracking a rectangle, and returns where it was, if it was still tracked. No undo or redo
// brings it back, even if it's lost at the time.
pub fn Sheet.untrack(edit self, id: RectId) -> ignorable Rect? {
  claim terminates
  claim result == (old self).tracked(id) and @tracked(id) is none and @is_gone(id)
  claim @differs_only_in(old self, id)
    and @has_same_steps_as(old self)
    and @open_groups == old @open_groups
  claim every other: RectId {
    @is_untracked(other)
      == ((old self).is_untracked(other)
        or (other == id and @has_issued(id) and @history is not none))
  }

  if edit @history is some(history) { return history.untrack(edit @contents, id) }
  @contents.untrack(id)
}

// Starts an empty history that keeps up to `limit` steps, in place of any that the sheet had.
pub fn Sheet.start_history<T: Owned + Copy>(edit self, limit: Int) fails HistoryRefusal {
  claim terminates
  claim if limit < 0 {
    fails :negative_limit
  } else if old @open_groups > 0 {
    fails :group_is_open
  } else {
    succeeds
  }

  claim if fails { identical(self, old self) }
  claim identical(@contents, old @contents) and @open_groups == old @open_groups
  claim if succeeds {
    @undo_count() == 0
      and @redo_count() == 0
      and (@history?.limit else 0) == limit
      and every id: RectId { not @is_untracked(id) }
  }

  if limit < 0 { fail :negative_limit }
  if @open_groups > 0 { fail :group_is_open }
  @history = if limit > 0 { Box.of(History.new(limit)) } else { none }
}

// Returns the number of steps that can be undone.
pub fn Sheet.undo_count(self) -> Int { @history?.undo_count() else 0 }

// Returns the number of steps that can be redone.
pub fn Sheet.redo_count(self) -> Int { @history?.redo_count() else 0 }

// Makes one step of all the edits until the group is closed. Only the outermost group counts.
pub fn Sheet.open_group(edit self) {
  claim terminates
  claim @open_groups == old @open_groups + 1
  claim identical(@contents, old @contents) and @has_same_steps_as(old self)
  claim @has_group_step() == (old self).has_group_step()

  if @open_groups == 0 and edit @history is some(history) { history.open_group() }
  @open_groups += 1
}

pub fn Sheet.close_group(edit self) fails HistoryRefusal {
  claim terminates
  claim if old @open_groups == 0 {
    fails :no_open_group and identical(self, old self)
  } else {
    succeeds and @open_groups == old @open_groups - 1
  }

  claim identical(@contents, old @contents) and @has_same_steps_as(old self)
  claim @has_group_step() == (@open_groups > 0 and (old self).has_group_step())

  if @open_groups == 0 { fail :no_open_group }
  @open_groups -= 1
  if @open_groups == 0 and edit @history is some(history) { history.close_group() }
}

// Takes back the latest step, last edit first. Returns none if there's nothing to undo.
pub fn Sheet.undo(edit self) -> Replay? fails HistoryRefusal {
  claim terminates
  claim if old @open_groups > 0 {
    fails :group_is_open and identical(self, old self)
  } else {
    succeeds
  }

  claim if succeeds { (result is none) == ((old self).undo_count() == 0) }
  claim if succeeds { @has_replayed(old self, :undo, result) }

  if @open_groups > 0 { fail :group_is_open }
  edit history = @history else return none
  history.undo(edit @contents)
}

// Takes back the latest undo. Returns none if there's nothing to redo.
pub fn Sheet.redo(edit self) -> Replay? fails HistoryRefusal {
  claim terminates
  claim if old @open_groups > 0 {
    fails :group_is_open and identical(self, old self)
  } else {
    succeeds
  }

  claim if succeeds { (result is none) == ((old self).redo_count() == 0) }
  claim if succeeds { @has_replayed(old self, :redo, result) }

  if @open_groups > 0 { fail :group_is_open }
  edit history = @history else return none
  history.redo(edit @contents)
}

fn Sheet.check_rect(self, rect: Rect) fails Refusal {
  if rect.height < 0 or rect.width < 0 { fail :negative_count }
  if not @encloses(rect) { fail :outside_sheet }
}

fn Sheet.check_bounds(self, rect: Rect) fails Refusal {
  @check_rect(rect)
  if rect.height == 0 or rect.width == 0 { fail :empty_rectangle }
}

fn Sheet.encloses(self, rect: Rect) -> Bool {
  span_of(rect, :rows).is_within(@count(:rows))
    and span_of(rect, :columns).is_within(@count(:columns))
}

fn Sheet.rearrange(edit self, axis: Axis, action: Action) -> Report fails Refusal {
  claim succeeds == (old self).allows(axis, action)
  claim if fails { identical(self, old self) }
  claim if succeeds { @cells_followed(old self, axis, action) }
  claim if succeeds { @rects_followed(old self, axis, action, result) }
  claim if succeeds { @history_followed(old self, action) }
  claim action is :delete(_) or identical(@contents.cells, old @contents.cells)

  if action.span().count < 0 { fail :negative_count }
  if not action.is_within(@count(axis)) { fail :outside_sheet }
  if not @contents.order(axis).has_room_for(action) { fail :too_many_lines }
  if action.does_nothing() { return Report() }
  report = if edit @history is some(history) {
    history.rearrange(edit @contents, axis, action)
  } else {
    @contents.rearrange(axis, action)
  }

  proof cells_follow_their_lines(old self, axis, action, report, self)
  report
}
