// The steps that can be undone and redone.

import ./action { Action }
import ./contents { Contents }
import ./grid { Axis, Position }
import ./journal { Journal }
import ./patch { Patch, change_cell, change_lines }
import ./replay { Replay }
import ./tracker { RectId, Report }

pub type History<T: Owned> {
  journal: Journal<T>,
  limit: Int where it > 0,
  // For each step, oldest first, the number that follows those of its patches.
  ends: Deque<Size> = Deque(),
  pub readonly undo_count: Size = 0,
  pub readonly grouping: Grouping = :none_open,
  // `clear` both returns a value and keeps it, and has to build for values that can't be copied.
  duplicate: fn(T) -> Duplicate<T>,
}

// A group has no step until its first edit, and the others then join that one.
pub type Grouping = none_open | empty | has_step

// A proof has to allow for every stored function of a type, so this one's type is kept private.
data Duplicate<T: Owned> { value: T }

fn duplicate<T: Owned + Copy>(value: T) -> Duplicate<T> { Duplicate { value } }

pub fn History.new<T: Owned + Copy>(limit: Int) -> History<T> {
  proved require limit > 0

  History { journal: Journal.new(), limit, duplicate }
}

pub fn History.redo_count(self) -> Int { @ends.size - @undo_count }

pub fn History.set(edit self, edit contents: Contents<T>, at: Position, take value: T) {
  @record(change_cell(edit contents, at, value), contents)
}

pub fn History.clear(edit self, edit contents: Contents<T>, at: Position) -> T? {
  cleared = @duplicate(try contents.cells.get(try contents.address(at.row, at.column)))
  @record(change_cell(edit contents, at, none), contents)
  take cleared.value
}

pub fn History.rearrange(
  edit self,
  edit contents: Contents<T>,
  axis: Axis,
  action: Action,
) -> Report {
  (report, patch) = change_lines(edit contents, axis, action)
  @record(patch, contents)
  report
}

pub fn History.untrack(edit self, id: RectId) { @journal.untrack(id) }

// These two are only for the outermost group.
pub fn History.open_group(edit self) { @grouping = :empty }

pub fn History.close_group(edit self) { @grouping = :none_open }

fn History.record(edit self, take patch: Patch<T>, contents: Contents<T>) {
  @journal.push(patch, contents)
  if @grouping is :has_step {
    @ends[@undo_count - 1] = @journal.cursor
    return
  }

  if @grouping is :empty { @grouping = :has_step }
  while @ends.size > @undo_count { @ends.pop_back() }
  @ends.push_back(@journal.cursor)
  if @undo_count < @limit {
    @undo_count += 1
  } else {
    @journal.drop_before(@ends.pop_front() else never)
  }
}

pub fn History.undo(edit self, edit contents: Contents<T>) -> Replay? {
  if @undo_count == 0 { return none }
  @undo_count -= 1
  start = if @undo_count == 0 { @journal.first } else { @ends[@undo_count - 1] }
  @journal.go_to(start, edit contents)
}

pub fn History.redo(edit self, edit contents: Contents<T>) -> Replay? {
  end = try @ends.get(@undo_count)
  @undo_count += 1
  @journal.go_to(end, edit contents)
}
