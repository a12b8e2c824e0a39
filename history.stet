// The steps that can be undone and redone.

import ./action { Action }
import ./contents { Contents }
import ./grid { Axis, Position, Rect }
import ./journal { Journal }
import ./patch { Patch, change_cell, change_lines, revives }
import ./replay { Replay, is_report_of }
import ./tracker { RectId, Report }

pub type History<T: Owned> {
  journal: Journal<T>,
  pub readonly limit: Int where it > 0,
  // For each step, oldest first, the number that follows those of its patches.
  ends: Deque<Size> = Deque(),
  pub readonly undo_count: Size = 0,
  pub readonly grouping: Grouping = :none_open,
  // `clear` both returns a value and keeps it, and has to build for values that can't be copied.
  pub readonly duplicate: fn(T) -> Duplicate<T>,
}
  claim @undo_count <= @ends.size <= @limit
  claim @start(@undo_count) == @journal.cursor and @start(@ends.size) == @journal.end()
  claim every j in 0..@ends.size {
    @journal.first < @ends[j] and every i in 0..j { @ends[i] < @ends[j] }
  }
  claim @grouping is not :has_step or 0 < @undo_count == @ends.size

// A group has no step until its first edit, and the others then join that one.
pub type Grouping = none_open | empty | has_step

// A proof has to allow for every stored function of a type, so this one has a type of its own.
pub data Duplicate<T: Owned> { value: T }

fn duplicate<T: Owned + Copy>(value: T) -> Duplicate<T> { Duplicate { value } }

internal fn History.new<T: Owned + Copy>(limit: Int) -> History<T> {
  proved require limit > 0
  claim result.limit == limit and result.undo_count == 0 and result.redo_count() == 0
  claim result.grouping is :none_open
  claim every id: RectId { not result.untracked().has(id) and not result.holds(id) }
  claim every contents: Contents<T> { result.is_at(contents) }
  claim every value: T { identical(result.duplicate(value).value, value) }

  History { journal: Journal.new(), limit, duplicate }
}

// Nothing calls this. The prover can't read a stored function that only unused generic code makes,
// so without it, the claims couldn't be proved in a program that starts no history.
pub fn history_for_proofs() -> History<Int> { History.new(1) }

pub fn History.redo_count(self) -> Int { @ends.size - @undo_count }

// Sets a cell, or clears a filled one.
internal fn History.change_cell(
  edit self,
  edit contents: Contents<T>,
  at: Position,
  take value: T?,
) {
  proved require @is_at(contents) and contents.address(at.row, at.column) is not none
  claim terminates
  claim contents.is_changed(old contents, at, old value)
  claim contents.differs_only_in_cells(old contents)
  claim @is_at(contents) and @has_recorded(old self, old contents)

  before: ProofOnly<Contents<T>> = proof_only(contents)
  patch = change_cell(edit contents, at, value)
  @record(patch, contents, before)
}

internal fn History.rearrange(
  edit self,
  edit contents: Contents<T>,
  axis: Axis,
  action: Action,
) -> Report {
  proved require @is_at(contents) and contents.allows(axis, action)
  claim terminates
  claim contents.has_made(old contents, axis, action, result)
  claim @is_at(contents) and @has_recorded(old self, old contents)

  before: ProofOnly<Contents<T>> = proof_only(contents)
  (report, patch) = change_lines(edit contents, axis, action)
  @record(patch, contents, before)
  report
}

internal fn History.track(edit self, edit contents: Contents<T>, rect: Rect) -> RectId {
  proved require @is_at(contents) and contents.can_track(rect)
  claim @is_at(contents) and contents.has_tracked(old contents, result, rect) and @is_like(old self)

  @journal.track(edit contents, rect)
}

internal fn History.set_bounds(edit self, edit contents: Contents<T>, id: RectId, rect: Rect) {
  proved require @is_at(contents) and contents.can_track(rect)
  proved require contents.tracker.get(id) is not none
  claim @is_at(contents) and contents.has_put_back(old contents, id, rect) and @is_like(old self)

  @journal.set_bounds(edit contents, id, rect)
}

internal fn History.untrack(edit self, edit contents: Contents<T>, id: RectId) -> Rect? {
  proved require @is_at(contents)
  claim @is_at(contents) and contents.has_untracked(old contents, id, result)
  claim @has_steps_of(old self) and @grouping == old @grouping
  claim every other: RectId { @holds(other) == (other != id and (old self).holds(other)) }
  claim every other: RectId {
    @untracked().has(other)
      == ((old self).untracked().has(other) or (other == id and contents.tracker.has_issued(id)))
  }

  @journal.untrack(edit contents, id)
}

// These two are only for the outermost group.
pub fn History.open_group(edit self) { @grouping = :empty }

pub fn History.close_group(edit self) { @grouping = :none_open }

fn History.record(
  edit self,
  take patch: Patch<T>,
  contents: Contents<T>,
  before: ProofOnly<Contents<T>>,
) {
  proved require @is_at(before) and patch.reverses_edit(before, contents)
  claim @is_at(contents) and @has_recorded(old self, before)

  if @grouping is :has_step { return @extend_step(patch, contents, before) }
  if @undo_count == @limit { @drop_oldest(before) }
  @add_step(patch, contents, before)
  if @grouping is :empty { @grouping = :has_step }
}

fn History.extend_step(
  edit self,
  take patch: Patch<T>,
  contents: Contents<T>,
  before: ProofOnly<Contents<T>>,
) {
  proved require @is_at(before) and patch.reverses_edit(before, contents)
  proved require 0 < @undo_count == @ends.size
  claim @is_at(contents)
    and @has_steps_of(old self)
    and identical(@untracked(), (old self).untracked())
  claim @holds_only_from(old self, before)

  @journal.push(patch, contents, before)
  @ends[@undo_count - 1] = @journal.cursor
}

fn History.add_step(
  edit self,
  take patch: Patch<T>,
  contents: Contents<T>,
  before: ProofOnly<Contents<T>>,
) {
  proved require @is_at(before) and patch.reverses_edit(before, contents) and @undo_count < @limit
  claim @is_at(contents) and identical(@untracked(), (old self).untracked())
  claim @holds_only_from(old self, before)
  claim @undo_count == old @undo_count + 1 and @redo_count() == 0
  claim identical(@saved(:undo, 0), some(before)) and @has_shifted(old self, :undo, 1)

  @journal.push(patch, contents, before)
  truncate(edit @ends, @undo_count)
  @ends.push_back(@journal.cursor)
  @undo_count += 1
  prove every step in 0..@undo_count {
    @start(step) == (old self).start(step) and @journal.first <= @start(step) <= old @journal.cursor
  }
}

fn History.drop_oldest(edit self, contents: ProofOnly<Contents<T>>) {
  proved require @is_at(contents) and @undo_count > 0 and @grouping is not :has_step
  claim @is_at(contents) and identical(@untracked(), (old self).untracked())
  claim @holds_only_from(old self, contents)
  claim @undo_count == old @undo_count - 1 and @has_shifted(old self, :undo, 0)

  @journal.drop_before(@ends[0], contents)
  @ends.pop_front()
  prove every step in 0..@ends.size { @ends[step] == (old @ends)[step + 1] }
  @undo_count -= 1
}

fn truncate(edit ends: Deque<Size>, size: Size) {
  proved require size <= ends.size
  claim ends.size == size and every i in 0..size { ends[i] == (old ends)[i] }

  while ends.size > size {
    decreases ends.size

    ends.pop_back()
  }
}

internal fn History.undo(edit self, edit contents: Contents<T>) -> Replay? {
  proved require @is_at(contents) and @grouping is :none_open
  claim @has_replayed(old self, :undo, contents, old contents, result)

  if @undo_count == 0 { return none }
  start = if @undo_count == 1 { @journal.first } else { @ends[@undo_count - 2] }
  @undo_count -= 1
  @journal.go_to(start, edit contents)
}

internal fn History.redo(edit self, edit contents: Contents<T>) -> Replay? {
  proved require @is_at(contents) and @grouping is :none_open
  claim @has_replayed(old self, :redo, contents, old contents, result)

  end = try @ends.get(@undo_count)
  @undo_count += 1
  @journal.go_to(end, edit contents)
}

// The number of a step's first patch.
spec fn History.start(self, step: Int) -> Int {
  if 0 < step <= @ends.size { @ends[step - 1] } else { @journal.first }
}

pub spec fn History.is_at(self, contents: Contents<T>) -> Bool { @journal.is_at(contents) }

// Whether an undo or a redo could bring back this lost rectangle.
pub spec fn History.holds(self, id: RectId) -> Bool { @journal.holds(id) }

// It holds no rectangle that was already gone for good.
spec fn History.holds_only_from(self, earlier: History<T>, before: Contents<T>) -> Bool {
  every id: RectId {
    if @holds(id) { earlier.holds(id) or before.tracker.get(id) is not none }
  }
}

// The rectangles that have been untracked since the history was started.
pub spec fn History.untracked(self) -> SpecSet<RectId> { @journal.untracked }

// The claims speak of a history as two stacks of saved copies, one for each of these.
pub spec type Stack = undo | redo

pub spec fn History.count(self, stack: Stack) -> Int {
  if stack is :undo { @undo_count } else { @redo_count() }
}

// The copy that's this far from the top of a stack.
pub spec fn History.saved(self, stack: Stack, depth: Int) -> Contents<T>? {
  if not 0 <= depth < @count(stack) { return none }
  match stack {
    :undo => @journal.target(@start(@undo_count - 1 - depth))
    :redo => @journal.target(@start(@undo_count + 1 + depth) - 1)
  }
}

// A stack has the copies that it had from some depth on, moved down by `shift`.
spec fn History.has_shifted(self, earlier: History<T>, stack: Stack, shift: Int) -> Bool {
  every depth in max(shift, 0)..@count(stack) {
    identical(@saved(stack, depth), earlier.saved(stack, depth - shift))
  }
}

pub spec fn History.has_steps_of(self, earlier: History<T>) -> Bool {
  @limit == earlier.limit
    and @undo_count == earlier.undo_count
    and @redo_count() == earlier.redo_count()
    and @has_shifted(earlier, :undo, 0)
    and @has_shifted(earlier, :redo, 0)
}

// It differs from an earlier history only in how it would get back to its saved copies.
pub spec fn History.is_like(self, earlier: History<T>) -> Bool {
  @has_steps_of(earlier)
    and @grouping == earlier.grouping
    and identical(@untracked(), earlier.untracked())
    and every id: RectId { @holds(id) == earlier.holds(id) }
}

// An edit saves the contents from before it, unless its group already has. That empties the redo
// stack, and drops the oldest copy if the undo stack is full.
pub spec fn History.has_recorded(self, earlier: History<T>, before: Contents<T>) -> Bool {
  identical(@untracked(), earlier.untracked())
    and @grouping == (if earlier.grouping is :none_open { Grouping.none_open } else { :has_step })
    and @redo_count() == 0
    and @holds_only_from(earlier, before)
    and if earlier.grouping is :has_step {
      @has_steps_of(earlier)
    } else {
      @limit == earlier.limit
        and @undo_count == min(earlier.undo_count + 1, @limit)
        and identical(@saved(:undo, 0), some(before))
        and @has_shifted(earlier, :undo, 1)
    }
}

// An undo or a redo goes back to the top copy of its stack, and saves the contents from before it
// on the other. If its stack is empty, it changes nothing.
pub spec fn History.has_replayed(
  self,
  earlier: History<T>,
  stack: Stack,
  contents: Contents<T>,
  before: Contents<T>,
  replay: Replay?,
) -> Bool {
  if earlier.count(stack) == 0 {
    return replay is none and identical(self, earlier) and identical(contents, before)
  }

  other: Stack = if stack is :undo { :redo } else { :undo }
  replay is some(done)
    and is_report_of(done.report, before.tracker, contents.tracker)
    and earlier.saved(stack, 0) is some(saved)
    and contents.continues(saved, @untracked())
    and contents.has_issued_just(before)
    and @is_at(contents)
    and @holds_only_from(earlier, before)
    and (every id: RectId { earlier.holds(id) or not revives(before, contents, id) })
    and identical(@untracked(), earlier.untracked())
    and (@limit, @grouping) == (earlier.limit, earlier.grouping)
    and @count(stack) == earlier.count(stack) - 1
    and @count(other) == earlier.count(other) + 1
    and identical(@saved(other, 0), some(before))
    and @has_shifted(earlier, stack, -1)
    and @has_shifted(earlier, other, 1)
}
