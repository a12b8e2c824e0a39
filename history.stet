// The steps that can be undone and redone.

import ./action { Action }
import ./contents { Contents }
import ./grid { Axis, Position, Rect }
import ./journal { Journal }
import ./kept { Made }
import ./patch { Patch, change_cell, change_lines }
import ./replay { Replay, is_report_of }
import ./step { revives }
import ./tracker { RectId, Report }

pub type History<T: Owned> {
  journal: Journal<T>,
  pub readonly limit: Int where it > 0,
  pub readonly grouping: Grouping = :none_open,
  // `clear` both returns a value and keeps it, and has to build for values that can't be copied.
  pub readonly duplicate: fn(T) -> Duplicate<T>,
}
  claim @undo_count() + @redo_count() <= @limit
  claim @grouping is not :has_step or (@undo_count() > 0 and @redo_count() == 0)

// A group has no step until its first edit, and the others then join that one.
pub type Grouping = none_open | empty | has_step

// A proof has to allow for every stored function of a type, so this one has a type of its own.
pub data Duplicate<T: Owned> { value: T }

fn duplicate<T: Owned + Copy>(value: T) -> Duplicate<T> { Duplicate { value } }

internal fn History.new<T: Owned + Copy>(limit: Int) -> History<T> {
  proved require limit > 0
  claim result.limit == limit and result.undo_count() == 0 and result.redo_count() == 0
  claim result.grouping is :none_open
  claim every id: RectId { not result.untracked().has(id) and not result.holds(id) }
  claim every contents: Contents<T> { result.is_at(contents) }
  claim every value: T { identical(result.duplicate(value).value, value) }

  History { journal: Journal.new(), limit, duplicate }
}

// Nothing calls this. The prover can't read a stored function that only unused generic code makes,
// so without it, the claims couldn't be proved in a program that starts no history.
pub fn history_for_proofs() -> History<Int> { History.new(1) }

pub fn History.undo_count(self) -> Int { @journal.count(:done) }

pub fn History.redo_count(self) -> Int { @journal.count(:undone) }

// Sets a cell, or clears a filled one.
internal fn History.change_cell(
  edit self,
  edit contents: Contents<T>,
  at: Position,
  take value: T?,
) {
  proved require @is_at(contents) and contents.address(at.row, at.column) is not none
  claim terminates
  claim contents.is_changed(old contents, at, old value)
  claim contents.differs_only_in_cells(old contents)
  claim @is_at(contents) and @has_recorded(old self, old contents)

  before: ProofOnly<Contents<T>> = proof_only(contents)
  patch = change_cell(edit contents, at, value)
  made: ProofOnly<Made<T>> = proof_only(patch.made(before, contents))
  @record(patch, Report(), made)
}

internal fn History.rearrange(
  edit self,
  edit contents: Contents<T>,
  axis: Axis,
  action: Action,
) -> Report {
  proved require @is_at(contents) and contents.allows(axis, action)
  claim terminates
  claim contents.has_made(old contents, axis, action, result)
  claim @is_at(contents) and @has_recorded(old self, old contents)

  before: ProofOnly<Contents<T>> = proof_only(contents)
  (report, patch) = change_lines(edit contents, axis, action)
  made: ProofOnly<Made<T>> = proof_only(patch.made(before, contents))
  @record(patch, report, made)
  report
}

internal fn History.track(edit self, edit contents: Contents<T>, rect: Rect) -> RectId {
  proved require @is_at(contents) and contents.can_track(rect)
  claim @is_at(contents)
    and contents.has_tracked(old contents, result, rect)
    and @has_same_steps_groups_and_lost_as(old self)

  @journal.track(edit contents, rect)
}

internal fn History.set_bounds(edit self, edit contents: Contents<T>, id: RectId, rect: Rect) {
  proved require @is_at(contents) and contents.can_track(rect)
  proved require contents.tracker.get(id) is not none
  claim @is_at(contents)
    and contents.has_put_back(old contents, id, rect)
    and @has_same_steps_groups_and_lost_as(old self)

  @journal.set_bounds(edit contents, id, rect)
}

internal fn History.untrack(edit self, edit contents: Contents<T>, id: RectId) -> Rect? {
  proved require @is_at(contents)
  claim @is_at(contents) and contents.has_untracked(old contents, id, result)
  claim @has_same_steps_as(old self) and @grouping == old @grouping
  claim every other: RectId { @holds(other) == (other != id and (old self).holds(other)) }
  claim every other: RectId {
    @untracked().has(other)
      == ((old self).untracked().has(other) or (other == id and contents.tracker.has_issued(id)))
  }

  @journal.untrack(edit contents, id)
}

// These two are only for the outermost group.
pub fn History.open_group(edit self) { @grouping = :empty }

pub fn History.close_group(edit self) { @grouping = :none_open }

fn History.record(edit self, take patch: Patch<T>, report: Report, made: ProofOnly<Made<T>>) {
  proved require @is_at(made.before) and patch.reverses(made, report)
  claim @is_at(made.after) and @has_recorded(old self, made.before)

  if @grouping is :has_step { return @journal.extend(patch, report, made) }
  if @undo_count() == @limit { @journal.drop_farthest(:done, proof_only(made.before)) }
  @journal.push(patch, report, made)
  if @grouping is :empty { @grouping = :has_step }
}

internal fn History.undo(edit self, edit contents: Contents<T>) -> Replay? {
  proved require @is_at(contents) and @grouping is :none_open
  claim @has_replayed(old self, :undo, contents, old contents, result)

  if @undo_count() == 0 { return none }
  @journal.pass(:done, edit contents)
}

internal fn History.redo(edit self, edit contents: Contents<T>) -> Replay? {
  proved require @is_at(contents) and @grouping is :none_open
  claim @has_replayed(old self, :redo, contents, old contents, result)

  if @redo_count() == 0 { return none }
  @journal.pass(:undone, edit contents)
}

pub spec fn History.is_at(self, contents: Contents<T>) -> Bool { @journal.is_at(contents) }

// Whether an undo or a redo could bring back this lost rectangle.
pub spec fn History.holds(self, id: RectId) -> Bool { @journal.holds(id) }

// The rectangles that have been untracked since the history was started.
pub spec fn History.untracked(self) -> SpecSet<RectId> { @journal.untracked }

// The claims speak of a history as two stacks of saved copies, one for each of these.
pub spec type Stack = undo | redo

pub spec fn History.count(self, stack: Stack) -> Int {
  if stack is :undo { @undo_count() } else { @redo_count() }
}

// The copy that's this far from the top of a stack.
pub spec fn History.saved(self, stack: Stack, depth: Int) -> Contents<T>? {
  if not 0 <= depth < @count(stack) { return none }
  match stack {
    :undo => @journal.target(@journal.cursor - 1 - depth)
    :redo => @journal.target(@journal.cursor + depth)
  }
}

// A stack has the copies that it had from some depth on, moved down by `shift`.
spec fn History.has_shifted(self, earlier: History<T>, stack: Stack, shift: Int) -> Bool {
  every depth in max(shift, 0)..@count(stack) {
    identical(@saved(stack, depth), earlier.saved(stack, depth - shift))
  }
}

pub spec fn History.has_same_steps_as(self, earlier: History<T>) -> Bool {
  @limit == earlier.limit
    and @undo_count() == earlier.undo_count()
    and @redo_count() == earlier.redo_count()
    and @has_shifted(earlier, :undo, 0)
    and @has_shifted(earlier, :redo, 0)
}

// It differs from an earlier history only in how it would get back to its saved copies.
pub spec fn History.has_same_steps_groups_and_lost_as(self, earlier: History<T>) -> Bool {
  @has_same_steps_as(earlier)
    and @grouping == earlier.grouping
    and identical(@untracked(), earlier.untracked())
    and every id: RectId { @holds(id) == earlier.holds(id) }
}

// An edit saves the contents from before it, unless its group already has. That empties the redo
// stack, and drops the oldest copy if the undo stack is full.
pub spec fn History.has_recorded(self, earlier: History<T>, before: Contents<T>) -> Bool {
  identical(@untracked(), earlier.untracked())
    and @grouping == (if earlier.grouping is :none_open { Grouping.none_open } else { :has_step })
    and @redo_count() == 0
    and @journal.holds_only_from(earlier.journal, before)
    and if earlier.grouping is :has_step {
      @has_same_steps_as(earlier)
    } else {
      @limit == earlier.limit
        and @undo_count() == min(earlier.undo_count() + 1, @limit)
        and identical(@saved(:undo, 0), some(before))
        and @has_shifted(earlier, :undo, 1)
    }
}

// An undo or a redo goes back to the top copy of its stack, and saves the contents from before it
// on the other. If its stack is empty, it changes nothing.
pub spec fn History.has_replayed(
  self,
  earlier: History<T>,
  stack: Stack,
  contents: Contents<T>,
  before: Contents<T>,
  replay: Replay?,
) -> Bool {
  if earlier.count(stack) == 0 {
    return replay is none and identical(self, earlier) and identical(contents, before)
  }

  other: Stack = if stack is :undo { :redo } else { :undo }
  replay is some(done)
    and is_report_of(done.report, before.tracker, contents.tracker)
    and earlier.saved(stack, 0) is some(saved)
    and contents.continues(saved, @untracked())
    and contents.has_issued_just(before)
    and @is_at(contents)
    and @journal.holds_only_from(earlier.journal, before)
    and (every id: RectId { earlier.holds(id) or not revives(before, contents, id) })
    and identical(@untracked(), earlier.untracked())
    and (@limit, @grouping) == (earlier.limit, earlier.grouping)
    and @count(stack) == earlier.count(stack) - 1
    and @count(other) == earlier.count(other) + 1
    and identical(@saved(other, 0), some(before))
    and @has_shifted(earlier, stack, -1)
    and @has_shifted(earlier, other, 1)
}
