// A history's steps, oldest first. It knows nothing of groups or of the limit.
//
// The steps are numbered from 0 on, and keep their numbers when older ones are dropped. Those
// before the cursor would undo their edits, and the others would redo them.

part proofs/journal

import ./contents { Contents }
import ./grid { Rect }
import ./kept { Made }
import ./lost_rects { Lost }
import ./newcomers { Newcomers }
import ./patch { Patch }
import ./replay { Replay, is_report_of }
import ./step { Step, are_gone, revives }
import ./tracker { RectId, Report }

// A step, with the contents that it was made on, or last pinned a rectangle on, and those that it
// restores. Only proofs have those copies, so they take no memory.
type Entry<T: Owned> {
  step: Step<T>,
  from: ProofOnly<Contents<T>>,
  to: ProofOnly<Contents<T>>,
  // Some untracked rectangles, which it needn't restore.
  skipped: ProofOnly<SpecSet<RectId>>,
}
  claim @step.is_at(@from, @skipped) and identical(@step.target(), @to)

pub type Journal<T: Owned> {
  entries: Deque<Entry<T>> = Deque(),
  room: Size = 0,  // The most entries that it has had since it last gave memory back.
  pub readonly first: Size = 0,
  pub readonly cursor: Size = 0,
  // A step only brings back the lost rectangles that are here. So untracking needn't search the
  // steps, and leaves nothing behind.
  lost: Lost = Lost(),
  // The top of the steps before the cursor is at the boundary `cursor`, and that of the others is
  // at `-cursor`.
  newer_than_done: Newcomers = Newcomers.new(),
  newer_than_undone: Newcomers = Newcomers.new(),
  pub readonly untracked: ProofOnly<SpecSet<RectId>> = proof_only(SpecSet<RectId>()),
}
  claim @first <= @cursor <= @first + @entries.size
  // Going either way from the cursor, each step restores what the next one was made on.
  claim every i in 1..@entries.size {
    if i < @cursor - @first { leads_on(@entries[i], @entries[i - 1], @untracked) }
  }
  claim every i in 1..@entries.size {
    if i > @cursor - @first { leads_on(@entries[i - 1], @entries[i], @untracked) }
  }
  claim every i in 0..@entries.size { is_held(@entries[i], @first + i, @lost, @untracked) }
  claim @newer_than_done.is_between(@first, @cursor)
  claim @newer_than_undone.is_between(-(@first + @entries.size), -@cursor)
  claim every i in 0..@entries.size { lacks_the_newer(@entries[i], @newer_than_done, @first + i) }
  claim every i in 0..@entries.size {
    lacks_the_newer(@entries[i], @newer_than_undone, -(@first + i) - 1)
  }

spec fn lacks_the_newer<T: Owned>(entry: Entry<T>, newcomers: Newcomers, boundary: Int) -> Bool {
  every id: RectId {
    if newcomers.is_newer(id, boundary) { entry.to.tracker.get(id) is none }
  }
}

spec fn leads_on<T: Owned>(entry: Entry<T>, next: Entry<T>, untracked: SpecSet<RectId>) -> Bool {
  entry.to.continues(next.from, untracked)
}

// Each rectangle that the step would bring back is noted under its number, or has been untracked.
spec fn is_held<T: Owned>(
  entry: Entry<T>,
  number: Int,
  lost: Lost,
  untracked: SpecSet<RectId>,
) -> Bool {
  every id: RectId {
    untracked.has(id)
      or (not entry.skipped.has(id)
        and (lost.get(id) == number or not revives(entry.from, entry.to, id)))
  }
}

// The number after the last step's.
pub spec fn Journal.end(self) -> Int { @first + @entries.size }

// What a step restores.
pub spec fn Journal.target(self, number: Int) -> Contents<T>? {
  if @first <= number < @end() { @entries[number - @first].to } else { none }
}

// Whether a step could bring back this lost rectangle.
pub spec fn Journal.holds(self, id: RectId) -> Bool { @lost.has(id) }

// The steps on both sides of the cursor can be carried out on these contents.
pub spec fn Journal.is_at(self, contents: Contents<T>) -> Bool {
  are_gone(@lost, @untracked, contents)
    and (@cursor == @first or contents.continues(@entries[@cursor - @first - 1].from, @untracked))
    and (@cursor == @end() or contents.continues(@entries[@cursor - @first].from, @untracked))
}

pub fn Journal.new() -> Journal<T> {
  claim result.first == 0 and result.cursor == 0 and result.end() == 0
  claim every id: RectId { not result.untracked.has(id) and not result.holds(id) }
  claim every contents: Contents<T> { result.is_at(contents) }

  Journal {}
}

// How many steps are before the cursor, and how many are after it.
pub fn Journal.done_count(self) -> Size { @cursor - @first }

pub fn Journal.undone_count(self) -> Size { @entries.size - (@cursor - @first) }

// Adds a step for the edit that has just been made, in place of those that could be redone.
internal fn Journal.push(
  edit self,
  take patch: Patch<T>,
  report: Report,
  made: ProofOnly<Made<T>>,
) {
  proved require @is_at(made.before) and patch.reverses(made, report)
  claim @is_at(made.after) and @holds_only_from(old self, made.before)
  claim identical(@untracked, old @untracked)
  claim @first == old @first and @cursor == old @cursor + 1 and @end() == @cursor
  claim every number in @first..@cursor {
    identical(
      @target(number),
      if number == old @cursor { some(made.before) } else { (old self).target(number) },
    )
  }

  @drop_undone(proof_only(made.before))
  @shrink_last(proof_only(made.before))
  step = Step.new(patch, report, edit @lost, @cursor, made)
  @entries.push_back(Entry {
    step,
    from: proof_only(made.after),
    to: proof_only(made.before),
    skipped: @untracked,
  })

  @cursor += 1
  @trim()
}

// Adds the edit that has just been made to the last step.
internal fn Journal.extend(
  edit self,
  take patch: Patch<T>,
  report: Report,
  made: ProofOnly<Made<T>>,
) {
  proved require @is_at(made.before) and patch.reverses(made, report)
  proved require @first < @cursor == @end()
  claim @is_at(made.after)
    and @holds_only_from(old self, made.before)
    and @has_same_steps_as(old self)
  claim identical(@untracked, old @untracked)

  edit entry = @entries[@entries.size - 1]
  entry.step.extend(patch, report, edit @lost, @cursor - 1, made, @untracked)
  entry.from = proof_only(made.after)
  entry.skipped = @untracked

  // The step has now seen the rectangles that were newer than it.
  @newer_than_done.descend(@cursor, @first)
}

// It holds no rectangle that was already gone for good.
pub spec fn Journal.holds_only_from(self, earlier: Journal<T>, before: Contents<T>) -> Bool {
  every id: RectId {
    if @holds(id) { earlier.holds(id) or before.tracker.get(id) is not none }
  }
}

// Gives back the last step's spare room, as it's about to be covered by another.
inline fn Journal.shrink_last(edit self, contents: ProofOnly<Contents<T>>) {
  proved require @is_at(contents)
  claim @is_at(contents) and @has_same_steps_and_lost_as(old self)

  if edit @entries.last() is some(last) { last.shrink_to_fit() }
}

inline fn Entry.shrink_to_fit(edit self) {
  claim identical((@from, @to, @skipped), (old @from, old @to, old @skipped))

  @step.shrink_to_fit()
}

fn Journal.drop_undone(edit self, contents: ProofOnly<Contents<T>>) {
  proved require @is_at(contents)
  claim @is_at(contents)
    and @has_only_dropped_steps_of(old self)
    and @first == old @first
    and @end() == @cursor

  while @entries.size > @cursor - @first {
    invariant @is_at(contents) and @has_only_dropped_steps_of(old self) and @first == old @first
    decreases @entries.size

    dropped = @entries.pop_back() else never
    gone = dropped.step.kept.release(edit @lost, @first + @entries.size)
    @newer_than_done.forget_all(gone)
    @newer_than_undone.forget_all(gone)
    @newer_than_undone.drop(-(@first + @entries.size))
  }
}

internal fn Journal.drop_oldest(edit self, contents: ProofOnly<Contents<T>>) {
  proved require @is_at(contents) and @first < @cursor
  claim @is_at(contents) and @has_only_dropped_steps_of(old self)
  claim @first == old @first + 1 and @end() == (old self).end()

  dropped = @entries.pop_front() else never
  prove every i in 0..@entries.size { identical(@entries[i], (old @entries)[i + 1]) }
  gone = dropped.step.kept.release(edit @lost, @first)
  @newer_than_done.forget_all(gone)
  @newer_than_undone.forget_all(gone)
  @first += 1
  @newer_than_done.drop(@first)
}

// It differs from an earlier journal only in having dropped some steps.
pub spec fn Journal.has_only_dropped_steps_of(self, earlier: Journal<T>) -> Bool {
  @cursor == earlier.cursor
    and (every id: RectId { earlier.holds(id) or not @holds(id) })
    and identical(@untracked, earlier.untracked)
    and every number in @first..@end() { identical(@target(number), earlier.target(number)) }
}

// Gives back room that's mostly unused, as it is once many steps have been dropped.
fn Journal.trim(edit self) {
  if @lost.is_empty() { @lost.shrink_to_fit() }
  @room = max(@room, @entries.size)
  if @entries.size < @room / 4 {
    @entries.shrink_to_fit()
    @newer_than_done.shrink_to_fit()
    @newer_than_undone.shrink_to_fit()
    @room = @entries.size
  }
}

// Carries out one of the two steps that are beside the cursor, and moves the cursor past it. That
// step then restores the contents that there were before.
internal fn Journal.pass(edit self, number: Size, edit contents: Contents<T>) -> Replay {
  proved require @is_at(contents) and @first <= number < @end() and @cursor - 1 <= number <= @cursor
  claim @cursor == if number < old @cursor { number } else { number + 1 }
  claim @first == old @first and @end() == (old self).end()
  claim @is_at(contents) and @holds_only_from(old self, old contents)
  claim identical(@untracked, old @untracked)
  claim (old self).target(number) is some(target) and contents.continues(target, @untracked)
  claim contents.has_issued_just(old contents)
  claim every id: RectId {
    (old self).holds(id) or not revives(old contents, contents, id)
  }

  claim is_report_of(result.report, old contents.tracker, contents.tracker)
  claim every other in @first..@end() {
    identical(
      @target(other),
      if other == number { some(old contents) } else { (old self).target(other) },
    )
  }

  before: ProofOnly<Contents<T>> = proof_only(contents)
  edit entry = @entries[number - @first]
  replay = entry.step.carry_out(edit contents, edit @lost, number, @untracked)
  entry.from = proof_only(contents)
  entry.to = before
  entry.skipped = @untracked
  if number < @cursor {
    @newer_than_done.descend(@cursor, @first)
    @cursor -= 1
  } else {
    @newer_than_undone.descend(-@cursor, -(@first + @entries.size))
    @cursor += 1
  }

  replay
}

// Tracks a rectangle, and notes that it's newer than all the steps.
internal fn Journal.track(edit self, edit contents: Contents<T>, rect: Rect) -> RectId {
  proved require @is_at(contents) and contents.can_track(rect)
  claim @is_at(contents)
    and contents.has_tracked(old contents, result, rect)
    and @has_same_steps_and_lost_as(old self)

  proof {
    prove every i in 0..@entries.size {
      every id: RectId {
        contents.tracker.has_issued(id) or @entries[i].to.tracker.get(id) is none
      }
    } by {
      none_has_an_unissued_id(self, contents, i)
    }
  }

  id = contents.track(rect)
  if @cursor > @first { @newer_than_done.add_tracked(@cursor, id.serial) }
  if @cursor < @first + @entries.size { @newer_than_undone.add_tracked(-@cursor, id.serial) }
  id
}

// Gives a tracked rectangle new bounds. The two steps beside the cursor are the only ones that
// can meet those, so they pin it.
internal fn Journal.set_bounds(edit self, edit contents: Contents<T>, id: RectId, rect: Rect) {
  proved require @is_at(contents) and contents.can_track(rect)
  proved require contents.tracker.get(id) is not none
  claim @is_at(contents)
    and contents.has_put_back(old contents, id, rect)
    and @has_same_steps_and_lost_as(old self)

  bounds = contents.tracker.get(id) else never
  before: ProofOnly<Contents<T>> = proof_only(contents)
  contents.put_back_rect(id, rect)
  done = @cursor - @first
  if done > 0 { @pin(done - 1, id, bounds, before, contents) }
  if done < @entries.size { @pin(done, id, bounds, before, contents) }
}

// Has one of the two steps that are beside the cursor pin a rectangle, which had these bounds.
fn Journal.pin(
  edit self,
  index: Int,
  id: RectId,
  bounds: Rect,
  before: ProofOnly<Contents<T>>,
  contents: Contents<T>,
) {
  proved require 0 <= index < @entries.size and @cursor - 1 <= @first + index <= @cursor
  proved require before.continues(@entries[index].from, @untracked)
  proved require before.tracker.get(id) == bounds and are_gone(@lost, @untracked, before)
  proved require contents.tracker.get(id) is some(rect) and contents.has_put_back(before, id, rect)
  claim @has_same_steps_and_lost_as(old self) and identical(@lost, old @lost)
  claim every i in 0..@entries.size {
    identical(@entries[i].from, if i == index { contents } else { (old @entries)[i].from })
  }

  is_done = @first + index < @cursor
  top = if is_done { @cursor } else { -@cursor }
  edit newcomers = if is_done { @newer_than_done } else { @newer_than_undone }
  edit entry = @entries[index]
  if not newcomers.has(top, id) and not entry.step.kept.has(id) {
    if entry.step.would_lose(id, bounds, before, @untracked) {
      // It's the step that brought the rectangle back, so that's newer than this whole side.
      prove every i in 0..(old @entries).size {
        if (@first + i < @cursor) == is_done { (old @entries)[i].to.tracker.get(id) is none }
      } by {
        those_beyond_lack_it(old self, id, index, i)
      }

      newcomers.add_returned(top, id)
    } else {
      entry.step.pin(id, bounds, before, @untracked)
    }
  }

  entry.from = proof_only(contents)
  entry.skipped = @untracked
}

pub spec fn Journal.has_same_steps_as(self, earlier: Journal<T>) -> Bool {
  (@first, @cursor, @end()) == (earlier.first, earlier.cursor, earlier.end())
    and every number: Int { identical(@target(number), earlier.target(number)) }
}

// It has the same steps, and would bring back the same rectangles.
pub spec fn Journal.has_same_steps_and_lost_as(self, earlier: Journal<T>) -> Bool {
  @has_same_steps_as(earlier)
    and identical(@untracked, earlier.untracked)
    and every id: RectId { @holds(id) == earlier.holds(id) }
}

// Untracks a rectangle, and makes sure that no step brings it back.
internal fn Journal.untrack(edit self, edit contents: Contents<T>, id: RectId) -> Rect? {
  proved require @is_at(contents)
  claim @is_at(contents) and contents.has_untracked(old contents, id, result)
  claim @has_same_steps_as(old self)
  claim every other: RectId { @holds(other) == (other != id and (old self).holds(other)) }
  claim every other: RectId {
    @untracked.has(other)
      == ((old @untracked).has(other) or (other == id and contents.tracker.has_issued(id)))
  }

  @untracked =
    proof_only(if contents.tracker.has_issued(id) { @untracked.with_key(id) } else { @untracked })
  rect = contents.untrack(id)
  if @lost.swap_remove(id) is not none or rect is not none {
    @newer_than_done.forget(id)
    @newer_than_undone.forget(id)
  }

  rect
}
