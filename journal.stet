// A history's steps, oldest first. It knows nothing of groups or of the limit.
//
// The steps are numbered from 0 on, and keep their numbers when older ones are dropped. Those
// before the cursor are *done*, and would undo their edits. The others are *undone*, and would redo
// them.

part proofs/journal

import ./contents { Contents }
import ./grid { Rect }
import ./kept { Made }
import ./lost_rects { Lost }
import ./newcomers { Newcomers }
import ./patch { Patch }
import ./replay { Replay, is_report_of }
import ./side { Side }
import ./step { Step, are_gone, revives }
import ./tracker { RectId, Report }

// A step, with the contents that it was made on, or last pinned a rectangle on, and those that it
// restores. Only proofs have those copies, so they take no memory.
type Entry<T: Owned> {
  step: Step<T>,
  from: ProofOnly<Contents<T>>,
  to: ProofOnly<Contents<T>>,
  // Some untracked rectangles, which it needn't restore.
  skipped: ProofOnly<SpecSet<RectId>>,
}
  claim @step.is_at(@from, @skipped) and identical(@step.target(), @to)

pub type Journal<T: Owned> {
  entries: Deque<Entry<T>> = Deque(),
  room: Size = 0,  // The most entries that it has had since it last gave memory back.
  pub readonly first: Size = 0,
  pub readonly cursor: Size = 0,
  // A step only brings back the lost rectangles that are here. So untracking needn't search the
  // steps, and leaves nothing behind.
  lost: Lost = Lost(),
  newcomers: [Newcomers; 2] = [Newcomers.new(), Newcomers.new()],  // One for each Side.
  pub readonly untracked: ProofOnly<SpecSet<RectId>> = proof_only(SpecSet<RectId>()),
}
  claim @first <= @cursor <= @first + @entries.size
  // Going either way from the cursor, each step restores what the next one was made on.
  claim every i in 1..@entries.size {
    if i < @cursor - @first { leads_on(@entries[i], @entries[i - 1], @untracked) }
  }
  claim every i in 1..@entries.size {
    if i > @cursor - @first { leads_on(@entries[i - 1], @entries[i], @untracked) }
  }
  claim every i in 0..@entries.size { is_held(@entries[i], @first + i, @lost, @untracked) }
  claim every side: Side { @newcomers[Int(side)].is_between(@bottom(side), @top(side)) }
  claim every side: Side {
    every i in 0..@entries.size {
      lacks_the_newer(@entries[i], @newcomers[Int(side)], side.boundary_below(@first + i))
    }
  }

spec fn lacks_the_newer<T: Owned>(entry: Entry<T>, newcomers: Newcomers, boundary: Int) -> Bool {
  every id: RectId {
    if newcomers.is_newer(id, boundary) { entry.to.tracker.get(id) is none }
  }
}

spec fn leads_on<T: Owned>(entry: Entry<T>, next: Entry<T>, untracked: SpecSet<RectId>) -> Bool {
  entry.to.continues(next.from, untracked)
}

// Each rectangle that the step would bring back is noted under its number, or has been untracked.
spec fn is_held<T: Owned>(
  entry: Entry<T>,
  number: Int,
  lost: Lost,
  untracked: SpecSet<RectId>,
) -> Bool {
  every id: RectId {
    untracked.has(id)
      or (not entry.skipped.has(id)
        and (lost.get(id) == number or not revives(entry.from, entry.to, id)))
  }
}

// The number after the last step's.
pub spec fn Journal.end(self) -> Int { @first + @entries.size }

// What a step restores.
pub spec fn Journal.target(self, number: Int) -> Contents<T>? {
  if @first <= number < @end() { @entries[number - @first].to } else { none }
}

// Whether a step could bring back this lost rectangle.
pub spec fn Journal.holds(self, id: RectId) -> Bool { @lost.has(id) }

// The steps on both sides of the cursor can be carried out on these contents.
pub spec fn Journal.is_at(self, contents: Contents<T>) -> Bool {
  are_gone(@lost, @untracked, contents)
    and (@cursor == @first or contents.continues(@entries[@cursor - @first - 1].from, @untracked))
    and (@cursor == @end() or contents.continues(@entries[@cursor - @first].from, @untracked))
}

pub fn Journal.new() -> Journal<T> {
  claim result.first == 0 and result.cursor == 0 and result.end() == 0
  claim every id: RectId { not result.untracked.has(id) and not result.holds(id) }
  claim every contents: Contents<T> { result.is_at(contents) }

  Journal {}
}

// How many steps a side has.
pub inline fn Journal.count(self, side: Side) -> Size {
  if side is :done { @cursor - @first } else { @entries.size - (@cursor - @first) }
}

pub inline fn Journal.has_steps(self, side: Side) -> Bool { @bottom(side) < @top(side) }

// The number of a side's step that's beside the cursor, if it has any.
pub inline fn Journal.nearest(self, side: Side) -> Int {
  if side is :done { @cursor - 1 } else { @cursor }
}

// The boundaries above and below all of a side's steps.
inline fn Journal.top(self, side: Side) -> Int { side.boundary_at(@cursor) }

inline fn Journal.bottom(self, side: Side) -> Int {
  side.boundary_at(if side is :done { @first } else { @first + @entries.size })
}

// Adds a step for the edit that has just been made, in place of those that could be redone.
internal fn Journal.push(
  edit self,
  take patch: Patch<T>,
  report: Report,
  made: ProofOnly<Made<T>>,
) {
  proved require @is_at(made.before) and patch.reverses(made, report)
  claim @is_at(made.after) and @holds_only_from(old self, made.before)
  claim identical(@untracked, old @untracked)
  claim @first == old @first and @cursor == old @cursor + 1 and @end() == @cursor
  claim every number in @first..@cursor {
    identical(
      @target(number),
      if number == old @cursor { some(made.before) } else { (old self).target(number) },
    )
  }

  @drop_undone(proof_only(made.before))
  @shrink_last(proof_only(made.before))
  step = Step.new(patch, report, edit @lost, @cursor, made)
  @entries.push_back(Entry {
    step,
    from: proof_only(made.after),
    to: proof_only(made.before),
    skipped: @untracked,
  })

  @cursor += 1
  @trim()
}

// Adds the edit that has just been made to the last step.
internal fn Journal.extend(
  edit self,
  take patch: Patch<T>,
  report: Report,
  made: ProofOnly<Made<T>>,
) {
  proved require @is_at(made.before) and patch.reverses(made, report)
  proved require @first < @cursor == @end()
  claim @is_at(made.after)
    and @holds_only_from(old self, made.before)
    and @has_same_steps_as(old self)
  claim identical(@untracked, old @untracked)

  (top, bottom) = (@top(:done), @bottom(:done))
  edit entry = @entries[@entries.size - 1]
  entry.step.extend(patch, report, edit @lost, @cursor - 1, made, @untracked)
  entry.from = proof_only(made.after)
  entry.skipped = @untracked

  // The step has now seen the rectangles that were newer than it.
  @newcomers[Int(Side.done)].descend(top, bottom)
}

// It holds no rectangle that was already gone for good.
pub spec fn Journal.holds_only_from(self, earlier: Journal<T>, before: Contents<T>) -> Bool {
  every id: RectId {
    if @holds(id) { earlier.holds(id) or before.tracker.get(id) is not none }
  }
}

// Gives back the last step's spare room, as it's about to be covered by another.
inline fn Journal.shrink_last(edit self, contents: ProofOnly<Contents<T>>) {
  proved require @is_at(contents)
  claim @is_at(contents) and @has_same_steps_and_lost_as(old self)

  if edit @entries.last() is some(last) { last.shrink_to_fit() }
}

inline fn Entry.shrink_to_fit(edit self) {
  claim identical((@from, @to, @skipped), (old @from, old @to, old @skipped))

  @step.shrink_to_fit()
}

fn Journal.drop_undone(edit self, contents: ProofOnly<Contents<T>>) {
  proved require @is_at(contents)
  claim @is_at(contents)
    and @has_only_dropped_steps_of(old self)
    and @first == old @first
    and @end() == @cursor

  while @entries.size > @cursor - @first {
    decreases @entries.size

    @drop_farthest(:undone, contents)
  }
}

// Drops a side's step that's farthest from the cursor.
internal inline fn Journal.drop_farthest(edit self, side: Side, contents: ProofOnly<Contents<T>>) {
  proved require @is_at(contents) and @has_steps(side)
  claim @is_at(contents) and @has_only_dropped_steps_of(old self)
  claim @first == old @first + Int(side is :done)
  claim @end() == (old self).end() - Int(side is :undone)

  new_bottom = @bottom(side) + 1
  number = if side is :done { @first } else { @first + @entries.size - 1 }
  dropped = (if side is :done { @entries.pop_front() } else { @entries.pop_back() }) else never
  prove every i in 0..@entries.size {
    identical(@entries[i], (old @entries)[i + Int(side is :done)])
  }

  if side is :done { @first += 1 }

  gone = dropped.step.kept.release(edit @lost, number)
  for edit newcomers in @newcomers { newcomers.forget_all(gone) }
  @newcomers[Int(side)].drop(new_bottom)
}

// It differs from an earlier journal only in having dropped some steps.
pub spec fn Journal.has_only_dropped_steps_of(self, earlier: Journal<T>) -> Bool {
  @cursor == earlier.cursor
    and (every id: RectId { earlier.holds(id) or not @holds(id) })
    and identical(@untracked, earlier.untracked)
    and every number in @first..@end() { identical(@target(number), earlier.target(number)) }
}

// Gives back room that's mostly unused, as it is once many steps have been dropped.
fn Journal.trim(edit self) {
  if @lost.is_empty() { @lost.shrink_to_fit() }
  @room = max(@room, @entries.size)
  if @entries.size < @room / 4 {
    @entries.shrink_to_fit()
    for edit newcomers in @newcomers { newcomers.shrink_to_fit() }
    @room = @entries.size
  }
}

// Carries out a side's nearest step, and moves the cursor past it. That step then restores the
// contents that there were before.
internal inline fn Journal.pass(edit self, side: Side, edit contents: Contents<T>) -> Replay {
  spec passed = (old self).nearest(side)

  proved require @is_at(contents) and @has_steps(side)
  claim @cursor == old @cursor + if side is :done { -1 } else { 1 }
  claim @first == old @first and @end() == (old self).end()
  claim @is_at(contents) and @holds_only_from(old self, old contents)
  claim identical(@untracked, old @untracked)
  claim (old self).target(passed) is some(target) and contents.continues(target, @untracked)
  claim contents.has_issued_just(old contents)
  claim every id: RectId {
    (old self).holds(id) or not revives(old contents, contents, id)
  }

  claim is_report_of(result.report, old contents.tracker, contents.tracker)
  claim every other in @first..@end() {
    identical(
      @target(other),
      if other == passed { some(old contents) } else { (old self).target(other) },
    )
  }

  before: ProofOnly<Contents<T>> = proof_only(contents)
  (number, top, bottom) = (@nearest(side), @top(side), @bottom(side))
  edit entry = @entries[number - @first]
  replay = entry.step.carry_out(edit contents, edit @lost, number, @untracked)
  entry.from = proof_only(contents)
  entry.to = before
  entry.skipped = @untracked
  @newcomers[Int(side)].descend(top, bottom)
  if side is :done { @cursor -= 1 } else { @cursor += 1 }
  replay
}

// Tracks a rectangle, and notes that it's newer than all the steps.
internal fn Journal.track(edit self, edit contents: Contents<T>, rect: Rect) -> RectId {
  proved require @is_at(contents) and contents.can_track(rect)
  claim @is_at(contents)
    and contents.has_tracked(old contents, result, rect)
    and @has_same_steps_and_lost_as(old self)

  proof {
    prove every i in 0..@entries.size {
      every id: RectId {
        contents.tracker.has_issued(id) or @entries[i].to.tracker.get(id) is none
      }
    } by {
      none_has_an_unissued_id(self, contents, i)
    }
  }

  id = contents.track(rect)
  @note_tracked(:done, id)
  @note_tracked(:undone, id)
  id
}

// Notes that this id, and all those after it, are newer than a side's steps.
inline fn Journal.note_tracked(edit self, side: Side, id: RectId) {
  proved require every i in 0..@entries.size {
    every other: RectId {
      other.serial < id.serial or @entries[i].to.tracker.get(other) is none
    }
  }

  top = @top(side)
  if @has_steps(side) { @newcomers[Int(side)].add_tracked(top, id.serial) }
}

// Gives a tracked rectangle new bounds. The two steps beside the cursor are the only ones that
// can meet those, so they pin it.
internal fn Journal.set_bounds(edit self, edit contents: Contents<T>, id: RectId, rect: Rect) {
  proved require @is_at(contents) and contents.can_track(rect)
  proved require contents.tracker.get(id) is not none
  claim @is_at(contents)
    and contents.has_put_back(old contents, id, rect)
    and @has_same_steps_and_lost_as(old self)

  bounds = contents.tracker.get(id) else never
  before: ProofOnly<Contents<T>> = proof_only(contents)
  contents.put_back_rect(id, rect)
  if @has_steps(:done) { @pin(:done, id, bounds, before, contents) }
  if @has_steps(:undone) { @pin(:undone, id, bounds, before, contents) }
}

// Has a side's nearest step pin a rectangle, which had these bounds. One that's newer than the step
// is left to follow it.
fn Journal.pin(
  edit self,
  side: Side,
  id: RectId,
  bounds: Rect,
  before: ProofOnly<Contents<T>>,
  contents: Contents<T>,
) {
  spec index = (old self).nearest(side) - old @first

  proved require @has_steps(side)
  proved require before.continues(@entries[@nearest(side) - @first].from, @untracked)
  proved require before.tracker.get(id) == bounds and are_gone(@lost, @untracked, before)
  proved require contents.tracker.get(id) is some(rect) and contents.has_put_back(before, id, rect)
  claim @has_same_steps_and_lost_as(old self) and identical(@lost, old @lost)
  claim every i in 0..@entries.size {
    identical(@entries[i].from, if i == index { contents } else { (old @entries)[i].from })
  }

  (number, top) = (@nearest(side), @top(side))
  edit newcomers = @newcomers[Int(side)]
  edit entry = @entries[number - @first]
  if not newcomers.has(top, id) and not entry.step.kept.has(id) {
    if entry.step.would_lose(id, bounds, before, @untracked) {
      // It's the step that brought the rectangle back, so that's newer than this whole side.
      prove every i in 0..(old @entries).size {
        if (@first + i < @cursor) == (side is :done) {
          (old @entries)[i].to.tracker.get(id) is none
        }
      } by {
        those_beyond_lack_it(old self, id, index, i)
      }

      newcomers.add_returned(top, id)
    } else {
      entry.step.pin(id, bounds, before, @untracked)
    }
  }

  entry.rebase(id, before, contents, @untracked)
}

// Tells the proofs that the step now starts from these contents, in which a rectangle has new
// bounds. It does nothing as the program runs.
inline fn Entry.rebase(
  edit self,
  _id: RectId,
  before: ProofOnly<Contents<T>>,
  contents: Contents<T>,
  untracked: ProofOnly<SpecSet<RectId>>,
) {
  proved require before.continues(@from, untracked)
  proved require every other: RectId { untracked.has(other) or not @skipped.has(other) }
  proved require contents.tracker.get(_id) is some(rect)
    and contents.has_put_back(before, _id, rect)
  proved require @step.keeps(_id) or @to.tracker.get(_id) is none
  claim identical(@from, contents) and identical(@to, old @to) and identical(@skipped, untracked)

  @from = proof_only(contents)
  @skipped = untracked
}

pub spec fn Journal.has_same_steps_as(self, earlier: Journal<T>) -> Bool {
  (@first, @cursor, @end()) == (earlier.first, earlier.cursor, earlier.end())
    and every number: Int { identical(@target(number), earlier.target(number)) }
}

// It has the same steps, and would bring back the same rectangles.
pub spec fn Journal.has_same_steps_and_lost_as(self, earlier: Journal<T>) -> Bool {
  @has_same_steps_as(earlier)
    and identical(@untracked, earlier.untracked)
    and every id: RectId { @holds(id) == earlier.holds(id) }
}

// Untracks a rectangle, and makes sure that no step brings it back.
internal fn Journal.untrack(edit self, edit contents: Contents<T>, id: RectId) -> Rect? {
  proved require @is_at(contents)
  claim @is_at(contents) and contents.has_untracked(old contents, id, result)
  claim @has_same_steps_as(old self)
  claim every other: RectId { @holds(other) == (other != id and (old self).holds(other)) }
  claim every other: RectId {
    @untracked.has(other)
      == ((old @untracked).has(other) or (other == id and contents.tracker.has_issued(id)))
  }

  @untracked =
    proof_only(if contents.tracker.has_issued(id) { @untracked.with_key(id) } else { @untracked })
  rect = contents.untrack(id)
  if @lost.swap_remove(id) is not none or rect is not none {
    for edit newcomers in @newcomers { newcomers.forget(id) }
  }

  rect
}
