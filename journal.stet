// A history's patches, in the order of their edits. It knows nothing of steps.
//
// The patches are numbered from 0 on, and keep their numbers when older ones are dropped. Those
// before the cursor would undo their edits, and the others would redo them.

part proofs/journal

import ./contents { Contents }
import ./grid { Rect }
import ./newcomers { Newcomers }
import ./patch {
  Lost, Patch, Setting, are_gone, leading_restores, restores_from_any_bounds, restores_from_later,
  revives,
}
import ./replay { Earlier, Edit, Replay, is_report_of, recalls, report_since }
import ./tracker { RectId, Tracker }

// A patch, with the contents that it was made on, or last pinned a rectangle on, and those that it
// restores. Only proofs have those copies, so they take no memory.
type Entry<T: Owned> {
  patch: Patch<T>,
  from: ProofOnly<Contents<T>>,
  to: ProofOnly<Contents<T>>,
  // Some untracked rectangles, which it needn't restore.
  skipped: ProofOnly<SpecSet<RectId>>,
}
  claim @patch.restores(@from, @to, @skipped)

pub type Journal<T: Owned> {
  entries: Deque<Entry<T>> = Deque(),
  room: Size = 0,  // The most entries that it has had since it last gave memory back.
  pub readonly first: Size = 0,
  pub readonly cursor: Size = 0,
  // A patch only brings back the lost rectangles that are here. So untracking needn't search the
  // patches, and leaves nothing behind.
  lost: Lost = Lost(),
  // The top of the patches before the cursor is at the level `cursor`, and that of the others is at
  // `-cursor`.
  newer_than_done: Newcomers = Newcomers.new(),
  newer_than_undone: Newcomers = Newcomers.new(),
  pub readonly untracked: ProofOnly<SpecSet<RectId>> = proof_only(SpecSet<RectId>()),
}
  claim @first <= @cursor <= @first + @entries.size
  // Going either way from the cursor, each patch restores what the next one was made on.
  claim every i in 1..@entries.size {
    if i < @cursor - @first { leads_on(@entries[i], @entries[i - 1], @untracked) }
  }
  claim every i in 1..@entries.size {
    if i > @cursor - @first { leads_on(@entries[i - 1], @entries[i], @untracked) }
  }
  claim every i in 0..@entries.size { is_held(@entries[i], @first + i, @lost, @untracked) }
  claim @newer_than_done.is_between(@first, @cursor)
  claim @newer_than_undone.is_between(-(@first + @entries.size), -@cursor)
  claim every i in 0..@entries.size { lacks_the_newer(@entries[i], @newer_than_done, @first + i) }
  claim every i in 0..@entries.size {
    lacks_the_newer(@entries[i], @newer_than_undone, -(@first + i) - 1)
  }

spec fn lacks_the_newer<T: Owned>(entry: Entry<T>, newcomers: Newcomers, level: Int) -> Bool {
  every id: RectId {
    if newcomers.is_newer(id, level) { entry.to.tracker.get(id) is none }
  }
}

spec fn leads_on<T: Owned>(entry: Entry<T>, next: Entry<T>, untracked: SpecSet<RectId>) -> Bool {
  entry.to.continues(next.from, untracked)
}

// Each rectangle that the patch would bring back is noted under its number, or has been untracked.
spec fn is_held<T: Owned>(
  entry: Entry<T>,
  number: Int,
  lost: Lost,
  untracked: SpecSet<RectId>,
) -> Bool {
  every id: RectId {
    untracked.has(id)
      or (not entry.skipped.has(id)
        and (lost.get(id) == number or not revives(entry.from, entry.to, id)))
  }
}

// The number after the last patch's.
pub spec fn Journal.end(self) -> Int { @first + @entries.size }

// What a patch restores.
pub spec fn Journal.target(self, number: Int) -> Contents<T>? {
  if @first <= number < @end() { @entries[number - @first].to } else { none }
}

// Whether a patch could bring back this lost rectangle.
pub spec fn Journal.holds(self, id: RectId) -> Bool { @lost.has(id) }

// The patches on both sides of the cursor can be carried out on these contents.
pub spec fn Journal.is_at(self, contents: Contents<T>) -> Bool {
  are_gone(@lost, @untracked, contents.tracker)
    and (@cursor == @first or contents.continues(@entries[@cursor - @first - 1].from, @untracked))
    and (@cursor == @end() or contents.continues(@entries[@cursor - @first].from, @untracked))
}

pub fn Journal.new() -> Journal<T> {
  claim result.first == 0 and result.cursor == 0 and result.end() == 0
  claim every id: RectId { not result.untracked.has(id) and not result.holds(id) }
  claim every contents: Contents<T> { result.is_at(contents) }

  Journal {}
}

// Adds the patch of the edit that has just been made, in place of those that could be redone.
internal fn Journal.push(
  edit self,
  take patch: Patch<T>,
  contents: Contents<T>,
  before: ProofOnly<Contents<T>>,
) {
  proved require @is_at(before) and patch.reverses_edit(before, contents)
  claim @is_at(contents) and identical(@untracked, old @untracked)
  claim @first == old @first and @cursor == old @cursor + 1 and @end() == @cursor
  claim every id: RectId {
    if @holds(id) { (old self).holds(id) or before.tracker.get(id) is not none }
  }

  claim every number in @first..@cursor {
    identical(
      @target(number),
      if number == old @cursor { some(before) } else { (old self).target(number) },
    )
  }

  @drop_undone(before)
  hold(edit @lost, patch, @cursor, contents, before)
  proof leading_restores(patch, contents, before, @untracked)
  @entries.push_back(Entry { patch, from: proof_only(contents), to: before, skipped: @untracked })
  @cursor += 1
  @trim()
}

fn Journal.drop_undone(edit self, contents: ProofOnly<Contents<T>>) {
  proved require @is_at(contents)
  claim @is_at(contents) and @is_part_of(old self) and @first == old @first and @end() == @cursor

  while @entries.size > @cursor - @first {
    invariant @is_at(contents) and @is_part_of(old self) and @first == old @first
    decreases @entries.size

    dropped = @entries.pop_back() else never
    release(edit @lost, dropped.patch, @first + @entries.size)
    @newer_than_undone.drop(-(@first + @entries.size))
  }
}

// Drops the oldest patches, up to a number.
internal fn Journal.drop_before(edit self, number: Size, contents: ProofOnly<Contents<T>>) {
  proved require @is_at(contents) and @first <= number <= @cursor
  claim @is_at(contents)
    and @is_part_of(old self)
    and @first == number
    and @end() == (old self).end()

  while @first < number {
    invariant @is_at(contents)
      and @is_part_of(old self)
      and @first <= number
      and @end() == (old self).end()
    decreases number - @first

    spec entries = @entries
    dropped = @entries.pop_front() else never
    prove every i in 0..@entries.size { identical(@entries[i], entries[i + 1]) }
    release(edit @lost, dropped.patch, @first)
    @first += 1
    @newer_than_done.drop(@first)
  }

  @trim()
}

// It differs from an earlier journal only in having dropped some patches.
pub spec fn Journal.is_part_of(self, earlier: Journal<T>) -> Bool {
  @cursor == earlier.cursor
    and (every id: RectId { earlier.holds(id) or not @holds(id) })
    and identical(@untracked, earlier.untracked)
    and every number in @first..@end() { identical(@target(number), earlier.target(number)) }
}

// Gives back room that's mostly unused, as it is once a large step has been dropped.
fn Journal.trim(edit self) {
  if @lost.is_empty() { @lost.shrink_to_fit() }
  @room = max(@room, @entries.size)
  if @entries.size < @room / 4 {
    @entries.shrink_to_fit()
    @newer_than_done.shrink_to_fit()
    @newer_than_undone.shrink_to_fit()
    @room = @entries.size
  }
}

// Undoes or redoes edits, until the cursor is at a number.
internal fn Journal.go_to(edit self, number: Size, edit contents: Contents<T>) -> Replay {
  proved require @is_at(contents) and @first <= number <= @end()
  claim @cursor == number and @has_gone(old self, contents, old contents)
  claim is_report_of(result.report, old contents.tracker, contents.tracker)

  start: ProofOnly<Tracker> = proof_only(contents.tracker)
  var edits = List<Edit>(), earlier = Earlier()
  while @cursor != number {
    invariant min(number, old @cursor) <= @cursor <= max(number, old @cursor)
    invariant @has_gone(old self, contents, old contents)
      and recalls(earlier, contents.tracker, start)
    decreases (@cursor - number).abs()

    edits.push(
      @pass(
        if number < @cursor { @cursor - 1 } else { @cursor },
        edit contents,
        edit earlier,
        start,
      )
    )
  }

  Replay { edits, report: report_since(earlier, contents.tracker, start) }
}

// The cursor has passed some patches, and left the others alone. The contents are what the last of
// them restored, and the first now restores the contents that there were at the start.
pub spec fn Journal.has_gone(
  self,
  earlier: Journal<T>,
  contents: Contents<T>,
  start: Contents<T>,
) -> Bool {
  (low, high) = (min(@cursor, earlier.cursor), max(@cursor, earlier.cursor))
  (nearest, farthest) = if @cursor < earlier.cursor { (high - 1, low) } else { (low, high - 1) }
  @is_at(contents)
    and contents.has_issued_just(start)
    and (every id: RectId {
      if @holds(id) or contents.tracker.get(id) is not none {
        earlier.holds(id) or start.tracker.get(id) is not none
      }
    })
    and identical(@untracked, earlier.untracked)
    and @first == earlier.first
    and @end() == earlier.end()
    and (every number in @first..@end() {
      low <= number < high or identical(@target(number), earlier.target(number))
    })
    and if low == high {
      identical(contents, start)
    } else {
      identical(@target(nearest), some(start))
        and earlier.target(farthest) is some(target)
        and contents.continues(target, @untracked)
    }
}

// Carries out one of the two patches that are beside the cursor, and moves the cursor past it.
fn Journal.pass(
  edit self,
  number: Size,
  edit contents: Contents<T>,
  edit earlier: Earlier,
  start: ProofOnly<Tracker>,
) -> Edit {
  proved require @is_at(contents) and recalls(earlier, contents.tracker, start)
  proved require @first <= number < @end() and @cursor - 1 <= number <= @cursor
  claim @cursor == if number < old @cursor { number } else { number + 1 }
  claim @has_gone(old self, contents, old contents) and recalls(earlier, contents.tracker, start)

  before: ProofOnly<Contents<T>> = proof_only(contents)
  edit entry = @entries[number - @first]
  setting: ProofOnly<Setting<T>> =
    proof_only(Setting { from: entry.from, to: entry.to, start, untracked: @untracked })
  proof restores_from_later(
    entry.patch, entry.from, entry.to, entry.skipped, entry.from, @untracked,
  )
  made = entry.patch.carry_out(edit contents, edit @lost, edit earlier, setting)
  entry.from = proof_only(contents)
  entry.to = before
  proof leading_restores(entry.patch, contents, before, entry.skipped)
  hold(edit @lost, entry.patch, number, contents, before)
  if number < @cursor {
    @newer_than_done.descend(@cursor, @first)
    @cursor -= 1
  } else {
    @newer_than_undone.descend(-@cursor, -(@first + @entries.size))
    @cursor += 1
  }

  made
}

// Tracks a rectangle, and notes that it's newer than all the patches.
internal fn Journal.track(edit self, edit contents: Contents<T>, rect: Rect) -> RectId {
  proved require @is_at(contents) and contents.can_track(rect)
  claim @is_at(contents) and contents.has_tracked(old contents, result, rect) and @is_like(old self)

  proof {
    prove every i in 0..@entries.size {
      every id: RectId {
        contents.tracker.has_issued(id) or @entries[i].to.tracker.get(id) is none
      }
    } by {
      none_has_an_unissued_id(self, contents, i)
    }
  }

  id = contents.track(rect)
  if @cursor > @first { @newer_than_done.add_from(@cursor, id.serial) }
  if @cursor < @first + @entries.size { @newer_than_undone.add_from(-@cursor, id.serial) }
  id
}

// Gives a tracked rectangle new bounds. The two patches beside the cursor are the only ones that
// can meet those, so they pin it.
internal fn Journal.set_bounds(edit self, edit contents: Contents<T>, id: RectId, rect: Rect) {
  proved require @is_at(contents) and contents.can_track(rect)
  proved require contents.tracker.get(id) is not none
  claim @is_at(contents) and contents.has_put_back(old contents, id, rect) and @is_like(old self)

  bounds = contents.tracker.get(id) else never
  before: ProofOnly<Contents<T>> = proof_only(contents)
  contents.put_back_rect(id, rect)
  done = @cursor - @first
  if done > 0 { @pin(done - 1, id, bounds, before, contents) }
  if done < @entries.size { @pin(done, id, bounds, before, contents) }
}

// Has one of the two patches that are beside the cursor pin a rectangle, which had these bounds.
fn Journal.pin(
  edit self,
  index: Int,
  id: RectId,
  bounds: Rect,
  before: ProofOnly<Contents<T>>,
  contents: Contents<T>,
) {
  proved require 0 <= index < @entries.size and @cursor - 1 <= @first + index <= @cursor
  proved require before.continues(@entries[index].from, @untracked)
  proved require before.tracker.get(id) == bounds and are_gone(@lost, @untracked, before.tracker)
  proved require contents.tracker.get(id) is some(rect) and contents.has_put_back(before, id, rect)
  claim @is_like(old self) and identical(@lost, old @lost)
  claim every i in 0..@entries.size {
    identical(@entries[i].from, if i == index { contents } else { (old @entries)[i].from })
  }

  is_done = @first + index < @cursor
  top = if is_done { @cursor } else { -@cursor }
  edit newcomers = if is_done { @newer_than_done } else { @newer_than_undone }
  if @entries[index].pin(id, bounds, newcomers.has(top, id), before, contents, @untracked) {
    return
  }

  // A patch that would lose the rectangle is the one that brought it back, so it's newer than that.
  prove every i in 0..(old @entries).size {
    if (@first + i < @cursor) == is_done { (old @entries)[i].to.tracker.get(id) is none }
  } by {
    those_beyond_lack_it(old self, id, index, i)
  }

  newcomers.add_returned(top, id)
}

// Returns false if the patch would lose the rectangle. One that's newer than it is left to follow.
fn Entry.pin(
  edit self,
  id: RectId,
  bounds: Rect,
  is_newer: Bool,
  before: ProofOnly<Contents<T>>,
  contents: Contents<T>,
  untracked: ProofOnly<SpecSet<RectId>>,
) -> Bool {
  proved require before.continues(@from, untracked)
  proved require every other: RectId { untracked.has(other) or not @skipped.has(other) }
  proved require before.tracker.get(id) == bounds and not untracked.has(id)
  proved require contents.tracker.get(id) is some(rect) and contents.has_put_back(before, id, rect)
  proved require not is_newer or @to.tracker.get(id) is none
  claim identical(@from, contents) and identical(@to, old @to) and identical(@skipped, untracked)
  claim result or @to.tracker.get(id) is none

  setting: ProofOnly<Setting<T>> =
    proof_only(Setting { from: before, to: @to, start: before.tracker, untracked })
  proof restores_from_later(@patch, @from, @to, @skipped, before, untracked)
  is_settled = is_newer or @patch.pin(id, bounds, setting)
  proof restores_from_any_bounds(
    @patch,
    before,
    @to,
    untracked,
    id,
    contents.tracker.get(id) else bounds,
    contents,
  )
  @from = proof_only(contents)
  @skipped = untracked
  is_settled
}

// It has the same patches' targets, and would bring back the same rectangles.
pub spec fn Journal.is_like(self, earlier: Journal<T>) -> Bool {
  (@first, @cursor, @end()) == (earlier.first, earlier.cursor, earlier.end())
    and identical(@untracked, earlier.untracked)
    and (every id: RectId { @holds(id) == earlier.holds(id) })
    and every number: Int { identical(@target(number), earlier.target(number)) }
}

// Untracks a rectangle, and makes sure that no patch brings it back.
internal fn Journal.untrack(edit self, edit contents: Contents<T>, id: RectId) -> Rect? {
  proved require @is_at(contents)
  claim @is_at(contents) and contents.has_untracked(old contents, id, result)
  claim @first == old @first and @cursor == old @cursor and @end() == (old self).end()
  claim every other: RectId { @holds(other) == (other != id and (old self).holds(other)) }
  claim every number: Int { identical(@target(number), (old self).target(number)) }
  claim every other: RectId {
    @untracked.has(other)
      == ((old @untracked).has(other) or (other == id and contents.tracker.has_issued(id)))
  }

  @untracked =
    proof_only(if contents.tracker.has_issued(id) { @untracked.with_key(id) } else { @untracked })
  @lost.swap_remove(id)
  rect = try contents.untrack(id)
  @newer_than_done.forget(id)
  rect
}

// Notes the lost rectangles that a new patch would bring back.
fn hold<T: Owned>(
  edit lost: Lost,
  patch: Patch<T>,
  number: Int,
  contents: Contents<T>,
  to: ProofOnly<Contents<T>>,
) {
  proved require patch.leads(contents, to)
  claim every id: RectId {
    lost.get(id) == if revives(contents, to, id) { some(number) } else { (old lost).get(id) }
  }

  :lines(rearrangement) = patch else return
  for id, _ in rearrangement.rects {
    invariant every other: RectId {
      is_done = revives(contents, to, other) and not _rest.has(other)
      lost.get(other) == if is_done { some(number) } else { (old lost).get(other) }
    }

    if contents.tracker.get(id) is none { lost[id] = number }
  }
}

// Forgets the lost rectangles that a dropped patch would have brought back.
fn release<T: Owned>(edit lost: Lost, patch: Patch<T>, number: Int) {
  claim every id: RectId {
    lost.get(id) == (old lost).get(id) or (not lost.has(id) and (old lost).get(id) == number)
  }

  :lines(rearrangement) = patch else return
  for id, _ in rearrangement.rects {
    if lost.get(id) == number { lost.swap_remove(id) }
  }
}
