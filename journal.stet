// A history's patches, in the order of their edits. It knows nothing of steps.
//
// The patches are numbered from 0 on, and keep their numbers when older ones are dropped. Those
// before the cursor would undo their edits, and the others would redo them.

import ./contents { Contents }
import ./patch { Lost, Patch, Setting }
import ./replay { Earlier, Edit, Replay, report_since }
import ./tracker { RectId }

pub type Journal<T: Owned> {
  patches: Deque<Patch<T>> = Deque(),
  room: Size = 0,  // The most patches that it has had since it last gave memory back.
  pub readonly first: Size = 0,
  pub readonly cursor: Size = 0,
  // A patch only brings back the lost rectangles that are here. So untracking needn't search the
  // patches, and leaves nothing behind.
  lost: Lost = Lost(),
}

pub fn Journal.new() -> Journal<T> { Journal {} }

// Adds the patch of the edit that has just been made, in place of those that could be redone.
pub fn Journal.push(edit self, take patch: Patch<T>, contents: Contents<T>) {
  while @patches.size > @cursor - @first and @patches.pop_back() is some(dropped) {
    release(edit @lost, dropped, @first + @patches.size)
  }

  hold(edit @lost, patch, @cursor, contents)
  @patches.push_back(patch)
  @cursor += 1
  @trim()
}

// Drops the oldest patches, up to a number.
pub fn Journal.drop_before(edit self, number: Size) {
  while @first < number and @patches.pop_front() is some(dropped) {
    release(edit @lost, dropped, @first)
    @first += 1
  }

  @trim()
}

// Gives back room that's mostly unused, as it is once a large paste has been dropped.
fn Journal.trim(edit self) {
  @room = max(@room, @patches.size)
  if @patches.size < @room / 4 {
    @patches.shrink_to_fit()
    @room = @patches.size
  }
}

// Undoes or redoes edits, until the cursor is at a number.
pub fn Journal.go_to(edit self, number: Size, edit contents: Contents<T>) -> Replay {
  var edits = List<Edit>(), earlier = Earlier()
  while @cursor != number {
    decreases (@cursor - number).abs()

    is_undo = number < @cursor
    next = if is_undo { @cursor - 1 } else { @cursor }
    edit patch = @patches[next - @first]
    edits.push(
      patch.carry_out(
        edit contents,
        edit @lost,
        edit earlier,
        proof_only(
          Setting {
            from: contents,
            to: contents,
            start: contents.tracker,
            untracked: SpecSet<RectId>(),
          }
        ),
      )
    )
    hold(edit @lost, patch, next, contents)
    @cursor = if is_undo { next } else { next + 1 }
  }

  Replay { edits, report: report_since(earlier, contents.tracker, proof_only(contents.tracker)) }
}

// Makes sure that a lost rectangle never comes back.
pub fn Journal.untrack(edit self, id: RectId) { @lost.swap_remove(id) }

// Notes the lost rectangles that a new patch would bring back.
fn hold<T: Owned>(edit lost: Lost, patch: Patch<T>, number: Int, contents: Contents<T>) {
  :lines(rearrangement) = patch else return
  for id, _ in rearrangement.rects {
    if contents.tracker.get(id) is none { lost[id] = number }
  }
}

// Forgets the lost rectangles that a dropped patch would have brought back.
fn release<T: Owned>(edit lost: Lost, patch: Patch<T>, number: Int) {
  :lines(rearrangement) = patch else return
  for id, _ in rearrangement.rects {
    if lost.get(id) == number { lost.swap_remove(id) }
  }
}
