// What it takes to reverse one step, which is an edit or a group of them. Carrying it out turns it
// into the step that reverses it, so undo and redo work in the same way.

import ./contents { Contents }
import ./grid { Rect }
import ./kept { Kept, Lost, Made, Path }
import ./patch { Patch, leads_between_any_like }
import ./replay { Earlier, Edit, Replay, is_report_of, note_changes, recalls, report_since }
import ./tracker { RectId, Report }

pub type Step<T: Owned> { patches: Patches<T>, pub readonly kept: Kept<T> }
  claim @patches.list().size > 0 and lead_down(@patches.list(), @kept.path, @patches.list().size)
  claim @patches.list().size == @kept.path.turns.size

// In the order of their edits. Most steps have one, and then take no memory of their own.
type Patches<T: Owned> = one(Patch<T>) | many(List<Patch<T>>)

spec fn Patches.list(self) -> [Patch<T>] {
  match self {
    :one(patch) => [patch]
    :many(patches) => patches
  }
}

inline fn Patches.size(self) -> Size {
  if self is :many(patches) { patches.size } else { 1 }
}

inline fn Patches.at(self, index: Int) -> edit Patch<T> {
  match edit self {
    :one(patch) => patch
    :many(patches) => patches[index]
  }
}

inline fn Patches.push(edit self, take patch: Patch<T>) {
  claim identical(@list(), (old self).list() + [old patch])

  if edit self is :many(patches) { return patches.push(patch) }
  :one(first) = replace(edit self, :many([])) else never
  self = :many([first, patch])
}

// Each of the first patches leads to its level of the path, from the one above.
spec fn lead_down<T: Owned>(patches: [Patch<T>], path: Path<T>, count: Int) -> Bool {
  count <= patches.size and every level in 0..count { patches[level].leads_to(path, level) }
}

// Begins a step with the edit that gave a report. It has this number in `lost`.
internal inline fn Step.new(
  take patch: Patch<T>,
  report: Report,
  edit lost: Lost,
  number: Int,
  made: ProofOnly<Made<T>>,
) -> Step<T> {
  proved require patch.reverses(made, report)
  claim identical(result.target(), made.before) and result.is_at(made.after, SpecSet<RectId>())
  claim has_held(lost, old lost, number, made.before, made.after)

  var kept = Kept<T>.new(proof_only(made.before))
  if kept.add_edit(0, report, made, proof_only(SpecSet<RectId>())) {
    hold(edit lost, number, report)
  }

  Step { patches: :one(patch), kept }
}

// Adds another edit to it.
internal inline fn Step.extend(
  edit self,
  take patch: Patch<T>,
  report: Report,
  edit lost: Lost,
  number: Int,
  made: ProofOnly<Made<T>>,
  untracked: ProofOnly<SpecSet<RectId>>,
) {
  proved require patch.reverses(made, report) and @is_at(made.before, untracked)
  proved require are_gone(lost, untracked, made.before)
  claim identical(@target(), (old self).target()) and @is_at(made.after, untracked)
  claim has_held(lost, old lost, number, made.before, made.after)

  level = @patches.size()
  proof leads_between_any_like(patch, made.after, made.before, made.after, @kept.path.states[level])
  if @kept.add_edit(level, report, made, untracked) { hold(edit lost, number, report) }
  @patches.push(patch)
}

fn hold(edit lost: Lost, number: Int, report: Report) {
  claim every id: RectId {
    lost.get(id) == if report.get(id) is some(:lost(_)) { some(number) } else { (old lost).get(id) }
  }

  for id, change in report {
    if change is :lost(_) { lost[id] = number }
  }
}

// Gives back the room for more edits and rectangles.
pub inline fn Step.shrink_to_fit(edit self) {
  claim identical(self, old self)

  // Shrinking a list copies it, and a long one's spare room takes no memory until it's used.
  if edit @patches is :many(patches) and patches.size < 4096 { patches.shrink_to_fit() }
  @kept.shrink_to_fit()
}

// Makes the step do to a rectangle what it would with these bounds, whatever bounds it's given
// later. Returns false, and keeps nothing, if that's to lose it at once.
internal fn Step.pin(
  edit self,
  id: RectId,
  bounds: Rect,
  contents: ProofOnly<Contents<T>>,
  untracked: ProofOnly<SpecSet<RectId>>,
) -> Bool {
  proved require @is_at(contents, untracked)
  proved require contents.tracker.get(id) == bounds and not untracked.has(id)
  claim identical(@target(), (old self).target()) and @is_at(contents, untracked)
  claim if result { @keeps(id) } else { @target().tracker.get(id) is none }

  if @kept.has(id) { return true }
  level = @patches.size()
  if @patches.at(level - 1).loses(bounds, contents, proof_only(@kept.path.states[level - 1])) {
    return false
  }

  @kept.pin(level, id, bounds)
  true
}

// Takes back its edits, last first. It has this number in `lost`, which it brings up to date.
internal fn Step.carry_out(
  edit self,
  edit contents: Contents<T>,
  edit lost: Lost,
  number: Int,
  untracked: ProofOnly<SpecSet<RectId>>,
) -> Replay {
  proved require @is_at(contents, untracked) and are_gone(lost, untracked, contents)
  proved require holds(lost, number, contents, @target(), untracked)
  claim contents.continues((old self).target(), untracked)
    and contents.has_issued_just(old contents)
  claim identical(@target(), old contents) and @is_at(contents, untracked)
  claim is_report_of(result.report, old contents.tracker, contents.tracker)
  claim has_held(lost, old lost, number, old contents, contents)
  claim every id: RectId {
    not revives(old contents, contents, id) or (old lost).get(id) == number
  }

  start: ProofOnly<Contents<T>> = proof_only(contents)
  count = @patches.size()
  var (opposite, earlier) = @kept.begin_opposite(contents, lost, number)
  var waiting = @kept.put_back(count, @kept.size(), edit contents, earlier, untracked)
  var edits = List<Edit>()
  edits.reserve_exact(count)
  for level in reverse 0..count {
    before: ProofOnly<Contents<T>> = proof_only(contents)
    edit patch = @patches.at(level)
    (done, report) = patch.carry_out(edit contents, proof_only(@kept.path.states[level]))
    made: ProofOnly<Made<T>> = proof_only(Made { before, after: contents, turn: patch.turn() })
    edits.push(done)
    note_changes(edit earlier, report)
    _ = opposite.add_edit(count - 1 - level, report, made, untracked)
    waiting = @kept.put_back(level, waiting, edit contents, earlier, untracked)
  }

  if edit @patches is :many(patches) { patches.reverse() }
  opposite.shrink_to_fit()
  @kept = opposite
  report = report_since(earlier, contents.tracker, proof_only(start.tracker))
  for id, change in report {
    if change is :lost(_) { lost[id] = number }
    if change is :back(_) { lost.swap_remove(id) }
  }

  Replay { edits, report }
}

// What it restores.
pub spec fn Step.target(self) -> Contents<T> { @kept.path.states[0] }

// It can be carried out on these contents.
pub spec fn Step.is_at(self, contents: Contents<T>, untracked: SpecSet<RectId>) -> Bool {
  @kept.is_at(contents, untracked)
}

pub spec fn Step.keeps(self, id: RectId) -> Bool { @kept.keeps(id) }

// Whether a step from one to the other brings back a lost rectangle.
pub spec fn revives<T: Owned>(from: Contents<T>, to: Contents<T>, id: RectId) -> Bool {
  from.tracker.get(id) is none and to.tracker.get(id) is not none
}

// Each rectangle that a step would bring back is noted under its number, or has been untracked.
pub spec fn holds<T: Owned>(
  lost: Lost,
  number: Int,
  from: Contents<T>,
  to: Contents<T>,
  untracked: SpecSet<RectId>,
) -> Bool {
  every id: RectId {
    untracked.has(id) or lost.get(id) == number or not revives(from, to, id)
  }
}

// The rectangles that have just been lost are noted under the number, and those that came back
// aren't noted any more.
pub spec fn has_held<T: Owned>(
  lost: Lost,
  earlier: Lost,
  number: Int,
  before: Contents<T>,
  after: Contents<T>,
) -> Bool {
  every id: RectId {
    lost.get(id)
      == if revives(after, before, id) {
        some(number)
      } else if revives(before, after, id) {
        none
      } else {
        earlier.get(id)
      }
  }
}

// The lost and the untracked rectangles were tracked once and aren't now, and none is both.
pub spec fn are_gone<T: Owned>(
  lost: Lost,
  untracked: SpecSet<RectId>,
  contents: Contents<T>,
) -> Bool {
  every id: RectId {
    if lost.has(id) or untracked.has(id) {
      contents.tracker.has_issued(id)
        and contents.tracker.get(id) is none
        and lost.has(id) != untracked.has(id)
    }
  }
}
