// What it takes to reverse one step, which is an edit or a group of them. Carrying it out turns it
// into the step that reverses it, so undo and redo work in the same way.

part proofs/step

import ./contents { Contents }
import ./grid { Rect }
import ./kept { Kept, Made, Path, following_keeps_them_in_place }
import ./lost_rects { Lost, update_lost }
import ./patch { Patch, leads_between_any_like }
import ./replay { Earlier, Edit, Replay, is_report_of, note_changes, recalls, report_since }
import ./tracker { RectId, Report }

pub type Step<T: Owned> { patches: Patches<T>, pub readonly kept: Kept<T> }
  claim @patches.list().size > 0 and lead_down(@patches.list(), @kept.path, @patches.list().size)
  claim @patches.list().size == @kept.path.turns.size

// In the order of their edits. Most steps have one, and then take no memory of their own.
type Patches<T: Owned> = one(Patch<T>) | many(List<Patch<T>>)

spec fn Patches.list(self) -> [Patch<T>] {
  match self {
    :one(patch) => [patch]
    :many(patches) => patches
  }
}

inline fn Patches.size(self) -> Size {
  if self is :many(patches) { patches.size } else { 1 }
}

inline fn Patches.at(self, index: Int) -> edit Patch<T> {
  match edit self {
    :one(patch) => patch
    :many(patches) => patches[index]
  }
}

fn Patches.last(self) -> read Patch<T> {
  proved require @list().size > 0
  claim identical(result, @list()[@list().size - 1])

  match self {
    :one(patch) => patch
    :many(patches) => patches[patches.size - 1]
  }
}

inline fn Patches.push(edit self, take patch: Patch<T>) {
  claim identical(@list(), (old self).list() + [old patch])

  if edit self is :many(patches) { return patches.push(patch) }
  :one(first) = replace(edit self, :many([])) else never
  self = :many([first, patch])
}

inline fn Patches.reverse(edit self) {
  spec before = (old self).list()

  claim @list().size == before.size
    and every i in 0..before.size { identical(@list()[i], before[before.size - 1 - i]) }

  if edit self is :many(patches) { patches.reverse() }
}

// Begins a step with the edit that gave a report. It has this number in `lost`.
internal inline fn Step.new(
  take patch: Patch<T>,
  report: Report,
  edit lost: Lost,
  number: Int,
  made: ProofOnly<Made<T>>,
) -> Step<T> {
  proved require patch.reverses(made, report)
  claim identical(result.target(), made.before) and result.is_at(made.after, SpecSet<RectId>())
  claim has_held(lost, old lost, number, made.before, made.after)

  var kept = Kept<T>.new(proof_only(made.before))
  if kept.add_edit(0, report, made, proof_only(SpecSet<RectId>())) {
    update_lost(edit lost, number, report)
  }

  Step { patches: :one(patch), kept }
}

// Adds another edit to it.
internal inline fn Step.extend(
  edit self,
  take patch: Patch<T>,
  report: Report,
  edit lost: Lost,
  number: Int,
  made: ProofOnly<Made<T>>,
  untracked: ProofOnly<SpecSet<RectId>>,
) {
  proved require patch.reverses(made, report) and @is_at(made.before, untracked)
  proved require are_gone(lost, untracked, made.before)
  claim identical(@target(), (old self).target()) and @is_at(made.after, untracked)
  claim has_held(lost, old lost, number, made.before, made.after)

  level = @patches.size()
  proof leads_between_any_like(patch, made.after, made.before, made.after, @kept.path.states[level])
  if @kept.add_edit(level, report, made, untracked) { update_lost(edit lost, number, report) }
  @patches.push(patch)
}

// Gives back the room for more edits and rectangles.
pub inline fn Step.shrink_to_fit(edit self) {
  claim @kept.has_same_path_and_ids_as(old @kept)

  // Shrinking a list copies it, and a long one's spare room takes no memory until it's used.
  if edit @patches is :many(patches) and patches.size < 4096 { patches.shrink_to_fit() }
  @kept.shrink_to_fit()
}

// Whether the first thing that it does would lose a rectangle that has these bounds, and that it
// doesn't keep.
internal inline fn Step.would_lose(
  self,
  _id: RectId,
  bounds: Rect,
  contents: ProofOnly<Contents<T>>,
  untracked: ProofOnly<SpecSet<RectId>>,
) -> Bool {
  proved require @is_at(contents, untracked) and not @keeps(_id)
  proved require contents.tracker.get(_id) == bounds and not untracked.has(_id)
  claim if result { @target().tracker.get(_id) is none }

  level = @patches.size()
  from: ProofOnly<Contents<T>> = proof_only(@kept.path.states[level])
  to: ProofOnly<Contents<T>> = proof_only(@kept.path.states[level - 1])
  prove @patches.list()[level - 1].leads_to(@kept.path, level - 1)
  @patches.last().loses(bounds, from, to)
}

// Makes the step do to a rectangle what it would with these bounds, whatever bounds it's given
// later.
internal inline fn Step.pin(
  edit self,
  id: RectId,
  bounds: Rect,
  contents: ProofOnly<Contents<T>>,
  untracked: ProofOnly<SpecSet<RectId>>,
) {
  proved require @is_at(contents, untracked)
  proved require contents.tracker.get(id) == bounds and not untracked.has(id)
  claim identical(@target(), (old self).target()) and @is_at(contents, untracked)
  claim identical(@kept.path, old @kept.path)
  claim every other: RectId { @keeps(other) == (other == id or (old self).keeps(other)) }

  @kept.add_at_end(@patches.size(), id, bounds)
}

// Takes back its edits, last first. It has this number in `lost`, which it brings up to date.
internal fn Step.carry_out(
  edit self,
  edit contents: Contents<T>,
  edit lost: Lost,
  number: Int,
  untracked: ProofOnly<SpecSet<RectId>>,
) -> Replay {
  proved require @is_at(contents, untracked) and are_gone(lost, untracked, contents)
  proved require holds(lost, number, contents, @target(), untracked)
  claim contents.continues((old self).target(), untracked)
    and contents.has_issued_just(old contents)
  claim identical(@target(), old contents) and @is_at(contents, untracked)
  claim is_report_of(result.report, old contents.tracker, contents.tracker)
  claim has_held(lost, old lost, number, old contents, contents)
  claim every id: RectId {
    not revives(old contents, contents, id) or (old lost).get(id) == number
  }

  setting: ProofOnly<Setting<T>> = proof_only(Setting { start: contents, lost, number, untracked })
  count = @patches.size()
  var rewind = Rewind.begin(@kept, count, edit contents, lost, number, setting)
  var edits = List<Edit>()
  edits.reserve_exact(count)
  for level in reverse 0..count {
    invariant rewind.is_at(@kept, level, contents, setting) and identical(@kept, old @kept)
    invariant @patches.list().size == count and lead_down(@patches.list(), @kept.path, level)
    invariant every i in level..count {
      @patches.list()[i].leads_to(rewind.opposite.path, count - 1 - i)
    }

    edits.push(rewind.pass(edit @patches.at(level), @kept, level, count, edit contents, setting))
  }

  report = report_since(rewind.earlier, contents.tracker, proof_only(setting.start.tracker))
  update_lost(edit lost, number, report)
  @patches.reverse()
  @kept = take rewind.opposite
  @kept.shrink_to_fit()
  Replay { edits, report }
}

// How far a step has been taken back.
data Rewind<T: Owned> {
  opposite: Kept<T>,  // What the step that reverses this one will keep.
  earlier: Earlier,
  waiting: Size,  // How many rectangles haven't been put back yet.
}

inline fn Rewind.begin(
  kept: Kept<T>,
  count: Size,
  edit contents: Contents<T>,
  lost: Lost,
  number: Int,
  setting: ProofOnly<Setting<T>>,
) -> Rewind<T> {
  proved require count == kept.path.turns.size and kept.is_at(contents, setting.untracked)
  proved require identical(setting.start, contents)
    and identical(setting.lost, lost)
    and setting.number == number
  proved require are_gone(lost, setting.untracked, contents)
  proved require holds(lost, number, contents, kept.path.states[0], setting.untracked)
  claim result.is_at(kept, count, contents, setting)

  (opposite, earlier) = kept.begin_opposite(contents, lost, number)
  var rewind = Rewind { opposite, earlier, waiting: kept.size() }
  rewind.put_back(kept, count, edit contents, setting)
  rewind
}

// Carries out the patch that leads to a level, and returns the edit that it made.
inline fn Rewind.pass(
  edit self,
  edit patch: Patch<T>,
  kept: Kept<T>,
  level: Size,
  count: Size,
  edit contents: Contents<T>,
  setting: ProofOnly<Setting<T>>,
) -> Edit {
  proved require count == kept.path.turns.size and patch.leads_to(kept.path, level)
  proved require @is_at(kept, level + 1, contents, setting)
  claim @is_at(kept, level, contents, setting) and patch.leads_to(@opposite.path, count - 1 - level)
  claim @opposite.path.starts_with(old @opposite.path)

  before: ProofOnly<Contents<T>> = proof_only(contents)
  to: ProofOnly<Contents<T>> = proof_only(kept.path.states[level])
  proof leads_between_any_like(patch, kept.path.states[level + 1], to, contents, to)
  (done, report) = patch.carry_out(edit contents, to)
  proof {
    following_keeps_them_in_place(kept, level, before, contents, setting.untracked)
    leads_between_any_like(
      patch,
      contents,
      before,
      contents,
      @opposite.path.states[count - 1 - level],
    )
  }

  made: ProofOnly<Made<T>> = proof_only(patch.made(before, contents))
  note_changes(edit @earlier, report)
  _ = @opposite.add_edit(count - 1 - level, report, made, proof_only(setting.untracked))
  @put_back(kept, level, edit contents, setting)
  done
}

inline fn Rewind.put_back(
  edit self,
  kept: Kept<T>,
  level: Size,
  edit contents: Contents<T>,
  setting: ProofOnly<Setting<T>>,
) {
  proved require @has_come_to(kept, level, level + 1, contents, setting)
  claim @is_at(kept, level, contents, setting) and identical(@opposite, old @opposite)

  @waiting = kept.put_back(level, @waiting, edit contents, @earlier, proof_only(setting.untracked))
}
