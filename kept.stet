// The rectangles that a step has to put back. The others only shifted, so they get their bounds
// back by following the opposites of its edits.
//
// A rectangle is kept once, when it's first resized, lost or given new bounds. Whatever happens to
// it later in the step doesn't matter, since taking the step back passes that moment afterward.
//
// A *level* is a moment in the step, and is the number of its edits that had been made by then.

part proofs/kept

import ./action { Action }
import ./contents { Contents }
import ./follow { can_follow, follow }
import ./grid { Axis, Rect, span_of }
import ./lost_rects { Lost }
import ./replay { Earlier, recalls }
import ./tracker { RectId, Report }

// What becomes of a rectangle as the step is taken back.
type Keep =
  | at(level: Size, bounds: Rect)
  // The step's first edit lost it. So once it's back, it's newer than the opposite step.
  | lost(bounds: Rect)
  // It ends up lost, whatever bounds it has, because a later edit of the opposite step lost it.
  | gone

fn Keep.level(self) -> Size {
  if self is :at(level, _) { level } else { 0 }
}

pub type Kept<T: Owned> {
  // Lowest level first. Most steps keep nothing, and the Box keeps those small.
  rects: Box<Map<RectId, Keep>>? = none,
  pub readonly path: ProofOnly<Path<T>>,
}
  claim @path.states.size == @path.turns.size + 1 and is_by_level(@all())
  claim every id: RectId {
    if @all().get(id) is some(keep) { @path.allows(id, keep) }
  }
  claim every id: RectId, level: Int {
    if 0 <= level < @path.turns.size and @follows_to(id, level + 1) { @path.shifts_to(id, level) }
  }

// Begins a step that has no edits yet.
pub fn Kept.new(start: ProofOnly<Contents<T>>) -> Kept<T> {
  claim result.has_just_begun(start) and every id: RectId { not result.keeps(id) }

  Kept { path: proof_only(Path { turns: [], states: [start] }) }
}

pub fn Kept.has(self, id: RectId) -> Bool {
  claim result == @keeps(id)

  @rects is some(rects) and rects.has(id)
}

pub fn Kept.size(self) -> Size {
  claim result == @all().size

  @rects?.size else 0
}

// Keeps a rectangle, unless it's kept already.
inline fn add(edit rects: Box<Map<RectId, Keep>>?, id: RectId, keep: Keep) {
  spec before = all_of(old rects)

  proved require is_by_level(all_of(rects))
    and every other: RectId { (all_of(rects).get(other)?.level() else 0) <= keep.level() }
  claim is_by_level(all_of(rects)) and every other: RectId {
    all_of(rects).get(other)
      == if other == id and not before.has(id) { some(keep) } else { before.get(other) }
  }

  if rects is none { rects = Box.of(Map()) }
  edit all = rects else never
  _ = all.position_or_insert(id, keep)
}

// Adds the edit that gave a report, and keeps the rectangles that it resized or lost. Returns false
// if it lost none.
internal inline fn Kept.add_edit(
  edit self,
  level: Size,
  report: Report,
  made: ProofOnly<Made<T>>,
  untracked: ProofOnly<SpecSet<RectId>>,
) -> Bool {
  proved require level == @path.turns.size and @is_at(made.before, untracked)
  proved require made.is_reported_by(report)
  proved require every id: RectId { made.before.tracker.get(id) is none or not untracked.has(id) }
  claim @is_at(made.after, untracked) and @path.extends(old @path, made)
  claim every id: RectId { @keeps(id) or not (old self).keeps(id) }
  claim result or every id: RectId { report.get(id) is not some(:lost(_)) }

  has_lost = not report.is_empty() and add_reshaped(edit @rects, level, report)
  @path = proof_only(Path { turns: @path.turns + [made.turn], states: @path.states + [made.after] })
  has_lost
}

fn add_reshaped(edit rects: Box<Map<RectId, Keep>>?, level: Size, report: Report) -> Bool {
  spec before = all_of(old rects)

  proved require is_by_level(all_of(rects))
    and every id: RectId { (all_of(rects).get(id)?.level() else 0) <= level }
  claim is_by_level(all_of(rects))
  claim every id: RectId {
    all_of(rects).get(id) == (before.get(id) else keep_for(report, id, level))
  }

  claim result or every id: RectId { report.get(id) is not some(:lost(_)) }

  spec first = all_of(rects)
  var has_lost = false
  for id, change in report {
    invariant is_by_level(all_of(rects)) and every other: RectId {
      all_of(rects).get(other)
        == if _rest.has(other) {
          first.get(other)
        } else {
          first.get(other) else keep_for(report, other, level)
        }
    }

    invariant has_lost
      or every other: RectId { _rest.has(other) or report.get(other) is not some(:lost(_)) }

    match change {
      :moved(_, _) => {}
      :resized(bounds, _) => add(edit rects, id, :at(level, bounds))
      :lost(bounds) => {
        add(edit rects, id, if level == 0 { :lost(bounds) } else { :at(level, bounds) })
        has_lost = true
      }
    }
  }

  has_lost
}

// Keeps the bounds that a rectangle has after the step's last edit, so that it can be given others.
internal fn Kept.add_at_end(edit self, level: Size, id: RectId, bounds: Rect) {
  proved require level == @path.turns.size and (@keeps(id) or @path.allows(id, :at(level, bounds)))
  claim identical(@path, old @path)
  claim every other: RectId { @keeps(other) == (other == id or (old self).keeps(other)) }

  add(edit @rects, id, :at(level, bounds))
}

// Gives back the room for more rectangles.
pub inline fn Kept.shrink_to_fit(edit self) {
  claim @has_same_path_and_ids_as(old self)

  if edit @rects is some(rects) { rects.shrink_to_fit() }
}

// Begins the opposite of the step that has this number. That keeps the same rectangles, as they are
// now, apart from those that have been untracked. It also returns how those are now.
internal fn Kept.begin_opposite(
  self,
  contents: Contents<T>,
  lost: Lost,
  number: Int,
) -> (Kept<T>, Earlier) {
  claim result.0.has_just_begun(contents) and recalls(result.1, contents.tracker, contents.tracker)
  claim every id: RectId {
    is_tracked = contents.tracker.get(id) is not none
    result.1.has(id) == (@keeps(id) and (is_tracked or lost.get(id) == number))
      and (result.0.keeps(id) or not (@keeps(id) and is_tracked))
  }

  var earlier = Earlier()
  rects = @rects else return (Kept.new(proof_only(contents)), earlier)
  var opposite = Map<RectId, Keep>()
  opposite.reserve(rects.size)
  earlier.reserve(rects.size)
  for id, keep in rects {
    invariant every other: RectId {
      now = contents.tracker.get(other)
      is_done = rects.has(other) and not _rest.has(other)
      earlier.get(other)
          == (if is_done and (now is not none or lost.get(other) == number) {
            some(now)
          } else {
            none
          })
        and match now {
          some(bounds) => opposite.get(other)
            == if is_done { some(Keep.at(0, bounds)) } else { none }
          none => opposite.get(other) is none | some(:gone)
        }
    }

    now = contents.tracker.get(id)
    if now is some(bounds) {
      opposite[id] = :at(0, bounds)
    } else if lost.get(id) != number {
      continue
    } else if keep is not :lost(_) {
      opposite[id] = :gone
    }

    earlier[id] = now
  }

  path: ProofOnly<Path<T>> = proof_only(Path { turns: [], states: [contents] })
  (Kept { rects: if opposite.is_empty() { none } else { Box.of(opposite) }, path }, earlier)
}

// Puts back the rectangles that it keeps at a level, which are the last of the first `waiting`.
// Returns how many are left. Those that aren't in `earlier` have been untracked.
internal inline fn Kept.put_back(
  self,
  level: Size,
  waiting: Size,
  edit contents: Contents<T>,
  earlier: Earlier,
  untracked: ProofOnly<SpecSet<RectId>>,
) -> Size {
  proved require level <= @path.turns.size and contents.has_lines_like(@path.states[level])
  proved require @has_waiting(waiting, level + 1)
    and @is_in_place(contents, level, level + 1, untracked)
  proved require @can_bring_back(earlier, contents, untracked)
  claim @has_waiting(result, level) and @is_in_place(contents, level, level, untracked)
  claim @has_only_moved(earlier, old contents, contents)

  rects = @rects else return 0
  var left = waiting
  while left > 0 and rects.value_at(left - 1).level() == level {
    invariant left <= waiting and @has_only_moved(earlier, old contents, contents)
    invariant @is_in_place(contents, level, level + 1, untracked)
    invariant every i in left..waiting {
      rects.value_at(i).level() == level
        and @has_in_place(rects.key_at(i), contents, level, untracked)
    }

    decreases left

    left -= 1
    id = rects.key_at(left)
    if not earlier.has(id) { continue }
    match rects.value_at(left) {
      :at(_, bounds) | :lost(bounds) => contents.put_back_rect(id, bounds)
      :gone => _ = contents.untrack(id)
    }
  }

  left
}

// Forgets the lost rectangles that the step with this number would have brought back, and returns
// them.
pub inline fn Kept.release(self, edit lost: Lost, number: Int) -> List<RectId> {
  claim every id: RectId {
    lost.get(id) == (old lost).get(id) or (not lost.has(id) and (old lost).get(id) == number)
  }

  var released = List<RectId>()
  for id, _ in @rects else return released {
    if lost.get(id) == number {
      lost.swap_remove(id)
      released.push(id)
    }
  }

  released
}
