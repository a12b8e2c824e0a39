// What's true of a step, and of one that's partly taken back.

part of step

// Each of the first patches leads to its level of the path, from the one above.
spec fn lead_down<T: Owned>(patches: [Patch<T>], path: Path<T>, count: Int) -> Bool {
  count <= patches.size and every level in 0..count { patches[level].leads_to(path, level) }
}

// What it restores.
pub spec fn Step.target(self) -> Contents<T> { @kept.path.states[0] }

// It can be carried out on these contents.
pub spec fn Step.is_at(self, contents: Contents<T>, untracked: SpecSet<RectId>) -> Bool {
  @kept.is_at(contents, untracked)
}

pub spec fn Step.keeps(self, id: RectId) -> Bool { @kept.keeps(id) }

// Whether a step from one to the other brings back a lost rectangle.
pub spec fn revives<T: Owned>(from: Contents<T>, to: Contents<T>, id: RectId) -> Bool {
  from.tracker.get(id) is none and to.tracker.get(id) is not none
}

// Each rectangle that a step would bring back is noted under its number, or has been untracked.
pub spec fn holds<T: Owned>(
  lost: Lost,
  number: Int,
  from: Contents<T>,
  to: Contents<T>,
  untracked: SpecSet<RectId>,
) -> Bool {
  every id: RectId {
    untracked.has(id) or lost.get(id) == number or not revives(from, to, id)
  }
}

// The rectangles that have just been lost are noted under the number, and those that came back
// aren't noted any more.
pub spec fn has_held<T: Owned>(
  lost: Lost,
  earlier: Lost,
  number: Int,
  before: Contents<T>,
  after: Contents<T>,
) -> Bool {
  every id: RectId {
    lost.get(id)
      == if revives(after, before, id) {
        some(number)
      } else if revives(before, after, id) {
        none
      } else {
        earlier.get(id)
      }
  }
}

// The lost and the untracked rectangles were tracked once and aren't now, and none is both.
pub spec fn are_gone<T: Owned>(
  lost: Lost,
  untracked: SpecSet<RectId>,
  contents: Contents<T>,
) -> Bool {
  every id: RectId {
    if lost.has(id) or untracked.has(id) {
      contents.tracker.has_issued(id)
        and contents.tracker.get(id) is none
        and lost.has(id) != untracked.has(id)
    }
  }
}

// How things were when an undo or a redo of the step with this number began.
spec data Setting<T: Owned> {
  start: Contents<T>,
  lost: Lost,
  number: Int,
  untracked: SpecSet<RectId>,
}

spec fn Rewind.is_at(
  self,
  kept: Kept<T>,
  level: Int,
  contents: Contents<T>,
  setting: Setting<T>,
) -> Bool {
  @has_come_to(kept, level, level, contents, setting)
}

// The contents are those of a level, apart from the rectangles that are kept below `lowest`.
spec fn Rewind.has_come_to(
  self,
  kept: Kept<T>,
  level: Int,
  lowest: Int,
  contents: Contents<T>,
  setting: Setting<T>,
) -> Bool {
  0 <= level <= kept.path.turns.size
    and contents.has_cells_of(kept.path.states[level])
    and contents.has_issued_all_of(kept.path.states[level])
    and contents.has_issued_just(setting.start)
    and kept.has_waiting(@waiting, lowest)
    and kept.is_in_place(contents, level, lowest, setting.untracked)
    and kept.can_bring_back(@earlier, contents, setting.untracked)
    and recalls(@earlier, contents.tracker, setting.start.tracker)
    and are_gone(setting.lost, setting.untracked, setting.start)
    and @opposite.path.turns.size == kept.path.turns.size - level
    and identical(@opposite.path.states[0], setting.start)
    and @opposite.is_at(contents, setting.untracked)
    and every id: RectId {
      if setting.start.tracker.get(id) is none {
        setting.lost.get(id) == setting.number or not @earlier.has(id)
      } else {
        @opposite.keeps(id) or not kept.keeps(id)
      }
    }
}
