// What it means for a step to keep the right rectangles.

part of kept

// What carrying out a patch does to the lines.
pub spec type Turn = still | lines(Axis, Action)

// Whether a rectangle that follows the turn goes from the one place to the other.
pub spec fn Turn.shifts(self, from: Rect?, to: Rect?) -> Bool {
  opaque

  claim if result { from is not none and to is not none }

  before = from else return false
  after = to else return false
  :lines(axis, action) = self else return before == after
  can_follow(span_of(before, axis), action)
    and follow(span_of(before, axis), action) == span_of(after, axis)
    and span_of(before, axis.other()) == span_of(after, axis.other())
}

// Each rectangle that the turn shifts to its place in `wanted` has gone there.
pub spec fn Turn.has_shifted<T: Owned>(
  self,
  before: Contents<T>,
  after: Contents<T>,
  wanted: Contents<T>,
) -> Bool {
  every id: RectId {
    if @shifts(before.tracker.get(id), wanted.tracker.get(id)) {
      after.tracker.get(id) == wanted.tracker.get(id)
    }
  }
}

// An edit that has been made, and the turn that takes it back.
pub spec data Made<T: Owned> { before: Contents<T>, after: Contents<T>, turn: Turn }

// The turn shifts back each rectangle that the edit didn't resize or lose.
pub spec fn Made.is_reported_by(self, report: Report) -> Bool {
  @after.tracker.is_described_by(@before.tracker, report)
    and @after.has_issued_all_of(@before)
    and every id: RectId {
      if @before.tracker.get(id) is none {
        @after.tracker.get(id) is none
      } else {
        report.get(id) is some(:resized(_, _) | :lost(_))
          or @turn.shifts(@after.tracker.get(id), @before.tracker.get(id))
      }
    }
}

// The contents at each level of a step, and the turn that leads to each from the one above.
pub spec data Path<T: Owned> { turns: List<Turn>, states: List<Contents<T>> }

pub spec fn Path.extends(self, earlier: Path<T>, made: Made<T>) -> Bool {
  @turns == earlier.turns + [made.turn] and identical(@states, earlier.states + [made.after])
}

pub spec fn Path.starts_with(self, earlier: Path<T>) -> Bool {
  earlier.turns.size <= @turns.size
    and earlier.states.size <= @states.size
    and (every i in 0..earlier.turns.size { @turns[i] == earlier.turns[i] })
    and every i in 0..earlier.states.size { identical(@states[i], earlier.states[i]) }
}

spec fn Path.rect(self, id: RectId, level: Int) -> Rect? {
  if 0 <= level < @states.size { @states[level].tracker.get(id) } else { none }
}

// A rectangle that wasn't tracked at the start may be kept with any bounds.
spec fn Path.allows(self, id: RectId, keep: Keep) -> Bool {
  0 <= keep.level() < @states.size and match keep {
    :at(_, bounds) | :lost(bounds) => @states[keep.level()].can_track(bounds)
      and (@rect(id, 0) is none or @rect(id, keep.level()) == bounds)
    :gone => @rect(id, 0) is none
  }
}

// The rectangle gets to its place at a level from its place at the one above, if it has one.
spec fn Path.shifts_to(self, id: RectId, level: Int) -> Bool {
  @rect(id, 0) is none
    or @rect(id, level + 1) is none
    or (0 <= level < @turns.size and @turns[level].shifts(@rect(id, level + 1), @rect(id, level)))
}

spec fn all_of(rects: Box<Map<RectId, Keep>>?) -> Map<RectId, Keep> {
  if rects is some(all) { all } else { Map() }
}

spec fn Kept.all(self) -> Map<RectId, Keep> { all_of(@rects) }

pub spec fn Kept.keeps(self, id: RectId) -> Bool { @all().has(id) }

pub spec fn Kept.has_same_path_and_ids_as(self, earlier: Kept<T>) -> Bool {
  identical(@path, earlier.path) and every id: RectId { @keeps(id) == earlier.keeps(id) }
}

spec fn is_by_level(rects: Map<RectId, Keep>) -> Bool {
  every j in 0..rects.size {
    every i in 0..j { rects.value_at(i).level() <= rects.value_at(j).level() }
  }
}

// Whether the rectangle isn't kept at any level below this one.
spec fn Kept.follows_to(self, id: RectId, level: Int) -> Bool {
  if @all().get(id) is some(keep) { keep.level() >= level } else { true }
}

spec fn keep_for(report: Report, id: RectId, level: Size) -> Keep? {
  match report.get(id) {
    some(:lost(bounds)) if level == 0 => :lost(bounds)
    some(:resized(bounds, _) | :lost(bounds)) => :at(level, bounds)
    else => none
  }
}

pub spec fn Kept.has_just_begun(self, start: Contents<T>) -> Bool {
  @path.turns.size == 0 and identical(@path.states, [start])
}

// The step can be taken back from these contents.
pub spec fn Kept.is_at(self, contents: Contents<T>, untracked: SpecSet<RectId>) -> Bool {
  level = @path.turns.size
  contents.has_cells_of(@path.states[level])
    and contents.has_issued_all_of(@path.states[level])
    and every id: RectId { @keeps(id) or @has_in_place(id, contents, level, untracked) }
}

// The rectangle is where it was at a level, unless it needn't be put back.
pub spec fn Kept.has_in_place(
  self,
  id: RectId,
  contents: Contents<T>,
  level: Int,
  untracked: SpecSet<RectId>,
) -> Bool {
  @path.rect(id, 0) is none
    or untracked.has(id)
    or (contents.tracker.get(id) is not none and contents.tracker.get(id) == @path.rect(id, level))
}

// So are all the rectangles but those that are kept below the level `lowest`.
pub spec fn Kept.is_in_place(
  self,
  contents: Contents<T>,
  level: Int,
  lowest: Int,
  untracked: SpecSet<RectId>,
) -> Bool {
  every id: RectId {
    if @follows_to(id, lowest) { @has_in_place(id, contents, level, untracked) }
  }
}

// Those that are in place at the level above this one get here by following its turn.
pub proof fn following_keeps_them_in_place<T: Owned>(
  kept: Kept<T>,
  level: Int,
  before: Contents<T>,
  after: Contents<T>,
  untracked: SpecSet<RectId>,
) {
  require 0 <= level < kept.path.turns.size
  require kept.is_in_place(before, level + 1, level + 1, untracked)
  require kept.path.turns[level].has_shifted(before, after, kept.path.states[level])
  claim kept.is_in_place(after, level, level + 1, untracked)
}

// This many rectangles are kept below the level.
pub spec fn Kept.has_waiting(self, count: Int, level: Int) -> Bool {
  0 <= count <= @all().size
    and every i in 0..@all().size { (i < count) == (@all().value_at(i).level() < level) }
}

// The map has each kept rectangle that has to be put back.
pub spec fn Kept.can_bring_back(
  self,
  earlier: Earlier,
  contents: Contents<T>,
  untracked: SpecSet<RectId>,
) -> Bool {
  every id: RectId {
    if earlier.has(id) {
      contents.tracker.has_issued(id)
    } else {
      not @keeps(id) or @path.rect(id, 0) is none or untracked.has(id)
    }
  }
}

// The contents only differ in rectangles that are kept, and are in the map.
pub spec fn Kept.has_only_moved(
  self,
  earlier: Earlier,
  before: Contents<T>,
  after: Contents<T>,
) -> Bool {
  after.differs_only_in_rects(before) and after.has_issued_just(before) and every id: RectId {
    after.tracker.get(id) == before.tracker.get(id) or (@keeps(id) and earlier.has(id))
  }
}
