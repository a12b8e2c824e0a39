// What's true of the slots, the groups and the report partway through an edit, and some lemmas.

part of tracker

// The rectangle in a slot, unless it has been forgotten.
spec fn Tracker.rect_in(self, slot: Int) -> Rect? {
  if not (0 <= slot < @tops.size and has_bit(@groups[slot / group_size].live, slot % group_size)) {
    return none
  }

  Extent { left, height, width } = @extents.value_at(slot)
  Rect { top: @tops[slot], left, height, width }
}

spec fn Tracker.rect_of(self, id: RectId) -> Rect? {
  if @extents.position(id) is some(slot) { @rect_in(slot) } else { none }
}

spec fn Tracker.is_marked(self, slot: Int) -> Bool {
  0 <= slot < @tops.size and has_bit(@groups[slot / group_size].changed, slot % group_size)
}

spec fn has_rows(rect: Rect) -> Bool {
  rect.top >= 0 and rect.height > 0 and rect.top + rect.height <= Int.max_value()
}

spec fn is_in_rows(rect: Rect?, rows: Span) -> Bool {
  own = rect else return true
  rows.start <= own.top < own.top + own.height <= rows.start + rows.count
}

// Each group's rows include those of its rectangles.
pub spec fn Tracker.is_measured(self) -> Bool {
  (every group in @groups { group.rows.is_valid() })
    and every slot in 0..@tops.size { is_in_rows(@rect_in(slot), @groups[slot / group_size].rows) }
}

// No group reaches past this many rows, so shifting one can't overflow.
pub spec fn Tracker.ends_by(self, rows: Int) -> Bool {
  every group in @groups { group.ends_by(rows) }
}

spec fn Group.ends_by(self, rows: Int) -> Bool { @rows.start + @rows.count <= rows }

spec fn Tracker.is_bounded_like(self, earlier: Tracker) -> Bool {
  @is_measured() and every rows: Int {
    if earlier.ends_by(rows) { @ends_by(rows) }
  }
}

spec fn Tracker.is_equivalent_to(self, earlier: Tracker) -> Bool {
  @is_bounded_like(earlier)
    and @issued == earlier.issued
    and every id: RectId { @rect_of(id) == earlier.rect_of(id) }
}

spec fn Tracker.has_added(self, earlier: Tracker, id: RectId, rect: Rect) -> Bool {
  @is_measured()
    and (every rows: Int {
      if earlier.ends_by(rows) and rect.top + rect.height <= rows { @ends_by(rows) }
    })
    and every other: RectId {
      @rect_of(other) == if other == id { some(rect) } else { earlier.rect_of(other) }
    }
}

spec fn Tracker.is_listed_by(self, live: [LiveRect]) -> Bool {
  have_distinct_ids(live)
    and (every one in live { @rect_of(one.id) == one.rect })
    and every id: RectId {
      @rect_of(id) is none or any one in live { one.id == id }
    }
}

spec fn have_distinct_ids(live: [LiveRect]) -> Bool {
  every j in 0..live.size {
    every i in 0..j { live[i].id != live[j].id }
  }
}

spec fn have_same_keys<V>(a: Map<RectId, V>, b: Map<RectId, V>) -> Bool {
  a.size == b.size and every slot in 0..a.size { a.key_at(slot) == b.key_at(slot) }
}

spec fn Tracker.has_keys_of(self, earlier: Tracker) -> Bool {
  have_same_keys(@extents, earlier.extents) and @issued == earlier.issued
}

// All the groups but one are as they were.
spec fn Tracker.has_groups_of(self, earlier: Tracker, index: Int) -> Bool {
  @groups.size == earlier.groups.size
    and every other in 0..@groups.size { other == index or @groups[other] == earlier.groups[other] }
}

spec fn Tracker.has_stored(self, earlier: Tracker, slot: Int, rect: Rect?) -> Bool {
  @has_keys_of(earlier)
    and @has_groups_of(earlier, slot / group_size)
    and (every index, group in @groups {
      group.rows == earlier.groups[index].rows and group.changed == earlier.groups[index].changed
    })
    and every other in 0..@tops.size {
      @rect_in(other) == if other == slot { rect } else { earlier.rect_in(other) }
    }
}

spec fn Tracker.differs_only_in_marks(self, earlier: Tracker) -> Bool {
  identical(@extents, earlier.extents)
    and @tops == earlier.tops
    and @issued == earlier.issued
    and every index, group in @groups {
      group.rows == earlier.groups[index].rows and group.live == earlier.groups[index].live
    }
}

spec fn is_template_entry(entry: Change?, extent: Extent) -> Bool {
  entry is some(:moved(before, after))
    and extent_of(before) == extent
    and extent_of(after) == extent
}

spec fn is_template(template: Report, extents: Map<RectId, Extent>) -> Bool {
  template.size <= extents.size and every slot in 0..template.size {
    template.key_at(slot) == extents.key_at(slot)
      and is_template_entry(template.value_at(slot), extents.value_at(slot))
  }
}

// A report that's being made has only the tracker's ids, and the first few are in their slots.
spec fn Tracker.is_report(self, report: Report, copied: Int) -> Bool {
  0 <= copied <= min(report.size, @tops.size)
    and (every slot in 0..copied { report.key_at(slot) == @extents.key_at(slot) })
    and every id: RectId {
      if report.has(id) { @extents.has(id) }
    }
}

pub spec fn can_edit(rows: Int, axis: Axis, action: Action) -> Bool {
  action.is_within(Int.max_value())
    and (axis is :columns or (action.is_within(rows) and rows + action.growth() <= Int.max_value()))
}

pub spec fn rows_after(rows: Int, axis: Axis, action: Action) -> Int {
  if axis is :rows { rows + action.growth() } else { rows }
}

spec fn Tracker.can_all_follow(self, axis: Axis, action: Action) -> Bool {
  action.is_within(Int.max_value()) and every slot in 0..@tops.size {
    if @rect_in(slot) is some(rect) { can_follow(span_of(rect, axis), action) }
  }
}

// A group that an action shifts as a whole has all its rectangles marked, or none if it stays put.
spec fn is_marked_as_one(group: Group, axis: Axis, action: Action) -> Bool {
  if axis is :rows
      and group.rows.is_valid()
      and action.is_within(Int.max_value())
      and action.shift_of(group.rows) is some(distance) {
    group.changed == if distance != 0 { group.live } else { 0 }
  } else {
    true
  }
}

// Only a rectangle that's still tracked is marked, and one that isn't marked doesn't change.
spec fn is_mark_right(rect: Rect?, is_marked: Bool, axis: Axis, action: Action) -> Bool {
  own = rect else return not is_marked
  can_follow(span_of(own, axis), action) and (is_marked or is_outcome(own, axis, action, own, none))
}

// All that an edit has for one slot.
spec data View { rect: Rect?, is_marked: Bool, entry: Change? }

spec fn Tracker.view(self, report: Report, slot: Int) -> View {
  entry: Change? = if 0 <= slot < @tops.size { report.get(@extents.key_at(slot)) } else { none }
  View { rect: @rect_in(slot), is_marked: @is_marked(slot), entry }
}

// The slot's entry, once those that aren't marked have been dropped.
spec fn View.reported(self) -> Change? {
  if @is_marked { @entry } else { none }
}

spec fn View.is_waiting(self, is_copied: Bool, axis: Axis, action: Action) -> Bool {
  is_mark_right(@rect, @is_marked, axis, action) and @is_untouched(is_copied)
}

spec fn View.is_untouched(self, is_copied: Bool) -> Bool {
  if not is_copied { return @entry is none }
  rect = @rect else return true
  is_template_entry(@entry, extent_of(rect))
}

spec fn View.is_done(self, before: Rect?, is_copied: Bool, axis: Axis, action: Action) -> Bool {
  (@is_marked or is_copied or @entry is none) and match before {
    none => @rect is none and not @is_marked
    some(rect) => is_outcome(rect, axis, action, @rect, @reported())
  }
}

spec fn Tracker.is_ready(
  self,
  index: Int,
  report: Report,
  copied: Int,
  axis: Axis,
  action: Action,
) -> Bool {
  0 <= index < @groups.size and @is_report(report, copied) and every slot in 0..@tops.size {
    slot / group_size != index or @view(report, slot).is_waiting(slot < copied, axis, action)
  }
}

// A group's slots before `end` are done, and all other slots are as they were.
spec fn Tracker.has_updated(
  self,
  earlier: Tracker,
  index: Int,
  end: Int,
  report: Report,
  earlier_report: Report,
  copied: Int,
  axis: Axis,
  action: Action,
) -> Bool {
  @has_keys_of(earlier)
    and @has_groups_of(earlier, index)
    and @is_report(report, copied)
    and every slot in 0..@tops.size {
      if index * group_size <= slot < end {
        @view(report, slot).is_done(earlier.rect_in(slot), slot < copied, axis, action)
      } else {
        @view(report, slot) == earlier.view(earlier_report, slot)
      }
    }
}

spec fn shifted(rect: Rect?, distance: Int) -> Rect? {
  own = rect else return none
  if 0 <= own.top + distance <= Int.max_value() {
    Rect { ..own, top: own.top + distance }
  } else {
    none
  }
}

// The rules say that the action moves the rectangle down by this distance.
spec fn is_shifted(rect: Rect, action: Action, distance: Int) -> Bool {
  after = shifted(rect, distance) else return false
  entry: Change? = if distance != 0 { Change.moved(rect, after) } else { none }
  is_outcome(rect, :rows, action, after, entry)
}

spec fn View.can_shift(self, is_copied: Bool, distance: Int) -> Bool {
  @is_marked and @is_untouched(is_copied) and shifted(@rect, distance) is not none
}

spec fn View.shifted(self, distance: Int) -> View {
  if @is_marked and @rect is some(before) and shifted(before, distance) is some(after) {
    View { rect: after, is_marked: true, entry: Change.moved(before, after) }
  } else {
    self
  }
}

// The marked slots from `first` up to `end` have been shifted, and all others are as they were.
spec fn Tracker.has_shifted(
  self,
  earlier: Tracker,
  first: Int,
  end: Int,
  distance: Int,
  report: Report,
  earlier_report: Report,
  copied: Int,
) -> Bool {
  @has_keys_of(earlier)
    and @groups == earlier.groups
    and @is_report(report, copied)
    and every slot in 0..@tops.size {
      was = earlier.view(earlier_report, slot)
      @view(report, slot) == if first <= slot < end { was.shifted(distance) } else { was }
    }
}

// The first `done` tops have been shifted and written to their entries.
spec fn are_shifted(
  tops: [Int],
  earlier_tops: [Int],
  distance: Int,
  report: Report,
  earlier: Report,
  first: Int,
  done: Int,
) -> Bool {
  have_same_keys(report, earlier)
    and tops.size == earlier_tops.size
    and 0 <= done <= tops.size
    and (every i in 0..tops.size {
      tops[i] == earlier_tops[i] + if i < done { distance } else { 0 }
    })
    and every slot in 0..report.size {
      if first <= slot < first + done {
        report.value_at(slot) is :moved(before, after)
          and earlier.value_at(slot) is :moved(a, b)
          and before.top == earlier_tops[slot - first]
          and after.top == tops[slot - first]
          and extent_of(before) == extent_of(a)
          and extent_of(after) == extent_of(b)
      } else {
        report.value_at(slot) == earlier.value_at(slot)
      }
    }
}

// The entries of the unmarked slots from `first` up to `end` are gone, and the rest are the same.
spec fn Tracker.has_dropped(self, report: Report, earlier: Report, first: Int, end: Int) -> Bool {
  every id: RectId {
    is_dropped =
      @extents.position(id) is some(slot) and first <= slot < end and not @is_marked(slot)
    report.get(id) == if is_dropped { none } else { earlier.get(id) }
  }
}

proof fn same_keys_have_same_slots<V>(a: Map<RectId, V>, b: Map<RectId, V>, id: RectId) {
  require have_same_keys(a, b)
  claim a.position(id) == b.position(id)
}

proof fn template_is_a_start(tracker: Tracker, report: Report) {
  require is_template(report, tracker.extents)
  claim tracker.is_report(report, report.size)
  claim every slot in 0..tracker.tops.size {
    tracker.view(report, slot).is_untouched(slot < report.size)
  }
}

// Shifting some lines as a whole does just what `follow` would to each rectangle within them.
proof fn shifting_follows_the_rules(
  rect: Rect,
  axis: Axis,
  action: Action,
  lines: Span,
  distance: Int,
) {
  spec span = span_of(rect, axis)

  require can_follow(span, action) and lines.is_valid() and lines.includes(span)
  require action.shift_of(lines) == distance

  claim if distance == 0 { is_outcome(rect, axis, action, rect, none) }
  claim if axis is :rows { is_shifted(rect, action, distance) }
}

proof fn masks_describe_the_slots(tracker: Tracker, index: Int) {
  require 0 <= index < tracker.groups.size
  claim every k in 0..group_size {
    slot = index * group_size + k
    has_bit(tracker.groups[index].live, k) == (tracker.rect_in(slot) is not none)
      and has_bit(tracker.groups[index].changed, k) == tracker.is_marked(slot)
  }
}

proof fn shifted_rows_stay_on_the_sheet(action: Action, lines: Span, distance: Int, rows: Int) {
  require lines.is_valid() and lines.start + lines.count <= rows and can_edit(rows, :rows, action)
  require action.shift_of(lines) == distance
  claim 0 <= lines.start + distance
    and lines.start + distance + lines.count <= rows + action.growth()
}
