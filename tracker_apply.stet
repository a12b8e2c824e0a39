// Makes the rectangles follow an edit, and writes its report.
//
// It first marks the slots that may change. Then it takes each group in turn, and either shifts all
// of it or has its marked rectangles follow one at a time.

part of tracker

// Updates every rectangle for an action, and forgets those that are lost. The sheet had `rows`
// rows.
internal fn Tracker.apply(edit self, axis: Axis, action: Action, rows: ProofOnly<Int>) -> Report {
  proved require @is_measured() and @ends_by(rows) and can_edit(rows, axis, action)
  proved require every id: RectId {
    if @get(id) is some(rect) { can_follow(span_of(rect, axis), action) }
  }

  claim @followed(old self, axis, action) and @is_described_by(old self, result)
  claim @is_measured() and @ends_by(rows_after(rows, axis, action))
  claim every id: RectId { @has_issued(id) == (old self).has_issued(id) }

  (count, reach) = @mark_changes(axis, action)
  var report = if @best_template(count) is some(index) { copy @templates[index] } else { Report() }
  copied = report.size
  report.reserve(count - @marked_before(copied))
  proof template_is_a_start(self, report)
  @update_groups(axis, action, edit report, copied, rows)
  @drop_unchanged(edit report, copied)
  prove every id: RectId {
    match (old self).rect_of(id) {
      none => @rect_of(id) is none and not report.has(id)
      some(before) => is_outcome(before, axis, action, @rect_of(id), report.get(id))
    }
  } by {
    same_keys_have_same_slots(@extents, old @extents, id)
  }

  // A move or a column edit doesn't change just the first slots, so a template would seldom fit.
  if axis is :rows and action is not :move(_, _) { @count_waste(count, reach) }
  if @is_mostly_forgotten() { @tidy() }
  prove every id: RectId {
    if (old self).get(id) is some(before) {
      rect_followed(before, axis, action, @get(id)) and describes(report.get(id), before, @get(id))
    }
  }

  report
}

// Marks the slots that an action may change. Returns their number, and the slot after the last.
fn Tracker.mark_changes(edit self, axis: Axis, action: Action) -> (Size, Size) {
  proved require @is_measured() and @can_all_follow(axis, action)
  claim result.0 <= result.1 <= @groups.size * group_size
  claim @differs_only_in_marks(old self)
  claim every index in 0..@groups.size { is_marked_as_one(@groups[index], axis, action) }
  claim every slot in 0..@tops.size {
    is_mark_right(@rect_in(slot), @is_marked(slot), axis, action)
  }

  var count = 0, reach = 0
  for index in 0..@groups.size {
    invariant every slot in 0..@tops.size {
      slot / group_size >= index or is_mark_right(@rect_in(slot), @is_marked(slot), axis, action)
    }

    changed = @changes_in(index, axis, action)
    @groups[index].changed = changed
    if changed != 0 {
      prove changed.count_ones() <= changed.bit_width() by bits
      count += changed.count_ones()
      reach = index * group_size + changed.bit_width()
    }
  }

  (count, reach)
}

// Returns a bit for each of a group's slots that an action may change.
inline fn Tracker.changes_in(self, index: Int, axis: Axis, action: Action) -> u64 {
  proved require 0 <= index < @groups.size and @is_measured() and @can_all_follow(axis, action)
  claim is_marked_as_one(Group { ..@groups[index], changed: result }, axis, action)
  claim every k in 0..group_size {
    is_mark_right(@rect_in(index * group_size + k), has_bit(result, k), axis, action)
  }

  proof { masks_describe_the_slots(self, index) }

  group = @groups[index]
  if axis is :rows and action.shift_of(group.rows) is some(distance) {
    return if distance != 0 { group.live } else { 0 }
  }

  var changed: u64 = 0, rest = group.live
  spec var done = 0
  while rest != 0 {
    invariant is_rest_of(rest, group.live, done)
    invariant every k in 0..group_size {
      if k < done {
        is_mark_right(@rect_in(index * group_size + k), has_bit(changed, k), axis, action)
      } else {
        not has_bit(changed, k)
      }
    }

    decreases rest

    bit = first_set_bit(rest)
    rect = @rect(index * group_size + bit)
    if action.shift_of(span_of(rect, axis)) != 0 {
      changed = with_bit(changed, bit)
    } else {
      proof shifting_follows_the_rules(rect, axis, action, span_of(rect, axis), 0)
    }

    rest = without_first_bit(rest)
    spec done = bit + 1
  }

  changed
}

// Here and below, the report's first `copied` entries came from a template, so their positions are
// their slots.
inline fn Tracker.update_groups(
  edit self,
  axis: Axis,
  action: Action,
  edit report: Report,
  copied: Int,
  rows: ProofOnly<Int>,
) {
  proved require @is_measured() and @ends_by(rows) and can_edit(rows, axis, action)
  proved require @is_report(report, copied)
  proved require every index in 0..@groups.size { is_marked_as_one(@groups[index], axis, action) }
  proved require every slot in 0..@tops.size {
    @view(report, slot).is_waiting(slot < copied, axis, action)
  }

  claim @has_keys_of(old self) and @is_report(report, copied)
  claim @is_measured() and @ends_by(rows_after(rows, axis, action))
  claim every slot in 0..@tops.size {
    @view(report, slot).is_done((old self).rect_in(slot), slot < copied, axis, action)
  }

  for index in 0..@groups.size {
    invariant @has_keys_of(old self) and @is_report(report, copied)
    invariant every later in index..@groups.size { @groups[later] == (old @groups)[later] }
    invariant every slot in 0..@tops.size {
      if slot / group_size < index {
        @view(report, slot).is_done((old self).rect_in(slot), slot < copied, axis, action)
      } else {
        @view(report, slot) == (old self).view(old report, slot)
      }
    }

    @update_group(index, axis, action, edit report, copied, rows)
  }
}

inline fn Tracker.update_group(
  edit self,
  index: Int,
  axis: Axis,
  action: Action,
  edit report: Report,
  copied: Int,
  rows: ProofOnly<Int>,
) {
  proved require @is_ready(index, report, copied, axis, action)
    and is_marked_as_one(@groups[index], axis, action)
  proved require @is_measured() and @groups[index].ends_by(rows) and can_edit(rows, axis, action)
  claim @has_updated(
    old self,
    index,
    (index + 1) * group_size,
    report,
    old report,
    copied,
    axis,
    action,
  )
  claim @is_measured() and @groups[index].ends_by(rows_after(rows, axis, action))

  if axis is :rows and action.shift_of(@groups[index].rows) is some(distance) {
    @shift_group(index, distance, edit report, copied, proof_only(action))
    spec moved = self
    proof shifted_rows_stay_on_the_sheet(action, @groups[index].rows, distance, rows)
    @groups[index].rows.start += distance
    prove every slot in 0..@tops.size { @view(report, slot) == moved.view(report, slot) }
  } else {
    @follow_group(index, axis, action, edit report, copied)
    prove every slot in 0..@tops.size {
      if slot / group_size == index and @rect_in(slot) is some(after) {
        (old self).rect_in(slot) is some(before)
          and has_rows(after)
          and if axis is :rows {
            after.top + after.height <= rows + action.growth()
          } else {
            after.top == before.top and after.height == before.height
          }
      }
    } by {
      prove @view(report, slot).is_done((old self).rect_in(slot), slot < copied, axis, action)
    }

    if axis is :rows {
      @groups[index].rows = @measure(index, proof_only(rows + action.growth()))
    }
  }

  prove every slot in 0..@tops.size {
    slot / group_size == index or @view(report, slot).rect == (old self).view(old report, slot).rect
  }
}

// Moves all of a group's rectangles down by the same distance.
fn Tracker.shift_group(
  edit self,
  index: Int,
  distance: Int,
  edit report: Report,
  copied: Int,
  action: ProofOnly<Action>,
) {
  proved require @is_ready(index, report, copied, :rows, action)
  proved require @groups[index].changed == if distance != 0 { @groups[index].live } else { 0 }
  proved require every slot in 0..@tops.size {
    if slot / group_size == index and @rect_in(slot) is some(rect) {
      is_shifted(rect, action, distance)
    }
  }

  claim @has_updated(
    old self,
    index,
    (index + 1) * group_size,
    report,
    old report,
    copied,
    :rows,
    action,
  )
  claim @groups == old @groups
  claim every slot in 0..@tops.size {
    slot / group_size != index or @rect_in(slot) == shifted((old self).rect_in(slot), distance)
  }

  first = index * group_size
  changed = @groups[index].changed
  if changed == u64.max_value() and first + group_size <= copied {
    @shift_copied(first, group_size, distance, edit report, proof_only(copied))
  } else {
    @shift_marked(index, distance, edit report, copied)
  }
}

inline fn Tracker.shift_marked(
  edit self,
  index: Int,
  distance: Int,
  edit report: Report,
  copied: Int,
) {
  proved require 0 <= index < @groups.size and @is_report(report, copied)
  proved require every slot in 0..@tops.size {
    if slot / group_size == index and @is_marked(slot) {
      @view(report, slot).can_shift(slot < copied, distance)
    }
  }

  claim @has_shifted(
    old self,
    index * group_size,
    (index + 1) * group_size,
    distance,
    report,
    old report,
    copied,
  )

  proof { masks_describe_the_slots(self, index) }

  first = index * group_size
  changed = @groups[index].changed
  var rest = changed
  spec var done = 0
  while rest != 0 {
    invariant is_rest_of(rest, changed, done)
    invariant @has_shifted(old self, first, first + done, distance, report, old report, copied)
    decreases rest

    bit = first_set_bit(rest)
    if first + bit < copied {
      @shift_copied(first + bit, 1, distance, edit report, proof_only(copied))
    } else {
      @shift_uncopied(first + bit, distance, edit report, proof_only(copied))
    }

    rest = without_first_bit(rest)
    spec done = bit + 1
  }
}

inline fn Tracker.shift_copied(
  edit self,
  first: Int,
  count: Int,
  distance: Int,
  edit report: Report,
  copied: ProofOnly<Int>,
) {
  proved require @is_report(report, copied) and 0 <= first <= first + count <= copied
  proved require every slot in first..first + count {
    @view(report, slot).can_shift(true, distance)
  }

  claim @has_shifted(old self, first, first + count, distance, report, old report, copied)

  shift_entries(edit @tops[first..first + count], distance, edit report, first)
}

inline fn Tracker.shift_uncopied(
  edit self,
  slot: Int,
  distance: Int,
  edit report: Report,
  copied: ProofOnly<Int>,
) {
  proved require @is_report(report, copied) and copied <= slot < @tops.size
  proved require @view(report, slot).can_shift(false, distance)
  claim @has_shifted(old self, slot, slot + 1, distance, report, old report, copied)

  before = @rect(slot)
  @tops[slot] += distance
  report.put(@extents.key_at(slot), :moved(before, Rect { ..before, top: @tops[slot] }))
}

// Shifts some tops, and writes them to the entries of a template's copy from `first` on.
inline fn shift_entries(edit tops: [Int], distance: Int, edit report: Report, first: Int) {
  require 0 <= first and first + tops.size <= report.size
  proved require every i, top in tops {
    0 <= top + distance <= Int.max_value() and report.value_at(first + i) is :moved(_, _)
  }

  claim are_shifted(tops, old tops, distance, report, old report, first, tops.size)

  for i in 0..tops.size {
    :moved(before, after) = edit report.value_at(first + i) else never
    before.top = tops[i]
    tops[i] += distance
    after.top = tops[i]
  }
}

// Takes a group's marked rectangles one at a time.
fn Tracker.follow_group(
  edit self,
  index: Int,
  axis: Axis,
  action: Action,
  edit report: Report,
  copied: Int,
) {
  proved require @is_ready(index, report, copied, axis, action)
  claim @has_updated(
    old self,
    index,
    (index + 1) * group_size,
    report,
    old report,
    copied,
    axis,
    action,
  )

  claim @groups[index].rows == (old @groups)[index].rows

  proof {
    zero_has_no_bits()
    masks_describe_the_slots(self, index)
  }

  first = index * group_size
  changed = @groups[index].changed
  var rest = changed
  spec var done = 0
  while rest != 0 {
    invariant is_rest_of(rest, changed, done) and @groups.size == old @groups.size
    invariant @has_updated(old self, index, first + done, report, old report, copied, axis, action)
    invariant @groups[index].rows == (old @groups)[index].rows
    decreases rest

    bit = first_set_bit(rest)
    prove (old self).is_marked(first + bit) and (first + bit) / group_size == index
    prove @view(report, first + bit) == (old self).view(old report, first + bit)
    @follow_slot(first + bit, axis, action, edit report, copied)
    rest = without_first_bit(rest)
    spec done = bit + 1
  }
}

inline fn Tracker.follow_slot(
  edit self,
  slot: Int,
  axis: Axis,
  action: Action,
  edit report: Report,
  copied: Int,
) {
  proved require 0 <= slot < @tops.size and @is_report(report, copied) and @is_marked(slot)
  proved require @view(report, slot).is_waiting(slot < copied, axis, action)
  claim @has_keys_of(old self)
    and @is_report(report, copied)
    and @has_groups_of(old self, slot / group_size)
  claim @groups[slot / group_size].rows == (old @groups)[slot / group_size].rows
  claim @view(report, slot).is_done((old self).rect_in(slot), slot < copied, axis, action)
  claim every other in 0..@tops.size {
    other == slot or @view(report, other) == (old self).view(old report, other)
  }

  change = change_to(@rect(slot), axis, action) else {
    edit group = @groups[slot / group_size]
    group.changed = without_bit(group.changed, slot % group_size)
    return
  }

  @write_entry(slot, change, edit report, copied)
  if change.after() is some(after) { @store(slot, after) } else { @forget(slot) }
}

fn change_to(before: Rect, axis: Axis, action: Action) -> Change? {
  proved require can_follow(span_of(before, axis), action)
  claim is_outcome(before, axis, action, bounds_after(result, before), result)

  lines = span_of(before, axis)
  now = follow(lines, action) else return :lost(before)
  if now == lines { return none }
  after = with_span(before, axis, now)
  if now.count == lines.count { :moved(before, after) } else { :resized(before, after) }
}

inline fn Tracker.write_entry(self, slot: Int, change: Change, edit report: Report, copied: Int) {
  proved require 0 <= slot < @tops.size and @is_report(report, copied)
  claim @is_report(report, copied)
  claim every other in 0..@tops.size {
    id = @extents.key_at(other)
    report.get(id) == if other == slot { some(change) } else { (old report).get(id) }
  }

  if slot < copied {
    report.value_at(slot) = change
  } else {
    report.put(@extents.key_at(slot), change)
  }
}

// Works out a group's rows again, after an edit that didn't shift them as one.
fn Tracker.measure(self, index: Int, rows: ProofOnly<Int>) -> Span {
  proved require 0 <= index < @groups.size and rows >= 0
  proved require every slot in 0..@tops.size {
    if slot / group_size == index and @rect_in(slot) is some(rect) {
      has_rows(rect) and rect.top + rect.height <= rows
    }
  }

  claim result.is_valid() and result.start + result.count <= rows
  claim every slot in 0..@tops.size {
    slot / group_size != index or is_in_rows(@rect_in(slot), result)
  }

  proof { masks_describe_the_slots(self, index) }

  live = @groups[index].live
  var top = Int.max_value(), end = 0, rest = live
  spec var done = 0
  while rest != 0 {
    invariant is_rest_of(rest, live, done) and top >= 0 and 0 <= end <= rows
    invariant every slot in index * group_size..index * group_size + done {
      if @rect_in(slot) is some(rect) { top <= rect.top and rect.top + rect.height <= end }
    }

    decreases rest

    bit = first_set_bit(rest)
    rect = @rect(index * group_size + bit)
    prove @rect_in(index * group_size + bit) == rect
    top = min(top, rect.top)
    end = max(end, rect.top + rect.height)
    rest = without_first_bit(rest)
    spec done = bit + 1
  }

  Span { start: min(top, end), count: max(end - top, 0) }
}
