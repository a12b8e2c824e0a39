// The tracked rectangles, and the reports of what each rearrangement did to them.
//
// They're kept as positions. An insertion near the top has to report nearly all of them anyway, so
// anchoring them to identities would save nothing.
//
// Most of a large report's cost would be in hashing its ids. So the rectangles are kept in *slots*,
// roughly from the lowest on the sheet to the highest, and a row edit mostly changes the first few.
// A *template* is a ready-made report on the first slots, and an edit copies the nearest one and
// corrects it. The slots' order only affects the speed.

part proofs/tracker

import masks { first_set_bit }
import ./action { Action, Span }
import ./bits {
  full_mask_has_every_bit, is_bit_set, is_rest_of, with_bit, without_bit, without_first_bit,
}
import ./follow { can_follow, follow, has_followed, is_wiped_out }
import ./grid { Axis, Rect, span_of, with_span }

// Names a tracked rectangle, on the sheet that it came from. No id is given out twice.
pub type RectId { internal serial: Int }

pub RectId is Equal

// What an edit did to a rectangle. One that changed its size is `resized`, even if it also moved.
pub type Change =
  | moved(before: Rect, after: Rect)
  | resized(before: Rect, after: Rect)
  | lost(before: Rect)

pub fn Change.before(self) -> Rect {
  match self {
    :moved(before, _) | :resized(before, _) | :lost(before) => before
  }
}

// Where the rectangle is after the edit, or none if it was lost.
pub fn Change.after(self) -> Rect? {
  match self {
    :moved(_, after) | :resized(_, after) => after
    :lost(_) => none
  }
}

// Has an entry for each rectangle that an edit changed, in no particular order.
pub type Report = Map<RectId, Change>

// The slots are in groups, so that most of them can be passed over or shifted together.
const group_size = 64

// With fewer slots than this, a template isn't worth having.
const smallest_template = 128

// Roughly what it costs to copy a report's entry, and to add or remove one by its id.
const copy_cost = 1
const hash_cost = 4

// A rectangle but for its top, which is kept apart because it's usually all that an edit changes.
data Extent { left: Int, height: Int, width: Int }

// The masks have a bit for each of the group's slots.
data Group {
  rows: Span,  // This includes the rows of all its rectangles.
  live: u64,
  changed: u64 = 0,  // This only has a meaning during an edit.
}

pub type Tracker {
  // An entry's position is its slot. A forgotten rectangle keeps its slot until the next `tidy`.
  extents: Map<RectId, Extent> = Map(),
  tops: List<Int> = [],
  groups: List<Group> = [],
  // Smallest first. Each entry is `:moved`, and has its slot's extent before and after.
  templates: List<Report> = [],
  forgotten: Size = 0,
  // The work that edits could have saved since the last `tidy`, counted in entries hashed.
  waste: Size = 0,
  issued: Int = 0,
}
  claim @extents.size == @tops.size and @groups.size == (@tops.size + group_size - 1) / group_size
  claim every slot in @tops.size..@groups.size * group_size {
    not has_bit(@groups[slot / group_size].live, slot % group_size)
      and not has_bit(@groups[slot / group_size].changed, slot % group_size)
  }
  claim every id, _ in @extents { id.serial < @issued }
  claim every template in @templates { is_template(template, @extents) }

pub fn Tracker.new() -> Tracker {
  claim result.is_measured() and every id: RectId { result.get(id) is none }
  claim every rows: Int { result.ends_by(rows) }

  Tracker {}
}

// Whether the id has ever been given out.
pub spec fn Tracker.has_issued(self, id: RectId) -> Bool { id.serial < @issued }

pub fn Tracker.get(self, id: RectId) -> Rect? {
  claim result == @rect_of(id)

  @rect(try @slot(id))
}

internal fn Tracker.add(edit self, rect: Rect) -> RectId {
  proved require @is_measured() and has_rows(rect)
  claim not (old self).has_issued(result) and (old self).get(result) is none
  claim every id: RectId {
    @has_issued(id) == ((old self).has_issued(id) or id == result)
  }

  claim @has_added(old self, result, rect)

  id = RectId { serial: @issued }
  @issued += 1
  @push(id, rect)
  id
}

internal fn Tracker.remove(edit self, id: RectId) -> Rect? {
  proved require @is_measured()
  claim result == (old self).get(id) and @is_bounded_like(old self)
  claim every other: RectId {
    @get(other) == if other == id { none } else { (old self).get(other) }
  }

  claim every other: RectId { @has_issued(other) == (old self).has_issued(other) }

  slot = try @slot(id)
  rect = @rect(slot)
  @forget(slot)
  if @is_mostly_forgotten() { @tidy() }
  rect
}

// Gives a rectangle some bounds, even if it has been forgotten.
internal fn Tracker.put_back(edit self, id: RectId, rect: Rect) {
  proved require @is_measured() and has_rows(rect) and @has_issued(id)
  claim @has_added(old self, id, rect)
  claim every other: RectId { @has_issued(other) == (old self).has_issued(other) }

  slot = @extents.position(id) else return @push(id, rect)
  if not @is_live(slot) {
    @forgotten = Size.of(@forgotten - 1) else panic("a forgotten slot is counted")
  }

  @groups[slot / group_size].include(slot % group_size, span_of(rect, :rows))
  @store(slot, rect)
  prove every other: RectId { @extents.position(other) == (old @extents).position(other) } by {
    same_keys_have_same_slots(@extents, old @extents, other)
  }
}

// Updates every rectangle for an action, and forgets those that are lost. The sheet had `rows`
// rows.
internal fn Tracker.apply(edit self, axis: Axis, action: Action, rows: ProofOnly<Int>) -> Report {
  proved require @is_measured() and @ends_by(rows) and can_edit(rows, axis, action)
  proved require every id: RectId {
    if @get(id) is some(rect) { can_follow(span_of(rect, axis), action) }
  }

  claim @followed(old self, axis, action) and @is_described_by(old self, result)
  claim @is_measured() and @ends_by(rows_after(rows, axis, action))
  claim every id: RectId { @has_issued(id) == (old self).has_issued(id) }

  (count, reach) = @mark_changes(axis, action)
  var report = if @best_template(count) is some(index) { copy @templates[index] } else { Report() }
  copied = report.size
  report.reserve(count - @marked_before(copied))
  proof template_is_a_start(self, report)
  @update_groups(axis, action, edit report, copied, rows)
  @drop_unchanged(edit report, copied)
  prove every id: RectId {
    match (old self).rect_of(id) {
      none => @rect_of(id) is none and not report.has(id)
      some(before) => is_outcome(before, axis, action, @rect_of(id), report.get(id))
    }
  } by {
    same_keys_have_same_slots(@extents, old @extents, id)
  }

  // A move or a column edit doesn't change just the first slots, so a template would seldom fit.
  if axis is :rows and action is not :move(_, _) { @count_waste(count, reach) }
  if @is_mostly_forgotten() { @tidy() }
  prove every id: RectId {
    if (old self).get(id) is some(before) {
      rect_followed(before, axis, action, @get(id)) and describes(report.get(id), before, @get(id))
    }
  }

  report
}

// Here and below, the report's first `copied` entries came from a template, so their positions are
// their slots.
inline fn Tracker.update_groups(
  edit self,
  axis: Axis,
  action: Action,
  edit report: Report,
  copied: Int,
  rows: ProofOnly<Int>,
) {
  proved require @is_measured() and @ends_by(rows) and can_edit(rows, axis, action)
  proved require @is_report(report, copied)
  proved require every index in 0..@groups.size { is_marked_as_one(@groups[index], axis, action) }
  proved require every slot in 0..@tops.size {
    @view(report, slot).is_waiting(slot < copied, axis, action)
  }

  claim @has_keys_of(old self) and @is_report(report, copied)
  claim @is_measured() and @ends_by(rows_after(rows, axis, action))
  claim every slot in 0..@tops.size {
    @view(report, slot).is_done((old self).rect_in(slot), slot < copied, axis, action)
  }

  for index in 0..@groups.size {
    invariant @has_keys_of(old self) and @is_report(report, copied)
    invariant every later in index..@groups.size { @groups[later] == (old @groups)[later] }
    invariant every slot in 0..@tops.size {
      if slot / group_size < index {
        @view(report, slot).is_done((old self).rect_in(slot), slot < copied, axis, action)
      } else {
        @view(report, slot) == (old self).view(old report, slot)
      }
    }

    @update_group(index, axis, action, edit report, copied, rows)
  }
}

inline fn Tracker.update_group(
  edit self,
  index: Int,
  axis: Axis,
  action: Action,
  edit report: Report,
  copied: Int,
  rows: ProofOnly<Int>,
) {
  proved require @is_ready(index, report, copied, axis, action)
    and is_marked_as_one(@groups[index], axis, action)
  proved require @is_measured() and @groups[index].ends_by(rows) and can_edit(rows, axis, action)
  claim @has_updated(
    old self,
    index,
    (index + 1) * group_size,
    report,
    old report,
    copied,
    axis,
    action,
  )
  claim @is_measured() and @groups[index].ends_by(rows_after(rows, axis, action))

  if axis is :rows and action.shift_of(@groups[index].rows) is some(distance) {
    prove every slot in 0..@tops.size {
      if slot / group_size == index and @rect_in(slot) is some(rect) {
        is_shifted(rect, action, distance)
      }
    } by {
      if @rect_in(slot) is some(rect) {
        shifting_follows_the_rules(rect, axis, action, @groups[index].rows, distance)
      }
    }

    @shift_group(index, distance, edit report, copied, proof_only(action))
    spec moved = self
    proof shifted_rows_stay_on_the_sheet(action, @groups[index].rows, distance, rows)
    @groups[index].rows.start += distance
    prove every slot in 0..@tops.size { @view(report, slot) == moved.view(report, slot) }
  } else {
    @follow_group(index, axis, action, edit report, copied)
    prove every slot in 0..@tops.size {
      if slot / group_size == index and @rect_in(slot) is some(after) {
        (old self).rect_in(slot) is some(before)
          and has_rows(after)
          and if axis is :rows {
            after.top + after.height <= rows + action.growth()
          } else {
            after.top == before.top and after.height == before.height
          }
      }
    } by {
      prove @view(report, slot).is_done((old self).rect_in(slot), slot < copied, axis, action)
    }

    if axis is :rows {
      spec followed = self
      @groups[index].rows = @measure(index, proof_only(rows + action.growth()))
      prove every slot in 0..@tops.size { @view(report, slot) == followed.view(report, slot) }
    }
  }

  prove every slot in 0..@tops.size {
    slot / group_size == index or @view(report, slot).rect == (old self).view(old report, slot).rect
  }
}

fn Tracker.is_live(self, slot: Int) -> Bool {
  proved require 0 <= slot < @tops.size
  claim result == (@rect_in(slot) is not none)

  is_bit_set(@groups[slot / group_size].live, slot % group_size)
}

fn Tracker.slot(self, id: RectId) -> Int? {
  slot = try @extents.position(id)
  if @is_live(slot) { slot } else { none }
}

fn Tracker.rect(self, slot: Int) -> Rect {
  proved require 0 <= slot < @tops.size

  Extent { left, height, width } = @extents.value_at(slot)
  Rect { top: @tops[slot], left, height, width }
}

fn extent_of(rect: Rect) -> Extent {
  Extent { left: rect.left, height: rect.height, width: rect.width }
}

fn Tracker.push(edit self, id: RectId, rect: Rect) {
  proved require @is_measured() and has_rows(rect) and not @extents.has(id) and @has_issued(id)
  claim @has_added(old self, id, rect) and @issued == old @issued
  claim every other: RectId {
    @extents.has(other) == (other == id or (old @extents).has(other))
  }

  slot = @tops.size
  rows = span_of(rect, :rows)
  @extents.put(id, extent_of(rect))
  @tops.push(rect.top)
  if slot % group_size == 0 { @groups.push(Group { rows, live: 0 }) }
  @groups[slot / group_size].include(slot % group_size, rows)
  prove every other: RectId {
    other == id or @extents.position(other) == (old @extents).position(other)
  }
}

// Makes one of the group's slots live, with a rectangle that has these rows.
inline fn Group.include(edit self, bit: Int, rows: Span) {
  proved require 0 <= bit < group_size and @rows.is_valid() and rows.is_valid()

  @rows = if @live == 0 { rows } else { hull(@rows, rows) }
  @live = with_bit(@live, bit)
}

fn hull(a: Span, b: Span) -> Span {
  proved require a.is_valid() and b.is_valid()

  start = min(a.start, b.start)
  Span { start, count: max(a.start + a.count, b.start + b.count) - start }
}

fn Tracker.forget(edit self, slot: Int) {
  proved require 0 <= slot < @tops.size
  claim @has_stored(old self, slot, none) and identical(@extents, old @extents)

  edit group = @groups[slot / group_size]
  group.live = without_bit(group.live, slot % group_size)
  @forgotten += 1
}

// Marks the slots that an action may change. Returns their number, and the slot after the last.
fn Tracker.mark_changes(edit self, axis: Axis, action: Action) -> (Size, Size) {
  proved require @is_measured() and @can_all_follow(axis, action)
  claim result.0 <= result.1 <= @groups.size * group_size
  claim @differs_only_in_marks(old self)
  claim every index in 0..@groups.size { is_marked_as_one(@groups[index], axis, action) }
  claim every slot in 0..@tops.size {
    is_mark_right(@rect_in(slot), @is_marked(slot), axis, action)
  }

  var count = 0, reach = 0
  for index in 0..@groups.size {
    invariant every slot in 0..@tops.size {
      slot / group_size >= index or is_mark_right(@rect_in(slot), @is_marked(slot), axis, action)
    }

    changed = @changes_in(index, axis, action)
    @groups[index].changed = changed
    if changed != 0 {
      prove changed.count_ones() <= changed.bit_width() by bits
      count += changed.count_ones()
      reach = index * group_size + changed.bit_width()
    }
  }

  (count, reach)
}

// Returns a bit for each of a group's slots that an action may change.
inline fn Tracker.changes_in(self, index: Int, axis: Axis, action: Action) -> u64 {
  proved require 0 <= index < @groups.size and @is_measured() and @can_all_follow(axis, action)
  claim is_marked_as_one(Group { ..@groups[index], changed: result }, axis, action)
  claim every k in 0..group_size {
    is_mark_right(@rect_in(index * group_size + k), has_bit(result, k), axis, action)
  }

  proof { masks_describe_the_slots(self, index) }

  group = @groups[index]
  if axis is :rows and action.shift_of(group.rows) is some(distance) {
    prove every k in 0..group_size {
      if distance == 0 and @rect_in(index * group_size + k) is some(rect) {
        is_outcome(rect, axis, action, rect, none)
      }
    } by {
      if @rect_in(index * group_size + k) is some(rect) {
        shifting_follows_the_rules(rect, axis, action, group.rows, 0)
      }
    }

    return if distance != 0 { group.live } else { 0 }
  }

  var changed: u64 = 0, rest = group.live
  spec var done = 0
  while rest != 0 {
    invariant is_rest_of(rest, group.live, done)
    invariant every k in 0..group_size {
      if k < done {
        is_mark_right(@rect_in(index * group_size + k), has_bit(changed, k), axis, action)
      } else {
        not has_bit(changed, k)
      }
    }

    decreases rest

    bit = first_set_bit(rest)
    rect = @rect(index * group_size + bit)
    if action.shift_of(span_of(rect, axis)) != 0 {
      changed = with_bit(changed, bit)
    } else {
      proof shifting_follows_the_rules(rect, axis, action, span_of(rect, axis), 0)
    }

    rest = without_first_bit(rest)
    spec done = bit + 1
  }

  changed
}

fn Tracker.marked_before(self, end: Int) -> Int {
  proved require 0 <= end <= @tops.size
  claim 0 <= result <= end + group_size

  var count = 0
  for index in 0..end / group_size {
    invariant 0 <= count <= index * group_size

    count += @groups[index].changed.count_ones()
  }

  if end % group_size == 0 { return count }
  count + (@groups[end / group_size].changed & ((u64(1) << (end % group_size)) - 1)).count_ones()
}

// Returns the template that's cheapest to correct, or none if it's cheaper to start from nothing.
fn Tracker.best_template(self, count: Size) -> Int? {
  claim if result is some(index) { 0 <= index < @templates.size }

  var best: Int? = none, least = count * hash_cost
  for index, template in @templates {
    if template.size * copy_cost >= least { break }
    right = @marked_before(template.size)

    // A copy has no spare room, so adding to it copies it again.
    copies = if right < count { 2 } else { 1 }
    cost = copies * template.size * copy_cost + (template.size + count - 2 * right) * hash_cost
    if cost < least { (best, least) = (index, cost) }
  }

  best
}

// Moves all of a group's rectangles down by the same distance.
fn Tracker.shift_group(
  edit self,
  index: Int,
  distance: Int,
  edit report: Report,
  copied: Int,
  action: ProofOnly<Action>,
) {
  proved require @is_ready(index, report, copied, :rows, action)
  proved require @groups[index].changed == if distance != 0 { @groups[index].live } else { 0 }
  proved require every slot in 0..@tops.size {
    if slot / group_size == index and @rect_in(slot) is some(rect) {
      is_shifted(rect, action, distance)
    }
  }

  claim @has_updated(
    old self,
    index,
    (index + 1) * group_size,
    report,
    old report,
    copied,
    :rows,
    action,
  )
  claim @groups == old @groups
  claim every slot in 0..@tops.size {
    slot / group_size != index or @rect_in(slot) == shifted((old self).rect_in(slot), distance)
  }

  proof masks_describe_the_slots(self, index)
  first = index * group_size
  changed = @groups[index].changed
  if changed == u64.max_value() and first + group_size <= copied {
    @shift_copied(first, group_size, distance, edit report, proof_only(copied))
  } else {
    @shift_marked(index, distance, edit report, copied)
  }
}

inline fn Tracker.shift_marked(
  edit self,
  index: Int,
  distance: Int,
  edit report: Report,
  copied: Int,
) {
  proved require 0 <= index < @groups.size and @is_report(report, copied)
  proved require every slot in 0..@tops.size {
    if slot / group_size == index and @is_marked(slot) {
      @view(report, slot).can_shift(slot < copied, distance)
    }
  }

  claim @has_shifted(
    old self,
    index * group_size,
    (index + 1) * group_size,
    distance,
    report,
    old report,
    copied,
  )

  proof { masks_describe_the_slots(self, index) }

  first = index * group_size
  changed = @groups[index].changed
  var rest = changed
  spec var done = 0
  while rest != 0 {
    invariant is_rest_of(rest, changed, done)
    invariant @has_shifted(old self, first, first + done, distance, report, old report, copied)
    decreases rest

    bit = first_set_bit(rest)
    if first + bit < copied {
      @shift_copied(first + bit, 1, distance, edit report, proof_only(copied))
    } else {
      @shift_uncopied(first + bit, distance, edit report, proof_only(copied))
    }

    rest = without_first_bit(rest)
    spec done = bit + 1
  }
}

inline fn Tracker.shift_copied(
  edit self,
  first: Int,
  count: Int,
  distance: Int,
  edit report: Report,
  copied: ProofOnly<Int>,
) {
  proved require @is_report(report, copied) and 0 <= first <= first + count <= copied
  proved require every slot in first..first + count {
    @view(report, slot).can_shift(true, distance)
  }

  claim @has_shifted(old self, first, first + count, distance, report, old report, copied)

  shift_entries(edit @tops[first..first + count], distance, edit report, first)
}

inline fn Tracker.shift_uncopied(
  edit self,
  slot: Int,
  distance: Int,
  edit report: Report,
  copied: ProofOnly<Int>,
) {
  proved require @is_report(report, copied) and copied <= slot < @tops.size
  proved require @view(report, slot).can_shift(false, distance)
  claim @has_shifted(old self, slot, slot + 1, distance, report, old report, copied)

  before = @rect(slot)
  @tops[slot] += distance
  report.put(@extents.key_at(slot), :moved(before, Rect { ..before, top: @tops[slot] }))
}

// Shifts some tops, and writes them to the entries of a template's copy from `first` on.
inline fn shift_entries(edit tops: [Int], distance: Int, edit report: Report, first: Int) {
  require 0 <= first and first + tops.size <= report.size
  proved require every i, top in tops {
    0 <= top + distance <= Int.max_value() and report.value_at(first + i) is :moved(_, _)
  }

  claim are_shifted(tops, old tops, distance, report, old report, first, tops.size)

  for i in 0..tops.size {
    :moved(before, after) = edit report.value_at(first + i) else never
    before.top = tops[i]
    tops[i] += distance
    after.top = tops[i]
  }
}

// Takes a group's marked rectangles one at a time.
fn Tracker.follow_group(
  edit self,
  index: Int,
  axis: Axis,
  action: Action,
  edit report: Report,
  copied: Int,
) {
  proved require @is_ready(index, report, copied, axis, action)
  claim @has_updated(
    old self,
    index,
    (index + 1) * group_size,
    report,
    old report,
    copied,
    axis,
    action,
  )

  claim @groups[index].rows == (old @groups)[index].rows

  proof {
    zero_has_no_bits()
    masks_describe_the_slots(self, index)
  }

  first = index * group_size
  changed = @groups[index].changed
  var rest = changed
  spec var done = 0
  while rest != 0 {
    invariant is_rest_of(rest, changed, done) and @groups.size == old @groups.size
    invariant @has_updated(old self, index, first + done, report, old report, copied, axis, action)
    invariant @groups[index].rows == (old @groups)[index].rows
    decreases rest

    bit = first_set_bit(rest)
    prove (old self).is_marked(first + bit) and (first + bit) / group_size == index
    prove @view(report, first + bit) == (old self).view(old report, first + bit)
    @follow_slot(first + bit, axis, action, edit report, copied)
    rest = without_first_bit(rest)
    spec done = bit + 1
  }
}

inline fn Tracker.follow_slot(
  edit self,
  slot: Int,
  axis: Axis,
  action: Action,
  edit report: Report,
  copied: Int,
) {
  proved require 0 <= slot < @tops.size and @is_report(report, copied) and @is_marked(slot)
  proved require @view(report, slot).is_waiting(slot < copied, axis, action)
  claim @has_keys_of(old self)
    and @is_report(report, copied)
    and @has_groups_of(old self, slot / group_size)
  claim @groups[slot / group_size].rows == (old @groups)[slot / group_size].rows
  claim @view(report, slot).is_done((old self).rect_in(slot), slot < copied, axis, action)
  claim every other in 0..@tops.size {
    other == slot or @view(report, other) == (old self).view(old report, other)
  }

  change = change_to(@rect(slot), axis, action) else {
    edit group = @groups[slot / group_size]
    group.changed = without_bit(group.changed, slot % group_size)
    return
  }

  @write_entry(slot, change, edit report, copied)
  if change.after() is some(after) { @store(slot, after) } else { @forget(slot) }
}

inline fn Tracker.write_entry(self, slot: Int, change: Change, edit report: Report, copied: Int) {
  proved require 0 <= slot < @tops.size and @is_report(report, copied)
  claim @is_report(report, copied)
  claim every other in 0..@tops.size {
    id = @extents.key_at(other)
    report.get(id) == if other == slot { some(change) } else { (old report).get(id) }
  }

  if slot < copied {
    report.value_at(slot) = change
  } else {
    report.put(@extents.key_at(slot), change)
  }
}

fn Tracker.store(edit self, slot: Int, rect: Rect) {
  proved require @rect_in(slot) is not none
  claim @has_stored(old self, slot, rect)

  @tops[slot] = rect.top
  if @extents.value_at(slot) == extent_of(rect) { return }
  @extents.value_at(slot) = extent_of(rect)
  for index in 0..@templates.size {
    invariant @templates.size == old @templates.size
    invariant every i in 0..index { is_template(@templates[i], @extents) }
    invariant every i in index..@templates.size { is_template(@templates[i], old @extents) }

    edit template = @templates[index]
    if slot < template.size { template.value_at(slot) = :moved(rect, rect) }
  }
}

// Works out a group's rows again, after an edit that didn't shift them as one.
fn Tracker.measure(self, index: Int, rows: ProofOnly<Int>) -> Span {
  proved require 0 <= index < @groups.size and rows >= 0
  proved require every slot in 0..@tops.size {
    if slot / group_size == index and @rect_in(slot) is some(rect) {
      has_rows(rect) and rect.top + rect.height <= rows
    }
  }

  claim result.is_valid() and result.start + result.count <= rows
  claim every slot in 0..@tops.size {
    slot / group_size != index or is_in_rows(@rect_in(slot), result)
  }

  proof { masks_describe_the_slots(self, index) }

  live = @groups[index].live
  var top = Int.max_value(), end = 0, rest = live
  spec var done = 0
  while rest != 0 {
    invariant is_rest_of(rest, live, done) and top >= 0 and 0 <= end <= rows
    invariant every slot in index * group_size..index * group_size + done {
      if @rect_in(slot) is some(rect) { top <= rect.top and rect.top + rect.height <= end }
    }

    decreases rest

    bit = first_set_bit(rest)
    rect = @rect(index * group_size + bit)
    prove @rect_in(index * group_size + bit) == rect
    top = min(top, rect.top)
    end = max(end, rect.top + rect.height)
    rest = without_first_bit(rest)
    spec done = bit + 1
  }

  Span { start: min(top, end), count: max(end - top, 0) }
}

// Removes a template's entries for the rectangles that didn't change. It starts from the end, since
// removing the last entry moves no other.
fn Tracker.drop_unchanged(self, edit report: Report, copied: Int) {
  proved require 0 <= copied <= @tops.size
  claim @has_dropped(report, old report, 0, copied)

  proof full_mask_has_every_bit()
  for index in reverse 0..(copied + group_size - 1) / group_size {
    first = index * group_size
    changed = @groups[index].changed
    if changed == u64.max_value() { continue }
    for slot in reverse first..min(first + group_size, copied) {
      invariant @has_dropped(report, old report, slot, copied)

      if not is_bit_set(changed, slot - first) { report.swap_remove(@extents.key_at(slot)) }
    }
  }
}

// Makes new templates once the old ones, or the lack of them, have cost about as much as that does.
fn Tracker.count_waste(edit self, count: Size, reach: Size) {
  proved require @is_measured() and count <= reach
  claim @is_equivalent_to(old self)

  if @tops.size < smallest_template { return }
  is_covered = @templates.last() is some(largest) and reach <= largest.size
  waste = @waste + if is_covered { min(count, reach - count) } else { count / hash_cost }
  if waste <= 4 * @tops.size {
    @waste = waste
  } else {
    @tidy()
    @make_templates()
  }
}

fn Tracker.is_mostly_forgotten(self) -> Bool { @forgotten > @tops.size / 2 }

// Frees the forgotten slots, and puts the rest in order. That leaves no templates.
fn Tracker.tidy(edit self) {
  proved require @is_measured()
  claim @is_equivalent_to(old self)

  var live = @live_rects()
  live.sort_by_int(one => -(one.rect.top + one.rect.height))
  prove (old self).is_listed_by(live)
  self = Tracker { issued: @issued }
  @extents.reserve(live.size)
  for done, one in live {
    invariant @is_bounded_like(old self) and @issued == old @issued
    invariant every i in 0..done { @extents.has(live[i].id) }
    invariant every i in done..live.size { not @extents.has(live[i].id) }
    invariant every id: RectId {
      @rect_of(id) == if @extents.has(id) { (old self).rect_of(id) } else { none }
    }

    prove (old self).rect_of(one.id) == one.rect
    @push(one.id, one.rect)
  }
}

data LiveRect { id: RectId, rect: Rect }
  where rect.top >= 0 and rect.height > 0 and rect.top + rect.height <= Int.max_value()

inline fn Tracker.live_rects(self) -> List<LiveRect> {
  proved require @is_measured()
  claim @is_listed_by(result)

  var live = List<LiveRect>()
  live.reserve(@tops.size - @forgotten)
  for slot in 0..@tops.size {
    invariant every one in live {
      @rect_of(one.id) == one.rect and @extents.position(one.id) is some(at) and at < slot
    }

    invariant have_distinct_ids(live)
    invariant every earlier in 0..slot {
      @rect_in(earlier) is none or any one in live { one.id == @extents.key_at(earlier) }
    }

    if @is_live(slot) {
      live.push(LiveRect { id: @extents.key_at(slot), rect: @rect(slot) })
    }
  }

  live
}

fn Tracker.make_templates(edit self) {
  claim identical(self, Tracker { ..old self, templates: @templates })

  var size = @tops.size
  while size >= smallest_template {
    decreases size

    @templates.insert(0, @template(size))
    size /= 2
  }
}

fn Tracker.template(self, size: Int) -> Report {
  proved require 0 <= size <= @tops.size
  claim is_template(result, @extents)

  var template = Report()
  template.reserve(size)
  for slot in 0..size {
    invariant template.size == slot and is_template(template, @extents)

    template.put(@extents.key_at(slot), :moved(@rect(slot), @rect(slot)))
  }

  template
}

fn change_to(before: Rect, axis: Axis, action: Action) -> Change? {
  proved require can_follow(span_of(before, axis), action)
  claim is_outcome(before, axis, action, bounds_after(result, before), result)

  lines = span_of(before, axis)
  now = follow(lines, action) else return :lost(before)
  if now == lines { return none }
  after = with_span(before, axis, now)
  if now.count == lines.count { :moved(before, after) } else { :resized(before, after) }
}

// Every rectangle has some cells, and is inside a sheet of this size.
pub spec fn Tracker.fits(self, rows: Int, columns: Int) -> Bool {
  every id: RectId {
    if @get(id) is some(rect) {
      0 <= rect.top < rect.top + rect.height <= rows
        and 0 <= rect.left < rect.left + rect.width <= columns
    }
  }
}

// Each rectangle followed the action along its axis, and stayed as it was along the other.
pub spec fn Tracker.followed(self, earlier: Tracker, axis: Axis, action: Action) -> Bool {
  every id: RectId {
    match earlier.get(id) {
      none => @get(id) is none
      some(before) => rect_followed(before, axis, action, @get(id))
    }
  }
}

pub spec fn rect_followed(before: Rect, axis: Axis, action: Action, now: Rect?) -> Bool {
  after = now else return is_wiped_out(span_of(before, axis), action)
  has_followed(span_of(before, axis), action, span_of(after, axis))
    and span_of(after, axis.other()) == span_of(before, axis.other())
}

// The report has each rectangle that differs between the two trackers, and no other.
pub spec fn Tracker.is_described_by(self, earlier: Tracker, report: Report) -> Bool {
  every id: RectId {
    match earlier.get(id) {
      none => not report.has(id)
      some(before) => describes(report.get(id), before, @get(id))
    }
  }
}

spec fn describes(entry: Change?, before: Rect, now: Rect?) -> Bool {
  after = now else return entry == :lost(before)
  if after == before {
    entry is none
  } else if after.height == before.height and after.width == before.width {
    entry == :moved(before, after)
  } else {
    entry == :resized(before, after)
  }
}

// The rectangle followed the action to `now`, and the entry says so.
spec fn is_outcome(before: Rect, axis: Axis, action: Action, now: Rect?, entry: Change?) -> Bool {
  opaque

  rect_followed(before, axis, action, now) and describes(entry, before, now)
}

spec fn bounds_after(entry: Change?, before: Rect) -> Rect? {
  if entry is some(change) { change.after() } else { before }
}
