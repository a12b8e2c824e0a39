// The tracked rectangles, and the reports of what each rearrangement did to them.
//
// They're kept as positions. An insertion near the top has to report nearly all of them anyway, so
// anchoring them to identities would save nothing.
//
// Most of a large report's cost would be in hashing its ids. So the rectangles are kept in *slots*,
// roughly from the lowest on the sheet to the highest, and a row edit mostly changes the first few.
// A *template* is a ready-made report on the first slots, and an edit copies the nearest one and
// corrects it. The slots' order only affects the speed.

import masks { clear_first_set_bit, first_set_bit }
import ./action { Action, Span }
import ./follow { can_follow, follow, has_followed, is_wiped_out }
import ./grid { Axis, Rect, span_of, with_span }

// Names a tracked rectangle, on the sheet that it came from. No id is given out twice.
pub type RectId { serial: Int }

pub RectId is Equal

// What an edit did to a rectangle. One that changed its size is `resized`, even if it also moved.
pub type Change =
  | moved(before: Rect, after: Rect)
  | resized(before: Rect, after: Rect)
  | lost(before: Rect)

// Where the rectangle is after the edit, or none if it was lost.
pub fn Change.after(self) -> Rect? {
  match self {
    :moved(_, after) | :resized(_, after) => after
    :lost(_) => none
  }
}

// Has an entry for each rectangle that an edit changed, in no particular order.
pub type Report = Map<RectId, Change>

// The slots are in groups, so that most of them can be passed over or shifted together.
const group_size = 64

// With fewer slots than this, a template isn't worth having.
const smallest_template = 128

// Roughly what it costs to copy a report's entry, and to add or remove one by its id.
const copy_cost = 1
const hash_cost = 4

// A rectangle but for its top, which is kept apart because it's usually all that an edit changes.
data Extent { left: Int, height: Int, width: Int }

// The masks have a bit for each of the group's slots.
data Group {
  rows: Span,  // This includes the rows of all its rectangles.
  live: u64,
  changed: u64 = 0,  // This only has a meaning during an edit.
}

pub type Tracker {
  // An entry's position is its slot. A forgotten rectangle keeps its slot until the next `tidy`.
  extents: Map<RectId, Extent> = Map(),
  tops: List<Int> = [],
  groups: List<Group> = [],
  // Smallest first. Each entry is `:moved`, and has its slot's extent before and after.
  templates: List<Report> = [],
  forgotten: Int = 0,
  // The work that edits could have saved since the last `tidy`, counted in entries hashed.
  waste: Int = 0,
  issued: Int = 0,
}

pub fn Tracker.new() -> Tracker { Tracker {} }

pub fn Tracker.get(self, id: RectId) -> Rect? { @rect(try @slot(id)) }

pub fn Tracker.add(edit self, rect: Rect) -> RectId {
  id = RectId { serial: @issued }
  @issued += 1
  @push(id, rect)
  id
}

pub fn Tracker.remove(edit self, id: RectId) -> Rect? {
  slot = try @slot(id)
  rect = @rect(slot)
  @forget(slot)
  if @is_mostly_forgotten() { @tidy() }
  rect
}

// Updates every rectangle for an action, and forgets those that are lost.
pub fn Tracker.apply(edit self, axis: Axis, action: Action) -> Report {
  (count, reach) = @mark_changes(axis, action)
  var report = if @best_template(count) is some(index) { copy @templates[index] } else { Report() }
  copied = report.size
  report.reserve(count - @marked_before(copied))
  for index in 0..@groups.size {
    if axis is :rows and action.shift_of(@groups[index].rows) is some(distance) {
      @shift_group(index, distance, edit report, copied)
    } else {
      @follow_group(index, axis, action, edit report, copied)
      if axis is :rows { @measure(index) }
    }
  }

  @drop_unchanged(edit report, copied)

  // No order of the slots would help a move or a column edit.
  if axis is :rows and action is not :move(_, _) { @count_waste(count, reach) }
  if @is_mostly_forgotten() { @tidy() }
  report
}

fn bit(slot: Int) -> u64 { u64(1) << (slot % group_size) }

fn Tracker.is_live(self, slot: Int) -> Bool { @groups[slot / group_size].live & bit(slot) != 0 }

fn Tracker.slot(self, id: RectId) -> Int? {
  slot = try @extents.position(id)
  if @is_live(slot) { slot } else { none }
}

fn Tracker.rect(self, slot: Int) -> Rect {
  Extent { left, height, width } = @extents.value_at(slot)
  Rect { top: @tops[slot], left, height, width }
}

fn extent_of(rect: Rect) -> Extent {
  Extent { left: rect.left, height: rect.height, width: rect.width }
}

fn Tracker.push(edit self, id: RectId, rect: Rect) {
  slot = @tops.size
  rows = span_of(rect, :rows)
  @extents.put(id, extent_of(rect))
  @tops.push(rect.top)
  if slot % group_size == 0 { @groups.push(Group { rows, live: 0 }) }
  edit group = @groups[slot / group_size]
  group.rows = if group.live == 0 { rows } else { hull(group.rows, rows) }
  group.live |= bit(slot)
}

fn hull(a: Span, b: Span) -> Span {
  start = min(a.start, b.start)
  Span { start, count: max(a.start + a.count, b.start + b.count) - start }
}

fn Tracker.forget(edit self, slot: Int) {
  @groups[slot / group_size].live &= ~bit(slot)
  @forgotten += 1
}

// Calls `visit` with each slot of a group whose bit is in the mask.
inline fn for_each_slot(group: Int, mask: u64, visit: fn(Int)) {
  var rest = mask
  while rest != 0 {
    visit(group * group_size + first_set_bit(rest))
    rest = clear_first_set_bit(rest)
  }
}

// Marks the slots that an action may change. Returns their number, and the slot after the last.
fn Tracker.mark_changes(edit self, axis: Axis, action: Action) -> (Int, Int) {
  var count = 0, reach = 0
  for index in 0..@groups.size {
    group = @groups[index]
    var changed: u64 = 0
    if axis is :rows and action.shift_of(group.rows) is some(distance) {
      if distance != 0 { changed = group.live }
    } else {
      for_each_slot(index, group.live, slot => {
        if action.shift_of(span_of(@rect(slot), axis)) != 0 { changed |= bit(slot) }
      })
    }

    @groups[index].changed = changed
    if changed != 0 {
      count += changed.count_ones()
      reach = index * group_size + changed.bit_width()
    }
  }

  (count, reach)
}

fn Tracker.marked_before(self, end: Int) -> Int {
  whole = @groups[..end / group_size].sum(group => group.changed.count_ones())
  if end % group_size == 0 { return whole }
  whole + (@groups[end / group_size].changed & (bit(end) - 1)).count_ones()
}

// Returns the template that's cheapest to correct, or none if it's cheaper to start from nothing.
fn Tracker.best_template(self, count: Int) -> Int? {
  var best: Int? = none, least = count * hash_cost
  for index, template in @templates {
    if template.size * copy_cost >= least { break }
    right = @marked_before(template.size)

    // A copy has no spare room, so adding to it copies it again.
    copies = if right < count { 2 } else { 1 }
    cost = copies * template.size * copy_cost + (template.size + count - 2 * right) * hash_cost
    if cost < least { (best, least) = (index, cost) }
  }

  best
}

// Moves all of a group's rectangles down by the same distance. Here and below, the report's first
// `copied` entries came from a template, so their positions are their slots.
fn Tracker.shift_group(edit self, index: Int, distance: Int, edit report: Report, copied: Int) {
  @groups[index].rows.start += distance
  first = index * group_size
  if @groups[index].changed == u64.max_value() and first + group_size <= copied {
    return shift_entries(edit @tops[first..first + group_size], distance, edit report, first)
  }

  for_each_slot(index, @groups[index].changed, slot => {
    if slot < copied {
      shift_entries(edit @tops[slot..slot + 1], distance, edit report, slot)
    } else {
      before = @rect(slot)
      @tops[slot] += distance
      report.put(@extents.key_at(slot), :moved(before, Rect { ..before, top: @tops[slot] }))
    }
  })
}

// Shifts some tops, and writes them to the entries of a template's copy from `first` on.
inline fn shift_entries(edit tops: [Int], distance: Int, edit report: Report, first: Int) {
  require 0 <= first and first + tops.size <= report.size

  for i, edit top in tops {
    :moved(before, after) = edit report.value_at(first + i) else panic("it's from a template")
    before.top = top
    top += distance
    after.top = top
  }
}

// Takes a group's marked rectangles one at a time.
fn Tracker.follow_group(
  edit self,
  index: Int,
  axis: Axis,
  action: Action,
  edit report: Report,
  copied: Int,
) {
  for_each_slot(index, @groups[index].changed, slot => {
    change = change_to(@rect(slot), axis, action) else {
      @groups[index].changed &= ~bit(slot)
      return
    }

    if slot < copied {
      report.value_at(slot) = change
    } else {
      report.put(@extents.key_at(slot), change)
    }

    if change.after() is some(after) { @store(slot, after) } else { @forget(slot) }
  })
}

fn Tracker.store(edit self, slot: Int, rect: Rect) {
  @tops[slot] = rect.top
  if @extents.value_at(slot) == extent_of(rect) { return }
  @extents.value_at(slot) = extent_of(rect)
  for edit template in @templates {
    if slot < template.size { template.value_at(slot) = :moved(rect, rect) }
  }
}

// Works out a group's rows again, after an edit that didn't shift them as one.
fn Tracker.measure(edit self, index: Int) {
  var top = Int.max_value(), end = 0
  for_each_slot(index, @groups[index].live, slot => {
    top = min(top, @tops[slot])
    end = max(end, @tops[slot] + @extents.value_at(slot).height)
  })

  @groups[index].rows = Span { start: min(top, end), count: max(end - top, 0) }
}

// Removes a template's entries for the rectangles that didn't change. It starts from the end, since
// removing the last entry moves no other.
fn Tracker.drop_unchanged(self, edit report: Report, copied: Int) {
  for index in reverse 0..(copied + group_size - 1) / group_size {
    first = index * group_size
    changed = @groups[index].changed
    if changed == u64.max_value() { continue }
    for slot in reverse first..min(first + group_size, copied) {
      if changed & bit(slot) == 0 { report.swap_remove(@extents.key_at(slot)) }
    }
  }
}

// Makes new templates once the old ones, or the lack of them, have cost about as much as that does.
fn Tracker.count_waste(edit self, count: Int, reach: Int) {
  if @tops.size < smallest_template { return }
  is_covered = @templates.last() is some(largest) and reach <= largest.size
  @waste += if is_covered { min(count, reach - count) } else { count / hash_cost }
  if @waste > 4 * @tops.size {
    @tidy()
    @make_templates()
  }
}

fn Tracker.is_mostly_forgotten(self) -> Bool { @forgotten > @tops.size / 2 }

// Frees the forgotten slots, and puts the rest in order. That leaves no templates.
fn Tracker.tidy(edit self) {
  var rects = List<(RectId, Rect)>()
  rects.reserve(@tops.size - @forgotten)
  for slot in 0..@tops.size {
    if @is_live(slot) { rects.push((@extents.key_at(slot), @rect(slot))) }
  }

  self = Tracker { issued: @issued }
  rects.sort_by_int(((_, rect)) => -(rect.top + rect.height))
  @extents.reserve(rects.size)
  for (id, rect) in rects { @push(id, rect) }
}

fn Tracker.make_templates(edit self) {
  var size = @tops.size
  while size >= smallest_template {
    var template = Report()
    template.reserve(size)
    for slot in 0..size {
      template.put(@extents.key_at(slot), :moved(@rect(slot), @rect(slot)))
    }

    @templates.insert(0, template)
    size /= 2
  }
}

fn change_to(before: Rect, axis: Axis, action: Action) -> Change? {
  require can_follow(span_of(before, axis), action)
  claim is_right_entry(result, before, axis, action)

  lines = span_of(before, axis)
  now = follow(lines, action) else return :lost(before)
  if now == lines { return none }
  after = with_span(before, axis, now)
  if now.count == lines.count { :moved(before, after) } else { :resized(before, after) }
}

// Every rectangle has some cells, and is inside a sheet of this size.
pub spec fn Tracker.fits(self, rows: Int, columns: Int) -> Bool {
  every id: RectId {
    if @get(id) is some(rect) {
      0 <= rect.top < rect.top + rect.height <= rows
        and 0 <= rect.left < rect.left + rect.width <= columns
    }
  }
}

// Each rectangle followed the action along its axis, and stayed as it was along the other.
pub spec fn Tracker.followed(self, earlier: Tracker, axis: Axis, action: Action) -> Bool {
  every id: RectId {
    match earlier.get(id) {
      none => @get(id) is none
      some(before) => rect_followed(before, axis, action, @get(id))
    }
  }
}

spec fn rect_followed(before: Rect, axis: Axis, action: Action, now: Rect?) -> Bool {
  after = now else return is_wiped_out(span_of(before, axis), action)
  has_followed(span_of(before, axis), action, span_of(after, axis))
    and span_of(after, axis.other()) == span_of(before, axis.other())
}

// The report has each rectangle that differs between the two trackers, and no other.
pub spec fn Tracker.is_described_by(self, earlier: Tracker, report: Report) -> Bool {
  every id: RectId {
    match earlier.get(id) {
      none => not report.has(id)
      some(before) => describes(report.get(id), before, @get(id))
    }
  }
}

spec fn describes(entry: Change?, before: Rect, now: Rect?) -> Bool {
  after = now else return entry == :lost(before)
  if after == before {
    entry is none
  } else if after.height == before.height and after.width == before.width {
    entry == :moved(before, after)
  } else {
    entry == :resized(before, after)
  }
}

spec fn is_right_entry(entry: Change?, before: Rect, axis: Axis, action: Action) -> Bool {
  now: Rect? = if entry is some(change) { change.after() } else { before }
  rect_followed(before, axis, action, now) and describes(entry, before, now)
}
