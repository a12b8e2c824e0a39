// The tracked rectangles, and the reports of what each rearrangement did to them.
//
// They're kept as positions. An insertion near the top has to report nearly all of them anyway, so
// anchoring them to identities would save nothing.
//
// Each rectangle has a *slot*. Those go roughly from the lowest on the sheet to the highest, so a
// row edit mostly changes the first few, which is what makes templates useful. The slots' order
// only affects the speed.

part tracker_apply, tracker_rules, tracker_templates, proofs/tracker

import masks { first_set_bit }
import ./action { Action, Span }
import ./bits {
  full_mask_has_every_bit, is_bit_set, is_rest_of, with_bit, without_bit, without_first_bit,
}
import ./follow { can_follow, follow, has_followed, is_wiped_out }
import ./grid { Axis, Rect, span_of, with_span }

// Names a tracked rectangle, on the sheet that it came from. No id is given out twice.
pub type RectId { internal serial: Int }

pub RectId is Equal

// What an edit did to a rectangle. One that changed its size is `resized`, even if it also moved.
pub type Change =
  | moved(before: Rect, after: Rect)
  | resized(before: Rect, after: Rect)
  | lost(before: Rect)

pub fn Change.before(self) -> Rect {
  match self {
    :moved(before, _) | :resized(before, _) | :lost(before) => before
  }
}

// Where the rectangle is after the edit, or none if it was lost.
pub fn Change.after(self) -> Rect? {
  match self {
    :moved(_, after) | :resized(_, after) => after
    :lost(_) => none
  }
}

// Has an entry for each rectangle that an edit changed, in no particular order.
pub type Report = Map<RectId, Change>

// The slots are in groups, so that most of them can be passed over or shifted together.
const group_size = 64

// A rectangle but for its top, which is kept apart because it's usually all that an edit changes.
data Extent { left: Int, height: Int, width: Int }

// The masks have a bit for each of the group's slots.
data Group {
  rows: Span,  // This includes the rows of all its rectangles.
  live: u64,
  changed: u64 = 0,  // This only has a meaning during an edit.
}

pub type Tracker {
  // An entry's position is its slot. A forgotten rectangle keeps its slot until the next `tidy`.
  extents: Map<RectId, Extent> = Map(),
  tops: List<Int> = [],
  groups: List<Group> = [],
  // Smallest first. Each entry is `:moved`, and has its slot's extent before and after.
  templates: List<Report> = [],
  forgotten: Size = 0,
  // The work that edits could have saved since the last `tidy`, counted in entries hashed.
  waste: Size = 0,
  issued: Int = 0,
}
  claim @extents.size == @tops.size and @groups.size == (@tops.size + group_size - 1) / group_size
  claim every slot in @tops.size..@groups.size * group_size {
    not has_bit(@groups[slot / group_size].live, slot % group_size)
      and not has_bit(@groups[slot / group_size].changed, slot % group_size)
  }
  claim every id, _ in @extents { id.serial < @issued }
  claim every template in @templates { is_template(template, @extents) }

pub fn Tracker.new() -> Tracker {
  claim result.is_measured() and every id: RectId { result.get(id) is none }
  claim every rows: Int { result.ends_by(rows) }

  Tracker {}
}

// Whether the id has ever been given out.
pub spec fn Tracker.has_issued(self, id: RectId) -> Bool { id.serial < @issued }

pub fn Tracker.get(self, id: RectId) -> Rect? {
  claim result == @rect_of(id)

  @rect(try @slot(id))
}

internal fn Tracker.add(edit self, rect: Rect) -> RectId {
  proved require @is_measured() and has_rows(rect)
  claim not (old self).has_issued(result) and (old self).get(result) is none
  claim every id: RectId {
    @has_issued(id) == ((old self).has_issued(id) or id == result)
  }

  claim @has_added(old self, result, rect)

  id = RectId { serial: @issued }
  @issued += 1
  @push(id, rect)
  id
}

internal fn Tracker.remove(edit self, id: RectId) -> Rect? {
  proved require @is_measured()
  claim result == (old self).get(id) and @is_bounded_like(old self)
  claim every other: RectId {
    @get(other) == if other == id { none } else { (old self).get(other) }
  }

  claim every other: RectId { @has_issued(other) == (old self).has_issued(other) }

  slot = try @slot(id)
  rect = @rect(slot)
  @forget(slot)
  if @is_mostly_forgotten() { @tidy() }
  rect
}

// Gives a rectangle some bounds, even if it has been forgotten.
internal fn Tracker.put_back(edit self, id: RectId, rect: Rect) {
  proved require @is_measured() and has_rows(rect) and @has_issued(id)
  claim @has_added(old self, id, rect)
  claim every other: RectId { @has_issued(other) == (old self).has_issued(other) }

  slot = @extents.position(id) else return @push(id, rect)
  if not @is_live(slot) {
    @forgotten = Size.of(@forgotten - 1) else panic("a forgotten slot is counted")
  }

  @groups[slot / group_size].include(slot % group_size, span_of(rect, :rows))
  @store(slot, rect)
}

fn Tracker.is_live(self, slot: Int) -> Bool {
  proved require 0 <= slot < @tops.size
  claim result == (@rect_in(slot) is not none)

  is_bit_set(@groups[slot / group_size].live, slot % group_size)
}

fn Tracker.slot(self, id: RectId) -> Int? {
  slot = try @extents.position(id)
  if @is_live(slot) { slot } else { none }
}

fn Tracker.rect(self, slot: Int) -> Rect {
  proved require 0 <= slot < @tops.size

  Extent { left, height, width } = @extents.value_at(slot)
  Rect { top: @tops[slot], left, height, width }
}

fn extent_of(rect: Rect) -> Extent {
  Extent { left: rect.left, height: rect.height, width: rect.width }
}

fn Tracker.push(edit self, id: RectId, rect: Rect) {
  proved require @is_measured() and has_rows(rect) and not @extents.has(id) and @has_issued(id)
  claim @has_added(old self, id, rect) and @issued == old @issued
  claim every other: RectId {
    @extents.has(other) == (other == id or (old @extents).has(other))
  }

  slot = @tops.size
  rows = span_of(rect, :rows)
  @extents.put(id, extent_of(rect))
  @tops.push(rect.top)
  if slot % group_size == 0 { @groups.push(Group { rows, live: 0 }) }
  @groups[slot / group_size].include(slot % group_size, rows)
  prove every other: RectId {
    other == id or @extents.position(other) == (old @extents).position(other)
  }
}

// Makes one of the group's slots live, with a rectangle that has these rows.
inline fn Group.include(edit self, bit: Int, rows: Span) {
  proved require 0 <= bit < group_size and @rows.is_valid() and rows.is_valid()

  @rows = if @live == 0 { rows } else { hull(@rows, rows) }
  @live = with_bit(@live, bit)
}

fn hull(a: Span, b: Span) -> Span {
  proved require a.is_valid() and b.is_valid()

  start = min(a.start, b.start)
  Span { start, count: max(a.start + a.count, b.start + b.count) - start }
}

fn Tracker.forget(edit self, slot: Int) {
  proved require 0 <= slot < @tops.size
  claim @has_stored(old self, slot, none) and identical(@extents, old @extents)

  edit group = @groups[slot / group_size]
  group.live = without_bit(group.live, slot % group_size)
  @forgotten += 1
}

fn Tracker.store(edit self, slot: Int, rect: Rect) {
  proved require @rect_in(slot) is not none
  claim @has_stored(old self, slot, rect)

  @tops[slot] = rect.top
  if @extents.value_at(slot) == extent_of(rect) { return }
  @extents.value_at(slot) = extent_of(rect)
  for index in 0..@templates.size {
    invariant @templates.size == old @templates.size
    invariant every i in 0..index { is_template(@templates[i], @extents) }
    invariant every i in index..@templates.size { is_template(@templates[i], old @extents) }

    edit template = @templates[index]
    if slot < template.size { template.value_at(slot) = :moved(rect, rect) }
  }
}

fn Tracker.is_mostly_forgotten(self) -> Bool { @forgotten > @tops.size / 2 }

// Frees the forgotten slots, and puts the rest in order. That leaves no templates.
fn Tracker.tidy(edit self) {
  proved require @is_measured()
  claim @is_equivalent_to(old self)

  var live = @live_rects()
  live.sort_by_int(one => -(one.rect.top + one.rect.height))
  prove (old self).is_listed_by(live)
  self = Tracker { issued: @issued }
  @extents.reserve(live.size)
  for done, one in live {
    invariant @is_bounded_like(old self) and @issued == old @issued
    invariant every i in 0..done { @extents.has(live[i].id) }
    invariant every i in done..live.size { not @extents.has(live[i].id) }
    invariant every id: RectId {
      @rect_of(id) == if @extents.has(id) { (old self).rect_of(id) } else { none }
    }

    prove (old self).rect_of(one.id) == one.rect
    @push(one.id, one.rect)
  }
}

data LiveRect { id: RectId, rect: Rect }
  where rect.top >= 0 and rect.height > 0 and rect.top + rect.height <= Int.max_value()

inline fn Tracker.live_rects(self) -> List<LiveRect> {
  proved require @is_measured()
  claim @is_listed_by(result)

  var live = List<LiveRect>()
  live.reserve(@tops.size - @forgotten)
  for slot in 0..@tops.size {
    invariant every one in live {
      @rect_of(one.id) == one.rect and @extents.position(one.id) is some(at) and at < slot
    }

    invariant have_distinct_ids(live)
    invariant every earlier in 0..slot {
      @rect_in(earlier) is none or any one in live { one.id == @extents.key_at(earlier) }
    }

    if @is_live(slot) {
      live.push(LiveRect { id: @extents.key_at(slot), rect: @rect(slot) })
    }
  }

  live
}
