// Most of a large report's cost would be in hashing its ids. A *template* is a ready-made report on
// the first slots, so an edit copies the nearest one and corrects it.

part of tracker

// With fewer slots than this, a template isn't worth having.
const smallest_template = 128

// Roughly what it costs to copy a report's entry, and to add or remove one by its id.
const copy_cost = 1
const hash_cost = 4

// Returns the template that's cheapest to correct, or none if it's cheaper to start from nothing.
fn Tracker.best_template(self, count: Size) -> Int? {
  claim if result is some(index) { 0 <= index < @templates.size }

  var best: Int? = none, least = count * hash_cost
  for index, template in @templates {
    if template.size * copy_cost >= least { break }
    right = @marked_before(template.size)

    // A copy has no spare room, so adding to it copies it again.
    copies = if right < count { 2 } else { 1 }
    cost = copies * template.size * copy_cost + (template.size + count - 2 * right) * hash_cost
    if cost < least { (best, least) = (index, cost) }
  }

  best
}

fn Tracker.marked_before(self, end: Int) -> Int {
  proved require 0 <= end <= @tops.size
  claim 0 <= result <= end + group_size

  var count = 0
  for index in 0..end / group_size {
    invariant 0 <= count <= index * group_size

    count += @groups[index].changed.count_ones()
  }

  if end % group_size == 0 { return count }
  count + (@groups[end / group_size].changed & ((u64(1) << (end % group_size)) - 1)).count_ones()
}

// Removes a template's entries for the rectangles that didn't change. It starts from the end, since
// removing the last entry moves no other.
fn Tracker.drop_unchanged(self, edit report: Report, copied: Int) {
  proved require 0 <= copied <= @tops.size
  claim @has_dropped(report, old report, 0, copied)

  proof full_mask_has_every_bit()
  for index in reverse 0..(copied + group_size - 1) / group_size {
    first = index * group_size
    changed = @groups[index].changed
    if changed == u64.max_value() { continue }
    for slot in reverse first..min(first + group_size, copied) {
      invariant @has_dropped(report, old report, slot, copied)

      if not is_bit_set(changed, slot - first) { report.swap_remove(@extents.key_at(slot)) }
    }
  }
}

// Makes new templates once the old ones, or the lack of them, have cost about as much as that does.
fn Tracker.count_waste(edit self, count: Size, reach: Size) {
  proved require @is_measured() and count <= reach
  claim @is_equivalent_to(old self)

  if @tops.size < smallest_template { return }
  is_covered = @templates.last() is some(largest) and reach <= largest.size
  waste = @waste + if is_covered { min(count, reach - count) } else { count / hash_cost }
  if waste <= 4 * @tops.size {
    @waste = waste
  } else {
    @tidy()
    @make_templates()
  }
}

fn Tracker.make_templates(edit self) {
  claim identical(self, Tracker { ..old self, templates: @templates })

  var size = @tops.size
  while size >= smallest_template {
    decreases size

    @templates.insert(0, @template(size))
    size /= 2
  }
}

fn Tracker.template(self, size: Int) -> Report {
  proved require 0 <= size <= @tops.size
  claim is_template(result, @extents)

  var template = Report()
  template.reserve(size)
  for slot in 0..size {
    invariant template.size == slot and is_template(template, @extents)

    template.put(@extents.key_at(slot), :moved(@rect(slot), @rect(slot)))
  }

  template
}
