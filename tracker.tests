import random

// The plain version, which looks at every rectangle and hashes every entry.
fn plain_apply(edit rects: Map<RectId, Rect>, axis: Axis, action: Action) -> Report {
  var report = Report()
  for id, before in rects {
    if change_to(before, axis, action) is some(change) { report[id] = change }
  }

  for id, change in report {
    if change.after() is some(after) { rects[id] = after } else { rects.swap_remove(id) }
  }

  report
}

// Mostly a few lines, but now and then any number of them.
fn any_span(edit rng: random.Rng, size: Int, fewest: Int) -> Span {
  count = fewest + rng.below((if rng.below(30) == 0 { size / 2 } else { min(size / 2, 12) }) + 1)
  Span { start: rng.below(size - count + 1), count }
}

fn any_rect(edit rng: random.Rng, sizes: [Int]) -> Rect {
  rows = any_span(edit rng, sizes[0], 1)
  columns = any_span(edit rng, sizes[1], 1)
  Rect { top: rows.start, left: columns.start, height: rows.count, width: columns.count }
}

fn any_action(edit rng: random.Rng, edit size: Int) -> Action {
  var span = any_span(edit rng, size, 0)
  if rng.below(2) == 0 { span.start /= 10 }
  match if size < 20 { 0 } else { rng.below(3) } {
    0 => {
      size += span.count
      :insert(span)
    }
    1 => {
      size -= span.count
      :delete(span)
    }
    else => :move(span, rng.below(size - span.count + 1))
  }
}

test "reports are the plain version's, with enough rectangles to have templates" (seed: u64) {
  var rng = random.new(seed), sizes = [2000, 100], tracker = Tracker(), plain = Map<RectId, Rect>()
  for step in 0..120 {
    for _ in 0..(if step == 0 { 300 } else { max(rng.below(12) - 9, 0) }) {
      rect = any_rect(edit rng, sizes)
      plain[tracker.add(rect)] = rect
    }

    // The templates would otherwise only come after many edits.
    if step % 40 == 1 { tracker.count_waste(100_000, 200_000) }
    id = RectId { serial: rng.below(tracker.issued) }
    if rng.below(4) == 0 { expect tracker.remove(id) == plain.swap_remove(id) }

    // The rectangle may be tracked, forgotten in its slot, or left without one.
    if rng.below(3) == 0 {
      back = if rng.below(2) == 0 { id } else { RectId { serial: rng.below(tracker.issued) } }
      plain[back] = any_rect(edit rng, sizes)
      tracker.put_back(back, plain[back])
      expect tracker.tops.size - tracker.forgotten == plain.size
    }

    axis = if rng.below(8) == 0 { Axis.columns } else { :rows }
    rows = sizes[0]
    action = any_action(edit rng, edit sizes[Int(axis)])
    expect tracker.apply(axis, action, proof_only(rows)) == plain_apply(edit plain, axis, action)
  }

  for serial in 0..tracker.issued {
    expect tracker.get(RectId { serial }) == plain.get(RectId { serial })
  }
}

fn stacked(count: Int) -> Tracker {
  var tracker = Tracker()
  for top in 0..count { _ = tracker.add(Rect { top, left: 0, height: 1, width: 1 }) }
  tracker
}

test "repeated large reports come to be copied from a template" {
  var tracker = stacked(200)
  for _ in 0..20 {
    expect tracker.apply(:rows, :insert(Span { start: 0, count: 1 }), proof_only(300)).size == 200
  }

  expect tracker.best_template(200) is some(index) and tracker.templates[index].size == 200
}

test "the slots of forgotten rectangles are freed" {
  var tracker = stacked(200)
  expect tracker.apply(:rows, :delete(Span { start: 0, count: 150 }), proof_only(200)).size == 200
  expect tracker.tops.size == 50
  for serial in 150..200 {
    expect tracker.remove(RectId { serial })?.top == serial - 150
  }

  expect tracker.tops.is_empty()
}

test "a rectangle is put back under its own id, even after its slot was freed" {
  var tracker = stacked(10)
  count = each(1, 9)
  _ = tracker.apply(:rows, :delete(Span { start: 0, count }), proof_only(10))
  rect = Rect { top: 0, left: 0, height: 1, width: 2 }
  tracker.put_back(RectId { serial: 0 }, rect)
  expect tracker.get(RectId { serial: 0 }) == rect and tracker.issued == 10
}
