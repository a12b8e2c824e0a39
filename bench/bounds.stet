// Drags one of 5,000 rectangles a million times, with and without a history. It exits with 1 if the
// next report is wrong, or if that's much slower than untracking it and tracking another.

import sheet { Rect, RectId, Report, Sheet }
import ./measure { micros_each, quickest, time_of }

const calls = 1_000_000
const dragged = 2500
const rounds = 3

fn bounds_at(call: Int) -> Rect { Rect { top: call % 1000, left: 0, height: 1, width: 1 } }

// With a history, there's a step to undo and one to redo.
fn sample(limit: Int) -> (Sheet<Int>, List<RectId>) {
  var grid = Sheet<Int>.new(200_000, 20), ids = List<RectId>()
  for n in 0..5000 {
    ids.push(grid.track(Rect { top: 40 * n, left: 0, height: 20, width: 20 }))
  }

  grid.start_history(limit)
  for _ in 0..100 { _ = grid.insert(:rows, 0) }
  grid.set(0, 0, 1)
  _ = grid.undo()
  (grid, ids)
}

fn nanos_per_call<E>(work: fn(Int) fails E) -> F64 fails E {
  best = quickest(rounds, () => time_of(() => {
    for call in 0..calls { work(call) }
  }))

  1000.0 * micros_each(best, calls)
}

fn has_right_report(edit grid: Sheet<Int>, ids: [RectId]) -> Bool {
  var expected = Report()
  for n in 23..5000 {
    before = Rect { top: 40 * n + 100, left: 0, height: 20, width: 20 }
    if n != dragged {
      expected[ids[n]] = :moved(before, Rect { ..before, top: before.top + 1 })
    }
  }

  report = grid.insert(:rows, 1000)
  report.size == 4976
    and report == expected
    and grid.tracked(ids[dragged]) == Rect { top: 999, left: 0, height: 1, width: 1 }
}

fn main() -> u8 {
  var code: u8 = 0
  for limit in [0, 100] {
    var (grid, ids) = sample(limit)
    var other = copy grid, id = ids[dragged]
    setting = nanos_per_call(call => { grid.set_bounds(ids[dragged], bounds_at(call)) })
    replacing = nanos_per_call(call => {
      other.untrack(id)
      id = other.track(bounds_at(call))
    })

    is_right = has_right_report(edit grid, ids)
    times = "{setting.to_fixed(0)} ns to set, {replacing.to_fixed(0)} ns to untrack and track"
    Console.print("history of {limit}: {times}, right: {is_right}")
    if not is_right or setting > 3.0 * replacing { code = 1 }
  }

  code
}
