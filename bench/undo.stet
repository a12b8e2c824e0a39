// Undoes and redoes the last thousand of 20,000 edits to a sheet of four million cells. It exits
// with 1 if the sheet isn't then as it was.
//
// With the argument `off` it makes the same edits with no history, to compare their time and
// memory.

import random
import sheet { Rect, RectId, Sheet }
import ./measure { time_of }

const rows = 200_000
const columns = 20
const edits = 20_000
const steps = 1000

// A checksum of the sheet's size, cells and rectangles. A copy would hide the history's memory.
fn checksum(grid: Sheet<Int>, ids: [RectId]) -> Int {
  var sum = grid.count(:rows) *% 31 +% grid.filled_count()
  for row in 0..grid.count(:rows) {
    for column in 0..grid.count(:columns) { sum = sum *% 31 +% (grid.get(row, column) else -1) }
  }

  for id in ids {
    rect = grid.tracked(id) else Rect { top: -1, left: 0, height: 0, width: 0 }
    for part in [rect.top, rect.left, rect.height, rect.width] { sum = sum *% 31 +% part }
  }

  sum
}

fn make_edits(edit grid: Sheet<Int>, edit rng: random.Rng, count: Int) {
  for turn in 0..count {
    size = grid.count(:rows)
    at = rng.below(size)
    match turn % 4 {
      0 => grid.set(at, rng.below(columns), -2 - turn)
      1 => _ = grid.insert(:rows, at)
      2 => _ = grid.delete(:rows, at)
      else => _ = grid.move(:rows, at, to: (at + 1 + rng.below(size - 1)) % size)
    }
  }
}

fn print_time<E>(label: Str, work: fn() fails E) fails E {
  Console.print("{label}: {time_of(work).ms()} ms")
}

fn main() -> u8 {
  var grid = Sheet<Int>.new(rows, columns), rng = random.new(1), ids = List<RectId>()
  for n in 0..rows * columns { grid.set(n / columns, n % columns, n) }
  for top in 0..rows by 40 {
    ids.push(grid.track(Rect { top, left: 0, height: 20, width: columns }))
  }

  has_history = not Env.args().any(arg => arg == "off")
  if has_history { grid.start_history(steps) }
  print_time("19,000 edits", () => make_edits(edit grid, edit rng, edits - steps))
  earlier = checksum(grid, ids)
  make_edits(edit grid, edit rng, steps)
  latest = checksum(grid, ids)
  if not has_history { return 0 }

  print_time("1,000 undos", () => {
    for _ in 0..steps { _ = grid.undo() }
  })

  is_undone =
    checksum(grid, ids) == earlier and (grid.undo_count(), grid.redo_count()) == (0, steps)
  print_time("1,000 redos", () => {
    for _ in 0..steps { _ = grid.redo() }
  })

  is_redone = checksum(grid, ids) == latest and (grid.undo_count(), grid.redo_count()) == (steps, 0)

  Console.print("undone: {is_undone}, redone: {is_redone}")
  if is_undone and is_redone { 0 } else { 1 }
}
