// Checks that an edit is as quick on a full sheet as on an empty one, apart from freeing cells, and
// that undoing and redoing it is too. It exits with 1 if some edit is much slower.

import sheet { Axis, Sheet }
import ./measure { micros_each, quickest, time_of }

const rounds = 12
const edits_in_a_round = 20

// The filled cells are in the first `height` rows and `width` columns, and in the far corner.
table Shape | rows: Int | columns: Int | height: Int | width: Int {
  wide      | 5000      | 16_000       | 8           | 16_000
  widest    | 255       | 100_000      | 8           | 100_000
  tall      | 200_000   | 255          | 200_000     | 8
  square    | 1000      | 1000         | 700         | 700
  sparse    | 100_000   | 100_000      | 100_000     | 1
}

type Edit = insert | move | delete_empty | delete_two_cells

fn filled(shape: Shape) -> Sheet<Int> {
  var grid = Sheet<Int>.new(shape.rows, shape.columns)
  for row in 0..shape.height {
    for column in 0..shape.width { grid.set(row, column, 1) }
  }

  grid.set(shape.rows - 1, shape.columns - 1, 1)
  grid
}

// Fills the cells at both ends of a line.
fn fill_ends(edit grid: Sheet<Int>, axis: Axis, line: Int) {
  for end in [0, grid.count(if axis is :rows { :columns } else { :rows }) - 1] {
    if axis is :rows { grid.set(line, end, 1) } else { grid.set(end, line, 1) }
  }
}

// Returns the microseconds that an edit takes, on the lines from `at` on. With a history, that
// includes an undo and a redo.
fn time(original: Sheet<Int>, axis: Axis, at: Int, change: Edit, has_history: Bool) -> F64 {
  var grid = copy original
  if has_history { grid.start_history(edits_in_a_round) }
  best = quickest(rounds, () => {
    if original.filled_count() > 0 and change is :delete_two_cells {
      for line in at..at + edits_in_a_round { fill_ends(edit grid, axis, line) }
    }

    time_of(() => {
      for _ in 0..edits_in_a_round {
        _ = match change {
          :insert => grid.insert(axis, 1)
          :move => grid.move(axis, 1, to: 200)
          :delete_empty | :delete_two_cells => grid.delete(axis, at)
        }

        if has_history { _ = (grid.undo(), grid.redo()) }
      }
    })
  })

  micros_each(best, edits_in_a_round)
}

fn main() -> u8 {
  var code: u8 = 0
  for shape in Shape.all {
    full = filled(shape)
    empty = Sheet<Int>.new(shape.rows, shape.columns)
    for axis in Axis.all {
      first_empty = if axis is :rows { shape.height } else { shape.width }
      for change in Edit.all {
        is_delete = change is :delete_empty | :delete_two_cells
        if is_delete and first_empty == full.count(axis) { continue }
        for has_history in [false, true] {
          on_full = time(full, axis, first_empty, change, has_history)
          on_empty = time(empty, axis, first_empty, change, has_history)

          // The allowance is for freeing two cells, and for memory that isn't in the cache.
          calls = if has_history { 3.0 } else { 1.0 }
          allowance = calls * (if change is :delete_two_cells { 10.0 } else { 3.0 })
          is_slow = on_full > 10.0 * on_empty + allowance
          if is_slow { code = 1 }
          label = "{shape}, {axis}, {change}{if has_history { ", undo and redo" } else { "" }}"
          times = "{on_full.to_fixed(2)} us full, {on_empty.to_fixed(2)} us empty"
          Console.print("{label}: {times}{if is_slow { ", TOO SLOW" } else { "" }}")
        }
      }
    }
  }

  code
}
