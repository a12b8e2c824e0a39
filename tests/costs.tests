// What a sheet keeps, in bytes, after drawn jobs. test/costs.sh measures a few at full size.

import random
import sheet { Rect, RectId, Sheet }
import sim

fn pick(edit rng: random.Rng, choices: [Int]) -> Int { choices[rng.below(choices.size)] }

// A copy has all that the sheet keeps, apart from spare room.
fn bytes_in(grid: Sheet<Int>) -> Int {
  var copies = List<Sheet<Int>>()
  copies.reserve(1)
  sim.bytes_allocated(() => copies.push(grid))
}

// Returns a sheet of any width, and the first of some columns that are old, inserted or both.
fn any_columns(edit rng: random.Rng, count: Int) -> (Sheet<Int>, Int) {
  width = pick(edit rng, [count, 300, 16_384, 1_000_000, 1 << 62])
  var grid = Sheet<Int>.new(1_048_576, width)
  left = rng.below(width - count + 1)
  for _ in 0..rng.below(4) {
    _ = grid.insert(:columns, left + rng.below(count), pick(edit rng, [1, count, 5000]))
  }

  (grid, left)
}

// Fills a rectangle by rows or by columns, from any corner.
fn fill(edit grid: Sheet<Int>, edit rng: random.Rng, rect: Rect) {
  (by_rows, is_upward, is_leftward) = (rng.below(2) == 0, rng.below(2) == 0, rng.below(2) == 0)
  for n in 0..rect.height * rect.width {
    (down, across) = if by_rows {
      (n / rect.width, n % rect.width)
    } else {
      (n % rect.height, n / rect.height)
    }

    row = rect.top + if is_upward { rect.height - 1 - down } else { down }
    grid.set(row, rect.left + if is_leftward { rect.width - 1 - across } else { across }, n)
  }
}

// A cell that's kept by itself takes about 110 bytes, and is as slow as it's large.
test "full columns take little more than their values, wherever they came from" (seed: u64) {
  var rng = random.new(seed)
  width = 1 + rng.below(8)
  var (grid, left) = any_columns(edit rng, width)
  fill(edit grid, edit rng, Rect { top: 0, left: 0, height: pick(edit rng, [0, 3, 900]), width })
  fill(edit grid, edit rng, Rect { top: pick(edit rng, [0, 1, 700]), left, height: 2000, width })
  expect bytes_in(grid) <= 30 * grid.filled_count()
}

test "the empty columns before some full ones take no memory" {
  var grid = Sheet<Int>.new(1_048_576, 16_384)
  for column in reverse 2427..2433 {
    for row in 0..2000 { grid.set(row, column, row) }
  }

  expect bytes_in(grid) <= 15 * grid.filled_count()
}

test "cells that are far apart stay cheap, even in columns that are full elsewhere" (seed: u64) {
  var rng = random.new(seed), (grid, left) = any_columns(edit rng, 100)
  fill(edit grid, edit rng, Rect { top: 0, left, height: pick(edit rng, [0, 30, 3000]), width: 2 })
  before = bytes_in(grid)
  for n in 0..1000 { grid.set(500_000 + 300 * n, left + rng.below(100), n) }
  expect bytes_in(grid) - before <= 150 * 1000
}

type Exit = cleared | cleared_but_one | rows_deleted | columns_deleted

// A patch of cells that's removed in each round, and set again in new rows, new columns or both.
// It has a cell in every `stride` rows.
data Churn { rows: Int, columns: Int, stride: Int, exit: Exit, down: Int, right: Int }

fn Churn.draw(edit rng: random.Rng) -> Churn {
  (rows, columns) = (pick(edit rng, [256, 700]), 1 + rng.below(2))
  (down, right) = [(rows, 0), (rows, 0), (0, columns), (1, columns)][rng.below(4)]
  Churn {
    rows,
    columns,
    stride: pick(edit rng, [5, 10]),
    exit: Exit.all[rng.below(4)],
    down,
    right,
  }
}

fn Churn.fill(self, edit grid: Sheet<Int>, top: Int, left: Int) {
  for n in 0..@rows / @stride * @columns {
    grid.set(top + n / @columns * @stride, left + n % @columns, n)
  }
}

fn Churn.remove(self, edit grid: Sheet<Int>, top: Int, left: Int) {
  match @exit {
    :rows_deleted => _ = (grid.delete(:rows, top, @rows), grid.insert(:rows, top, @rows))
    :columns_deleted =>
      _ = (grid.delete(:columns, left, @columns), grid.insert(:columns, left, @columns))
    :cleared | :cleared_but_one => {
      var filled = grid.filled_in(Rect { top, left, height: @rows, width: @columns })
      if @exit is :cleared_but_one { _ = filled.pop() }
      for at in filled { grid.clear(at.row, at.column) }
    }
  }
}

// The bare sheet has the same lines, and never has a cell. A wide heading brings in the marks.
test "cells take memory for the most that were held at once, however many have gone" (seed: u64) {
  var rng = random.new(seed), grid = Sheet<Int>.new(1 << 62, pick(edit rng, [4000, 1 << 62]))
  grid.start_history(pick(edit rng, [0, 0, 3]))
  var bare = copy grid, most = 0
  fill(edit grid, edit rng, Rect { top: 0, left: 0, height: pick(edit rng, [0, 1, 4]), width: 70 })
  var top = pick(edit rng, [0, 5, 300]), left = pick(edit rng, [0, 69, 1000])
  churn = Churn.draw(edit rng)
  for _ in 0..1000 {
    churn.fill(edit grid, top, left)
    most = max(most, grid.filled_count())
    _ = (churn.remove(edit grid, top, left), churn.remove(edit bare, top, left))
    (top, left) = (top + churn.down, left + churn.right)
  }

  expect bytes_in(grid) - bytes_in(bare) <= 12_000 + 150 * most
}

fn any_rows(edit rng: random.Rng) -> Rect {
  Rect { top: rng.below(20), left: 0, height: 1 + rng.below(20), width: 1 }
}

// The sheet keeps its size, which is 50 rows or more.
fn make_edits(edit grid: Sheet<Int>, seed: Int) {
  var rng = random.new(u64(seed))
  match rng.below(3) {
    0 => grid.set(rng.below(50), 0, seed)
    1 => _ = grid.move(:rows, rng.below(50), to: rng.below(50))
    else => {
      _ = grid.insert(:rows, rng.below(50))
      _ = grid.delete(:rows, rng.below(50))
    }
  }
}

test "a step keeps a rectangle once, however often and whenever it's given bounds" (seed: u64) {
  var rng = random.new(seed), bare = Sheet<Int>.new(50, 1)
  bare.start_history(10)
  var grid = copy bare
  ids = List.filled_by(3, _ => grid.track(any_rows(edit rng)))
  for _ in 0..8 {
    match rng.below(4) {
      0 => _ = (grid.undo(), bare.undo())
      1 => _ = (grid.redo(), bare.redo())
      else => {
        _ = (grid.open_group(), bare.open_group())
        for _ in 0..60 {
          edits = rng.below(1000)
          _ = (make_edits(edit grid, edits), make_edits(edit bare, edits))
          grid.set_bounds(ids[rng.below(3)], any_rows(edit rng))
        }

        _ = (grid.close_group(), bare.close_group())
      }
    }

    for id in ids { grid.set_bounds(id, any_rows(edit rng)) }
    steps = grid.undo_count() + grid.redo_count()
    expect bytes_in(grid) - bytes_in(bare) <= 1000 + 100 * ids.size * steps
  }
}

// Makes the same calls each time. Then it untracks the round's rectangles, or else it deletes them
// and pushes every step out of the history.
fn make_round(edit grid: Sheet<Int>, seed: u64) {
  var rng = random.new(seed), ids = List<RectId>()
  for _ in 0..20 {
    bounds = Rect { top: rng.below(2) * (grid.count(:rows) - 1), left: 0, height: 1, width: 1 }
    match rng.below(4) {
      0 => ids.push(grid.track(bounds))
      1 => if rng.choice(ids) is some(id) { grid.set_bounds(id, bounds) }
      2 => _ = grid.undo()
      else => _ = grid.redo()
    }
  }

  while grid.redo() is not none {}
  if seed % 2 == 0 {
    for id in ids { grid.untrack(id) }
  } else {
    _ = grid.delete(:rows, 0, count: grid.count(:rows))
    for _ in 0..4 { _ = grid.insert(:rows, 0) }
    grid.set(0, 0, 1)
    _ = grid.insert(:rows, 0)
  }
}

test "rectangles that are gone for good leave nothing behind, and slow nothing down" (seed: u64) {
  var grid = Sheet<Int>.new(4, 1)
  grid.start_history(3)
  grid.set(0, 0, 1)
  for _ in 0..2 { _ = grid.insert(:rows, 0) }

  // The bytes that it keeps after a hundred rounds, and those that they asked for.
  costs = List.filled_by(3, _ => {
    asked = sim.bytes_allocated(() => {
      for _ in 0..100 { make_round(edit grid, seed) }
    })

    (bytes_in(grid), asked)
  })

  expect costs[2].0 <= costs[1].0 + 500 and costs[2].1 <= costs[1].1 * 11 / 10
}
