// What a sheet keeps, in bytes, after drawn jobs. test/costs.sh measures a few at full size.

import random
import sheet { Rect, Sheet }
import sim

fn pick(edit rng: random.Rng, choices: [Int]) -> Int { choices[rng.below(choices.size)] }

// A copy has all that the sheet keeps, apart from spare room.
fn bytes_in(grid: Sheet<Int>) -> Int {
  var copies = List<Sheet<Int>>()
  copies.reserve(1)
  sim.bytes_allocated(() => copies.push(grid))
}

// Returns a sheet of any width, and the first of some columns that are old, inserted or both.
fn any_columns(edit rng: random.Rng, count: Int) -> (Sheet<Int>, Int) {
  width = pick(edit rng, [count, 300, 16_384, 1_000_000, 1 << 62])
  var grid = Sheet<Int>.new(1_048_576, width)
  left = rng.below(width - count + 1)
  for _ in 0..rng.below(4) {
    _ = grid.insert(:columns, left + rng.below(count), pick(edit rng, [1, count, 5000]))
  }

  (grid, left)
}

// Fills a rectangle by rows or by columns, from any corner.
fn fill(edit grid: Sheet<Int>, edit rng: random.Rng, rect: Rect) {
  (by_rows, is_upward, is_leftward) = (rng.below(2) == 0, rng.below(2) == 0, rng.below(2) == 0)
  for n in 0..rect.height * rect.width {
    (down, across) = if by_rows {
      (n / rect.width, n % rect.width)
    } else {
      (n % rect.height, n / rect.height)
    }

    row = rect.top + if is_upward { rect.height - 1 - down } else { down }
    grid.set(row, rect.left + if is_leftward { rect.width - 1 - across } else { across }, n)
  }
}

// A cell that's kept by itself takes about 110 bytes, and is as slow as it's large.
test "full columns take little more than their values, wherever they came from" (seed: u64) {
  var rng = random.new(seed)
  width = 1 + rng.below(8)
  var (grid, left) = any_columns(edit rng, width)
  fill(edit grid, edit rng, Rect { top: 0, left: 0, height: pick(edit rng, [0, 3, 900]), width })
  fill(edit grid, edit rng, Rect { top: pick(edit rng, [0, 1, 700]), left, height: 2000, width })
  expect bytes_in(grid) <= 30 * grid.filled_count()
}

test "cells that are far apart stay cheap, even in columns that are full elsewhere" (seed: u64) {
  var rng = random.new(seed), (grid, left) = any_columns(edit rng, 100)
  fill(edit grid, edit rng, Rect { top: 0, left, height: pick(edit rng, [0, 30, 3000]), width: 2 })
  before = bytes_in(grid)
  for n in 0..1000 { grid.set(500_000 + 300 * n, left + rng.below(100), n) }
  expect bytes_in(grid) - before <= 150 * 1000
}
