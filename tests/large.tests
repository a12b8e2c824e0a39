// The model's sheets are too small to have a deep tree, or an index of more than one block.

import random
import sheet { Position, Rect, Sheet }

test "listing and freeing cells still work after thousands of moves" {
  size = 2000
  var grid = Sheet<Int>.new(size, size), rng = random.new(1)
  for n in 0..size { grid.set(n, n, n) }

  // Rows and columns make the same moves, so the cells stay on the diagonal.
  var values = List.filled_by(size, n => n)
  for _ in 0..size {
    at = rng.below(size)
    to = rng.below(size)
    _ = grid.move(:rows, at, to)
    _ = grid.move(:columns, at, to)
    value = values.remove(at)
    values.insert(to, value)
  }

  listed = grid.filled_in(Rect { top: 100, left: 500, height: 1000, width: 1000 })
  expect listed == List.filled_by(600, n => Position { row: 500 + n, column: 500 + n })
  expect listed.all(at => grid.get(at.row, at.column) == values[at.row])

  _ = grid.delete(:rows, 0, count: 700)
  _ = grid.delete(:columns, 1500, count: 500)
  expect grid.filled_count() == 800
}
