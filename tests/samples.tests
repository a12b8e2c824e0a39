// The small sheet that many of these tests start from.

import sheet { Edit, RectId, Replay, Sheet, StepChange }
import ../helpers { rect }

// Has 10 rows and 3 columns, "a" to "d" in rows 2 to 5 of column 0, and three rectangles.
pub fn sample() -> (Sheet<Text>, RectId, RectId, RectId) {
  var grid = Sheet<Text>.new(10, 3)
  for i, letter in ["a", "b", "c", "d"] { grid.set(2 + i, 0, letter) }
  a = grid.track(rect(2, 0, 4, 1))
  b = grid.track(rect(3, 0, 1, 1))
  c = grid.track(rect(7, 0, 2, 1))
  (grid, a, b, c)
}

// The same, with a history that has just been started.
pub fn sample_with_history() -> (Sheet<Text>, RectId, RectId, RectId) {
  var (grid, a, b, c) = sample()
  grid.start_history(100)
  expect steps(grid) == (0, 0)
  (grid, a, b, c)
}

pub fn steps(grid: Sheet<Text>) -> (Int, Int) { (grid.undo_count(), grid.redo_count()) }

pub fn has_first_cells(grid: Sheet<Text>) -> Bool {
  (grid.count(:rows), grid.count(:columns), grid.filled_count()) == (10, 3, 4)
    and List.filled_by(4, i => grid.get(2 + i, 0) else "").join("") == "abcd"
}

pub fn replay(take edits: List<Edit>, take changes: List<(RectId, StepChange)>) -> Replay {
  Replay { edits, report: Map.of_pairs(changes) }
}
