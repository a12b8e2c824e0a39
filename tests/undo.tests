// Undo and redo, through the calls that a user has.

import sheet { Axis, Change, Edit, Position, Rect, RectId, Replay, Sheet, StepChange }
import ../helpers { rect }
import ./samples { has_first_cells, replay, sample_with_history, steps }

test "undoing a deletion brings back its cells and the rectangle that it lost" {
  var (grid, a, b, c) = sample_with_history()
  expect grid.delete(:rows, 2, count: 2) == Map.of_pairs([
    (a, Change.resized(rect(2, 0, 4, 1), rect(2, 0, 2, 1))),
    (b, :lost(rect(3, 0, 1, 1))),
    (c, :moved(rect(7, 0, 2, 1), rect(5, 0, 2, 1))),
  ])

  expect grid.filled_count() == 2
  expect grid.undo() == replay(
    [:insert(:rows, 2, 2)],
    [
      (a, :resized(rect(2, 0, 2, 1), rect(2, 0, 4, 1))),
      (b, :back(rect(3, 0, 1, 1))),
      (c, :moved(rect(5, 0, 2, 1), rect(7, 0, 2, 1))),
    ],
  )

  expect has_first_cells(grid) and grid.tracked(b) == rect(3, 0, 1, 1)
  expect grid.redo() == replay(
    [:delete(:rows, 2, 2)],
    [
      (a, :resized(rect(2, 0, 4, 1), rect(2, 0, 2, 1))),
      (b, :lost(rect(3, 0, 1, 1))),
      (c, :moved(rect(7, 0, 2, 1), rect(5, 0, 2, 1))),
    ],
  )

  expect grid.filled_count() == 2 and grid.redo() is none
}

test "undoing a move restores a rectangle that moving back wouldn't" {
  var (grid, a, b, c) = sample_with_history()
  _ = grid.move(:rows, 2, to: 7, count: 3)
  expect grid.undo() == replay(
    [:move(:rows, 7, 2, 3)],
    [
      (a, :resized(rect(2, 0, 1, 1), rect(2, 0, 4, 1))),
      (b, :moved(rect(8, 0, 1, 1), rect(3, 0, 1, 1))),
      (c, :moved(rect(4, 0, 2, 1), rect(7, 0, 2, 1))),
    ],
  )

  expect has_first_cells(grid)
}

test "rectangles that were tracked since an edit follow its opposite, and redo puts them back" {
  var (grid, a, b, c) = sample_with_history()
  _ = grid.insert(:rows, 3, count: 2)
  d = grid.track(rect(3, 0, 2, 1))
  e = grid.track(rect(4, 0, 3, 1))
  expect grid.undo() == replay(
    [:delete(:rows, 3, 2)],
    [
      (a, :resized(rect(2, 0, 6, 1), rect(2, 0, 4, 1))),
      (b, :moved(rect(5, 0, 1, 1), rect(3, 0, 1, 1))),
      (c, :moved(rect(9, 0, 2, 1), rect(7, 0, 2, 1))),
      (d, :lost(rect(3, 0, 2, 1))),
      (e, :resized(rect(4, 0, 3, 1), rect(3, 0, 2, 1))),
    ],
  )

  expect grid.redo() == replay(
    [:insert(:rows, 3, 2)],
    [
      (a, :resized(rect(2, 0, 4, 1), rect(2, 0, 6, 1))),
      (b, :moved(rect(3, 0, 1, 1), rect(5, 0, 1, 1))),
      (c, :moved(rect(7, 0, 2, 1), rect(9, 0, 2, 1))),
      (d, :back(rect(3, 0, 2, 1))),
      (e, :resized(rect(3, 0, 2, 1), rect(4, 0, 3, 1))),
    ],
  )
}

test "a rectangle that's tracked after an undo, and lost by the redo, comes back with the next undo" {
  var (grid, _, _, _) = sample_with_history()
  _ = grid.delete(:rows, 0)
  _ = grid.undo()
  late = grid.track(rect(0, 0, 1, 3))
  expect grid.redo()?.report.get(late) == :lost(rect(0, 0, 1, 3))
  expect grid.undo()?.report.get(late) == :back(rect(0, 0, 1, 3))
}

test "untracking is final, even for a rectangle that's lost at the time" {
  var (grid, a, b, c) = sample_with_history()
  _ = grid.delete(:rows, 2, count: 2)
  expect grid.untrack(b) is none and grid.untrack(c) == rect(5, 0, 2, 1)
  expect grid.undo()?.report.keys() == [a]
  expect grid.tracked(b) is none and grid.tracked(c) is none
  expect not [a, b, c].has(grid.track(rect(0, 0, 1, 1))) and grid.redo_count() == 1
}

test "the oldest step is dropped beyond the limit, and only an edit drops those to redo" {
  var (grid, _, _, _) = sample_with_history()
  grid.start_history(2)
  for value in ["p", "q", "r"] { grid.set(0, 0, value) }
  for _ in 0..2 {
    expect grid.undo() == replay([:cell(Position { row: 0, column: 0 })], [])
  }

  expect grid.undo() is none and grid.get(0, 0) == "p"

  expect grid.delete(:rows, 10) fails :outside_sheet
  _ = grid.insert(:rows, 0, count: 0)
  _ = grid.move(:rows, 4, to: 4)
  expect grid.clear(9, 2) is none and grid.clear(10, 0) is none
  grid.open_group()
  grid.close_group()
  expect steps(grid) == (0, 2)
  grid.set(0, 0, "p")
  expect steps(grid) == (1, 0)
}

test "a cleared value is both returned and brought back" {
  var (grid, _, _, _) = sample_with_history()
  expect grid.clear(3, 0) == "b" and grid.get(3, 0) is none
  expect grid.undo() is not none and has_first_cells(grid)
  expect grid.redo() is not none and grid.get(3, 0) is none
}

test "starting again empties the history, unless it's refused" {
  var (grid, _, b, _) = sample_with_history()
  _ = grid.delete(:rows, 3)
  grid.set(0, 0, "p")
  _ = grid.undo()
  expect grid.start_history(-1) fails :negative_limit
  expect steps(grid) == (1, 1)

  limit = each(0, 1, Int.max_value())
  grid.start_history(limit)
  expect grid.undo() is none and grid.redo() is none and grid.tracked(b) is none
  grid.set(0, 0, "p")
  expect steps(grid) == (min(limit, 1), 0)
}

test "undo and redo work on a sheet that has used up its allowance of lines" {
  most = Int.max_value()
  var grid = Sheet<Text>.new(most, 1)
  grid.set(most - 1, 0, "z")
  grid.start_history(1)
  _ = grid.delete(:rows, 0, count: most)
  expect grid.undo() is not none and grid.redo() is not none and grid.undo() is not none
  expect grid.count(:rows) == most and grid.get(most - 1, 0) == "z"
  expect grid.insert(:rows, 0) fails :too_many_lines
  expect grid.redo_count() == 1
}

test "undo and redo neither use nor return any of the allowance" {
  axis = each(Axis.all)
  var grid = Sheet<Text>.new(Int.max_value() - 2, Int.max_value() - 2)
  grid.start_history(5)
  _ = grid.insert(axis, 0)
  expect grid.undo() is not none and grid.redo() is not none and grid.undo() is not none
  expect grid.insert(axis, 0, count: 2) fails :too_many_lines
  _ = grid.insert(axis, 0)
}

test "a group's edits make one step, with one report" {
  var (grid, a, b, c) = sample_with_history()
  grid.open_group()
  _ = grid.insert(:columns, 0)
  grid.set(0, 0, "x")
  grid.open_group()
  grid.set(2, 1, "y")
  grid.close_group()
  expect grid.undo() fails :group_is_open
  _ = grid.delete(:rows, 3)
  grid.close_group()
  expect steps(grid) == (1, 0)
  expect grid.close_group() fails :no_open_group

  (x, y) = (Position { row: 0, column: 0 }, Position { row: 2, column: 1 })
  undone = grid.undo() else panic("there's a step")
  expect undone.edits == [:insert(:rows, 3, 1), :cell(y), :cell(x), :delete(:columns, 0, 1)]
  expect undone.report == Map.of_pairs([
    (a, StepChange.resized(rect(2, 1, 3, 1), rect(2, 0, 4, 1))),
    (b, :back(rect(3, 0, 1, 1))),
    (c, :moved(rect(6, 1, 2, 1), rect(7, 0, 2, 1))),
  ])

  expect has_first_cells(grid)
  redone = grid.redo() else panic("there's a step")
  expect redone.edits == [:insert(:columns, 0, 1), :cell(x), :cell(y), :delete(:rows, 3, 1)]
  expect redone.report == Map.of_pairs([
    (a, StepChange.resized(rect(2, 0, 4, 1), rect(2, 1, 3, 1))),
    (b, :lost(rect(3, 0, 1, 1))),
    (c, :moved(rect(7, 0, 2, 1), rect(6, 1, 2, 1))),
  ])

  expect grid.get(0, 0) == "x" and grid.get(2, 1) == "y"
}

test "a group's step counts from its first edit" {
  var (grid, _, _, _) = sample_with_history()
  grid.start_history(2)
  for value in ["p", "q"] { grid.set(0, 0, value) }
  _ = grid.undo()
  grid.open_group()
  expect steps(grid) == (1, 1)
  for value in ["r", "s", "t"] {
    grid.set(0, 0, value)
    expect steps(grid) == (2, 0)
  }

  grid.close_group()
  expect grid.undo()?.edits.size == 3 and grid.get(0, 0) == "p"
}

test "a rectangle that ends a step where it began isn't reported" {
  var (grid, _, _, _) = sample_with_history()
  grid.open_group()
  _ = grid.insert(:rows, 0)
  brief = grid.track(rect(0, 0, 1, 1))
  _ = grid.delete(:rows, 0)
  grid.close_group()
  expect grid.undo()?.report.is_empty() == true and grid.tracked(brief) is none
  expect grid.redo()?.report.is_empty() == true and grid.tracked(brief) is none
}

test "an open group refuses undo, redo and a new history, even on a sheet that has none" {
  var grid = Sheet<Text>.new(1, 1)
  if each(true, false) { grid.start_history(5) }
  expect grid.close_group() fails :no_open_group
  grid.open_group()
  expect grid.undo() fails :group_is_open
  expect grid.redo() fails :group_is_open
  expect grid.start_history(5) fails :group_is_open
  grid.close_group()
  expect grid.undo() is none and grid.redo() is none
}
