// Calls at the edges of what a user may do, with their exact answers.

import sheet { Change, HistoryRefusal, Position, Refusal, Sheet }
import ../helpers { rect }
import ./samples { has_first_cells, replay, sample_with_history, steps }

fn filled(grid: Sheet<Text>) -> List<(Int, Int)> {
  grid.filled_in(rect(0, 0, grid.count(:rows), grid.count(:columns))).map(at => (at.row, at.column))
}

test "every row can be deleted, and new ones inserted, and both undone" {
  var (grid, a, b, c) = sample_with_history()
  expect grid.delete(:rows, 0, count: 10) == Map.of_pairs([
    (a, Change.lost(rect(2, 0, 4, 1))),
    (b, :lost(rect(3, 0, 1, 1))),
    (c, :lost(rect(7, 0, 2, 1))),
  ])

  expect (grid.count(:rows), grid.count(:columns), grid.filled_count()) == (0, 3, 0)
  expect grid.jump(0, 0, :down) fails :outside_sheet
  expect grid.insert(:rows, 0, count: 2).is_empty()
  expect grid.count(:rows) == 2 and filled(grid) == []

  _ = grid.undo()
  expect grid.undo() == replay(
    [:insert(:rows, 0, 10)],
    [(a, :back(rect(2, 0, 4, 1))), (b, :back(rect(3, 0, 1, 1))), (c, :back(rect(7, 0, 2, 1)))],
  )

  expect has_first_cells(grid)
}

test "moving rows back leaves a rectangle with the row that stayed, until both moves are undone" {
  var (grid, a, b, c) = sample_with_history()
  expect grid.move(:rows, 2, to: 7, count: 3) == Map.of_pairs([
    (a, Change.resized(rect(2, 0, 4, 1), rect(2, 0, 1, 1))),
    (b, :moved(rect(3, 0, 1, 1), rect(8, 0, 1, 1))),
    (c, :moved(rect(7, 0, 2, 1), rect(4, 0, 2, 1))),
  ])

  expect grid.move(:rows, 7, to: 2, count: 3) == Map.of_pairs([
    (a, Change.moved(rect(2, 0, 1, 1), rect(5, 0, 1, 1))),
    (b, :moved(rect(8, 0, 1, 1), rect(3, 0, 1, 1))),
    (c, :moved(rect(4, 0, 2, 1), rect(7, 0, 2, 1))),
  ])

  expect has_first_cells(grid)
  for bounds in [rect(2, 0, 1, 1), rect(2, 0, 4, 1)] {
    _ = grid.undo()
    expect grid.tracked(a) == bounds
  }
}

test "a moved column takes its cells and rectangles along, and an undo brings them back" {
  var (grid, a, b, c) = sample_with_history()
  grid.set(2, 2, "x")
  d = grid.track(rect(0, 0, 1, 2))
  expect grid.move(:columns, 0, to: 2) == Map.of_pairs([
    (a, Change.moved(rect(2, 0, 4, 1), rect(2, 2, 4, 1))),
    (b, :moved(rect(3, 0, 1, 1), rect(3, 2, 1, 1))),
    (c, :moved(rect(7, 0, 2, 1), rect(7, 2, 2, 1))),
    (d, :resized(rect(0, 0, 1, 2), rect(0, 0, 1, 1))),
  ])

  expect filled(grid) == [(2, 1), (2, 2), (3, 2), (4, 2), (5, 2)]
  expect grid.undo() == replay(
    [:move(:columns, 2, 0, 1)],
    [
      (a, :moved(rect(2, 2, 4, 1), rect(2, 0, 4, 1))),
      (b, :moved(rect(3, 2, 1, 1), rect(3, 0, 1, 1))),
      (c, :moved(rect(7, 2, 2, 1), rect(7, 0, 2, 1))),
      (d, :resized(rect(0, 0, 1, 1), rect(0, 0, 1, 2))),
    ],
  )

  expect filled(grid) == [(2, 0), (2, 2), (3, 0), (4, 0), (5, 0)]
}

test "a rectangle that's tracked partway through a group follows the undo of the earlier edits" {
  var (grid, a, b, c) = sample_with_history()
  grid.open_group()
  _ = grid.insert(:rows, 0, count: 2)
  e = grid.track(rect(5, 1, 2, 1))
  _ = grid.delete(:rows, 5)
  grid.set_bounds(e, rect(0, 2, 1, 1))
  grid.close_group()
  expect grid.undo() == replay(
    [:insert(:rows, 5, 1), :delete(:rows, 0, 2)],
    [
      (a, :resized(rect(4, 0, 3, 1), rect(2, 0, 4, 1))),
      (b, :back(rect(3, 0, 1, 1))),
      (c, :moved(rect(8, 0, 2, 1), rect(7, 0, 2, 1))),
      (e, :resized(rect(0, 2, 1, 1), rect(3, 1, 2, 1))),
    ],
  )

  _ = grid.redo()
  expect grid.tracked(e) == rect(0, 2, 1, 1) and grid.tracked(b) is none
}

test "a jump outward from an edge stays where it is" {
  var (grid, _, _, _) = sample_with_history()
  grid.set(0, 2, "x")
  expect grid.jump(0, 2, each(:up, :right)) == Position { row: 0, column: 2 }
  expect grid.jump(9, 0, :down) == Position { row: 9, column: 0 }
  expect grid.jump(2, 0, :left) == Position { row: 2, column: 0 }
}

test "a negative limit is refused as that in a group, and no refusal closes the group" {
  var (grid, _, _, _) = sample_with_history()
  grid.open_group()
  expect grid.start_history(-1) fails :negative_limit
  expect grid.start_history(5) fails :group_is_open
  grid.close_group()
  expect grid.close_group() fails :no_open_group
}

test "a copy of a sheet has its own history and its own open group" {
  var (grid, _, b, _) = sample_with_history()
  grid.open_group()
  _ = grid.delete(:rows, 3)
  var other = copy grid
  other.close_group()
  _ = other.undo()
  expect other.count(:rows) == 10 and other.get(3, 0) == "b"
  expect other.tracked(b) == rect(3, 0, 1, 1) and steps(other) == (0, 1)

  expect grid.count(:rows) == 9 and grid.get(3, 0) == "c"
  expect grid.tracked(b) is none and steps(grid) == (1, 0)
  expect grid.undo() fails :group_is_open
}

test "each refusal is shown in plain words" {
  expect Refusal.all.map(refusal => "{refusal}") == [
    "that reaches outside the sheet",
    "a number of rows or columns can't be negative",
    "a sheet can only be given 2^63 - 1 rows, and as many columns, in its life",
    "a tracked rectangle needs at least one row and one column",
  ]

  expect HistoryRefusal.all.map(refusal => "{refusal}") == [
    "the number of steps to keep can't be negative",
    "that can't be done while a group of edits is open",
    "there's no open group of edits to close",
  ]
}
