// Giving a rectangle new bounds, through the calls that a user has.

import sheet { Change, Rect, RectId, Sheet, StepChange }
import ../helpers { rect }
import ./samples { sample }

test "a list takes in a row that was added at its end, and then stretches around the next" {
  var (grid, a, b, c) = sample()
  expect grid.insert(:rows, 6)
    == Map.of_pairs([(c, Change.moved(rect(7, 0, 2, 1), rect(8, 0, 2, 1)))])
  expect grid.set_bounds(a, rect(2, 0, 5, 1)) == rect(2, 0, 4, 1)
  expect grid.tracked(b) == rect(3, 0, 1, 1) and grid.filled_count() == 4
  expect List.filled_by(4, i => grid.get(2 + i, 0) else "").join("") == "abcd"
  expect grid.insert(:rows, 6) == Map.of_pairs([
    (a, Change.resized(rect(2, 0, 5, 1), rect(2, 0, 6, 1))),
    (c, :moved(rect(8, 0, 2, 1), rect(9, 0, 2, 1))),
  ])
}

test "a rectangle follows its new lines, and is lost with those" {
  var (grid, a, b, c) = sample()
  expect grid.set_bounds(b, rect(8, 1, 2, 2)) == rect(3, 0, 1, 1)
  expect grid.delete(:rows, 3) == Map.of_pairs([
    (a, Change.resized(rect(2, 0, 4, 1), rect(2, 0, 3, 1))),
    (b, :moved(rect(8, 1, 2, 2), rect(7, 1, 2, 2))),
    (c, :moved(rect(7, 0, 2, 1), rect(6, 0, 2, 1))),
  ])

  expect grid.delete(:columns, 1, count: 2) == Map.of_pairs([(b, Change.lost(rect(7, 1, 2, 2)))])
}

test "a rectangle can be given its own bounds, or another's" {
  var (grid, a, b, c) = sample()
  expect grid.set_bounds(c, rect(2, 0, 4, 1)) == rect(7, 0, 2, 1)
  expect grid.set_bounds(c, rect(2, 0, 4, 1)) == rect(2, 0, 4, 1)
  expect grid.move(:rows, 2, to: 6, count: 4) == Map.of_pairs([
    (a, Change.moved(rect(2, 0, 4, 1), rect(6, 0, 4, 1))),
    (b, :moved(rect(3, 0, 1, 1), rect(7, 0, 1, 1))),
    (c, :moved(rect(2, 0, 4, 1), rect(6, 0, 4, 1))),
  ])

  grid.untrack(a)
  expect grid.tracked(c) == rect(6, 0, 4, 1)
}

test "bounds have to have cells, and be inside the sheet" {
  var (grid, a, _, _) = sample()
  for outside in [rect(8, 0, 3, 1), rect(-1, 0, 1, 1), rect(Int.max_value(), 0, 1, 1)] {
    expect grid.set_bounds(a, outside) fails :outside_sheet
  }

  expect grid.set_bounds(a, rect(2, 0, 0, 1)) fails :empty_rectangle
  expect grid.set_bounds(a, rect(2, 0, -1, 1)) fails :negative_count
  expect grid.tracked(a) == rect(2, 0, 4, 1)
}

test "bounds are refused for the reason that tracking gives, whatever the id" {
  var (grid, a, b, c) = sample()
  _ = grid.delete(:rows, 3)
  grid.untrack(c)
  id = each(a, b, c)
  bounds = rect(each(-1, 0, 9, 10), 1, each(-1, 0, 1, Int.max_value()), each(-1, 0, 2, 3))
  _ = grid.track(bounds) catch refusal {
    _ = grid.set_bounds(id, bounds) catch other {
      expect other == refusal
      return
    }

    panic("tracking refused these bounds")
  }

  expect (grid.set_bounds(id, bounds) is not none) == (id == a)
}

test "a rectangle that's lost or untracked stays so" {
  var (grid, _, b, c) = sample()
  _ = grid.delete(:rows, 3)
  grid.untrack(c)
  for id in [b, c] {
    expect grid.set_bounds(id, rect(0, 0, 1, 1)) is none and grid.tracked(id) is none
  }

  expect grid.set_bounds(c, rect(0, 0, 0, 1)) fails :empty_rectangle
}

test "new bounds make no step, even in a group" {
  var (grid, _, b, _) = sample()
  grid.start_history(100)
  grid.set_bounds(b, rect(0, 0, 2, 3))
  grid.open_group()
  expect grid.set_bounds(b, rect(0, 0, 1, 3)) == rect(0, 0, 2, 3)
  grid.close_group()
  expect (grid.undo_count(), grid.redo_count()) == (0, 0) and grid.tracked(b) == rect(0, 0, 1, 3)
}

test "an undo puts back a rectangle that was given new bounds since, and a redo returns it" {
  var (grid, _, b, _) = sample()
  grid.start_history(100)
  match each(0..3) {
    0 => grid.set(0, 0, "x")
    1 => _ = grid.insert(:rows, 0)
    else => _ = grid.move(:rows, 3, to: 9)
  }

  for top in [8, 0] { grid.set_bounds(b, rect(top, 1, 1, 2)) }
  expect grid.undo()?.report.get(b) == StepChange.resized(rect(0, 1, 1, 2), rect(3, 0, 1, 1))

  grid.set_bounds(b, rect(5, 0, 1, 2))
  expect grid.redo()?.report.get(b) == StepChange.moved(rect(5, 0, 1, 2), rect(0, 1, 1, 2))
  expect grid.undo()?.report.get(b) == StepChange.moved(rect(0, 1, 1, 2), rect(5, 0, 1, 2))
}

test "a rectangle that was tracked since an edit follows the undo from its new bounds" {
  var (grid, _, _, _) = sample()
  grid.start_history(100)
  _ = grid.insert(:rows, 0)
  late = grid.track(rect(2, 0, 1, 1))
  grid.set_bounds(late, rect(8, 0, 2, 1))
  expect grid.undo()?.report.get(late) == StepChange.moved(rect(8, 0, 2, 1), rect(7, 0, 2, 1))
}

test "a rectangle that came back, and was given bounds elsewhere, survives the redos" {
  var (grid, _, b, _) = sample()
  grid.start_history(100)
  _ = grid.delete(:rows, 3)
  grid.set(0, 0, "x")
  expect grid.set_bounds(b, rect(0, 0, 1, 1)) is none
  for _ in 0..2 { _ = grid.undo() }
  for top in [5, 8] { grid.set_bounds(b, rect(top, 0, 1, 1)) }
  expect grid.redo()?.report.get(b) == StepChange.moved(rect(8, 0, 1, 1), rect(7, 0, 1, 1))

  grid.set_bounds(b, rect(1, 0, 1, 1))
  expect grid.redo()?.report.is_empty() == true and grid.tracked(b) == rect(1, 0, 1, 1)
}

test "a group's undo takes back the bounds that were given from its first edit on" {
  var (grid, a, b, _) = sample()
  grid.start_history(100)
  grid.open_group()
  grid.set_bounds(b, rect(0, 0, 1, 1))
  _ = grid.insert(:rows, 6)
  grid.set_bounds(a, rect(2, 0, 5, 1))
  grid.set(6, 0, "e")
  grid.close_group()
  _ = grid.undo()
  expect grid.tracked(a) == rect(2, 0, 4, 1) and grid.tracked(b) == rect(0, 0, 1, 1)
  _ = grid.redo()
  expect grid.tracked(a) == rect(2, 0, 5, 1) and grid.tracked(b) == rect(0, 0, 1, 1)
}
