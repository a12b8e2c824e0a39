// Jobs that should cost about what an easier version of them does. test/costs.sh compares the two.
//
// A run does one job, since a process has only one peak. It panics if an answer is wrong, and
// otherwise prints a name and a number for each thing that it measured.

import sheet { Position, Rect, Sheet, StepChange }
import ./measure { peak_bytes, time_of }

type Job =
  | double_space
  | space_widely
  | new_columns
  | far_apart
  | paste
  | append
  | same_bounds
  | rounds

fn rows_from(top: Int, height: Int) -> Rect { Rect { top, left: 0, height, width: 1 } }

fn check(is_right: Bool) {
  if not is_right { panic("an answer is wrong") }
}

fn print_peak(name: Str = "peak") { Console.print("{name} {peak_bytes() / 1024}") }

fn print_time<E>(name: Str, work: fn() fails E) fails E {
  Console.print("{name} {time_of(work).micros()}")
}

// Puts empty rows after each of a table's, from the top down. It's easier from the bottom up.
fn space_out(rows: Int, count: Int, is_easier: Bool) {
  var grid = Sheet<Int>.new(rows, 20)
  for i in 0..200_000 { grid.set(i, 0, i) }
  for i in reverse 0..20_000 { _ = grid.delete(:rows, 10 * i) }
  for i in 0..180_000 {
    _ = grid.insert(:rows, if is_easier { 180_000 - i } else { (count + 1) * i + 1 }, count)
  }

  check(grid.count(:rows) == rows - 20_000 + 180_000 * count and grid.filled_count() == 180_000)
  for (i, value) in [(0, 1), (9, 11), (179_999, 199_999)] {
    check(grid.get((count + 1) * i, 0) == value and grid.get((count + 1) * i + 1, 0) is none)
  }

  print_peak()
}

fn fill(edit grid: Sheet<Int>, left: Int) {
  for row in 0..200_000 {
    for column in left..left + 20 { grid.set(row, column, row + column) }
  }
}

// Fills columns that were inserted into a sheet of Excel's size. It's easier to fill the old ones.
fn fill_new_columns(is_easier: Bool) {
  var grid = Sheet<Int>.new(1_048_576, 16_384)
  fill(edit grid, 0)
  if not is_easier { _ = grid.insert(:columns, 20, count: 20) }
  print_time("fill", () => fill(edit grid, 20))
  print_time("total", () => {
    filled = grid.filled_in(Rect { top: 0, left: 25, height: grid.count(:rows), width: 1 })
    check(filled.sum(at => grid.get(at.row, at.column) else 0) == 20_004_900_000)
  })

  check(grid.filled_count() == 8_000_000)
  check(grid.jump(0, 0, :right) == Position { row: 0, column: 39 })
  check(grid.jump(0, 25, :down) == Position { row: 199_999, column: 25 })
  _ = grid.delete(:columns, 25)
  check(grid.filled_count() == 7_800_000 and grid.get(7, 25) == 33)
  print_peak()
}

// Fills just the last row. It's easier if that's too far down for any strip to reach.
fn fill_far_apart(is_easier: Bool) {
  row = if is_easier { 1 << 62 } else { 1_048_575 }
  var grid = Sheet<Int>.new(row + 1, 16_384)
  _ = grid.insert(:columns, 20, count: 20)
  for column in 0..16_404 { grid.set(row, column, column) }
  check(grid.jump(0, 25, :down) == Position { row, column: 25 })
  check(grid.jump(row, 25, :right) == Position { row, column: 16_403 })
  print_peak()
}

// Has a list take in each row of a paste. It's easier to give it only the last bounds.
fn paste(is_easier: Bool) {
  var grid = Sheet<Int>.new(2_000_000, 20)
  (first, last) = (rows_from(0, 1), rows_from(0, 1_000_000))
  list = grid.track(first)
  grid.start_history(100)
  grid.open_group()
  for i in 0..1_000_000 {
    grid.set(i, 0, i)
    if not is_easier or i == 999_999 { grid.set_bounds(list, rows_from(0, i + 1)) }
  }

  grid.close_group()
  check(grid.undo_count() == 1)
  print_peak()
  check(grid.undo()?.report == Map.of_pairs([(list, StepChange.resized(last, first))]))
  check(grid.filled_count() == 0)
  check(grid.redo()?.report == Map.of_pairs([(list, StepChange.resized(first, last))]))
  check(grid.filled_count() == 1_000_000)
  print_peak("redone_peak")
}

// The same for a group of insertions.
fn append(is_easier: Bool) {
  var grid = Sheet<Int>.new(10, 3)
  list = grid.track(rows_from(2, 4))
  grid.start_history(100)
  grid.open_group()
  for i in 0..200_000 {
    _ = grid.insert(:rows, 6 + i)
    if not is_easier or i == 199_999 { grid.set_bounds(list, rows_from(2, 5 + i)) }
  }

  grid.close_group()
  print_peak()
  _ = grid.undo()
  check(grid.count(:rows) == 10 and grid.tracked(list) == rows_from(2, 4))
  _ = grid.redo()
  check(grid.count(:rows) == 200_010 and grid.tracked(list) == rows_from(2, 200_004))
  print_peak("redone_peak")
}

// Gives every rectangle the bounds that it has, after each edit. It's easier not to.
fn give_same_bounds(is_easier: Bool) {
  var grid = Sheet<Int>.new(200_000, 20)
  ids = List.filled_by(5000, n => grid.track(rows_from(40 * n, 20)))
  grid.start_history(1000)
  for i in 0..1000 {
    grid.set(i, 0, i)
    if is_easier { continue }
    for n, id in ids { grid.set_bounds(id, rows_from(40 * n, 20)) }
  }

  (before, after) = (rows_from(0, 20), rows_from(1, 1))
  check(grid.set_bounds(ids[0], after) == before and grid.set_bounds(ids[0], after) == after)
  check(grid.undo()?.report == Map.of_pairs([(ids[0], StepChange.resized(after, before))]))
  for _ in 0..999 { check(grid.undo()?.report.size == 0) }
  print_peak()
}

// Loses a new rectangle, brings it back, gives it new bounds and untracks it.
fn make_rounds(edit grid: Sheet<Int>, count: Int) {
  bounds = rows_from(5, 1)
  for _ in 0..count {
    id = grid.track(bounds)
    check(grid.undo()?.report == Map.of_pairs([(id, StepChange.lost(bounds))]))
    check(grid.redo()?.report == Map.of_pairs([(id, StepChange.back(bounds))]))
    grid.set_bounds(id, rows_from(9, 1))
    grid.untrack(id)
  }
}

// Times the last 25,000 of 100,000 rounds. It's easier to time the first, and to stop at 1,000.
fn repeat_rounds(is_easier: Bool) {
  var grid = Sheet<Int>.new(10, 3)
  grid.start_history(100)
  grid.set(0, 0, 1)
  _ = grid.insert(:rows, 5)
  if is_easier {
    var other = copy grid
    make_rounds(edit other, 1000)
    print_peak()
  } else {
    make_rounds(edit grid, 75_000)
  }

  print_time("time", () => make_rounds(edit grid, 25_000))
  check(grid.undo_count() == 2 and grid.redo_count() == 0)
  if not is_easier { print_peak() }
}

fn main() {
  args = Env.args()
  job = Job.all.first_where(job => args[0] == job.name) else panic("there's no such job")
  is_easier = args.any(arg => arg == "easier")
  match job {
    :double_space => space_out(1 << 62, 1, is_easier)
    :space_widely => space_out(200_000, 129, is_easier)
    :new_columns => fill_new_columns(is_easier)
    :far_apart => fill_far_apart(is_easier)
    :paste => paste(is_easier)
    :append => append(is_easier)
    :same_bounds => give_same_bounds(is_easier)
    :rounds => repeat_rounds(is_easier)
  }
}
