// Jobs in which cells keep coming and going, though the sheet never holds more of them.
//
// A run makes a number of rounds of one job. It prints its answers on one line, and then its time
// in microseconds and its peak in KB.

import sheet { Rect, Sheet }
import ./measure { peak_bytes, time_of }

type Job = full_table | sparse_table | full_log | sparse_log | undone_log | wide_log | down | across

// Sets every column of a row, or every tenth from one that depends on `phase`.
fn fill_row(edit grid: Sheet<Int>, row: Int, is_full: Bool, phase: Int, value: Int) {
  (first, stride) = if is_full { (0, 1) } else { (phase % 10, 10) }
  for n in 0..grid.count(:columns) / stride { grid.set(row, first + n * stride, value) }
}

// Each round replaces all the rows under a heading.
fn refresh_table(rows: Int, is_full: Bool, rounds: Int) -> Text {
  var grid = Sheet<Int>.new(rows + 1, 20)
  fill_row(edit grid, 0, true, 0, -1)
  for n in 1..=rounds {
    _ = grid.delete(:rows, 1, count: rows)
    _ = grid.insert(:rows, 1, count: rows)
    for row in 1..=rows { fill_row(edit grid, row, is_full, row, n) }
  }

  summary(grid, 0, rows + 1)
}

// Each round drops the oldest row and adds a new one. Then the history is undone and redone.
fn roll_log(width: Int, is_full: Bool, rounds: Int, steps: Int = 0) -> Text {
  var grid = Sheet<Int>.new(1000, width)
  grid.start_history(steps)
  for n in 1..=rounds {
    _ = grid.delete(:rows, 0)
    _ = grid.insert(:rows, 999)
    fill_row(edit grid, 999, is_full, n, n)
  }

  done = summary(grid, 0, 1000)
  if steps == 0 { return done }
  for _ in 0..steps { _ = grid.undo() }
  undone = summary(grid, 0, 1000)
  for _ in 0..steps { _ = grid.redo() }
  "{done}; {undone}; {summary(grid, 0, 1000)}"
}

// Each round sets cells in the next row, and clears those of an earlier one.
fn slide_down(rounds: Int) -> Text {
  var grid = Sheet<Int>.new(1 << 62, 20)
  for n in 1..=rounds {
    for column in [n % 10, n % 10 + 10] {
      grid.set(n, column, n)
      grid.clear(n - 1000, column)
    }
  }

  "{summary(grid, rounds - 999, 1000)}; down to {grid.jump(0, 0, :down).row}"
}

// Each round sets cells in the next column, and clears those of the last.
fn slide_across(rounds: Int) -> Text {
  var grid = Sheet<Int>.new(1_048_576, 16_384)
  for n in 1..=rounds {
    for row in 0..10_000 by 4 {
      grid.set(row, n, n)
      grid.clear(row, n - 1)
    }
  }

  summary(grid, 0, 10_000)
}

// Totals some rows a few at a time, so that the listing adds nothing to the peak.
fn summary(grid: Sheet<Int>, top: Int, height: Int) -> Text {
  var total = 0
  for row in top..top + height by 100 {
    rect = Rect {
      top: row,
      left: 0,
      height: min(100, top + height - row),
      width: grid.count(:columns),
    }

    total += grid.filled_in(rect).sum(at => grid.get(at.row, at.column) else 0)
  }

  "{grid.filled_count()} cells total {total}"
}

fn Job.run(self, rounds: Int) -> Text {
  match self {
    :full_table => refresh_table(40_000, true, rounds)
    :sparse_table => refresh_table(4000, false, rounds)
    :full_log => roll_log(20, true, rounds)
    :sparse_log => roll_log(20, false, rounds)
    :undone_log => roll_log(20, false, rounds, steps: 100)
    :wide_log => roll_log(100, false, rounds)
    :down => slide_down(rounds)
    :across => slide_across(rounds)
  }
}

fn main() {
  args = Env.args()
  job = Job.all.first_where(job => args[0] == job.name) else panic("there's no such job")
  rounds = args[1].to_int() else panic("give it a number of rounds")
  var answers = ""
  time = time_of(() => { answers = job.run(rounds) })
  Console.print(answers)
  Console.print("time {time.micros()}")
  Console.print("peak {peak_bytes() / 1024}")
}
