// Jobs that should cost about what an easier version of them does. test/costs.sh compares the two.
//
// A run does one job, since a process has only one peak. It panics if an answer is wrong, and
// otherwise prints a name and a number for each thing that it measured.

import sheet { Sheet }
import unix { Process }

type Job = double_space | space_widely

fn check(is_right: Bool) {
  if not is_right { panic("an answer is wrong") }
}

fn print_peak() {
  :ok(_, _, bytes) = Process.resource_usage() else panic("a process can measure itself")
  Console.print("peak {bytes / 1024}")
}

// Puts empty rows after each of a table's, from the top down. It's easier from the bottom up.
fn space_out(rows: Int, count: Int, is_easier: Bool) {
  var grid = Sheet<Int>.new(rows, 20)
  for i in 0..200_000 { grid.set(i, 0, i) }
  for i in reverse 0..20_000 { _ = grid.delete(:rows, 10 * i) }
  for i in 0..180_000 {
    _ = grid.insert(:rows, if is_easier { 180_000 - i } else { (count + 1) * i + 1 }, count)
  }

  check(grid.count(:rows) == rows - 20_000 + 180_000 * count and grid.filled_count() == 180_000)
  for (i, value) in [(0, 1), (9, 11), (179_999, 199_999)] {
    check(grid.get((count + 1) * i, 0) == value and grid.get((count + 1) * i + 1, 0) is none)
  }

  print_peak()
}

fn main() {
  args = Env.args()
  job = Job.all.first_where(job => args[0] == job.name) else panic("there's no such job")
  is_easier = args.any(arg => arg == "easier")
  match job {
    :double_space => space_out(1 << 62, 1, is_easier)
    :space_widely => space_out(200_000, 129, is_easier)
  }
}
