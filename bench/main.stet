// Times each call on a sheet with two million cells, first as it was made, and then after its rows
// have been shuffled, which is the worst case for the counted tree.

import random
import sheet { Rect, Sheet }
import ./measure { micros_each, time_of }

const rows = 200_000
const columns = 10

// Prints the mean time of a call. The total of the results keeps the work from being optimized out.
fn time<E>(label: Str, calls: Int, call: fn(Int) -> Int fails E) fails E {
  var total = 0
  spent = time_of(() => {
    for n in 0..calls { total += call(n) }
  })

  micros = micros_each(spent, calls)
  Console.print("{label.pad_end(40)}{micros.to_fixed(2).pad_start(12)} us   ({total})")
}

fn time_reads(grid: Sheet<Int>, edit rng: random.Rng) {
  time("get", 1_000_000, _ => grid.get(rng.below(rows), rng.below(columns)) else 0)
  time("jump down a full column", 10, column => grid.jump(0, column, :down).row)
  time("jump down an empty column", 10, _ => grid.jump(0, columns, :down).row)
  time("list 50 rows", 1000, _ => {
    grid.filled_in(Rect { top: rng.below(rows - 50), left: 0, height: 50, width: columns }).size
  })

  time(
    "list the sheet",
    1,
    _ => grid.filled_in(Rect { top: 0, left: 0, height: rows, width: columns }).size,
  )
}

fn main() {
  var grid = Sheet<Int>.new(rows, columns + 1), rng = random.new(1)
  time("set", rows * columns, n => {
    grid.set(n / columns, n % columns, n)
    1
  })

  time_reads(grid, edit rng)
  time("move a row", 500_000, _ => grid.move(:rows, rng.below(rows), rng.below(rows)).size)
  Console.print("With the rows shuffled:")
  time_reads(grid, edit rng)
  time("insert a row near the top", 100_000, _ => grid.insert(:rows, 5).size)
  time("delete an empty row", 100_000, _ => grid.delete(:rows, 5).size)
  time("delete a full row", 10_000, _ => grid.delete(:rows, 5).size)
  time("delete a full column", 1, _ => grid.delete(:columns, 5).size)
  for top in 0..10_000 { _ = grid.track(Rect { top, left: 0, height: 20, width: 2 }) }
  time("insert above 10,000 rectangles", 100, _ => grid.insert(:rows, 0).size)
  time("insert below 10,000 rectangles", 100, _ => grid.insert(:rows, 50_000).size)
  time("delete every row", 1, _ => grid.delete(:rows, 0, grid.count(:rows)).size)
}
