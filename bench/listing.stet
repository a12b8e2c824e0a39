// Checks that listing a rectangle is as quick on a full sheet as on one that has no other cells. It
// exits with 1 if some listing is much slower.

import sheet { Axis, Rect, Sheet }
import ./measure { micros_each, quickest, time_of }

const size = 1_000_000
const rounds = 8

// The sheet's other cells are `count` patches of `height` by `width`, each `down` and `across` from
// the one before. The first three shapes are sparse, and the rest are packed in strips.
table Shape | count: Int | down: Int | across: Int | height: Int | width: Int {
  diagonal  | 100_000    | 9         | 9           | 1           | 1
  column    | 100_000    | 9         | 0           | 1           | 1
  row       | 100_000    | 0         | 9           | 1           | 1
  wide      | 1          | 0         | 0           | 20          | 20_000
  tall      | 1          | 0         | 0           | 100_000     | 8
  square    | 1          | 0         | 0           | 1000        | 1000
}

// The first row and the first column are left empty.
fn filled(shape: Shape) -> Sheet<Int> {
  var grid = Sheet<Int>.new(size, size)
  corner = if shape.count > 1 { 50_000 } else { 1 }
  for n in 0..shape.count {
    (top, left) = (corner + n * shape.down, corner + n * shape.across)
    for row in top..top + shape.height {
      for column in left..left + shape.width { grid.set(row, column, 1) }
    }
  }

  grid
}

// New lines are added after the first, by this many insertions of this many each. The rectangle has
// all of them, and also the sheet's first line if its `start` is 0.
table Lines  | insertions: Int | count: Int | start: Int {
  one        | 1               | 1          | 1
  together   | 1               | 500_000    | 1
  one_by_one | 5000            | 1          | 1
  after_old  | 5000            | 1          | 0
}

// Returns the microseconds that it takes to list some new lines, which have a cell at their far
// end. The first few cells of each line may be left out.
fn time(original: Sheet<Int>, axis: Axis, lines: Lines, left_out: Int) -> F64 {
  var grid = copy original
  for _ in 0..lines.insertions { _ = grid.insert(axis, 1, lines.count) }
  (count, length) = (1 + lines.insertions * lines.count - lines.start, size - left_out)
  rect = match axis {
    :rows => Rect { top: lines.start, left: left_out, height: count, width: length }
    :columns => Rect { top: left_out, left: lines.start, height: length, width: count }
  }

  grid.set(rect.top + rect.height - 1, rect.left + rect.width - 1, 1)
  best = quickest(rounds, () => time_of(() => {
    if grid.filled_in(rect).size != 1 { panic("the new lines have one cell") }
  }))

  micros_each(best, calls: 1)
}

// Prints both times, and returns whether the full sheet is quick enough.
fn compare(shape: Shape, full: Sheet<Int>, axis: Axis, lines: Lines, left_out: Int) -> Bool {
  on_full = time(full, axis, lines, left_out)
  alone = time(Sheet.new(size, size), axis, lines, left_out)

  // The allowance is for a few lookups in a larger index for each run, and for the clock itself.
  is_quick = on_full <= 50.0 * alone + 10.0
  label = "{shape}, {axis}, {lines}, from {left_out}"
  times = "{on_full.to_fixed(2)} us full, {alone.to_fixed(2)} us alone"
  Console.print("{label}: {times}{if is_quick { "" } else { ", TOO SLOW" }}")
  is_quick
}

fn main() -> u8 {
  var code: u8 = 0
  for shape in Shape.all {
    full = filled(shape)
    for axis in Axis.all {
      for lines in Lines.all {
        for left_out in [0, 1] {
          if not compare(shape, full, axis, lines, left_out) { code = 1 }
        }
      }
    }
  }

  code
}
