// Checks that listing a rectangle is as quick on a full sheet as on one that has no other cells. It
// exits with 1 if some listing is much slower.

import sheet { Axis, Rect, Sheet }

const size = 1_000_000

// Other work on the machine only ever adds time, so the quickest round is the one that counts.
const rounds = 8

// The sheet's other cells are in a straight line, with this many rows and columns between them.
table Shape | down: Int | across: Int {
  diagonal  | 9         | 9
  column    | 9         | 0
  row       | 0         | 9
}

fn filled(shape: Shape) -> Sheet<Int> {
  var grid = Sheet<Int>.new(size, size)
  for n in 0..100_000 {
    grid.set(50_000 + n * shape.down, 50_000 + n * shape.across, 1)
  }

  grid
}

// The rectangle is in some new lines, which are added by this many insertions of this many each.
table Lines  | insertions: Int | count: Int {
  one        | 1               | 1
  together   | 1               | 500_000
  one_by_one | 5000            | 1
}

// Returns the microseconds that it takes to list some new lines, which have a cell at their far
// end. The first few cells of each line may be left out.
fn time(original: Sheet<Int>, axis: Axis, lines: Lines, left_out: Int) -> F64 {
  var grid = copy original, best = F64.infinity()
  for _ in 0..lines.insertions { _ = grid.insert(axis, 1, lines.count) }
  (count, length) = (lines.insertions * lines.count, size - left_out)
  rect = match axis {
    :rows => Rect { top: 1, left: left_out, height: count, width: length }
    :columns => Rect { top: left_out, left: 1, height: length, width: count }
  }

  grid.set(rect.top + rect.height - 1, rect.left + rect.width - 1, 1)
  for _ in 0..rounds {
    start = Clock.monotonic()
    if grid.filled_in(rect).size != 1 { panic("the new lines have one cell") }
    best = min(best, (Clock.monotonic() - start).float_seconds() * 1e6)
  }

  best
}

// Prints both times, and returns whether the full sheet is quick enough.
fn compare(shape: Shape, full: Sheet<Int>, axis: Axis, lines: Lines, left_out: Int) -> Bool {
  on_full = time(full, axis, lines, left_out)
  alone = time(Sheet.new(size, size), axis, lines, left_out)

  // The allowance is for a few lookups in a larger index for each run, and for the clock itself.
  is_quick = on_full <= 50.0 * alone + 10.0
  label = "{shape}, {axis}, {lines}, from {left_out}"
  times = "{on_full.to_fixed(2)} us full, {alone.to_fixed(2)} us alone"
  Console.print("{label}: {times}{if is_quick { "" } else { ", TOO SLOW" }}")
  is_quick
}

fn main() -> u8 {
  var code: u8 = 0
  for shape in Shape.all {
    full = filled(shape)
    for axis in Axis.all {
      for lines in Lines.all {
        for left_out in [0, 1] {
          if not compare(shape, full, axis, lines, left_out) { code = 1 }
        }
      }
    }
  }

  code
}
