// Times sheets that are nothing like the planning grid, so that tuning for that one can't quietly
// slow the others down. Standard output has a checksum of the answers for each.

import random
import sheet { Axis, Direction, Position, Rect, RectId, Report, Sheet }
import ./measure { time_of }

const calls = 20_000

// `longest` is the most lines that one edit or rectangle takes in.
table Shape | rows: Int         | columns: Int      | cells: Int | longest: Int | rectangles: Int {
  diagonal  | 200_000           | 200_000           | 200_000    | 20           | 10
  wide      | 4                 | 300_000           | 600_000    | 20           | 10
  tall      | 1_000_000         | 26                | 100_000    | 300          | 10
  scattered | 1_000_000         | 50_000            | 200_000    | 20           | 10
  vast      | 1_000_000_000_000 | 1_000_000_000_000 | 200_000    | 10_000_000   | 10
  tracked   | 5000              | 5000              | 1000       | 40           | 2000
}

type Trial {
  shape: Shape,
  grid: Sheet<Int>,
  rng: random.Rng,
  ids: List<RectId> = [],
  checksum: Int = 0,
}

fn Trial.record(edit self, answer: Int) { @checksum = @checksum *% 31 +% answer }

fn Trial.pick_lines(edit self, axis: Axis) -> (Int, Int) {
  count = 1 + @rng.below(min(@shape.longest, @grid.count(axis) / 2))
  (@rng.below(@grid.count(axis) - count + 1), count)
}

fn Trial.pick_rect(edit self) -> Rect {
  (top, height) = @pick_lines(:rows)
  (left, width) = @pick_lines(:columns)
  Rect { top, left, height, width }
}

fn Trial.fill(edit self) {
  for n in 0..@shape.cells {
    row = @rng.below(@shape.rows)
    @grid.set(row, if @shape is :diagonal { row } else { @rng.below(@shape.columns) }, n)
  }

  for _ in 0..@shape.rectangles { @ids.push(@grid.track(@pick_rect())) }
}

// Makes an edit, which never lets an axis run out, and swaps one tracked rectangle for a new one.
fn Trial.edit_lines(edit self) {
  axis = match @shape {
    :wide => Axis.columns
    :tall => :rows
    else => Axis.all[@rng.below(2)]
  }

  (at, count) = @pick_lines(axis)
  report = match if @grid.count(axis) < 500 { 0 } else { @rng.below(3) } {
    0 => @grid.insert(axis, at, count)
    1 => @grid.delete(axis, at, count)
    else => @grid.move(axis, at, @rng.below(@grid.count(axis) - count + 1), count)
  }

  slot = @rng.below(@ids.size)
  @record_report(report, @ids[slot])
  @record(@grid.untrack(@ids[slot])?.top else -1)
  @ids[slot] = @grid.track(@pick_rect())
}

fn Trial.record_report(edit self, report: Report, id: RectId) {
  @record(report.size)
  @record(match report.get(id) {
    none => 0
    some(:moved(before, after)) => before.top + 2 * after.top + 3 * after.left + 5 * after.width
    some(:resized(before, after)) => before.height + 2 * after.height + 3 * after.width
    some(:lost(before)) => -before.left
  })
}

fn Trial.list_all(edit self) -> List<Position> {
  @grid.filled_in(Rect {
    top: 0,
    left: 0,
    height: @grid.count(:rows),
    width: @grid.count(:columns),
  })
}

fn milliseconds(work: fn() fails sheet.Refusal) -> Int { time_of(work).ms() }

fn time_shape(shape: Shape) {
  var trial = Trial { shape, grid: Sheet.new(shape.rows, shape.columns), rng: random.new(1) }
  var filled = List<Position>()
  set = milliseconds(() => trial.fill())
  edits = milliseconds(() => {
    for _ in 0..calls { trial.edit_lines() }
  })

  whole = milliseconds(() => { filled = trial.list_all() })
  get = milliseconds(() => {
    for at in filled { trial.record(trial.grid.get(at.row, at.column) else -1) }
  })

  list = milliseconds(() => {
    for _ in 0..calls { trial.record(trial.grid.filled_in(trial.pick_rect()).size) }
  })

  jump = milliseconds(() => {
    for n in 0..200 {
      at = trial.rng.choice(filled) else Position { row: 0, column: 0 }
      end = trial.grid.jump(at.row, at.column, Direction.all[n % 4])
      trial.record(end.row + 2 * end.column)
    }
  })

  Log.line("{shape}: set {set}, edit {edits}, list {list} and {whole}, get {get}, jump {jump} ms")
  Console.print("{shape}: {trial.grid.filled_count()} cells, checksum {trial.checksum}")
}

fn time_tiny_sheets() {
  var sum = 0
  spent = milliseconds(() => {
    for n in 0..300_000 {
      var grid = Sheet<Int>.new(3, 3)
      for i in 0..3 { grid.set(i, (n + i) % 3, n) }
      _ = grid.track(Rect { top: 1, left: 0, height: 2, width: 2 })
      sum += grid.insert(:rows, n % 3).size + grid.delete(:columns, n % 2).size
      sum += grid.jump(0, 0, :down).row + (grid.get(3, 1) else 0)
    }
  })

  Log.line("tiny: {spent} ms")
  Console.print("tiny: checksum {sum}")
}

// Times every shape, or just those that are named.
fn main() {
  names = Env.args()
  if names.is_empty() or names.any(name => name == "tiny") { time_tiny_sheets() }
  for shape in Shape.all {
    if names.is_empty() or names.any(name => name == shape.name) { time_shape(shape) }
  }
}
