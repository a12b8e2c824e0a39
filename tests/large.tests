// The model's sheets are too small to have a branch in a tree, or more than one strip in a column.

import random
import sheet { Axis, Direction, Position, Rect, Sheet }

test "listing and freeing cells still work after thousands of moves" {
  size = 2000
  var grid = Sheet<Int>.new(size, size), rng = random.new(1)
  for n in 0..size { grid.set(n, n, n) }

  // Rows and columns make the same moves, so the cells stay on the diagonal.
  var values = List.filled_by(size, n => n)
  for _ in 0..size {
    at = rng.below(size)
    to = rng.below(size)
    _ = grid.move(:rows, at, to)
    _ = grid.move(:columns, at, to)
    value = values.remove(at)
    values.insert(to, value)
  }

  listed = grid.filled_in(Rect { top: 100, left: 500, height: 1000, width: 1000 })
  expect listed == List.filled_by(600, n => Position { row: 500 + n, column: 500 + n })
  expect listed.all(at => grid.get(at.row, at.column) == values[at.row])

  _ = grid.delete(:rows, 0, count: 700)
  _ = grid.delete(:columns, 1500, count: 500)
  expect grid.filled_count() == 800
}

// The plain version of a sheet's cells. Each line has a name, and `lines` has a list for each axis.
type Model { lines: [List<Int>; 2], names_used: Int, values: Map<(Int, Int), Int> = Map() }

fn Model.key(self, row: Int, column: Int) -> (Int, Int)? {
  (try @lines[0].get(row), try @lines[1].get(column))
}

fn Model.get(self, row: Int, column: Int) -> Int? { @values.get(try @key(row, column)) }

fn Model.jump(self, start: Position, direction: Direction) -> Position {
  (down, right) = match direction {
    :up => (-1, 0)
    :down => (1, 0)
    :left => (0, -1)
    :right => (0, 1)
  }

  var row = start.row, column = start.column
  is_in_block = @get(row, column) is not none and @get(row + down, column + right) is not none
  while @key(row + down, column + right) is not none {
    is_filled = @get(row + down, column + right) is not none
    if is_in_block and not is_filled { break }
    (row, column) = (row + down, column + right)
    if is_filled and not is_in_block { break }
  }

  Position { row, column }
}

fn pick_lines(edit rng: random.Rng, size: Int, most: Int) -> (Int, Int) {
  count = 1 + rng.below(min(size / 4, most))
  (rng.below(size - count + 1), count)
}

fn pick_rect(edit rng: random.Rng, grid: Sheet<Int>, most_rows: Int, most_columns: Int) -> Rect {
  (top, height) = pick_lines(edit rng, grid.count(:rows), most_rows)
  (left, width) = pick_lines(edit rng, grid.count(:columns), most_columns)
  Rect { top, left, height, width }
}

fn rearrange(edit grid: Sheet<Int>, edit plain: Model, edit rng: random.Rng) {
  axis = if rng.below(4) == 0 { Axis.columns } else { :rows }
  size = grid.count(axis)
  (at, count) = pick_lines(edit rng, size, if rng.below(4) == 0 { 300 } else { 5 })
  edit names = plain.lines[Int(axis)]
  match if size < 12 { 0 } else { rng.below(3) } {
    0 => {
      _ = grid.insert(axis, at, count)
      names.replace_range(at, at, List.filled_by(count, n => plain.names_used + n))
      plain.names_used += count
    }
    1 => {
      _ = grid.delete(axis, at, count)
      gone = Set.of(names[at..at + count])
      names.remove_range(at, at + count)
      plain.values.retain((key, _) => not gone.has(if axis is :rows { key.0 } else { key.1 }))
    }
    else => {
      to = rng.below(size - count + 1)
      _ = grid.move(axis, at, to, count)
      moved = copy names[at..at + count]
      names.remove_range(at, at + count)
      names.replace_range(to, to, moved)
    }
  }
}

// Using up identities first gives new lines ones that are too far out for the corner, or too large
// for a list. Half of the columns are then replaced by new ones, unless none were used up.
fn spend_identities(edit grid: Sheet<Int>, spent: u8) {
  counts = [0, 0, 5000, 1 << 32]
  for (axis, count) in [(Axis.rows, counts[spent % 4]), (Axis.columns, counts[spent / 4 % 4])] {
    size = grid.count(axis)
    _ = grid.insert(axis, size, count)
    _ = grid.delete(axis, size, count)
    if axis is :columns and count > 0 {
      _ = grid.delete(axis, size / 4, size / 2)
      _ = grid.insert(axis, size / 4, size / 2)
    }
  }
}

// A sheet that's filled slowly has loose cells, a corner and tall columns.
test "listing and jumping agree with a plain version on a tall sheet" (seed: u64, spent: u8) {
  var grid = Sheet<Int>.new(600, 16), rng = random.new(seed)
  var plain = Model {
    lines: [List.filled_by(600, n => n), List.filled_by(16, n => n)],
    names_used: 600,
  }

  spend_identities(edit grid, spent)

  most_filled = [3, 40, 150][seed % 3]
  for step in 0..30 {
    area = pick_rect(edit rng, grid, most_filled, 3)
    for row in area.top..area.top + area.height {
      for column in area.left..area.left + area.width {
        grid.set(row, column, step)
        plain.values[plain.key(row, column) else panic("it's inside")] = step
      }
    }

    rearrange(edit grid, edit plain, edit rng)
    expect grid.filled_count() == plain.values.size

    window = pick_rect(edit rng, grid, 200, 4)
    var filled = List<Position>()
    for row in window.top..window.top + window.height {
      for column in window.left..window.left + window.width {
        expect grid.get(row, column) == plain.get(row, column)
        if plain.get(row, column) is not none { filled.push(Position { row, column }) }
      }
    }

    expect grid.filled_in(window) == filled
    start = rng.choice(filled) else Position { row: window.top, column: window.left }
    for direction in Direction.all {
      expect grid.jump(start.row, start.column, direction) == plain.jump(start, direction)
    }
  }
}

fn everything(grid: Sheet<Int>) -> (Rect, List<(Position, Int?)>) {
  whole = Rect { top: 0, left: 0, height: grid.count(:rows), width: grid.count(:columns) }
  (whole, grid.filled_in(whole).map(at => (at, grid.get(at.row, at.column))))
}

test "undo and redo go through the same states on a tall sheet that's cut up" (
  seed: u64,
  spent: u8,
) {
  var grid = Sheet<Int>.new(1000, 80), rng = random.new(seed)
  var plain = Model {
    lines: [List.filled_by(1000, n => n), List.filled_by(80, n => n)],
    names_used: 1000,
  }

  spend_identities(edit grid, spent)
  grid.start_history(20)

  var states = [everything(grid)].list()
  for step in 0..20 {
    grid.open_group()
    area = pick_rect(edit rng, grid, [3, 40, 150][seed % 3], 3)
    for row in area.top..area.top + area.height {
      for column in area.left..area.left + area.width { grid.set(row, column, step + row) }
    }

    for _ in 0..3 { rearrange(edit grid, edit plain, edit rng) }
    grid.close_group()
    states.push(everything(grid))
  }

  for _ in 0..2 {
    for state in reverse states[..20] {
      expect grid.undo() is not none and everything(grid) == state
    }

    for state in states[1..] { expect grid.redo() is not none and everything(grid) == state }
  }
}

test "columns of very different depths are listed together, and jumped across" {
  depths = [3000, 40, 0, 300, 1, 1100, 40, 20_000]
  var grid = Sheet<Int>.new(20_000, each(8, 1 << 62))
  _ = grid.insert(:columns, 2, count: 6)
  for column, depth in depths {
    for row in 0..depth { grid.set(row, column, 1) }
  }

  if each(true, false) { _ = grid.move(:rows, 0, to: 19_000, count: 1000) }
  whole = Rect { top: 0, left: 0, height: 20_000, width: 8 }
  all = List.filled_by(8 * 20_000, n => Position { row: n / 8, column: n % 8 })
  expect grid.filled_in(whole) == all.filter(at => grid.get(at.row, at.column) is not none)
  expect grid.filled_count() == depths.sum()

  top = if grid.get(0, 1) is none { 19_000 } else { 0 }
  expect [0, 39, 299, 999].map(row => grid.jump(top + row, 7, :left).column) == [3, 5, 5, 5]
}
