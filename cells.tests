import random

// Most identities are close to 0 or to a seam between words or strips, and a few are far out.
fn any_id(edit rng: random.Rng, most: Int) -> Int {
  match rng.below(20) {
    0 => Int.max_value() - 1 - rng.below(3)
    1..=9 => max(64 * rng.below(most / 64 + 1) - 2 + rng.below(4), 0)
    else => rng.below(most)
  }
}

fn any_address(edit rng: random.Rng) -> Address {
  Address { row: any_id(edit rng, 1100), column: any_id(edit rng, 24) }
}

fn expect_streaks(cells: Cells<Text>, plain: Map<Address, Text>, at: Address, axis: Axis) {
  (line, cross) = (at.line(axis), at.line(axis.other()))
  for heading in Heading.all {
    limit = min(if heading is :forward { Int.max_value() - cross } else { cross + 1 }, 300)
    is_filled = plain.has(at)
    var length = 0
    while length < limit
        and plain.has(Address.on(axis, line, heading.step(cross, length))) == is_filled {
      length += 1
    }

    expect cells.streak(axis, line, cross, heading, limit, is_filled) == length
  }
}

fn expect_taken_and_put_back(
  cells: Cells<Text>,
  plain: Map<Address, Text>,
  axis: Axis,
  lines: Run,
) {
  on_lines = plain.filter((at, _) => lines.first <= at.line(axis) < lines.end)
  var rest = copy cells, taken = List<Taken<Text>>()
  rest.take_lines(axis, lines, edit taken, proof_only(cells))
  expect Map.of(taken, cell => (cell.at, cell.value)) == on_lines
  expect rest.count() == plain.size - taken.size
  rest.put_back(taken, proof_only(cells))
  expect rest.count() == plain.size and on_lines.all((at, value) => rest.get(at) == value)
}

test "cells agree with a plain Map, as the block grows and takes in the loose ones" (seed: u64) {
  var rng = random.new(seed), cells = Cells<Text>.new(), plain = Map<Address, Text>()
  for step in 0..150 {
    at = any_address(edit rng)
    axis = if rng.below(4) == 0 { Axis.columns } else { :rows }
    expect_streaks(cells, plain, at, axis.other())
    match rng.below(20) {
      0 => {
        first = at.line(axis)
        lines = Run { first, end: first + 1 + rng.below(min(Int.max_value() - first, 300)) }
        expect_taken_and_put_back(cells, plain, axis, lines)
        cells.remove_lines(axis, lines)
        plain.retain((other, _) => not lines.first <= other.line(axis) < lines.end)
      }
      1..=4 => {
        filled = if plain.is_empty() { at } else { plain.key_at(rng.below(plain.size)) }
        expect cells.remove(at) == plain.swap_remove(at)
        expect cells.remove(filled) == plain.swap_remove(filled)
      }
      5 => cells.cut_back()
      // Now and then a stretch of a column is filled, from the bottom up.
      else => {
        count = if step > 60 and rng.below(10) == 0 { rng.below(300) } else { 0 }
        for row in reverse max(at.row - count, 0)..=at.row {
          cells.put(Address { ..at, row }, "{step} {row}")
          plain[Address { ..at, row }] = "{step} {row}"
        }
      }
    }

    expect cells.count() == plain.size and cells.get(at) == plain.get(at)
  }

  for at, value in plain { expect cells.get(at) == value }
}

test "a full sheet ends up in the block, whichever way it's filled" {
  is_upward = each(true, false)
  var cells = Cells<Int>.new()
  for n in 0..600 {
    for column in 0..20 {
      cells.put(Address { row: if is_upward { 599 - n } else { n }, column }, n)
    }
  }

  expect cells.packed.count() == 12_000 and cells.loose.count() == 0
}

test "deleting lines frees all their loose cells, however many there are" {
  (axis, count) = (each(Axis.all), each(1, 63, 64, 65, 200))
  var cells = Cells<Int>.new()
  for line in 9000..9003 {
    for n in 1..=count { cells.put(Address.on(axis, line, 9000 * n), n) }
  }

  cells.remove_lines(axis, Run { first: 9001, end: 9002 })
  expect cells.loose.count() == 2 * count and not cells.has_loose_in(axis, 9001)
}

test "a cell that's far from the others stays loose" {
  var cells = Cells<Int>.new()
  cells.put(Address { row: 0, column: 0 }, 1)
  cells.put(each(Address { row: 1_000_000, column: 0 }, Address { row: 0, column: 1000 }), 2)
  expect cells.packed.count() == 1 and cells.loose.count() == 1
}

test "a column far from the corner is packed once it's full enough, apart from its stray cells" {
  (column, is_upward) = (each(16_384, Int.max_value() - 1), each(true, false))
  var cells = Cells<Int>.new()
  for n in 0..3000 {
    cells.put(Address { row: if is_upward { 2999 - n } else { n }, column }, n)
  }

  cells.put(Address { row: 10_000, column }, 0)
  cells.put(Address { row: 0, column: column - 1000 }, 0)
  expect cells.packed.count() == 3000 and cells.loose.count() == 2
}

// Keeps the last 100 rows of a column filled, until it has gone through many more.
fn roll(edit cells: Cells<Int>, column: Int, rows: Int) {
  for row in 1000..1000 + rows {
    cells.put(Address { row, column }, row)
    if row >= 1100 { _ = cells.remove(Address { row: row - 100, column }) }
  }
}

test "well-filled columns stay packed, and new ones still get packed, while others are cut back" {
  var cells = Cells<Int>.new()
  for row in 0..1000 { cells.put(Address { row, column: 5000 }, row) }
  roll(edit cells, each(0, 5000, 6000), 300_000)
  expect cells.packed.count() == 1000 and cells.loose.count() == 100
  for row in 0..1000 { cells.put(Address { row, column: 7000 }, row) }
  expect cells.packed.count() == 2000 and cells.packed.column(6000) is none
}

test "a column is cut back once its page's cells no longer pay for their marks" {
  var cells = Cells<Int>.new()
  for column in 1000..1065 {
    for row in 0..if column == 1064 { 2560 } else { 50 } { cells.put(Address { row, column }, row) }
  }

  cells.remove_lines(:columns, Run { first: 1000, end: 1064 })
  for row in 0..2560 {
    if row % 32 != 0 { _ = cells.remove(Address { row, column: 1064 }) }
  }

  cells.cut_back()
  expect cells.packed.count() == 16 and cells.loose.count() == 64
  expect not cells.packed.block.has_marks_for(64, 2)
}

test "a table stays packed for its first 50 refreshes, wherever it is and however it's filled" {
  (left, width, is_upward) = (each(0, 5000), each(2, 70), each(true, false))
  var cells = Cells<Int>.new()
  for round in 0..=50 {
    rows = Run { first: 1024 * round, end: 1024 * (round + 1) }
    for n in 0..1024 {
      row = if is_upward { rows.end - 1 - n } else { rows.first + n }
      for column in left..left + width { cells.put(Address { row, column }, n) }
    }

    expect cells.loose.count() == 0
    cells.remove_lines(:rows, rows)
  }
}

test "deleting a row of a wide block frees its cells in every panel and page" {
  var cells = Cells<Int>.new()
  for column in 0..8200 {
    for row in 0..4 { cells.put(Address { row, column }, row) }
  }

  for column in [0, 63, 64, 4095, 4096, 8199] { cells.put(Address { row: 9, column }, 9) }
  expect cells.loose.count() == 0
  cells.remove_lines(:rows, Run { first: 3, end: 10 })
  expect cells.count() == 3 * 8200
}

test "a row that's taken from a wide block and put back can be taken or deleted again" {
  var cells = Cells<Int>.new()
  for column in 0..8200 {
    for row in 0..4 { cells.put(Address { row, column }, row) }
  }

  for column in [0, 63, 64, 4095, 4096, 8199] { cells.put(Address { row: 9, column }, 9) }
  for _ in 0..2 {
    var taken = List<Taken<Int>>()
    whole: ProofOnly<Cells<Int>> = proof_only(cells)
    cells.take_lines(:rows, Run { first: 4, end: 10 }, edit taken, whole)
    expect taken.map(cell => cell.at.column).sorted() == [0, 63, 64, 4095, 4096, 8199]
    cells.put_back(taken, whole)
  }

  cells.remove_lines(:rows, Run { first: 3, end: 10 })
  expect cells.count() == 3 * 8200
}
