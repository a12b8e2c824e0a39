const far = 1 << 62

fn fill(edit packed: Packed<Int>, row: Int, column: Int) {
  at = Address { row, column }
  packed.put(proof_only(at), packed.layout.find(at) else panic("it's covered"), row)
}

// The slots of its columns 0, far, far + 1 and 1 are in that order. Each has cells in rows 0 to 2,
// and the first far one also in row 300.
fn sample() -> Packed<Int> {
  var packed = Packed<Int>.new()
  packed.grow_corner(256, 1)
  packed.deepen(far, 512)
  packed.deepen(far + 1, 256)
  packed.grow_corner(256, 2)
  for column in [0, 1, far, far + 1] {
    for row in 0..3 { fill(edit packed, row, column) }
  }

  fill(edit packed, 300, far)
  packed
}

test "cells are listed and freed by the identities of their lines" {
  var packed = sample()
  rows = Run { first: 2, end: 3 }
  columns = Run { first: 1, end: far + 1 }
  expect packed.filled_on(:rows, rows).map(at => at.column).sorted() == [0, 1, far, far + 1]
  expect packed.filled_on(:columns, columns).map(at => at.column) == [1, 1, 1, far, far, far, far]

  packed.remove_lines(:rows, rows)
  packed.remove_lines(:columns, columns)
  expect packed.count() == 4 and packed.column(far) is none
}

test "a column that takes a deleted one's slot starts empty" {
  var packed = sample()
  packed.remove_lines(:columns, Run { first: far, end: far + 1 })
  packed.deepen(99, 512)
  expect packed.layout.slot_count == 4 and packed.column(99)?.count == 0
}

test "a streak ends where the cover does" {
  packed = sample()
  expect packed.streak(:rows, 0, far, :forward, 9, true) == 2
  expect packed.streak(:rows, 300, far, :forward, 9, true) == 1
  expect packed.streak(:rows, 3, 1, :backward, 2, false) == 2
  expect packed.streak(:columns, far, 3, :forward, 999, false) == 297
  expect packed.streak(:columns, far + 1, 3, :forward, 999, false) == 253
}

test "shortening a column to nothing frees its slot, unless it's in the corner" {
  var packed = sample()
  packed.deepen(1, 512)
  packed.remove_lines(:rows, Run { first: 0, end: 3 })
  for column in [1, far + 1] { packed.shorten(column, 0) }
  expect packed.layout.height_of(1) == 256 and packed.column(far + 1) is none
  expect packed.layout.next_slot() == 2 and packed.count() == 1
}

test "trimming frees the strips and marks that are below the lowest cells" {
  var packed = Packed<Int>.new()
  packed.grow_corner(1024, 70)
  for (row, column) in [(600, 0), (1000, 0), (300, 68), (1000, 69)] {
    fill(edit packed, row, column)
  }

  packed.remove_lines(:rows, Run { first: 1000, end: 1001 })
  packed.trim()
  expect [0, 68, 69].map(id => packed.column(id)?.strips.size) == [3, 2, 0]
  expect packed.block.has_marks_for(69, 1) and not packed.block.has_marks_for(69, 2)
  expect packed.filled_on(:rows, Run { first: 0, end: 1024 }).map(at => at.row) == [300, 600]
}
