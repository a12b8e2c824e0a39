test "only the first panel, and those where the rows have had cells, are marked" {
  var marks = Marks.new()
  marks.add(Address { row: 3, column: 2 * panel_width })
  marks.add(Address { row: 5, column: 2 * page_width - 1 })
  expect marks.panels(0, 0, 2) == 1
    and marks.panels(0, 3, 3) == 0b101
    and marks.panels(0, 4, 9) == 1
  expect marks.panels(1, 0, 4) == 0 and marks.panels(1, 0, 9) == 1 << 63
  expect marks.panels(2, 0, 9) == 0
}

test "taking the marks off some rows leaves those of the others" {
  var marks = Marks.new()
  for row in 0..4 {
    marks.add(Address { row, column: page_width + row * panel_width })
  }

  marks.remove_rows(1, 3)
  expect marks.panels(1, 0, 3) == 0b1001
}

test "truncating a page leaves its earlier rows, and the other pages" {
  var marks = Marks.new()
  for row in 0..4 {
    for page in 1..3 {
      marks.add(Address { row, column: page * page_width + row * panel_width })
    }
  }

  marks.truncate(1, 2)
  expect marks.rows_in(1) == 2 and marks.panels(1, 0, 3) == 0b11 and marks.panels(2, 0, 3) == 0b1111
}
