test "a cell holds what was last set, until it's cleared" {
  var sheet = Sheet<Text>.new(3, 2)
  sheet.set(2, 1, "tea")
  sheet.set(2, 1, "jam")
  expect sheet.get(2, 1) == "jam" and sheet.get(1, 1) is none and sheet.filled_count() == 1
  expect sheet.clear(2, 1) == "jam" and sheet.clear(2, 1) is none
  expect sheet.get(2, 1) is none and sheet.filled_count() == 0
}

test "there are no cells outside the sheet" {
  var sheet = Sheet<Int>.new(3, 2)
  (row, column) = each((3, 0), (0, 2), (-1, 0), (0, -1), (Int.max_value(), Int.min_value()))
  expect sheet.set(row, column, 1) fails :outside_sheet
  expect sheet.get(row, column) is none and sheet.clear(row, column) is none
}

test "a sheet can be as large as an Int allows, but not negative" {
  most = Int.max_value()
  var sheet = Sheet<Int>.new(most, most)
  sheet.set(most - 1, most - 1, 7)
  expect sheet.get(most - 1, most - 1) == 7
  expect Sheet<Int>.new(1, -1) fails :negative_count
}
