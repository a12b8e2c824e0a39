import ./helpers { rect }

test "a cell holds what was last set, until it's cleared" {
  var sheet = Sheet<Text>.new(3, 2)
  sheet.set(2, 1, "tea")
  sheet.set(2, 1, "jam")
  expect sheet.get(2, 1) == "jam" and sheet.get(1, 1) is none and sheet.filled_count() == 1
  expect sheet.clear(2, 1) == "jam" and sheet.clear(2, 1) is none
  expect sheet.get(2, 1) is none and sheet.filled_count() == 0
}

test "there are no cells outside the sheet" {
  var sheet = Sheet<Int>.new(3, 2)
  (row, column) = each((3, 0), (0, 2), (-1, 0), (0, -1), (Int.max_value(), Int.min_value()))
  expect sheet.contains(0, 0) and sheet.contains(2, 1) and not sheet.contains(row, column)
  expect sheet.set(row, column, 1) fails :outside_sheet
  expect sheet.get(row, column) is none and sheet.clear(row, column) is none
}

test "a sheet can be as large as an Int allows, but not negative" {
  most = Int.max_value()
  var sheet = Sheet<Int>.new(most, most)
  sheet.set(most - 1, most - 1, 7)
  expect sheet.get(most - 1, most - 1) == 7
  expect Sheet<Int>.new(1, -1) fails :negative_count
}

// Makes a sheet from rows of letters, in which a dot is an empty cell.
fn sheet_of(rows: [Str]) -> Sheet<u8> {
  var sheet = Sheet<u8>.new(rows.size, rows[0].size)
  for row, letters in rows {
    for column, letter in letters.bytes {
      if letter != '.' { sheet.set(row, column, letter) }
    }
  }

  sheet
}

// The same letters, with a space between rows.
fn picture(sheet: Sheet<u8>) -> Text {
  var text = ""
  for row in 0..sheet.count(:rows) {
    if row > 0 { text.add(" ") }
    for column in 0..sheet.count(:columns) { text.push_char(Char(sheet.get(row, column) else '.')) }
  }

  text
}

test "inserted lines are empty" {
  var sheet = sheet_of(["ab", "cd"])
  _ = sheet.insert(:rows, 1, count: 2)
  _ = sheet.insert(:columns, 0)
  _ = sheet.insert(:columns, 3)
  expect picture(sheet) == ".ab. .... .... .cd."
}

test "deleting lines frees their cells, which never come back" {
  var sheet = sheet_of(["abc", "def", "ghi"])
  _ = sheet.delete(:rows, 0, count: 2)
  _ = sheet.delete(:columns, 1)
  expect picture(sheet) == "gi" and sheet.filled_count() == 2
  _ = sheet.insert(:rows, 0)
  _ = sheet.insert(:columns, 1)
  expect picture(sheet) == "... g.i"
}

test "a move's first line ends up at the position that was asked for" {
  var sheet = sheet_of(["abcde", "fghij"])
  _ = sheet.move(:columns, 0, to: 3, count: 2)
  expect picture(sheet) == "cdeab hijfg"
  _ = sheet.move(:rows, 1, to: 0)
  expect picture(sheet) == "hijfg cdeab"
}

test "inserting and moving don't touch the stored cells" {
  var sheet = sheet_of(["ab", "cd"])
  stored = copy sheet.contents.cells
  _ = sheet.insert(:rows, 0)
  _ = sheet.move(:columns, 0, to: 1)
  expect sheet.contents.cells == stored
}

test "an edit that doesn't fit is refused" {
  var sheet = sheet_of(["ab", "cd"])
  axis = each(Axis.all)
  most = Int.max_value()
  expect sheet.insert(axis, 3) fails :outside_sheet
  expect sheet.insert(axis, 0, count: -1) fails :negative_count
  expect sheet.insert(axis, 0, count: most - 1) fails :too_many_lines
  expect sheet.delete(axis, 1, count: 2) fails :outside_sheet
  expect sheet.delete(axis, most, count: most) fails :outside_sheet
  expect sheet.move(axis, 0, to: 1, count: 2) fails :outside_sheet
  expect sheet.move(axis, 0, to: -1) fails :outside_sheet
  expect picture(sheet) == "ab cd"
}

test "deleting a trillion rows only visits the filled ones" {
  trillion = 1_000_000_000_000
  var sheet = Sheet<Int>.new(trillion + 1, 1)
  sheet.set(5, 0, 1)
  sheet.set(trillion, 0, 2)
  _ = sheet.delete(:rows, 0, count: trillion)
  expect sheet.get(0, 0) == 2 and sheet.filled_count() == 1
}

test "an edit reports what moved, changed size or vanished, and nothing else" {
  var sheet = Sheet<Int>.new(10, 10)
  above = sheet.track(rect(0, 0, 2, 2))
  across = sheet.track(rect(3, 1, 4, 2))
  inside = sheet.track(rect(2, 5, 2, 5))
  below = sheet.track(rect(8, 0, 2, 10))
  expect sheet.delete(:rows, 2, count: 2) == Map.of_pairs([
    (across, Change.resized(rect(3, 1, 4, 2), rect(2, 1, 3, 2))),
    (inside, :lost(rect(2, 5, 2, 5))),
    (below, :moved(rect(8, 0, 2, 10), rect(6, 0, 2, 10))),
  ])

  expect sheet.tracked(above) == rect(0, 0, 2, 2) and sheet.tracked(below) == rect(6, 0, 2, 10)
  expect sheet.tracked(inside) is none
}

test "a rectangle is lost once, when its last line goes, and its id isn't reused" {
  var sheet = Sheet<Int>.new(4, 4)
  axis = each(Axis.all)
  id = sheet.track(rect(1, 1, 2, 2))
  expect sheet.delete(axis, 1).get(id) is some(:resized(_, _))
  expect sheet.delete(axis, 1).get(id) is some(:lost(_))
  expect sheet.insert(axis, 1, count: 2).is_empty()
  expect sheet.track(rect(1, 1, 2, 2)) != id and sheet.tracked(id) is none
}

test "an untracked rectangle isn't reported, and its twin still is" {
  var sheet = Sheet<Int>.new(4, 4)
  first = sheet.track(rect(1, 1, 2, 2))
  twin = sheet.track(rect(1, 1, 2, 2))
  expect sheet.untrack(first) == rect(1, 1, 2, 2) and sheet.untrack(first) is none
  expect sheet.move(:columns, 0, to: 3).keys() == [twin]
}

test "a rectangle has to have cells, and be inside the sheet" {
  var sheet = Sheet<Int>.new(4, 4)
  expect sheet.track(rect(0, 0, 0, 1)) fails :empty_rectangle
  expect sheet.track(rect(0, 0, 1, -1)) fails :negative_count
  expect sheet.track(rect(0, 3, 1, 2)) fails :outside_sheet
  expect sheet.track(rect(-1, 0, 2, 1)) fails :outside_sheet
  expect sheet.track(rect(3, 0, Int.max_value(), 1)) fails :outside_sheet
}

// Where a jump ends from each cell of the first row.
fn landings(sheet: Sheet<u8>, direction: Direction) -> List<Int> {
  List.filled_by(sheet.count(:columns), column => sheet.jump(0, column, direction).column)
}

test "a jump stops at the end of a block, the start of the next, or the edge" {
  sheet = sheet_of([".abc..d.ef.", "xxxxxxxxxxx"])
  expect landings(sheet, :right) == [1, 3, 3, 6, 6, 6, 8, 8, 9, 10, 10]
  expect landings(sheet, :left) == [0, 0, 1, 1, 3, 3, 3, 6, 6, 8, 9]
  expect sheet.jump(0, 11, :left) fails :outside_sheet
}

test "a jump goes by the order that lines have now" {
  var sheet = sheet_of(["a", "b", ".", "c", "d", "."])
  _ = sheet.move(:rows, 2, to: 5)
  expect sheet.jump(0, 0, :down) == Position { row: 3, column: 0 }
  _ = sheet.insert(:rows, 1)
  expect sheet.jump(4, 0, :up) == Position { row: 2, column: 0 }
}

test "a jump crosses the largest gap at once" {
  last = Int.max_value() - 1
  var sheet = Sheet<Int>.new(last + 1, 2)
  sheet.set(last, 1, 7)
  expect sheet.jump(0, each(0, 1), :down).row == last
  expect sheet.jump(last, each(0, 1), :up).row == 0
}

fn letters_in(sheet: Sheet<u8>, area: Rect) -> List<u8> {
  sheet.filled_in(area).map(at => sheet.get(at.row, at.column) else panic("it's filled"))
}

test "the filled cells of a rectangle are listed in reading order" {
  var sheet = sheet_of(["ab.c", "....", "d.ef"])
  _ = sheet.move(:columns, 3, to: 0)
  _ = sheet.move(:rows, 2, to: 0)
  expect picture(sheet) == "fd.e cab. ...."
  expect letters_in(sheet, rect(0, 0, 3, 4)) == "fdecab".bytes
  expect letters_in(sheet, rect(0, 0, 2, 2)) == "fdca".bytes
  expect letters_in(sheet, rect(1, 1, 2, 3)) == "ab".bytes
  expect sheet.filled_in(rect(3, 0, 0, 4)).is_empty()
  expect sheet.filled_in(rect(0, 0, 4, 4)) fails :outside_sheet
}

test "listing the largest sheet only visits its filled cells" {
  most = Int.max_value()
  var sheet = Sheet<Int>.new(most, most)
  sheet.set(most - 1, most - 1, 7)
  expect sheet.filled_in(rect(0, 0, most, most)) == [Position { row: most - 1, column: most - 1 }]
}

test "listing a column of a sparse sheet doesn't visit the cells of the others" {
  size = 50_000
  var sheet = Sheet<Int>.new(size, size)
  for column in 0..size { sheet.set(size - 1 - column, column, 1) }
  for column in 0..size {
    expect sheet.filled_in(rect(0, column, size, 1))
      == [Position { row: size - 1 - column, column }]
  }
}

test "listing empty rows doesn't test each column that has cells further up" {
  (width, added) = (20_000, 200_000)
  var sheet = Sheet<Int>.new(1_000_000, width)
  for row in 0..20 {
    for column in 0..width { sheet.set(row, column, 1) }
  }

  for _ in 0..added { _ = sheet.insert(:rows, 20) }
  expect sheet.filled_in(rect(19, 0, added + 1, width)).size == width
  for row in 20..20 + added { expect sheet.filled_in(rect(row, 0, 1, width)).is_empty() }
}
