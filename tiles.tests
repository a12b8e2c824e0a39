fn walk(marks: Marks, first: Int, end: Int, width: Size) -> List<(Int, Int, Int)> {
  var tiles = Tiles.new(first, end, width), visited = List<(Int, Int, Int)>()
  while tiles.next(marks) is some(tile) { visited.push((tile.first, tile.last, tile.left)) }
  visited
}

test "a walk visits each band's first panel, and the others that its rows have marked" {
  var marks = Marks.new()
  for (row, column) in [(249, 200), (250, 70), (255, 8200), (512, 4096), (513, 300)] {
    marks.add(Address { row, column })
  }

  expect walk(marks, 250, 513, 9000) == [
    (250, 255, 0),
    (250, 255, 64),
    (250, 255, 8192),
    (256, 511, 0),
    (512, 512, 0),
    (512, 512, 4096),
  ]
}

test "a walk over no rows, or no slots, visits nothing" {
  expect walk(Marks.new(), 5, each(0, 5), 10) == [] and walk(Marks.new(), 0, 9, 0) == []
}
