fn lines(start: Int, end: Int) -> Span { Span { start, count: end - start } }

const tracked = lines(4, 8)

test "only an insertion strictly inside stretches a span" {
  expect follow(tracked, :insert(lines(4, 6))) == lines(6, 10)
  expect follow(tracked, :insert(lines(5, 7))) == lines(4, 10)
  expect follow(tracked, :insert(lines(7, 9))) == lines(4, 10)
  expect follow(tracked, :insert(lines(8, 10))) == tracked
}

test "a deletion shrinks a span, until none of it is left" {
  expect follow(tracked, :delete(lines(0, 4))) == lines(0, 4)
  expect follow(tracked, :delete(lines(2, 5))) == lines(2, 5)
  expect follow(tracked, :delete(lines(5, 7))) == lines(4, 6)
  expect follow(tracked, :delete(lines(5, 20))) == lines(4, 5)
  expect follow(tracked, :delete(lines(8, 20))) == tracked
  expect follow(tracked, :delete(each(tracked, lines(0, 20)))) is none
}

test "a span goes along when all its lines are moved" {
  expect follow(tracked, :move(tracked, 0)) == lines(0, 4)
  expect follow(tracked, :move(lines(3, 9), 10)) == lines(11, 15)
}

test "reordering a span's own lines leaves it alone, even at its edges" {
  expect follow(tracked, :move(lines(7, 8), 4)) == tracked
  expect follow(tracked, :move(lines(4, 6), 6)) == tracked
}

test "lines that are moved away leave, and those that land inside join" {
  expect follow(tracked, :move(lines(5, 6), 20)) == lines(4, 7)
  expect follow(tracked, :move(lines(0, 1), 5)) == lines(3, 8)
  expect follow(tracked, :move(lines(0, 1), 7)) == lines(3, 7)
  expect follow(tracked, :move(lines(7, 10), 5)) == lines(4, 10)
}

test "a move that goes nowhere changes nothing, even across an edge" {
  expect follow(tracked, :move(lines(6, 10), 6)) == tracked
}
