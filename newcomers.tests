fn id(serial: Int) -> RectId { RectId { serial } }

// Which of the first five ids are newer than the top step.
fn Newcomers.serials(self, top: Int) -> List<Int> {
  List.filled_by(5, serial => serial).filter(serial => @has(top, id(serial)))
}

test "a rectangle is newer than the steps that were there when it came, and no others" {
  var newcomers = Newcomers.new()
  for serial in 2..4 { newcomers.add_tracked(1, serial) }
  newcomers.add_returned(2, id(0))
  newcomers.add_tracked(3, 4)
  newcomers.add_returned(3, id(1))
  expect newcomers.tracked.size() == 2 and newcomers.serials(4) == []

  newcomers.descend(4, 0)
  expect newcomers.serials(3) == [1, 4]
  newcomers.descend(3, 0)
  expect newcomers.serials(2) == [0, 1, 4]
  newcomers.descend(2, 0)
  expect newcomers.serials(1) == [0, 1, 2, 3, 4]
  newcomers.descend(1, 0)
  expect newcomers == Newcomers.new()
}

test "a rectangle that's gone for good is forgotten, though its boundary stays" {
  var newcomers = Newcomers.new()
  for serial in 0..3 { newcomers.add_returned(2, id(serial)) }
  newcomers.descend(2, 0)
  newcomers.forget_all([id(0), id(2)])
  expect newcomers.serials(1) == [1] and newcomers.latest_return.size == 1
}
