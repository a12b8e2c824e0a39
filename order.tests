fn listed(order: Order) -> List<Int> {
  List.filled_by(order.count(), position => order.id(position) else panic("it has that line"))
}

test "lines keep their identities, and a deleted one's isn't used again" {
  var order = Order(4)
  order.apply(:insert(Span { start: 1, count: 2 }))
  expect listed(order) == [0, 4, 5, 1, 2, 3]
  order.apply(:move(Span { start: 0, count: 2 }, 3))
  expect listed(order) == [5, 1, 2, 0, 4, 3]
  order.apply(:delete(Span { start: 0, count: 3 }))
  order.apply(:insert(Span { start: 3, count: 1 }))
  expect listed(order) == [0, 4, 3, 6]
  expect order.id(-1) is none and order.id(4) is none
}

test "appending lines, or undoing an edit to long runs, leaves a single run" {
  var order = Order(0)
  limits = Limits { short_run: 2 }
  for start in 0..100 { order.apply(:insert(Span { start, count: 1 })) }
  order.apply(:move(Span { start: 10, count: 5 }, 70), limits)
  order.apply(:move(Span { start: 70, count: 5 }, 10), limits)
  order.apply(:insert(Span { start: 3, count: 9 }), limits)
  order.apply(:delete(Span { start: 3, count: 9 }), limits)
  expect order.tree is :run(run) and run == Run { first: 0, end: 100 }
}

test "identities run out instead of wrapping around" {
  order = Order(Int.max_value() - 1)
  expect order.has_room_for(:insert(Span { start: 0, count: 1 }))
  expect not order.has_room_for(:insert(Span { start: 0, count: 2 }))
}

test "deleted lines are put back in their order, with the identities that they had" {
  var order = Order(6)
  order.apply(:move(Span { start: 0, count: 2 }, 3))
  order.apply(:insert(Span { start: 2, count: 1 }))
  lines = each(Span { start: 1, count: 4 }, Span { start: 0, count: 7 })
  runs = order.runs(lines)
  whole: ProofOnly<Order> = proof_only(order)
  order.apply(:delete(lines))
  order.put_back(runs, lines, whole)
  expect listed(order) == [2, 3, 6, 4, 0, 1, 5] and order.issued == 7
}
