import ./action { Span }
import ./grid { Position }
import ./patch { change_cell, change_lines }

fn delete_top_row(edit journal: Journal<Int>, edit contents: Contents<Int>) {
  before: ProofOnly<Contents<Int>> = proof_only(contents)
  (_, patch) = change_lines(edit contents, :rows, :delete(Span { start: 0, count: 1 }))
  journal.push(patch, contents, before)
}

fn set_corner(edit journal: Journal<Int>, edit contents: Contents<Int>) {
  before: ProofOnly<Contents<Int>> = proof_only(contents)
  journal.push(change_cell(edit contents, Position { row: 0, column: 0 }, 1), contents, before)
}

test "a lost rectangle is remembered just as long as the patch that lost it" {
  var journal = Journal<Int>.new(), contents = Contents<Int>.new(5, 1)
  id = contents.track(Rect { top: 0, left: 0, height: 2, width: 1 })
  for _ in 0..2 { delete_top_row(edit journal, edit contents) }

  // The first patch only resized it.
  journal.drop_before(1, proof_only(contents))
  expect journal.lost.keys() == [id]
  journal.drop_before(2, proof_only(contents))
  expect journal.lost.is_empty()
}

test "a rectangle that an undo lost is forgotten once that can't be redone" {
  var journal = Journal<Int>.new(), contents = Contents<Int>.new(5, 1)
  before: ProofOnly<Contents<Int>> = proof_only(contents)
  (_, patch) = change_lines(edit contents, :rows, :insert(Span { start: 0, count: 1 }))
  journal.push(patch, contents, before)
  id = contents.track(Rect { top: 0, left: 0, height: 1, width: 1 })
  _ = journal.go_to(0, edit contents)
  expect journal.lost.keys() == [id]
  set_corner(edit journal, edit contents)
  expect journal.lost.is_empty() and journal.entries.size == 1
}

test "the room of dropped patches is given back" {
  var journal = Journal<Int>.new(), contents = Contents<Int>.new(1, 1)
  for _ in 0..100 { set_corner(edit journal, edit contents) }
  journal.drop_before(98, proof_only(contents))
  expect journal.entries.size == 2 and journal.room == 2
}
