import ./action { Action, Span }
import ./grid { Position }
import ./helpers { any_made, rows }
import ./patch { change_cell, change_lines }

fn rearrange(edit journal: Journal<Int>, edit contents: Contents<Int>, action: Action) {
  (report, patch) = change_lines(edit contents, :rows, action)
  journal.push(patch, report, any_made(contents))
}

fn delete_top_row(edit journal: Journal<Int>, edit contents: Contents<Int>) {
  rearrange(edit journal, edit contents, :delete(Span { start: 0, count: 1 }))
}

fn set_corner(edit journal: Journal<Int>, edit contents: Contents<Int>) {
  patch = change_cell(edit contents, Position { row: 0, column: 0 }, 1)
  journal.push(patch, Report(), any_made(contents))
}

fn go_to(edit journal: Journal<Int>, number: Int, edit contents: Contents<Int>) {
  while journal.cursor != number {
    _ = journal.pass(if number < journal.cursor { :done } else { :undone }, edit contents)
  }
}

test "a lost rectangle is remembered just as long as the step that lost it" {
  var journal = Journal<Int>.new(), contents = Contents<Int>.new(5, 1)
  id = contents.track(Rect { top: 0, left: 0, height: 2, width: 1 })
  for _ in 0..2 { delete_top_row(edit journal, edit contents) }

  // The first step only resized it.
  journal.drop_farthest(:done, proof_only(contents))
  expect journal.lost.keys() == [id]
  journal.drop_farthest(:done, proof_only(contents))
  expect journal.lost.is_empty()
}

test "a rectangle that an undo lost is forgotten once that can't be redone" {
  var journal = Journal<Int>.new(), contents = Contents<Int>.new(5, 1)
  rearrange(edit journal, edit contents, :insert(Span { start: 0, count: 1 }))
  id = contents.track(Rect { top: 0, left: 0, height: 1, width: 1 })
  go_to(edit journal, 0, edit contents)
  expect journal.lost.keys() == [id]
  set_corner(edit journal, edit contents)
  expect journal.lost.is_empty() and journal.entries.size == 1
}

test "the room of dropped steps is given back" {
  var journal = Journal<Int>.new(), contents = Contents<Int>.new(1, 1)
  for _ in 0..100 { set_corner(edit journal, edit contents) }
  go_to(edit journal, 1, edit contents)
  set_corner(edit journal, edit contents)
  expect journal.entries.size == 2 and journal.room == 2
}

test "new bounds are taken back by the steps on both sides, unless the rectangle is newer" {
  var journal = Journal<Int>.new(), contents = Contents<Int>.new(5, 1)
  older = journal.track(edit contents, rows(0, 1))
  for _ in 0..2 { set_corner(edit journal, edit contents) }
  go_to(edit journal, 1, edit contents)
  newer = journal.track(edit contents, rows(0, 1))
  for id in [older, newer] { journal.set_bounds(edit contents, id, rows(3, 1)) }
  go_to(edit journal, each(0, 2), edit contents)
  expect contents.tracker.get(older) == rows(0, 1) and contents.tracker.get(newer) == rows(3, 1)
  go_to(edit journal, 1, edit contents)
  expect contents.tracker.get(older) == rows(3, 1) and contents.tracker.get(newer) == rows(3, 1)
}

test "what's newer than a step is forgotten along with it" {
  var journal = Journal<Int>.new(), contents = Contents<Int>.new(5, 1)
  id = journal.track(edit contents, rows(0, 1))
  set_corner(edit journal, edit contents)
  delete_top_row(edit journal, edit contents)
  go_to(edit journal, 1, edit contents)
  _ = journal.track(edit contents, rows(0, 1))
  journal.set_bounds(edit contents, id, rows(3, 1))
  expect journal.newcomers[Int(Side.undone)].has(journal.top(:undone), id)

  set_corner(edit journal, edit contents)
  journal.drop_farthest(:done, proof_only(contents))
  expect journal.newcomers == [Newcomers.new(), Newcomers.new()]
}

fn kept_counts(journal: Journal<Int>) -> List<Int> {
  journal.entries.map(entry => entry.step.kept.size())
}

test "a step doesn't pin a rectangle that it would lose" {
  var journal = Journal<Int>.new(), contents = Contents<Int>.new(5, 1)
  id = journal.track(edit contents, rows(0, 1))
  set_corner(edit journal, edit contents)
  delete_top_row(edit journal, edit contents)
  go_to(edit journal, 1, edit contents)
  journal.set_bounds(edit contents, id, rows(3, 1))
  expect kept_counts(journal) == [1, 0]
}

test "many new bounds leave a journal as the first did" {
  var journal = Journal<Int>.new(), contents = Contents<Int>.new(5, 1)
  top = each(0, 1)
  id = journal.track(edit contents, rows(top, 1))
  set_corner(edit journal, edit contents)
  delete_top_row(edit journal, edit contents)
  go_to(edit journal, 1, edit contents)
  journal.set_bounds(edit contents, id, rows(3, 1))
  first = copy journal
  for call in 0..100 { journal.set_bounds(edit contents, id, rows(call % 5, 1)) }
  expect kept_counts(journal) == kept_counts(first)
  expect journal.newcomers == first.newcomers

  _ = journal.pass(:done, edit contents)
  expect contents.tracker.get(id) == rows(top, 1)
}

test "replacing a rectangle after each edit leaves nothing behind" {
  var journal = Journal<Int>.new(), contents = Contents<Int>.new(5, 1)
  var id = journal.track(edit contents, rows(0, 1))
  for _ in 0..10 {
    set_corner(edit journal, edit contents)
    for top in 0..3 {
      _ = journal.untrack(edit contents, id)
      id = journal.track(edit contents, rows(top, 1))
    }
  }

  var just_the_last = Newcomers.new()
  just_the_last.add_tracked(10, id.serial)
  expect journal.newcomers[Int(Side.done)] == just_the_last
}
