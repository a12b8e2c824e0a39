import ./action { Action, Span }
import ./grid { Position }
import ./helpers { any_made, none_untracked, rows }
import ./patch { change_cell, change_lines }
import ./replay { StepChange }

fn rearrange(edit contents: Contents<Text>, edit lost: Lost, action: Action) -> Step<Text> {
  (report, patch) = change_lines(edit contents, :rows, action)
  Step.new(patch, report, edit lost, 0, any_made(contents))
}

fn give_bounds(edit step: Step<Text>, edit contents: Contents<Text>, id: RectId, rect: Rect) {
  bounds = contents.tracker.get(id) else panic("it's tracked")
  expect step.kept.has(id)
    or not step.would_lose(id, bounds, proof_only(contents), none_untracked())
  step.pin(id, bounds, proof_only(contents), none_untracked())
  contents.put_back_rect(id, rect)
}

test "a step keeps the rectangles that were resized or lost, and not those that shifted" {
  var contents = Contents<Text>.new(10, 1), lost = Lost()
  resized = contents.track(rows(0, 3))
  gone = contents.track(rows(2, 1))
  shifted = contents.track(rows(5, 2))
  var step = rearrange(edit contents, edit lost, :delete(Span { start: 2, count: 2 }))
  expect step.kept.has(resized) and step.kept.has(gone) and step.kept.size() == 2
  expect lost.keys() == [gone]

  replay = step.carry_out(edit contents, edit lost, 0, none_untracked())
  expect replay.edits == [:insert(:rows, 2, 2)] and lost.is_empty()
  expect replay.report == Map.of_pairs([
    (resized, StepChange.resized(rows(0, 2), rows(0, 3))),
    (gone, :back(rows(2, 1))),
    (shifted, :moved(rows(3, 2), rows(5, 2))),
  ])
}

test "a step takes a pinned rectangle back and forth, wherever it has been put since" {
  var contents = Contents<Text>.new(10, 1), lost = Lost()
  id = contents.track(rows(5, 2))
  var step = if each(true, false) {
    patch = change_cell(edit contents, Position { row: 1, column: 0 }, "tea")
    Step.new(patch, Report(), edit lost, 0, any_made(contents))
  } else {
    rearrange(edit contents, edit lost, :insert(Span { start: 0, count: 1 }))
  }

  // The last of these is in the inserted row, which the step deletes.
  for bounds in [rows(7, 3), rows(0, 1)] { give_bounds(edit step, edit contents, id, bounds) }
  for bounds in [rows(5, 2), rows(0, 1), rows(5, 2)] {
    _ = step.carry_out(edit contents, edit lost, 0, none_untracked())
    expect contents.tracker.get(id) == bounds
  }

  expect contents.cells.count() == 0 and contents.rows.count() == 10
}

test "a step would lose a rectangle that's in the row that it deletes" {
  var contents = Contents<Text>.new(10, 1), lost = Lost()
  step = rearrange(edit contents, edit lost, :insert(Span { start: 0, count: 1 }))
  id = contents.track(rows(0, 1))
  expect step.would_lose(id, rows(0, 1), proof_only(contents), none_untracked())
}

test "a rectangle that a later edit lost is lost again by the redo, whatever its bounds are" {
  var contents = Contents<Text>.new(10, 1), lost = Lost()
  id = contents.track(rows(5, 2))
  var step = rearrange(edit contents, edit lost, :insert(Span { start: 0, count: 1 }))
  give_bounds(edit step, edit contents, id, rows(9, 1))
  (report, patch) = change_lines(edit contents, :rows, :delete(Span { start: 9, count: 1 }))
  step.extend(patch, report, edit lost, 0, any_made(contents), none_untracked())

  for bounds in [rows(5, 2), rows(0, 1)] {
    _ = step.carry_out(edit contents, edit lost, 0, none_untracked())
    expect contents.tracker.get(id) == bounds and lost.is_empty()
    give_bounds(edit step, edit contents, id, rows(0, 1))
    _ = step.carry_out(edit contents, edit lost, 0, none_untracked())
    expect contents.tracker.get(id) is none and lost.keys() == [id] and step.kept.size() == 1
  }
}
