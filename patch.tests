import ./action { Span }
import ./replay { StepChange, report_since }

fn rows(top: Int, height: Int) -> Rect { Rect { top, left: 0, height, width: 1 } }

// Only proofs read a setting, and tests aren't proved.
fn any_setting(contents: Contents<Text>) -> ProofOnly<Setting<Text>> {
  proof_only(
    Setting { from: contents, to: contents, start: contents.tracker, untracked: SpecSet<RectId>() }
  )
}

test "a cell's patch swaps its value back and forth" {
  var contents = Contents<Text>.new(2, 2), lost = Lost(), earlier = Earlier()
  at = Position { row: 1, column: 0 }
  var patch = change_cell(edit contents, at, "tea")
  setting = any_setting(contents)
  expect patch.carry_out(edit contents, edit lost, edit earlier, setting) == :cell(at)
  expect contents.cells.count() == 0 and patch is :cell(_, some("tea"))
  _ = patch.carry_out(edit contents, edit lost, edit earlier, setting)
  expect contents.cells.count() == 1 and patch is :cell(_, none)
}

test "a patch keeps the rectangles that were resized or lost, and not those that shifted" {
  var contents = Contents<Text>.new(10, 1)
  resized = contents.track(rows(0, 3))
  gone = contents.track(rows(2, 1))
  shifted = contents.track(rows(5, 2))
  var patch = change_lines(edit contents, :rows, :delete(Span { start: 2, count: 2 })).1
  expect patch is :lines(kept)
    and kept.rects == Map.of_pairs([(resized, rows(0, 3)), (gone, rows(2, 1))])

  setting = any_setting(contents)
  var lost = Map.of_pairs([(gone, 0)]), earlier = Earlier()
  expect patch.carry_out(edit contents, edit lost, edit earlier, setting) == :insert(:rows, 2, 2)
  expect lost.is_empty()
    and report_since(earlier, contents.tracker, proof_only(setting.start)) == Map.of_pairs([
      (resized, StepChange.resized(rows(0, 2), rows(0, 3))),
      (gone, :back(rows(2, 1))),
      (shifted, :moved(rows(3, 2), rows(5, 2))),
    ])
}

test "a patch takes a pinned rectangle back and forth, wherever it has been put since" {
  var contents = Contents<Text>.new(10, 1), lost = Lost(), earlier = Earlier()
  id = contents.track(rows(5, 2))
  var patch = if each(true, false) {
    change_cell(edit contents, Position { row: 1, column: 0 }, "tea")
  } else {
    change_lines(edit contents, :rows, :insert(Span { start: 0, count: 1 })).1
  }

  // The last of these is in the inserted row, which the patch deletes.
  for bounds in [rows(7, 3), rows(0, 1)] {
    expect patch.pin(id, contents.tracker.get(id) else panic("it's tracked"), any_setting(contents))
    contents.put_back_rect(id, bounds)
  }

  setting = any_setting(contents)
  for bounds in [rows(5, 2), rows(0, 1), rows(5, 2)] {
    _ = patch.carry_out(edit contents, edit lost, edit earlier, setting)
    expect contents.tracker.get(id) == bounds
  }

  expect contents.cells.count() == 0 and contents.rows.count() == 10
}

test "a patch doesn't pin a rectangle that it would lose" {
  var contents = Contents<Text>.new(10, 1)
  var patch = change_lines(edit contents, :rows, :insert(Span { start: 0, count: 1 })).1
  id = contents.track(rows(0, 1))
  expect not patch.pin(id, rows(0, 1), any_setting(contents))
  expect patch is :lines(kept) and kept.rects.is_empty()
}
