import ./action { Span }
import ./helpers { any_made, none_untracked, rows }

fn delete_row(edit kept: Kept<Int>, level: Size, edit contents: Contents<Int>, start: Int) -> Bool {
  report = contents.rearrange(:rows, :delete(Span { start, count: 1 }))
  kept.add_edit(level, report, any_made(contents), none_untracked())
}

fn listed(kept: Kept<Int>) -> List<Keep> { kept.rects?.values() else [] }

// The rectangles are in row 0, in rows 2 and 3, and in row 8.
fn sample() -> (Contents<Int>, List<RectId>, Kept<Int>) {
  var contents = Contents<Int>.new(10, 1)
  ids = [rows(0, 1), rows(2, 2), rows(8, 1)].map(rect => contents.track(rect))
  (contents, ids, Kept.new(proof_only(contents)))
}

test "a rectangle is kept when it's first resized, lost or pinned, and never again" {
  var (contents, ids, kept) = sample()
  expect delete_row(edit kept, 0, edit contents, 0)
  expect not delete_row(edit kept, 1, edit contents, 1)
  expect delete_row(edit kept, 2, edit contents, 1)
  expect not kept.has(ids[2])
  for top in [5, 6] { kept.add_at_end(3, ids[2], rows(top, 1)) }
  expect listed(kept) == [:lost(rows(0, 1)), :at(1, rows(1, 2)), :at(3, rows(5, 1))]
}

test "the opposite step keeps the same rectangles, unless they're untracked or newer than it" {
  var (contents, ids, kept) = sample()
  for level, start in [0, 1, 1] { _ = delete_row(edit kept, level, edit contents, start) }
  kept.add_at_end(3, ids[2], rows(5, 1))
  contents.put_back_rect(ids[2], rows(0, 3))
  lost = Map.of_pairs([(ids[0], 7), (ids[1], 7)])
  expect listed(kept.begin_opposite(contents, lost, 7).0) == [:gone, :at(0, rows(0, 3))]

  _ = contents.untrack(ids[2])
  (opposite, earlier) = kept.begin_opposite(contents, Lost(), 7)
  expect opposite.rects is none and earlier.is_empty()
}

test "rectangles are put back a level at a time" {
  var (contents, ids, kept) = sample()
  for level, start in [0, 1] { _ = delete_row(edit kept, level, edit contents, start) }
  (_, earlier) = kept.begin_opposite(contents, Map.of_pairs([(ids[0], 7)]), 7)
  expect kept.put_back(2, 2, edit contents, earlier, none_untracked()) == 2
  expect kept.put_back(1, 2, edit contents, earlier, none_untracked()) == 1
  expect contents.tracker.get(ids[1]) == rows(1, 2) and contents.tracker.get(ids[0]) is none
  expect kept.put_back(0, 1, edit contents, earlier, none_untracked()) == 0
  expect contents.tracker.get(ids[0]) == rows(0, 1)
}
