# Notes

## Open questions
- **Can a move make a tracked rectangle grow?** SPEC.md says that one grows "only for insertions
  strictly inside it", and also that it stretches to follow moves. Lines that are moved to a place
  strictly inside it count as inserted there, so it grows. Otherwise it would have to drop lines of
  its own that nobody touched.
- **What if a move takes away only some of a rectangle's lines?** They leave it, and it stays with
  the rest. It doesn't stretch to reach them, since that would be growth without an insertion.
  So if three of its four rows are moved away and then back, it's left with one, and an undo has to
  track it again.
- **Should an id from another sheet be refused?** Each sheet counts its ids from 0, so `untrack`
  with another sheet's id silently forgets an unrelated rectangle. Going back to a saved copy of a
  sheet also gives out the later ids again. Telling sheets apart would need a tag from the caller.
- **Does a sheet have to stay packed when its rows keep being replaced?** A log of 1,000 full rows
  that drops its oldest is about 20 times slower to list after 70,000 rows, and stays so, since
  identities are never used again. Using them again would keep it packed, but is a redesign.
- **Should a sheet made with 2^63 - 1 rows allow insertions after a deletion?** It refuses them all,
  for the same reason. A sheet that's meant to be endless can be made with 2^62.
- **Does rule 7 allow for cells that were cleared earlier?** Deleting a line also pays, once, for
  where it used to have cells. A row's delete always looks at the first 64 columns, and at one word
  for each 4,096 others, and deleting many lines at once takes a little time for each. A column's
  delete pays for every 256 rows down to its lowest cell, which is 0.1 ms at four million rows.

## Rules that always hold
A *line* is a row or a column.

1. A cell's value stays with its row and column through every insertion, deletion and move.
2. New lines are empty, and setting or clearing one cell changes no other.
3. A tracked rectangle follows its lines, and grows only when lines land strictly inside it.
4. A rectangle is reported lost exactly when all its rows or all its columns are deleted.
5. An edit reports every rectangle that moved, changed size or vanished, and no other.
6. A call that's refused changes nothing.
7. Rearranging rewrites no cell, so it's as quick on a full sheet as on an empty one, apart from
   freeing the cells of deleted lines.

## Other rules
- An edit with a count of 0, or a move to where the lines already are, is allowed and reports nothing.
- All of a sheet's rows or columns may be deleted, and new ones inserted afterward.
- Setting a cell never makes the sheet larger. Only `insert` does.
- Tracked rectangles may overlap or be equal, and each has its own id. No id is used twice.
- A report's entries are in no particular order.
- A jump from the sheet's edge, heading outward, stays where it is.
