# Reviews

## 2027-01-07, after `set_bounds` was added
I found no wrong answer, lost cell or panic. There are two bugs of memory and time, and both need
`set_bounds` and a history. A rectangle is (top, left, height, width). The figures are from
`stet build`, in a program that imports the package.

### Bugs
**1. In a group, a step grows with every call of `set_bounds` that follows an edit.**
- Input: a paste whose list takes in each new row. Make a `Sheet<Int>` of 2,000,000 rows and 20
  columns, track (0, 0, 1, 1), start a history of 100 and open a group. For each i below 1,000,000,
  set (i, 0) to i, and give the rectangle the bounds (0, 0, i + 1, 1). Close the group, which leaves
  one step.
- Right: about the 44 MB that it peaks at when only the last of those `set_bounds` calls is made.
  Rule 11 in NOTES.md says that a step's memory doesn't depend "on how often one was given new
  bounds". README.md says that a step keeps "the rectangle's bounds once, however often it's called".
- Seen: 188 MB, or about 150 bytes for each call. Untracking and tracking after each set, which is
  what the call replaces, peaks at 44 MB. With 200,000 insertions in place of the sets, the calls
  take it from 44 to 55 MB.

**2. Undo and redo get slower without end, for rectangles that were untracked long ago.** It takes
thousands of rounds to notice, so it's likelier in a script than by hand.
- Input: make a `Sheet<Int>` of 10 rows and 3 columns, start a history of 100, set (0, 0) and insert
  a row at 5. Then repeat: track (5, 0, 1, 1), undo (which loses it), redo (which brings it back),
  give it the bounds (9, 0, 1, 1), and untrack it.
- Right: each round takes the same time and leaves nothing behind, as there are only ever two steps
  and one rectangle. README.md says that an undo or a redo "takes what its edits would, plus about
  50 ns for each rectangle" that they change. Without the `set_bounds`, 100,000 rounds take 0.12 s.
- Seen: 10,000 rounds take 1.1 s, 20,000 take 4.4 s and 100,000 take 119 s. Memory grows too, from
  1.7 to 6.3 MB.

### For the owner to decide
These are as the notes say, but could hurt a user.
- **Undoing an unrelated edit takes back new bounds, and they can then be lost for good.** Track a
  list at (2, 0, 4, 1), start a history, set (0, 2), and extend the list to (2, 0, 5, 1). Undo the
  typing, and the list is 4 rows again. Type something else, and no redo is left to extend it. A redo
  likewise discards bounds given since the undo. The report does say so, but it suits a selection
  better than a named range. This is the open question in NOTES.md.
- **The order of calls in a group decides whether its undo takes bounds back.** Open a group, extend
  that list, fill its new row, close the group and undo. The row is empty, but the list keeps it.
- **Giving a rectangle the bounds that it already has costs as much memory as moving it.** Doing so
  for 5,000 rectangles after each of 1,000 sets, with a history of 1,000, peaks at 383 MB against
  2 MB. A caller that recomputes all its ranges after each edit would do that.
- **Another sheet's id now silently moves an unrelated rectangle,** through `set_bounds`. Going back
  to a saved copy of a sheet gives an id out again, so a stale one can do the same.

### What I tried
- Random calls against a model of my own, comparing every rectangle, report and count of steps:
  100,000 runs of 200 calls on a tiny sheet, and 300 runs of 1,500 calls with 600 rectangles. They
  mixed edits, groups, limits, tracking, `set_bounds`, undo and redo, and all agreed.
- Undo and redo with new bounds, on full and vast sheets of ten kinds of value, including optionals,
  `()`, NaN, large arrays and sheets. Bounds at and past the edge of a sheet of 2^63 - 1 rows.
- Times at 100,000 and 400,000, which showed nothing else out of proportion: random edits on an axis
  of 2^62, sorting by moves, diagonal and backward fills, and losing and restoring every rectangle.
- 20 million drags take no more memory than 5, and a long session with a limit of 100 stays flat.
- An importer's release, with `must only panic explicitly` and its own claim about `set_bounds`.
- The limits that the owner has already settled on a rolling log, on 2^63 - 1 rows and on moving
  lines back. They're as NOTES.md says.

## 2027-01-07, a second look: cells, axes and importers
I found no wrong answer, lost cell or panic. There's one more bug of memory, which needs no history
and no rectangle. The two above are still open, as the code hasn't changed.

### Bug
**3. Inserting rows from the top down can take 4 KB for each, even if they're empty.**
- Input: make a `Sheet<Int>` of 2^62 rows, as NOTES.md advises for an endless one, and 20 columns.
  Set (i, 0) to i for each i below 200,000. Delete every tenth row, which is row 10i for i from
  19,999 down to 0. Then put a blank row after each that's left, by `insert(:rows, 2i + 1)` for i
  from 0 to 179,999.
- Right: about the 21 MB that it peaks at when the same rows are inserted from the bottom up, which
  leaves the same cells in the same places. README.md says that an axis's lists "take 4 bytes a line
  where the cuts are close together", and no limit in NOTES.md covers this.
- Seen: 749 MB, in a build and in a release. The sheet took 3 MB before the insertions. With a
  million rows it's 3.7 GB against 104 MB. One blank row after every ten takes 78 MB against 5 MB.
- It also happens if the rows were reversed by moves in place of the deletions, and on a sheet of
  2^32 rows. On one of just 200,000, it happens if each insertion is of 129 rows: 748 MB against 21.

### For the owner to decide
- **Ordinary work reaches the cells that are kept one by one.** README.md names that gap, but calls
  it "several times slower", and only gives cases of rows.
  - Fill 200,000 rows and 20 columns of a sheet of Excel's size, 1,048,576 by 16,384. Then insert 20
    columns and fill those. That takes 1.2 s and the peak is 314 MB. If the sheet was made with 26
    columns, it's 0.08 s and 65 MB.
  - Reload a table of 40,000 by 20, by deleting its rows, inserting new ones and filling them. The
    first load takes 24 ms, reload 10 takes 59 ms, reload 30 takes 235 ms and reload 59 takes 430
    ms. So it slows down from the start, and not only after "about 64 times over".
  - On a sheet of 2^62 rows, shuffle 200,000 full ones. Filling one cell of an inserted row then
    takes a jump down that column from 0.8 to 8 ms.
- **An importer that says `must only panic explicitly` can't release `grid.count(:rows) - 1`,** the
  plain way to name the last row. The release says that it may overflow, even for a sheet of Int.
- **Inserting a column takes about 34 ns for each rectangle that changes,** against 10 ns for a row,
  with 5,000 rectangles. README.md gives about 7 ns for both.

### What I tried
- Sheets of Text against a model of my own, in a release: 1,440 runs of 60 groups, undos and redos.
  They compared every cell, `filled_in`, `jump` and each `Replay`'s edits, on six shapes from 5,000
  by 3 to 3 by 4,300, also inside axes of about 2^32 and 2^62. All agreed, as did 11 of those runs
  as JavaScript and as Wasm.
- Releasing other kinds of importer: a web page, a server, a package, and libraries for C,
  JavaScript and Wasm. Also a sheet that tasks share, and one whose values hold ids and sheets. All
  passed, and so did `stet prove deps`.
- Times and memory at 100,000 and 400,000, on ordinary and vast axes: far-apart cells, deleting and
  restoring a shuffled sheet, shuffled columns, listing line by line, and a rectangle for each row.
  With that many rectangles, appending rows one at a time is quadratic (9 s for 400,000), which is
  within what README.md says.
