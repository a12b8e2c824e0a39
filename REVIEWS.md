# Reviews

## 2027-01-07, after `set_bounds` was added
I found no wrong answer, lost cell or panic. There are two bugs of memory and time, and both need
`set_bounds` and a history. A rectangle is (top, left, height, width). The figures are from
`stet build`, in a program that imports the package.

### Bugs
**1. In a group, a step grows with every call of `set_bounds` that follows an edit.**
- Input: a paste whose list takes in each new row. Make a `Sheet<Int>` of 2,000,000 rows and 20
  columns, track (0, 0, 1, 1), start a history of 100 and open a group. For each i below 1,000,000,
  set (i, 0) to i, and give the rectangle the bounds (0, 0, i + 1, 1). Close the group, which leaves
  one step.
- Right: about the 44 MB that it peaks at when only the last of those `set_bounds` calls is made.
  Rule 11 in NOTES.md says that a step's memory doesn't depend "on how often one was given new
  bounds". README.md says that a step keeps "the rectangle's bounds once, however often it's called".
- Seen: 188 MB, or about 150 bytes for each call. Untracking and tracking after each set, which is
  what the call replaces, peaks at 44 MB. With 200,000 insertions in place of the sets, the calls
  take it from 44 to 55 MB.

**2. Undo and redo get slower without end, for rectangles that were untracked long ago.** It takes
thousands of rounds to notice, so it's likelier in a script than by hand.
- Input: make a `Sheet<Int>` of 10 rows and 3 columns, start a history of 100, set (0, 0) and insert
  a row at 5. Then repeat: track (5, 0, 1, 1), undo (which loses it), redo (which brings it back),
  give it the bounds (9, 0, 1, 1), and untrack it.
- Right: each round takes the same time and leaves nothing behind, as there are only ever two steps
  and one rectangle. README.md says that an undo or a redo "takes what its edits would, plus about
  50 ns for each rectangle" that they change. Without the `set_bounds`, 100,000 rounds take 0.12 s.
- Seen: 10,000 rounds take 1.1 s, 20,000 take 4.4 s and 100,000 take 119 s. Memory grows too, from
  1.7 to 6.3 MB.

### For the owner to decide
These are as the notes say, but could hurt a user.
- **Undoing an unrelated edit takes back new bounds, and they can then be lost for good.** Track a
  list at (2, 0, 4, 1), start a history, set (0, 2), and extend the list to (2, 0, 5, 1). Undo the
  typing, and the list is 4 rows again. Type something else, and no redo is left to extend it. A redo
  likewise discards bounds given since the undo. The report does say so, but it suits a selection
  better than a named range. This is the open question in NOTES.md.
- **The order of calls in a group decides whether its undo takes bounds back.** Open a group, extend
  that list, fill its new row, close the group and undo. The row is empty, but the list keeps it.
- **Giving a rectangle the bounds that it already has costs as much memory as moving it.** Doing so
  for 5,000 rectangles after each of 1,000 sets, with a history of 1,000, peaks at 383 MB against
  2 MB. A caller that recomputes all its ranges after each edit would do that.
- **Another sheet's id now silently moves an unrelated rectangle,** through `set_bounds`. Going back
  to a saved copy of a sheet gives an id out again, so a stale one can do the same.

### What I tried
- Random calls against a model of my own, comparing every rectangle, report and count of steps:
  100,000 runs of 200 calls on a tiny sheet, and 300 runs of 1,500 calls with 600 rectangles. They
  mixed edits, groups, limits, tracking, `set_bounds`, undo and redo, and all agreed.
- Undo and redo with new bounds, on full and vast sheets of ten kinds of value, including optionals,
  `()`, NaN, large arrays and sheets. Bounds at and past the edge of a sheet of 2^63 - 1 rows.
- Times at 100,000 and 400,000, which showed nothing else out of proportion: random edits on an axis
  of 2^62, sorting by moves, diagonal and backward fills, and losing and restoring every rectangle.
- 20 million drags take no more memory than 5, and a long session with a limit of 100 stays flat.
- An importer's release, with `must only panic explicitly` and its own claim about `set_bounds`.
- The limits that the owner has already settled on a rolling log, on 2^63 - 1 rows and on moving
  lines back. They're as NOTES.md says.
