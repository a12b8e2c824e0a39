# Notes

## Open questions
There are none.

## Rules that always hold
A *line* is a row or a column.

1. A cell's value stays with its row and column through every insertion, deletion and move.
2. New lines are empty, and setting or clearing one cell changes no other.
3. A tracked rectangle follows its lines, and grows only when lines land strictly inside it, by an
   insertion or a move, when an undo or a redo puts it back, or when the caller gives it new bounds.
4. A rectangle is reported lost exactly when all its rows or all its columns are deleted. Only an
   undo or a redo brings it back, under its own id.
5. An edit reports every rectangle that moved, changed size or vanished, and no other. So do undo
   and redo, for their whole step, and they also report those that came back.
6. A call that's refused changes nothing, including the history.
7. Rearranging rewrites no cell, so it's as quick on a full sheet as on an empty one, apart from
   freeing the cells of deleted lines. So are undo and redo, apart from the cells that they remove
   or bring back.
8. After an undo, the sheet's size, every cell, and every rectangle that was tracked before the step
   and hasn't been untracked are exactly as they were before it. After a redo, the same holds of the
   moment before the undo. So each puts back a rectangle that has been given new bounds since.
9. Untracking is final, even for a rectangle that's lost at the time. A sheet never gives an id to a
   second rectangle.
10. Undo and redo neither use, return nor are refused by the lifetime allowance of lines.
11. A step's memory depends on its edits, the values that it removed, and the rectangles that it
    resized or lost, or has to put back because they were given new bounds. It doesn't depend on the
    sheet's size or on rectangles that only shifted. Giving a rectangle bounds adds to a step once
    at most, however often it's done, and never if they're unchanged. A deletion's memory also
    depends on how its lines had been cut apart (see Limits).
12. A program that adds the package can be released, whichever calls it makes and whatever its
    values are, with no edit, trust, option or claim. Its release answers as its ordinary build
    does.
13. No index or position goes out of range, and no arithmetic overflows, apart from the counts that
    README.md lists as checked as it runs.
14. After `set_bounds` succeeds on a tracked rectangle, its id names exactly the new bounds. The
    call changes no cell, no other rectangle and neither of the sheet's sizes, and makes no step.
15. `set_bounds` refuses just the bounds that `track` does, for the same reason, whatever the id.
    Otherwise it changes nothing if the rectangle is lost or untracked.
16. Rearranging takes a few hundred bytes an edit at most, on average and apart from history, in any
    order.
17. A well-filled column is about as quick and as small as the sheet's first ones, whether or not it
    was inserted. Cells that are far apart take about 100 bytes each.
18. A rectangle that's gone for good leaves nothing behind once the steps that kept it have been
    undone, redone or dropped, and doesn't slow later undos and redos.
19. Apart from history, the memory that cells take depends on the most that the sheet has held at
    once, and never on how many have come and gone.

## Other rules
- An edit with a count of 0, or a move to where the lines already are, is allowed and reports
  nothing.
- All of a sheet's rows or columns may be deleted, and new ones inserted afterward.
- Setting a cell never makes the sheet larger. Only `insert` does.
- Tracked rectangles may overlap or be equal, and each has its own id.
- A report's entries are in no particular order.
- A jump from the sheet's edge, heading outward, stays where it is.
- Lines that a move takes away from a rectangle leave it, and it stays with the rest. So if three of
  its four rows are moved away and then back, it's left with one. An undo does restore it.
- A redo counts as making the edit again. So if a rectangle is tracked after an undo, and the redo
  then shrinks or loses it, the next undo puts it back.
- A history with a limit of 0 keeps nothing, so starting one turns history off.
- A group can be opened on a sheet that has no history, and the same calls are then refused.
- A negative limit is refused as that, even while a group is open.
- A group's edits are taken back one at a time. So a rectangle that was tracked partway through the
  group is put back for the later edits, and follows the opposites of the earlier ones. That's so
  even if it has been given new bounds since.
- A rectangle that wasn't tracked just before an edit follows that edit's undo from its new bounds.
  So one that an undo brought back, and that's then given bounds elsewhere, survives the redo.
- Bounds that are given in a group before its first edit are from before its step, so undoing the
  group doesn't take them back.
- A copy of a sheet has its own copy of the history, and of any open groups.

## Limits
- Each sheet counts its ids from 0, so `untrack` or `set_bounds` with another sheet's id silently
  forgets or moves an unrelated rectangle. Going back to a saved copy of a sheet gives out the later
  ids again.
- Under rule 19, cells that keep moving on to new rows end up kept one by one, and stay so. That's
  once a full sheet's rows have been replaced 60 to 130 times over, and sooner on a sparser one. A
  refreshed table of 40,000 by 20 then takes about 0.45 s a round, up from 0.02, and levels off near
  62 MB. A log of 1,000 full rows takes about 7 µs a row, up from 1.5, and is about 20 times slower
  to list. Copying the cells to a new sheet makes them quick again.
- Under rule 19, removed cells can leave empty strips and marks behind. They're freed all at once by
  a later set, undo or redo that needs more room, which can take as long as one of the slow rounds.
- New lines never get the identities of deleted ones. So a sheet made with 2^63 - 1 rows refuses
  every insertion, even after a deletion. A sheet that's meant to be endless can be made with 2^62.
- A deletion's step keeps 24 bytes for each stretch of its lines that earlier edits had cut apart,
  which is never more than one for each deleted line. The lines have to come back under their own
  identities, for rule 10.
- A step can also take 16 bytes if rectangles were tracked after it, even in a program that never
  calls `set_bounds`. That's how it later tells which are newer than it, for rule 8. Untracking a
  rectangle and then tracking its replacement, after each edit, takes none.
- Under rule 17, a column's length includes all the rows above its cells. So a small patch of cells
  far down an otherwise empty column is still kept one by one, unless the sheet is well filled.
- Under rule 7, deleting a line also pays, once, for where it used to have cells. A row's delete
  always looks at the first 64 columns, and at one word for each 4,096 others, and deleting many
  lines at once takes a little time for each. A column's delete pays for every 256 rows down to its
  lowest cell, which is 0.1 ms at four million rows, and so does bringing that cell back.
