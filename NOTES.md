# Notes
A *line* is a row or a column.

## Rules that always hold
- **Cells.** A cell's value stays with its row and column through every insertion, deletion and
  move. New lines are empty, and setting or clearing one cell changes no other.
- **Bounds.** A tracked rectangle's bounds change in just three ways.
  - It follows its lines through an edit. It then grows only if an insertion or a move lands lines
    strictly inside it, and is lost exactly when all its rows or all its columns are deleted.
  - `set_bounds` gives it exactly the new bounds. That changes no cell, no other rectangle and
    neither of the sheet's sizes, and makes no step. It changes nothing if the rectangle is lost or
    untracked.
  - An undo or a redo puts it back exactly as it was at the moment that the call goes back to, if it
    was tracked then and hasn't been untracked. That's so even if it has been given new bounds
    since. Nothing else brings back a lost rectangle, and it comes back under its own id.
- **Ids.** Untracking is final, even for a rectangle that's lost at the time. A sheet never gives an
  id to a second rectangle.
- **Reports.** An edit reports every rectangle that moved, changed size or vanished, and no other.
  So do undo and redo, for their whole step, and they also report those that came back.
- **Undo and redo.** An undo goes back to the moment before its step, and a redo to the moment
  before the undo. The sheet's size and every cell are exactly as they were then. They neither use,
  return nor are refused by the lifetime allowance of lines.
- **Refusals.** A call that's refused changes nothing, including the history. `set_bounds` refuses
  just the bounds that `track` does, for the same reason, whatever the id.
- **Ranges.** No index or position goes out of range, and no arithmetic overflows, apart from the
  counts that README.md lists as checked as it runs.
- **Importers.** A program that adds the package can be released, whichever calls it makes and
  whatever its values are, with no edit, trust, option or claim. Its release answers as its ordinary
  build does.
- **Time to rearrange.** Rearranging rewrites no cell, so it's as quick on a full sheet as on an
  empty one, apart from freeing the cells of deleted lines. So are undo and redo, apart from the
  cells that they remove or bring back.
- **Memory to rearrange.** Rearranging takes a few hundred bytes an edit at most, on average and
  apart from history, in any order.
- **Cost of cells.** A well-filled column is about as quick and as small as the sheet's first ones,
  whether or not it was inserted. Cells that are far apart take about 100 bytes each. Apart from
  history, the memory that cells take depends on the most that the sheet has held at once, and never
  on how many have come and gone.
- **Cost of steps.** A step's memory depends on its edits, the values that it removed, how its
  deleted lines had been cut apart, and the rectangles that it resized or lost, or has to put back
  because they were given new bounds. It doesn't depend on the sheet's size or on rectangles that
  only shifted. Giving a rectangle bounds adds to a step once at most, however often it's done, and
  never if they're unchanged. A rectangle that's gone for good leaves nothing behind once the steps
  that kept it have been undone, redone or dropped, and doesn't slow later undos and redos.

## Other rules
- An edit with a count of 0, or a move to where the lines already are, is allowed and reports
  nothing.
- All of a sheet's rows or columns may be deleted, and new ones inserted afterward.
- Tracked rectangles may overlap or be equal, and each has its own id.
- A report's entries are in no particular order.
- A jump from the sheet's edge, heading outward, stays where it is.
- A redo counts as making the edit again. So if a rectangle is tracked after an undo, and the redo
  then shrinks or loses it, the next undo puts it back.
- A history with a limit of 0 keeps nothing, so starting one turns history off.
- A group can be opened on a sheet that has no history, and still makes it refuse `undo`, `redo` and
  `start_history`.
- A negative limit is refused as that, even while a group is open.
- A group's edits are taken back one at a time. So a rectangle that was tracked partway through the
  group is put back for the later edits, and follows the opposites of the earlier ones. That's so
  even if it has been given new bounds since.
- A rectangle that wasn't tracked just before an edit follows that edit's undo from its new bounds.
  So one that an undo brought back, and that's then given bounds elsewhere, survives the redo.
- A copy of a sheet has its own copy of the history, and of any open groups.
