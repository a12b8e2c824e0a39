# sheet
This Stet package is a sparse two-dimensional sheet, for building planning grids and
spreadsheet-like tools. You can insert, delete or move rows and columns anywhere, and no cell has to
be rewritten, so that stays quick however full the sheet is. You can also have it track rectangles,
such as a selection or a named range. They stretch or shrink to follow their rows and columns, and
each edit reports what it did to them. A sheet can keep a history too, for undo and redo.

## Using it
In your program's folder, run `stet add PATH/TO/THIS/FOLDER local/sheet`. Then put this in
src/main.stet, and run it with `stet run`.

    import local/sheet { Rect, Sheet }

    fn main() {
      var plan = Sheet<Text>.new(rows: 1_000_000, columns: 26)
      plan.set(0, 0, "design")
      plan.set(1, 0, "ship")
      tasks = plan.track(Rect { top: 0, left: 0, height: 2, width: 1 })

      report = plan.insert(:rows, 1)
      plan.set(1, 0, "build")
      if report.get(tasks) is some(:resized(_, after)) { Console.print("{after.height} tasks") }

      last = plan.jump(0, 0, :down)
      Console.print(plan.get(last.row, last.column) else "nothing")
    }

That prints `3 tasks` and `ship`. demo/main.stet is a longer example.

To ship your program, run `stet release`, which writes it to out/main. That needs no option,
trust or claim, whichever calls you make and whatever your values are. The release doesn't repeat
the package's proofs, so they [cover less](#in-a-program-that-imports-it) in your program than here.

## Calls
A *line* is a row or a column, and an `axis` is `:rows` or `:columns`. Positions start at 0.

| Call | What it does |
|-|-|
| `Sheet<T>.new(rows, columns)` | Makes an empty sheet, in the same time and memory at any size. |
| `count(axis)`, `filled_count()`, `contains(row, column)` | Say how large and how full it is. |
| `get(row, column)` | Returns a cell's value, or none if it's empty or outside the sheet. |
| `set(row, column, value)` | Fills a cell. It never makes the sheet larger, which only `insert` does. |
| `clear(row, column)` | Empties a cell, and returns the value that it had, if any. |
| `filled_in(rect)` | Lists the positions of a rectangle's filled cells, in reading order. |
| `jump(row, column, direction)` | Goes `:up`, `:down`, `:left` or `:right`, as Ctrl and an arrow key do: to the end of the filled block, or else to the next filled cell, or else to the sheet's edge. |
| `insert(axis, at, count = 1)` | Inserts empty lines, the first of which is at `at`. |
| `delete(axis, at, count = 1)` | Deletes lines and their cells. |
| `move(axis, at, to, count = 1)` | Moves lines, so that the first of them ends up at `to`. |
| `track(rect)`, `tracked(id)`, `untrack(id)` | Register a rectangle, find where it is now, and forget it. |
| `set_bounds(id, rect)` | Gives a tracked rectangle new bounds, anywhere in the sheet, under the same id. Returns those that it had, or none if it's lost or untracked, and then changes nothing. |
| `start_history(limit)` | Starts an empty history that keeps up to `limit` steps. It needs values that can be copied. |
| `undo()`, `redo()` | Take back the latest step, or the latest undo. They return a `Replay`, or none if there's no such step. |
| `undo_count()`, `redo_count()` | Say how many steps can be undone and redone. |
| `open_group()`, `close_group()` | Make one step of the edits between them. |

Other than `get`, `clear` and `contains`, a call that reaches outside the sheet or has a negative
count fails with a `Refusal`. So does giving `track` or `set_bounds` a rectangle that has no cells,
whatever the id, and adding more than 2^63 - 1 lines to an axis over the sheet's life, counting
those that have been deleted.

A negative limit fails with a `HistoryRefusal`. So do `undo`, `redo` and `start_history` while a
group is open, and `close_group` when none is.

## Tracked rectangles
`insert`, `delete` and `move` return a `Report`, which is a Map from a rectangle's id to
`:moved(before, after)`, `:resized(before, after)` or `:lost(before)`. One that changed size is
`:resized` even if it also moved, and one whose bounds are the same isn't in the report.

- **Inserting** strictly inside a rectangle stretches it. Inserting at its edge doesn't.
- **Deleting** shrinks it. When all its rows or all its columns are gone, it's lost, and is no
  longer tracked.
- **Moving** never loses it. If its lines are still side by side afterward, in any order, it covers
  just those. Otherwise the moved lines leave it, unless they land strictly inside the rest of it,
  in which case they all join it. So moving lines back doesn't always restore a rectangle.

To move a selection, or have a list take in a row at its end, call `set_bounds`. It makes no report,
and the rectangle follows these rules from its new bounds.

## Undo and redo
A sheet has no history until you start one. If you add these lines to the end of `main` above, it
also prints `3 tasks are back`.

    plan.start_history(100)
    _ = plan.delete(:rows, 0, count: 3)
    if plan.undo() is some(replay) and replay.report.get(tasks) is some(:back(rect)) {
      Console.print("{rect.height} tasks are back")
    }

Each set, clear, insertion, deletion or move is an *edit*, and makes one step. A new edit drops the
steps that could be redone, and the oldest one if it's beyond the limit. These aren't edits: a
refused call, clearing an empty cell, a count of 0, a move to the same place, tracking, untracking
and `set_bounds`. A group's edits make one step, which counts from the first of them. Only the
outermost of nested groups counts.

A `Replay` has what a caller needs to redraw, and to keep row heights in line.
- **`edits`** lists the edits that were just carried out, in order: `:cell(position)`,
  `:insert(axis, at, count)`, `:delete(axis, at, count)` or `:move(axis, at, to, count)`. Each has
  the positions of its own moment. Inserted lines may have cells, if they had been deleted.
- **`report`** compares the rectangles before the call with those after it. It's like a `Report`,
  with one more case, `:back(after)`, for a lost rectangle that came back.

Taking back an edit gives each rectangle that was tracked just before it the bounds that it had
then, under its own id. One that was tracked since follows the opposite edit by the rules above, and
may be lost. Redo does the same for the undo. Untracking is final, even for a rectangle that's lost
at the time. Undo and redo don't count toward the 2^63 - 1 lines, and give none back.

That holds even after `set_bounds`. So after an edit and a drag, an undo puts the selection back
where it was before the edit, and a redo returns it to where it was dragged. Both report that.

For an undo to take back bounds that are given in a group, give them after its first edit. Any that
are given before that are from before the group's step, so they stay.

## Speed and memory
These figures were measured on one machine, on sheets of Int, by the programs in bench/. For a sense
of scale, filling 200,000 rows with four million numbers, tracking 5,000 rectangles and then making
200,000 user actions takes about 1.2 s in all. It peaks at 48 MB, of which the numbers are 32 MB.
Over half of that time goes on making and reading the reports.

A sheet gets a little slower as you rearrange it. This table is for 200,000 rows of ten cells, and
its last column is the worst case.

| Job | Never rearranged | Every row shuffled |
|-|-|-|
| Reading a cell | 0.04 µs | 0.07 µs |
| Listing a screenful of 500 cells | 0.7 µs | 4 µs |
| Jumping down a full column | 20 µs | 0.2 ms |
| Inserting or moving a row | | 0.1 to 2 µs |
| Deleting a row and its cells | | 1 µs |

- **Cells** take little more memory than their values in a well-filled column, whether or not it was
  inserted. If cells come and go, the memory depends on the most that the sheet has held at once,
  however long it runs.
- **Rearranging** takes about 100 bytes an edit, and at most 600 on average in the worst order.
- **Jumping and listing** take longer for more lines or a larger area, but they pass quickly over
  the empty parts of a sparse sheet.
- **Tracked rectangles** add to every insertion, deletion and move. A row edit takes about 7 ns for
  each rectangle that it shifts, and up to twice that for each of the others. Once edits keep
  changing a hundred or more, each rectangle takes up to 230 bytes more.
- **`set_bounds`** takes about 15 ns, or 30 ns with a history. Untracking a rectangle and tracking
  another takes about 40 ns.
- **An undo or a redo** takes what its edits would, plus about 50 ns for each rectangle that each of
  them changes. That's about 0.1 ms with 5,000 rectangles. A cell that it removes or brings back
  takes about 25 ns, or 150 ns if the rows are shuffled, or 0.6 µs if it's far from other cells.
- **A history** keeps no copy of the sheet, so 1,000 steps on four million cells add under 1 MB.
  - A step takes about 40 bytes for each set or clear, and 130 for each other edit.
  - A deletion takes 24 more for each of its cells, and for each stretch of its lines that earlier
    edits had cut apart.
  - A step takes about 90 bytes for each rectangle that was resized, lost or given new bounds,
    however often that happened, and 60 more for the first. One that only shifted takes none.
  - Tracking rectangles after a step can add 16 bytes to it in all. Untracking one and tracking its
    replacement after each edit adds none.

## Limits
- **An id is only for the sheet that gave it.** With another sheet's id, `untrack` or `set_bounds`
  silently forgets or moves an unrelated rectangle. Going back to a saved copy of a sheet gives out
  the later ids again, so drop those when you do.
- **An axis can be given 2^63 - 1 lines in its life,** counting the deleted ones. So a sheet that's
  made with that many rows refuses every insertion, even after a deletion. If a sheet is meant to be
  endless, make it with 2^62.
- **A table whose rows keep being replaced gets about twenty times slower,** and stays so. Deleting,
  inserting and filling 40,000 rows of 20 takes 0.02 s a round and up to 27 MB at first. From about
  the 100th round it takes 0.45 s and 62 MB. The change comes once a full sheet's rows have been
  replaced 60 to 130 times over, and sooner on a sparser one. To avoid it, set and clear the cells
  of the rows that you have. To make the table quick again, copy its cells to a new sheet.
- **A rolling log slows down in the same way.** One of 1,000 rows of 20 goes from 1.5 to 7 µs a row
  after 130,000 rows, and is then about twenty times slower to list. It stays under 4 MB, and
  copying it to a new sheet makes it quick again.
- **Where cells keep coming and going, a call will pause now and then.** A set, an undo or a redo
  that needs more room frees all that the old cells left behind. That can take as long as one of the
  table's slow rounds.
- **Cells that are far apart are 10 to 20 times slower,** and take about 100 bytes each. A column
  needs about one cell in 64 rows to avoid that, or up to one in 8 on a sheet that has cells in more
  than 64 columns. That counts all the rows above its cells, even deleted ones, and inserted rows
  count as being below the sheet's last. So a small patch far down an empty column is slow unless
  the sheet is well filled, and so are rows inserted into a vast and mostly empty sheet. Where you
  can, fill a sheet from the top, and make it no taller than you need.
- **Inserting a column costs about four times what a row does, for each rectangle that it shifts.**
  With 5,000 rectangles, that's 0.1 ms against 0.03. Insert neighboring columns with one call, and
  untrack the rectangles that you no longer need.
- **Reading and jumping are slower among a thousand inserted columns.** On a sheet that was made
  with 16,384 columns, reading a cell there takes two to three times as long as in its first ones.
  A jump across them takes four times as long, or over ten times if they were inserted one by one
  in scattered places. Where you can, fill the sheet's own columns from the left, and make it no
  wider than you need.
- **Deleting a line also pays, once, for where it used to have cells.** A column takes time for the
  rows down to its lowest cell, which is 0.1 ms at four million, and so does bringing that cell
  back. A row takes a little for every 4,096 columns that have cells. Deleting many lines at once
  takes a little time for each.

## What's proved
- A new sheet is empty, and has the size that was asked for.
- A cell's value stays with its row and column through every insertion, deletion and move, and new
  lines are empty. Inserting or moving rewrites no cell. Deleting leaves none of its lines' cells in
  the sheet, but a history keeps their values for undo. That they're freed when their step is
  dropped is only tested.
- `get` returns what was set, and setting or clearing one cell changes no other.
- A tracked rectangle is always inside the sheet. It follows each `insert`, `delete` and `move` by
  the [three rules](#tracked-rectangles) above. A `delete` loses it exactly when it takes all its
  rows or all its columns.
- `insert`, `delete` and `move` report each rectangle that changed, with the right kind and bounds,
  and no other.
- `track` and `untrack` change no other rectangle. Only an undo or a redo brings back a lost one.
- A sheet gives no id twice, and an id that was untracked never names a rectangle again. This
  doesn't hold between sheets, or if you go back to a saved copy, which gives the later ids again.
- After `set_bounds` succeeds on a tracked rectangle, its id names exactly the new bounds, and the
  call returns the old ones. It changes no cell, no other rectangle and neither of the sheet's
  sizes. It changes nothing at all, not even the history, for a rectangle that's lost, untracked or
  has those bounds already. It refuses just the bounds that `track` does, for the same reason.
- An undo goes back to the moment before its step, and a redo to the moment before its undo. The
  sheet's size and every cell are exactly as they were then. So is every rectangle that was tracked
  then and hasn't been untracked, even if it has been given new bounds. Where the other rectangles
  end up is only tested.
- Undo and redo report each rectangle that changed, vanished or came back, with the right kind and
  bounds, and no other. They neither use nor return any of the 2^63 - 1 lines.
- Edits, groups and the limit make and drop steps as described above, and a call that isn't an edit
  makes none. Undo and redo return none just when there's no such step, and then change nothing.
- `jump` ends where its rule says.
- `filled_in` lists each filled cell of the rectangle once, in reading order, and no other.
  `filled_count` is the length of that list for the whole sheet.
- A call is refused only for the reasons above, and then changes nothing, including the history. Its
  `Refusal` or `HistoryRefusal` names a reason that's true of it.
- `contains` is true just for the positions inside the sheet, and `get` returns none for the others.
- In the tree that holds an axis's lines, all the leaves are equally deep, and no branch has an
  empty child. That the tree stays shallow, and so quick, is only tested.
- No index or position goes out of range, and no arithmetic overflows, apart from the counts below.
- Every call ends.

The proofs are checked for sheets of Int, and assume the claims of Stet's own library. They cover
the calls that return, and say nothing of time or memory.

### In a program that imports it
All of that is proved in this project. **Your release proves none of it again,** so for values other
than Int, it's the same code, but nothing has been proved about your type.
- About 245 indexes, sums and other checks stay in your program, and would panic if one failed.
  `stet add` calls them unproved guards. They're the ones that are proved here from the claims, and
  those in the next section.
- `stet prove deps` repeats this project's proofs on your copy of the package, again for Int.
- To have a rule proved for your own values, claim it on a function of yours that calls the sheet.
  Your release then proves the claims that yours rests on. That takes longer, and may not succeed
  for every type, such as one that holds a function.
- Your program can say `must only panic explicitly`. It can't be released with `must not panic` or
  `must terminate` over its calls of the sheet, since those ask more than the package gives.

## What's checked as it runs
These would panic. None should be within a program's reach.
- A few counts don't overflow, such as those of the filled cells and of the ids given out.
- The tree that holds an axis's lines isn't so deep that it uses up the stack.
- `filled_in` has made enough room for the cells of a single column.
- Only a leaf of that tree is turned into a list.
- A rectangle that comes back had been counted as forgotten.

## What's only tested
- An edit is as quick on a full sheet as on an empty one, apart from freeing cells.
  test/rearrange.sh times each edit on five shapes of sheet, alone and with an undo and a redo, and
  fails if one takes ten times as long plus a few microseconds for each call.
- A `Replay` lists the right edits, and rectangles that are newer than a step follow its edits,
  from their new bounds if they've been given any.
- `set_bounds` is about as quick as untracking and tracking. test/bounds.sh times a million calls,
  and fails if they take three times as long.
- A step keeps a rectangle once at most, and none that only shifted. A dropped step leaves nothing
  behind, and rectangles that are gone for good don't slow undo and redo.
- Rearranging takes at most 600 bytes an edit, on average. test/sweeps.sh measures that for 200
  drawn series of edits.
- Well-filled columns are about as quick and as small wherever they came from, and cells that are
  far apart stay cheap. test/costs.sh runs jobs of these last three kinds at full size, and
  fails if one takes twice the time, or half as much memory again, as an easier version of it.
- The cells' memory levels off, however many come and go. test/churn.sh runs six such jobs, and
  fails if one peaks at half as much again, and 2 MB more, than with a tenth as many rounds.
  slow/churn.sh, which takes ten minutes and is run by hand, does so for a full table and log.
- A sheet of values that can't be copied still builds and works.
- A program that imports the package can be released, and answers as its ordinary build does. The
  test/release_*.sh scripts add it to new tools, which run the examples above, and every call on six
  kinds of value. They fail if the release of those calls has to prove any of the package's claims.
- Listing new rows or columns is as quick on a full sheet as on one that has no other cells.
  test/listing.sh times that on six shapes of sheet, and fails if it takes fifty times as long.
  Other times and sizes are only measured.
- A tree stays shallow, and its branches and lists stay within their sizes.
- A new sheet that's well filled ends up stored compactly, repeated large reports get a quicker way
  to be made, and forgotten rectangles are freed. These only affect time and memory.

The tests also compare the sheet, its trees, its cells, its reports and its history with plain
versions on random edits. test/answers.sh and test/undo.sh check the benchmarks' answers at full
size. test/overflow.sh plants overflows in a copy of the package, and checks that its proofs fail.
