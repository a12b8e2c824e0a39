# sheet
A sparse two-dimensional sheet for planning grids and spreadsheet-like tools. Rows and columns have
hidden identities, and cells are stored under those, so inserting, deleting or moving lines rewrites
no cell. Rectangles that you track follow along, and each edit reports what it did to them.

Add the package with `stet add PATH/TO/THIS/FOLDER local/sheet`, and then:

    import local/sheet { Rect, Sheet }

    fn main() {
      var plan = Sheet<Text>.new(rows: 1_000_000, columns: 26)
      plan.set(0, 0, "design")
      plan.set(1, 0, "ship")
      tasks = plan.track(Rect { top: 0, left: 0, height: 2, width: 1 })

      report = plan.insert(:rows, 1)
      plan.set(1, 0, "build")
      if report.get(tasks) is some(:resized(_, after)) { Console.print("{after.height} tasks") }

      last = plan.jump(0, 0, :down)
      Console.print(plan.get(last.row, last.column) else "nothing")
    }

That prints `3 tasks` and `ship`. demo/main.stet is a longer example.

## Calls
A *line* is a row or a column, and an `axis` is `:rows` or `:columns`. Positions start at 0.

| Call | What it does |
|-|-|
| `Sheet<T>.new(rows, columns)` | Makes an empty sheet, in the same time and memory at any size. |
| `count(axis)`, `filled_count()`, `contains(row, column)` | Say how large and how full it is. |
| `get(row, column)` | Returns a cell's value, or none if it's empty or outside the sheet. |
| `set(row, column, value)` | Fills a cell. |
| `clear(row, column)` | Empties a cell, and returns the value that it had, if any. |
| `filled_in(rect)` | Lists the positions of a rectangle's filled cells, in reading order. |
| `jump(row, column, direction)` | Goes `:up`, `:down`, `:left` or `:right`, as Ctrl and an arrow key do: to the end of the filled block, or else to the next filled cell, or else to the sheet's edge. |
| `insert(axis, at, count = 1)` | Inserts empty lines, the first of which is at `at`. |
| `delete(axis, at, count = 1)` | Deletes lines and their cells. |
| `move(axis, at, to, count = 1)` | Moves lines, so that the first of them ends up at `to`. |
| `track(rect)`, `tracked(id)`, `untrack(id)` | Register a rectangle, find where it is now, and forget it. An id is only for the sheet that gave it, and on another it may name an unrelated rectangle. |

Other than `get`, `clear` and `contains`, a call that reaches outside the sheet or has a negative
count fails with a `Refusal`. So does tracking a rectangle that has no cells, and adding more than
2^63 - 1 lines to an axis over the sheet's life, counting those that have been deleted.

## Tracked rectangles
`insert`, `delete` and `move` return a `Report`, which is a Map from a rectangle's id to
`:moved(before, after)`, `:resized(before, after)` or `:lost(before)`. One that changed size is
`:resized` even if it also moved, and one whose bounds are the same isn't in the report.

- **Inserting** strictly inside a rectangle stretches it. Inserting at its edge doesn't.
- **Deleting** shrinks it. When all its rows or all its columns are gone, it's lost, and is no longer
  tracked.
- **Moving** never loses it. If its lines are still side by side afterward, in any order, it covers
  just those. Otherwise the moved lines leave it, unless they land strictly inside the rest of it,
  in which case they all join it. So moving lines back doesn't always restore a rectangle.

## Speed
bench/session.stet fills 200,000 rows with four million numbers, tracks 5,000 rectangles and makes
200,000 user actions. That takes about 1.2 s and peaks at 48 MB, of which the numbers are 32 MB.
Over half of the time goes on making and reading reports, which have about 100 million entries.

- **Each axis** is a wide, counted tree. Its leaves are *runs*, which are stretches of lines that no
  edit has cut, or lists that take 4 bytes a line where the cuts are close together.
- **Cells** are packed in strips of 256 rows, for as much of the sheet as averages four cells to a
  strip. The cells of a sparser sheet are kept one by one, which is several times slower, and takes
  about 100 bytes for each. Deleted lines count toward the sheet's size here, and new ones count as
  being at its far end. So new cells are also kept one by one once a full sheet's rows have been
  replaced about 64 times over, or if they're in rows inserted into a vast and mostly empty one.
- **Each row** has a mark for every 64 columns in which it has had cells, so deleting it skips the
  others. Those take 8 bytes a row for each 4,096 columns, and nothing for the first 64.
- **A large report** is copied from a ready-made one and corrected. Those take up to about 230 bytes
  for each rectangle, and are only made once edits keep changing a hundred or more.

These times are from bench/main.stet, on 200,000 rows with two million cells, at random places.
bench/shapes.stet times sheets that are tiny, wide, sparse or vast.

| Call | Its time depends on | Never rearranged | Every row shuffled |
|-|-|-|-|
| `get` | The logarithm of the cuts | 0.04 µs | 0.07 µs |
| `insert`, `move` | The same, plus about 7 ns for each rectangle that changes, and up to twice that for each of the others | | 0.1 to 2 µs |
| `delete` | The same, plus the strips and cells that its lines have had | | 1 µs for 10 cells |
| `jump` | The lines that it passes. It takes a long run of rows 64 at a time, and a gap between sparse cells a run at a time | 20 µs for a full column | 0.2 ms |
| `filled_in` | The rectangle's area where it's in strips. Elsewhere its runs and filled cells, and those of its rows or of its columns that have a cell anywhere, whichever are fewer | 0.7 µs for 500 cells | 4 µs |

## What's proved
- A new sheet is empty, and has the size that was asked for.
- A cell's value stays with its row and column through every insertion, deletion and move, and new
  lines are empty. Inserting or moving leaves the stored cells exactly as they were, and deleting
  leaves none of its lines' cells stored.
- `get` returns what was set, and setting or clearing one cell changes no other.
- Every tracked rectangle follows the three rules above, and stays inside the sheet. It's lost
  exactly when all its rows or all its columns are deleted.
- A report has each rectangle whose bounds changed, with the right kind and bounds, and no other.
- `track` and `untrack` change no other rectangle. No id is given twice, and one that was lost or
  untracked never names a rectangle again.
- `jump` ends where its rule says.
- `filled_in` lists each filled cell of the rectangle once, in reading order, and no other.
  `filled_count` is the length of that list for the whole sheet.
- A call is refused only for the reasons above, and then changes nothing. Its `Refusal` names a
  reason that's true of it.
- `contains` is true just for the positions inside the sheet, and `get` returns none for the others.
- All the leaves of an axis's tree are equally deep, and no branch has an empty child.
- No index or position goes out of range, and no arithmetic overflows, apart from the counts below.
- Every call ends.

The proofs are checked for sheets of Int, and assume the claims of Stet's own library. They cover
the calls that return, and say nothing of time or memory.

## What's checked as it runs
These would panic. None should be within a program's reach.
- A few counts don't overflow, such as those of the filled cells and of the ids given out.
- Recursion in a tree doesn't use up the stack.
- `filled_in` has made enough room for the cells of a single column.
- Only a leaf of a tree is turned into a list.

## What's only tested
- An edit is as quick on a full sheet as on an empty one, apart from freeing cells.
  test/rearrange.sh times each edit on five shapes of sheet, and fails if one takes ten times as
  long plus a few microseconds.
- Listing new rows or columns is as quick on a full sheet as on one that has no other cells.
  test/listing.sh times that on six shapes of sheet, and fails if it takes fifty times as long.
  Other times, and memory, are only measured.
- A tree stays shallow, and its branches and lists stay within their sizes.
- A new sheet that's well filled ends up in strips, large reports come to use templates, and the
  slots of forgotten rectangles are freed. These only affect time and memory.

The tests also compare the sheet, its trees, its cells and its reports with plain versions on random
edits, and test/answers.sh checks the benchmarks' answers at full size.
