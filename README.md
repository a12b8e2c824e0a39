# sheet
A sparse two-dimensional sheet for planning grids and spreadsheet-like tools. Rows and columns have
hidden identities, and cells are stored under those, so inserting, deleting or moving lines rewrites
no cell. Rectangles that you track follow along, and each edit reports what it did to them.

Add the package with `stet add PATH/TO/THIS/FOLDER local/sheet`, and then:

    import local/sheet { Rect, Sheet }

    fn main() {
      var plan = Sheet<Text>.new(rows: 1_000_000, columns: 26)
      plan.set(0, 0, "design")
      plan.set(1, 0, "ship")
      tasks = plan.track(Rect { top: 0, left: 0, height: 2, width: 1 })

      report = plan.insert(:rows, 1)
      plan.set(1, 0, "build")
      if report.get(tasks) is some(:resized(_, after)) { Console.print("{after.height} tasks") }

      last = plan.jump(0, 0, :down)
      Console.print(plan.get(last.row, last.column) else "nothing")
    }

That prints `3 tasks` and `ship`. demo/main.stet is a longer example.

## Calls
A *line* is a row or a column, and an `axis` is `:rows` or `:columns`. Positions start at 0.

| Call | What it does |
|-|-|
| `Sheet<T>.new(rows, columns)` | Makes an empty sheet. Empty lines take no memory. |
| `count(axis)`, `filled_count()`, `contains(row, column)` | Say how large and how full it is. |
| `get(row, column)` | Returns a cell's value, or none if it's empty or outside the sheet. |
| `set(row, column, value)` | Fills a cell. |
| `clear(row, column)` | Empties a cell, and returns the value that it had, if any. |
| `filled_in(rect)` | Lists the positions of a rectangle's filled cells, in reading order. |
| `jump(row, column, direction)` | Goes `:up`, `:down`, `:left` or `:right`, as Ctrl and an arrow key do: to the end of the filled block, or else to the next filled cell, or else to the sheet's edge. |
| `insert(axis, at, count = 1)` | Inserts empty lines, the first of which is at `at`. |
| `delete(axis, at, count = 1)` | Deletes lines and their cells. |
| `move(axis, at, to, count = 1)` | Moves lines, so that the first of them ends up at `to`. |
| `track(rect)`, `tracked(id)`, `untrack(id)` | Register a rectangle, find where it is now, and forget it. An id is only for the sheet that gave it. |

Other than `get`, `clear` and `contains`, a call that reaches outside the sheet or has a negative
count fails with a `Refusal`. So does tracking a rectangle that has no cells, and adding more than
2^63 - 1 lines to an axis over the sheet's life, counting those that have been deleted.

## Tracked rectangles
`insert`, `delete` and `move` return a `Report`, which is a Map from a rectangle's id to
`:moved(before, after)`, `:resized(before, after)` or `:lost(before)`. One that changed size is
`:resized` even if it also moved, and one whose bounds are the same isn't in the report.

- **Inserting** strictly inside a rectangle stretches it. Inserting at its edge doesn't.
- **Deleting** shrinks it. When all its rows or all its columns are gone, it's lost, and is no longer
  tracked.
- **Moving** never loses it. If its lines are still side by side afterward, in any order, it covers
  just those. Otherwise the moved lines leave it, unless they land strictly inside the rest of it,
  in which case they all join it.

## Speed
Each axis is a balanced, counted tree of *runs*, which are stretches of lines that no edit has cut.
An edit adds at most three runs. These times are from bench/main.stet, on 200,000 rows with two
million cells. Its memory peaks at about 200 MB.

| Call | Its time depends on | Never rearranged | Every row shuffled |
|-|-|-|-|
| `get` | The logarithm of the runs | 0.1 µs | 1.3 µs |
| `insert`, `move` | The same, plus the tracked rectangles, at 2 to 20 ns each | | 0.6 to 6 µs |
| `delete` | The same, plus the runs and cells that it frees | | 20 µs for 10 cells |
| `jump` | The runs and filled cells that it passes | 0.8 ms for a full column | 100 ms |
| `filled_in` | The rectangle's runs, and the filled cells in its rows | 40 µs for 500 cells | 110 µs |

## What's proved
- A cell's value stays with its row and column through every insertion, deletion and move. New lines
  are empty, and inserting or moving leaves the stored cells exactly as they were.
- `get` returns what was set, and setting or clearing one cell changes no other.
- A tracked rectangle follows the three rules above, and stays inside the sheet. It's lost exactly
  when all its rows or all its columns are deleted.
- A report has each rectangle whose bounds changed, with the right kind and bounds, and no other.
- `jump` ends where its rule says.
- `new`, `set`, `jump`, `track` and the three edits are refused only for the reasons above, and then
  change nothing.
- The trees stay balanced, and no position overflows at any size.

The proofs are checked for sheets of Int, and cover the calls that return.

What `filled_in`, `filled_count` and `contains` return, that deleted cells are freed, which `Refusal`
a call gets, and that every call ends are only tested. The tests also compare the sheet with a plain
model on random edits (tests/model.tests). Times are only measured.
