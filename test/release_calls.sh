#!/bin/sh
# Releases a program that makes every public call, on several kinds of value.
set -e
. test/support/scratch.sh

release calls <<'END'
import local/sheet { Rect, Sheet }

unique type Voucher { cents: Int }
type Formula = number(F64) | sum(List<Formula>)
data Rule { apply: fn(Int) -> Int }

fn divide(n: Int, divisor: Int) -> Int { n / divisor }

fn print_sheet<T: Owned>(grid: Sheet<T>, show: fn(T) -> Text) {
  whole = Rect { top: 0, left: 0, height: grid.count(:rows), width: grid.count(:columns) }
  var line = "{grid.filled_count()} in {whole.height} rows:"
  for at in grid.filled_in(whole) {
    if grid.get(at.row, at.column) is some(value) {
      line.add(" {show(value)} at {(at.row, at.column)}")
    }
  }

  Console.print(line)
}

fn exercise<T: Owned>(edit grid: Sheet<T>, take a: T, take b: T, show: fn(T) -> Text) {
  grid.set(0, 0, a)
  grid.set(1, 0, b)
  id = grid.track(Rect { top: 4, left: 4, height: 1, width: 1 })
  grid.set_bounds(id, Rect { top: 0, left: 0, height: 2, width: 1 })

  grid.open_group()
  _ = grid.insert(:rows, 1, count: 2)
  _ = grid.move(:columns, 0, to: 1)
  _ = grid.delete(:rows, 1)
  if grid.clear(0, 1) is some(value) { Console.print("cleared {show(value)}") }
  grid.close_group()

  _ = grid.undo()
  print_sheet(grid, show)
  steps = (grid.undo_count(), grid.redo_count())
  _ = grid.redo()

  end = grid.jump(0, 1, :down)
  height = grid.tracked(id)?.height else 0
  left = grid.untrack(id)?.left else 0
  Console.print("{steps} {end.row} {height} {left} {grid.contains(5, 0)}")
}

fn without_history<T: Owned>(take a: T, take b: T, show: fn(T) -> Text) {
  var grid = Sheet<T>.new(rows: 5, columns: 5)
  exercise(edit grid, a, b, show)
}

fn with_history<T: Owned + Copy>(take a: T, take b: T, show: fn(T) -> Text) {
  var grid = Sheet<T>.new(rows: 5, columns: 5)
  grid.start_history(10)
  exercise(edit grid, a, b, show)
}

fn main() {
  without_history(Voucher { cents: 1 }, Voucher { cents: 2 }, voucher => "{voucher.cents}")
  with_history<Int>(1, 2, n => "{n}")
  with_history<Text>("1", "2", text => text)
  with_history<Formula>(:number(0.5), :sum([]), it => if it is :number(_) { "1" } else { "2" })
  with_history<(Text, F32)>(("1", 0.5), ("2", 0.5), pair => pair.0)
  with_history(Rule { apply: divide(_, 8) }, Rule { apply: divide(_, 4) }, it => "{it.apply(8)}")
}
END

# Each kind's two values are shown as 1 and 2, so all of those with a history print the same.
{
  echo "cleared 1"
  echo "1 in 6 rows: 2 at (2, 1)"
  echo "(0, 0) 2 3 1 true"
  for _ in $(grep -o '^  with_history' "$scratch/calls/src/main.stet"); do
    echo "cleared 1"
    echo "2 in 5 rows: 1 at (0, 0) 2 at (1, 0)"
    echo "(2, 1) 2 3 1 true"
  done
} | prints calls

# No list of kinds is complete. But a release that needs no proof about the package can't fail to
# find one, whatever the values are.
grep 'not proved here, because they all belong to packages' "$scratch/calls/out/main.report" \
  || fail "The release proved some of the package's claims. Is a \`proved require\` on a pub fn?
$(head -1 "$scratch/calls/out/main.report")"

for call in $(call_names < sheet.stet); do
  grep -q "\.$call[(<]" "$scratch/calls/src/main.stet" || fail "This script should call \`$call\`."
done
