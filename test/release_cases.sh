#!/bin/sh
# Releases some small programs that import the package, and checks their answers.
set -e
. test/support/scratch.sh

release numbers <<'END'
import local/sheet { Rect, Sheet }

fn main() {
  var grid = Sheet<Int>.new(rows: 10, columns: 3)
  for n in 1..=4 { grid.set(n + 1, 0, n) }
  id = grid.track(Rect { top: 2, left: 0, height: 4, width: 1 })

  if grid.move(:rows, 2, to: 7, count: 3).get(id) is some(:resized(_, rect)) {
    Console.print("resized to {(rect.top, rect.left, rect.height, rect.width)}")
  }

  for at in grid.filled_in(Rect { top: 0, left: 0, height: 10, width: 3 }) {
    if grid.get(at.row, at.column) is some(n) { Console.print("row {at.row} holds {n}") }
  }

  end = grid.jump(2, 0, :down)
  Console.print("jumped to {(end.row, end.column)}")
  _ = grid.delete(:rows, 10) catch refusal { Console.print("refused: {refusal}") }
}
END
prints numbers <<END
resized to (2, 0, 1, 1)
row 2 holds 4
row 7 holds 1
row 8 holds 2
row 9 holds 3
jumped to (7, 0)
refused: that reaches outside the sheet
END

release vouchers <<'END'
import local/sheet { Sheet }

unique type Voucher { cents: Int }

fn main() {
  var grid = Sheet<Voucher>.new(rows: 2, columns: 2)
  grid.set(0, 0, Voucher { cents: 250 })
  _ = grid.insert(:rows, 0)
  if grid.clear(1, 0) is some(voucher) { Console.print("cleared {voucher.cents}") }
  Console.print("{grid.filled_count()} filled")
}
END
prints vouchers <<END
cleared 250
0 filled
END

release redo <<'END'
import local/sheet { Rect, Sheet }

fn main() {
  var grid = Sheet<Int>.new(rows: 10, columns: 3)
  grid.start_history(10)
  _ = grid.delete(:rows, 3)
  _ = grid.undo()
  id = grid.track(Rect { top: 3, left: 0, height: 1, width: 1 })

  if grid.redo() is some(replay) and replay.report.get(id) is some(:lost(_)) {
    Console.print("lost")
  }

  if grid.undo() is some(replay) and replay.report.get(id) is some(:back(rect)) {
    Console.print("back at {(rect.top, rect.left, rect.height, rect.width)}")
  }
}
END
prints redo <<END
lost
back at (3, 0, 1, 1)
END

release rules <<'END'
import local/sheet { Sheet }

data Rule { apply: fn(Int) -> Int }

fn halve(n: Int) -> Int { n / 2 }

fn main() {
  var grid = Sheet<Rule>.new(rows: 2, columns: 2)
  grid.set(0, 0, Rule { apply: halve })
  _ = grid.insert(:rows, 0)
  if grid.get(1, 0) is some(rule) { Console.print("half of 8 is {rule.apply(8)}") }
}
END
prints rules <<END
half of 8 is 4
END
