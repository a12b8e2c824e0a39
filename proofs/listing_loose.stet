// What's true of a listing of loose cells that's partly made, and of the runs that it searches.

part of listing_loose

spec fn is_loose(by_row: Index, rows: Order, columns: Order, rect: Rect, at: Position) -> Bool {
  is_on(rect, rows, columns)
    and is_in(rect, at)
    and by_row.holds(rows.ids()[at.row], columns.ids()[at.column])
}

// These are the rectangle's loose cells in the rows before `end`, each once.
spec fn lists_loose(
  positions: [Position],
  by_row: Index,
  rows: Order,
  columns: Order,
  rect: Rect,
  end: Int,
) -> Bool {
  are_distinct(positions) and every at: Position {
    positions.has(at) == (at.row < end and is_loose(by_row, rows, columns, rect, at))
  }
}

spec fn is_run_in(placed: Placed, order: Order, lines: Span) -> Bool {
  lines.start <= placed.start
    and placed.end() <= lines.start + lines.count
    and order.has_run(placed)
}

spec fn are_apart(a: Placed, b: Placed) -> Bool {
  a.run.end <= b.run.first or b.run.end <= a.run.first
}

// The runs make up the lines, and are in the order of their identities.
spec fn are_by_identity(runs: [Placed], order: Order, lines: Span) -> Bool {
  (every placed in runs { is_run_in(placed, order, lines) })
    and (every j in 0..runs.size {
      every i in 0..j { runs[i].run.end <= runs[j].run.first }
    })
    and every position in lines.start..lines.start + lines.count {
      any placed in runs { placed.has_position(position) }
    }
}

proof fn runs_are_apart(order: Order, lines: Span, runs: [Placed]) {
  require order.is_made_of(lines, runs)
  claim every j in 0..runs.size {
    every i in 0..j { are_apart(runs[i], runs[j]) }
  } by {
    spec id = max(runs[i].run.first, runs[j].run.first)
    if not are_apart(runs[i], runs[j]) {
      prove order.ids()[runs[i].start + id - runs[i].run.first] == id
      prove order.ids()[runs[j].start + id - runs[j].run.first] == id
    }
  }
}
