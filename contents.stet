// A sheet's lines, cells and rectangles, and the edits that keep them in step.

import ./action { Action, Span }
import ./cells { Cells, Taken }
import ./grid { Address, Axis, Position, Rect }
import ./order { Order, runs_hold_the_lines }
import ./tracker { RectId, Report, Tracker }
import ./tree { Placed }

pub type Contents<T: Owned> {
  pub readonly rows: Order,
  pub readonly columns: Order,
  pub readonly cells: Cells<T>,
  pub readonly tracker: Tracker,
}
  claim @tracker.fits(@rows.count(), @columns.count())
  claim @tracker.is_measured() and @tracker.ends_by(@rows.count())
  // Every stored cell is in a row and a column that the sheet has. So deleted cells are freed, and
  // none is waiting under an identity that a new line could get.
  claim every at: Address { @cells.at(at) is none or @has_lines_of(at) }

// Some deleted lines, with all that it takes to put them back.
pub data Lines<T: Owned> { runs: List<Placed> = [], cells: List<Taken<T>> = [] }

pub fn Contents.new(rows: Int, columns: Int) -> Contents<T> {
  proved require rows >= 0 and columns >= 0

  Contents { rows: Order(rows), columns: Order(columns), cells: Cells.new(), tracker: Tracker() }
}

pub fn Contents.order(self, axis: Axis) -> read Order {
  match axis {
    :rows => @rows
    :columns => @columns
  }
}

pub inline fn Contents.address(self, row: Int, column: Int) -> Address? {
  Address { row: try @rows.id(row), column: try @columns.id(column) }
}

pub spec fn Contents.has_lines_of(self, at: Address) -> Bool {
  @rows.ids().has(at.row) and @columns.ids().has(at.column)
}

pub inline fn Contents.put(edit self, at: Address, take value: T) {
  proved require @has_lines_of(at)

  @cells.put(at, value)
}

pub inline fn Contents.remove(edit self, at: Address) -> T? {
  proved require @has_lines_of(at)

  @cells.remove(at)
}

// Sets or clears a cell, and returns the value that it had.
pub fn Contents.exchange(edit self, position: Position, take value: T?) -> T? {
  at = @address(position.row, position.column) else never
  previous = @cells.remove(at)
  if take value is some(filling) { @cells.put(at, filling) }
  previous
}

pub fn Contents.track(edit self, rect: Rect) -> RectId {
  proved require @can_track(rect)

  @tracker.add(rect)
}

pub spec fn Contents.can_track(self, rect: Rect) -> Bool {
  0 <= rect.top < rect.top + rect.height <= @rows.count()
    and 0 <= rect.left < rect.left + rect.width <= @columns.count()
}

pub fn Contents.untrack(edit self, id: RectId) -> Rect? { @tracker.remove(id) }

pub fn Contents.put_back_rect(edit self, id: RectId, rect: Rect) { @tracker.put_back(id, rect) }

pub fn Contents.rearrange(edit self, axis: Axis, action: Action) -> Report {
  proved require action.is_within(@order(axis).count()) and @order(axis).has_room_for(action)

  spec rows = @rows.count()
  match axis {
    :rows => rearrange_lines(edit @rows, edit @cells, axis, action)
    :columns => rearrange_lines(edit @columns, edit @cells, axis, action)
  }

  @tracker.apply(axis, action, proof_only(rows))
}

// The same as `rearrange`, but a deletion's lines are kept.
pub fn Contents.rearrange_keeping(
  edit self,
  axis: Axis,
  action: Action,
  edit kept: Lines<T>,
) -> Report {
  if action is :delete(span) {
    whole: ProofOnly<Cells<T>> = proof_only(@cells)
    kept = Lines { runs: @order(axis).runs(span) }
    for placed in kept.runs { @cells.take_lines(axis, placed.run, edit kept.cells, whole) }
    kept.runs.shrink_to_fit()
    kept.cells.shrink_to_fit()
  }

  @rearrange(axis, action)
}

// Inserts some lines that were deleted. The rectangles follow as they would for new ones.
pub fn Contents.put_back_lines(
  edit self,
  axis: Axis,
  span: Span,
  take lines: Lines<T>,
  whole: ProofOnly<Contents<T>>,
) -> Report {
  spec rows = @rows.count()
  match axis {
    :rows => @rows.put_back(lines.runs, span, proof_only(whole.rows))
    :columns => @columns.put_back(lines.runs, span, proof_only(whole.columns))
  }

  @cells.put_back(take lines.cells, proof_only(whole.cells))
  @tracker.apply(axis, :insert(span), proof_only(rows))
}

inline fn rearrange_lines<T: Owned>(
  edit order: Order,
  edit cells: Cells<T>,
  axis: Axis,
  action: Action,
) {
  proved require action.is_within(order.count()) and order.has_room_for(action)
  proved require every at: Address { cells.at(at) is none or order.ids().has(at.line(axis)) }
  claim order.count() == (old order).count() + action.growth()
  claim action is :delete(_) or identical(cells, old cells)
  claim every at: Address {
    cells.at(at) is none or (order.ids().has(at.line(axis)) and (old cells).at(at) is not none)
  }

  claim every line in 0..(old order).count() {
    action.deletes(line)
      or (order.ids()[action.destination(line)] == (old order).ids()[line] and every at: Address {
        at.line(axis) != (old order).ids()[line] or identical(cells.at(at), (old cells).at(at))
      })
  }

  claim every line in 0..order.count() {
    if action.creates(line) {
      every at: Address { at.line(axis) != order.ids()[line] or cells.at(at) is none }
    }
  }

  if action is :delete(span) { free_lines(edit cells, order, axis, span) }
  order.apply(action)
}

fn free_lines<T: Owned>(edit cells: Cells<T>, order: Order, axis: Axis, lines: Span) {
  proved require lines.is_within(order.count())
  claim every at: Address {
    identical(
      cells.at(at),
      if order.has_in(lines, at.line(axis)) { none } else { (old cells).at(at) },
    )
  }

  runs = order.runs(lines)
  for done, placed in runs {
    invariant every at: Address {
      is_freed = any i in 0..done { runs[i].run.has(at.line(axis)) }
      identical(cells.at(at), if is_freed { none } else { (old cells).at(at) })
    }

    cells.remove_lines(axis, placed.run)
  }

  prove every id: Int {
    order.has_in(lines, id) == any i in 0..runs.size { runs[i].run.has(id) }
  } by {
    runs_hold_the_lines(order, lines, runs, id)
  }
}

pub spec fn Contents.differs_only_in_cells(self, before: Contents<T>) -> Bool {
  identical(@rows, before.rows)
    and identical(@columns, before.columns)
    and identical(@tracker, before.tracker)
}

pub spec fn Contents.differs_only_in_rects(self, before: Contents<T>) -> Bool {
  identical(@rows, before.rows)
    and identical(@columns, before.columns)
    and identical(@cells, before.cells)
}
