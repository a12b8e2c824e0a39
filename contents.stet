// A sheet's lines, cells and rectangles, and the edits that keep them in step.

import ./action { Action, Span }
import ./cells { Cells, Taken }
import ./grid { Address, Axis, Position, Rect }
import ./order { Order, deletion_leaves_the_others, runs_hold_the_lines }
import ./tracker { RectId, Report, Tracker }
import ./tree { Placed }

pub type Contents<T: Owned> {
  pub readonly rows: Order,
  pub readonly columns: Order,
  pub readonly cells: Cells<T>,
  pub readonly tracker: Tracker,
}
  claim @tracker.fits(@rows.count(), @columns.count())
  claim @tracker.is_measured() and @tracker.ends_by(@rows.count())
  // Every stored cell is in a row and a column that the sheet has. So deleted cells are freed, and
  // none is waiting under an identity that a new line could get.
  claim every at: Address { @cells.at(at) is none or @has_lines_of(at) }

// Some deleted lines, with all that it takes to put them back.
pub data Lines<T: Owned> { runs: List<Placed> = [], cells: List<Taken<T>> = [] }

internal fn Contents.new(rows: Int, columns: Int) -> Contents<T> {
  proved require rows >= 0 and columns >= 0

  Contents { rows: Order(rows), columns: Order(columns), cells: Cells.new(), tracker: Tracker() }
}

pub fn Contents.order(self, axis: Axis) -> read Order {
  match axis {
    :rows => @rows
    :columns => @columns
  }
}

pub inline fn Contents.address(self, row: Int, column: Int) -> Address? {
  Address { row: try @rows.id(row), column: try @columns.id(column) }
}

pub inline fn Contents.get(self, row: Int, column: Int) -> read T? {
  @cells.get(try @address(row, column))
}

pub spec fn Contents.has_lines_of(self, at: Address) -> Bool {
  @rows.ids().has(at.row) and @columns.ids().has(at.column)
}

internal inline fn Contents.put(edit self, at: Address, take value: T) {
  proved require @has_lines_of(at)

  @cells.put(at, value)
}

internal inline fn Contents.remove(edit self, at: Address) -> T? {
  proved require @has_lines_of(at)

  @cells.remove(at)
}

// Sets or clears a cell, and returns the value that it had.
internal fn Contents.exchange(edit self, position: Position, take value: T?) -> T? {
  proved require @address(position.row, position.column) is not none
  claim @is_changed(old self, position, old value) and (old self).is_changed(self, position, result)
  claim @differs_only_in_cells(old self)

  at = @address(position.row, position.column) else never
  previous = @cells.remove(at)
  if take value is some(filling) { @cells.put(at, filling) }
  previous
}

internal fn Contents.track(edit self, rect: Rect) -> RectId {
  proved require @can_track(rect)
  claim @has_tracked(old self, result, rect)

  @tracker.add(rect)
}

pub spec fn Contents.has_tracked(self, earlier: Contents<T>, id: RectId, rect: Rect) -> Bool {
  @differs_only_in_rects(earlier) and not earlier.tracker.has_issued(id) and every other: RectId {
    @tracker.has_issued(other) == (earlier.tracker.has_issued(other) or other == id)
      and @tracker.get(other) == if other == id { some(rect) } else { earlier.tracker.get(other) }
  }
}

pub spec fn Contents.can_track(self, rect: Rect) -> Bool {
  0 <= rect.top < rect.top + rect.height <= @rows.count()
    and 0 <= rect.left < rect.left + rect.width <= @columns.count()
}

pub fn Contents.untrack(edit self, id: RectId) -> Rect? {
  claim @has_untracked(old self, id, result)

  @tracker.remove(id)
}

pub spec fn Contents.has_untracked(self, earlier: Contents<T>, id: RectId, rect: Rect?) -> Bool {
  rect == earlier.tracker.get(id)
    and @differs_only_in_rects(earlier)
    and @has_issued_just(earlier)
    and every other: RectId {
      @tracker.get(other) == if other == id { none } else { earlier.tracker.get(other) }
    }
}

internal fn Contents.put_back_rect(edit self, id: RectId, rect: Rect) {
  proved require @can_track(rect) and @tracker.has_issued(id)
  claim @has_put_back(old self, id, rect)

  @tracker.put_back(id, rect)
}

pub spec fn Contents.has_put_back(self, earlier: Contents<T>, id: RectId, rect: Rect) -> Bool {
  @differs_only_in_rects(earlier) and @has_issued_just(earlier) and every other: RectId {
    @tracker.get(other) == if other == id { some(rect) } else { earlier.tracker.get(other) }
  }
}

internal inline fn Contents.rearrange(edit self, axis: Axis, action: Action) -> Report {
  proved require @allows(axis, action)
  claim @has_made(old self, axis, action, result)
  claim every at: Address {
    identical(
      @cells.at(at),
      if @order(axis).ids().has(at.line(axis)) { (old @cells).at(at) } else { none },
    )
  }

  spec rows = @rows.count()
  match axis {
    :rows => rearrange_lines(edit @rows, edit @cells, axis, action)
    :columns => rearrange_lines(edit @columns, edit @cells, axis, action)
  }

  @tracker.apply(axis, action, proof_only(rows))
}

// The same as `rearrange`, but a deletion's lines are kept.
internal fn Contents.rearrange_keeping(
  edit self,
  axis: Axis,
  action: Action,
  edit kept: Lines<T>,
) -> Report {
  proved require @allows(axis, action)
  claim @has_made(old self, axis, action, result)
  claim if action is :delete(span) { kept.complete(self, old self, axis, span) }

  :delete(span) = action else return @rearrange(axis, action)
  kept = @empty_lines(axis, span)
  spec emptied = self
  report = @rearrange(axis, action)
  proof deletion_leaves_the_others(emptied.order(axis), span, @order(axis))
  report
}

fn Contents.empty_lines(edit self, axis: Axis, span: Span) -> Lines<T> {
  proved require span.is_within(@order(axis).count())
  claim @differs_only_in_cells(old self) and result.complete(self, old self, axis, span)
  claim every at: Address {
    identical(
      @cells.at(at),
      if @order(axis).has_in(span, at.line(axis)) { none } else { (old @cells).at(at) },
    )
  }

  var runs = @order(axis).runs(span), taken = List<Taken<T>>()
  prove every id: Int {
    @order(axis).has_in(span, id) == any i in 0..runs.size { runs[i].run.has(id) }
  } by {
    runs_hold_the_lines(@order(axis), span, runs, id)
  }

  take_runs(edit @cells, axis, runs, edit taken)
  runs.shrink_to_fit()
  taken.shrink_to_fit()
  Lines { runs, cells: taken }
}

fn take_runs<T: Owned>(
  edit cells: Cells<T>,
  axis: Axis,
  runs: [Placed],
  edit taken: List<Taken<T>>,
) {
  proved require taken.is_empty()
  claim cells.is_rest_of(old cells, taken)
  claim every at: Address {
    is_taken = any i in 0..runs.size { runs[i].run.has(at.line(axis)) }
    identical(cells.at(at), if is_taken { none } else { (old cells).at(at) })
  }

  whole: ProofOnly<Cells<T>> = proof_only(cells)
  for placed in runs { cells.take_lines(axis, placed.run, edit taken, whole) }
}

// Inserts some lines that were deleted. The rectangles follow as they would for new ones.
internal fn Contents.put_back_lines(
  edit self,
  axis: Axis,
  span: Span,
  take lines: Lines<T>,
  whole: ProofOnly<Contents<T>>,
) -> Report {
  proved require whole.is_rearranged(self, axis, :insert(span))
  proved require lines.complete(self, whole, axis, span) and @has_issued_all_of(whole)
  claim @has_cells_of(whole) and @has_issued_just(old self)
  claim @tracker.followed(old @tracker, axis, :insert(span))
  claim @tracker.is_described_by(old @tracker, result)

  spec rows = @rows.count()
  match axis {
    :rows => @rows.put_back(lines.runs, span, proof_only(whole.rows))
    :columns => @columns.put_back(lines.runs, span, proof_only(whole.columns))
  }

  @cells.put_back(take lines.cells, proof_only(whole.cells))
  @tracker.apply(axis, :insert(span), proof_only(rows))
}

inline fn rearrange_lines<T: Owned>(
  edit order: Order,
  edit cells: Cells<T>,
  axis: Axis,
  action: Action,
) {
  proved require action.is_within(order.count()) and order.has_room_for(action)
  proved require every at: Address { cells.at(at) is none or order.ids().has(at.line(axis)) }
  claim order.count() == (old order).count() + action.growth()
  claim order.issued == old order.issued + max(action.growth(), 0)
  claim action is :delete(_) or identical(cells, old cells)
  claim every at: Address {
    identical(cells.at(at), if order.ids().has(at.line(axis)) { (old cells).at(at) } else { none })
  }

  claim every line in 0..order.count() {
    if action.creates(line) { order.ids()[line] >= old order.issued }
  }

  claim every at: Address {
    cells.at(at) is none or (order.ids().has(at.line(axis)) and (old cells).at(at) is not none)
  }

  claim every line in 0..(old order).count() {
    action.deletes(line)
      or (order.ids()[action.destination(line)] == (old order).ids()[line] and every at: Address {
        at.line(axis) != (old order).ids()[line] or identical(cells.at(at), (old cells).at(at))
      })
  }

  claim every line in 0..order.count() {
    if action.creates(line) {
      every at: Address { at.line(axis) != order.ids()[line] or cells.at(at) is none }
    }
  }

  if action is :delete(span) { free_lines(edit cells, order, axis, span) }
  order.apply(action)
}

fn free_lines<T: Owned>(edit cells: Cells<T>, order: Order, axis: Axis, lines: Span) {
  proved require lines.is_within(order.count())
  claim every at: Address {
    identical(
      cells.at(at),
      if order.has_in(lines, at.line(axis)) { none } else { (old cells).at(at) },
    )
  }

  runs = order.runs(lines)
  for done, placed in runs {
    invariant every at: Address {
      is_freed = any i in 0..done { runs[i].run.has(at.line(axis)) }
      identical(cells.at(at), if is_freed { none } else { (old cells).at(at) })
    }

    cells.remove_lines(axis, placed.run)
  }

  prove every id: Int {
    order.has_in(lines, id) == any i in 0..runs.size { runs[i].run.has(id) }
  } by {
    runs_hold_the_lines(order, lines, runs, id)
  }
}

pub spec fn Contents.differs_only_in_cells(self, before: Contents<T>) -> Bool {
  identical(@rows, before.rows)
    and identical(@columns, before.columns)
    and identical(@tracker, before.tracker)
}

pub spec fn Contents.differs_only_in_rects(self, before: Contents<T>) -> Bool {
  identical(@rows, before.rows)
    and identical(@columns, before.columns)
    and identical(@cells, before.cells)
}

pub spec fn Contents.allows(self, axis: Axis, action: Action) -> Bool {
  action.is_within(@order(axis).count()) and @order(axis).has_room_for(action)
}

// It has all that the earlier one had, apart from the rectangles that have been untracked. It may
// have newer rectangles too.
pub spec fn Contents.continues(self, earlier: Contents<T>, untracked: SpecSet<RectId>) -> Bool {
  @has_cells_of(earlier) and @has_rects_of(earlier, untracked) and @has_issued_all_of(earlier)
}

pub spec fn Contents.has_rects_of(self, earlier: Contents<T>, untracked: SpecSet<RectId>) -> Bool {
  every id: RectId {
    earlier.tracker.get(id) is none
      or untracked.has(id)
      or @tracker.get(id) == earlier.tracker.get(id)
  }
}

// It has the same lines and cells, whatever its rectangles are.
pub spec fn Contents.has_cells_of(self, other: Contents<T>) -> Bool {
  @has_lines_like(other) and @cells.is_same_as(other.cells)
}

pub spec fn Contents.has_lines_like(self, other: Contents<T>) -> Bool {
  @rows.ids() == other.rows.ids() and @columns.ids() == other.columns.ids()
}

// It has given out all the identities and ids that the other has.
pub spec fn Contents.has_issued_all_of(self, other: Contents<T>) -> Bool {
  @rows.issued >= other.rows.issued
    and @columns.issued >= other.columns.issued
    and every id: RectId {
      if other.tracker.has_issued(id) { @tracker.has_issued(id) }
    }
}

pub spec fn Contents.has_issued_just(self, other: Contents<T>) -> Bool {
  @has_issued_all_of(other) and other.has_issued_all_of(self)
}

// It has the same lines and cells, except that one cell has this value.
pub spec fn Contents.is_changed(self, earlier: Contents<T>, position: Position, value: T?) -> Bool {
  at = earlier.address(position.row, position.column) else return false
  @has_lines_like(earlier) and every other: Address {
    identical(@cells.at(other), if other == at { value } else { earlier.cells.at(other) })
  }
}

// The action took the earlier lines to these, and those that are in both have the same cells.
pub spec fn Contents.is_rearranged(self, earlier: Contents<T>, axis: Axis, action: Action) -> Bool {
  (before, after) = (earlier.order(axis).ids(), @order(axis).ids())
  action.takes(before, after)
    and @order(axis.other()).ids() == earlier.order(axis.other()).ids()
    and every at: Address {
      if before.has(at.line(axis)) and after.has(at.line(axis)) {
        identical(@cells.at(at), earlier.cells.at(at))
      }
    }
}

// All that's true after a caller's insertion, deletion or move.
pub spec fn Contents.has_made(
  self,
  earlier: Contents<T>,
  axis: Axis,
  action: Action,
  report: Report,
) -> Bool {
  @is_rearranged(earlier, axis, action)
    and (action is :delete(_) or identical(@cells, earlier.cells))
    and (every line in 0..@order(axis).count() {
      if action.creates(line) { @order(axis).ids()[line] >= earlier.order(axis).issued }
    })
    and @tracker.followed(earlier.tracker, axis, action)
    and @tracker.is_described_by(earlier.tracker, report)
    and @has_issued_all_of(earlier)
    and (action is :insert(_) or earlier.has_issued_all_of(self))
    and every id: RectId { @tracker.has_issued(id) == earlier.tracker.has_issued(id) }
}

// These are the lines that `whole` has in the span, and all the cells that it has and `rest` lacks.
pub spec fn Lines.complete(
  self,
  rest: Contents<T>,
  whole: Contents<T>,
  axis: Axis,
  span: Span,
) -> Bool {
  whole.order(axis).is_made_of(span, @runs) and rest.cells.is_rest_of(whole.cells, @cells)
}
