// Compares a sheet with a slow, plain model, through the calls that a user has.
//
// The model names every line and keeps the names in lists. A rectangle is the names of its rows and
// of its columns, so the model does none of the package's arithmetic on positions. Its history
// saves a copy of everything before each edit.

import random
import sheet {
  Axis, Change, Direction, Edit, Position, Rect, RectId, Replay, Report, Sheet, StepReport,
}

// Names of rows and of columns, in order.
data Lines { rows: List<Int>, columns: List<Int> }

fn Lines.on(self, axis: Axis) -> edit List<Int> {
  if axis is :rows { @rows } else { @columns }
}

type Model {
  lines: Lines,
  names_used: Int,
  values: Map<(Int, Int), Int> = Map(),
  tracked: Map<RectId, Lines> = Map(),
}

fn Model.new(size: Int) -> Model {
  names = List.filled_by(size, name => name)
  Model { lines: Lines { rows: names, columns: names }, names_used: size }
}

fn Model.key(self, row: Int, column: Int) -> (Int, Int)? {
  (try @lines.rows.get(row), try @lines.columns.get(column))
}

fn Model.get(self, row: Int, column: Int) -> Int? { @values.get(try @key(row, column)) }

fn Model.insert(edit self, axis: Axis, at: Int, count: Int) {
  for n in 0..count { @lines.on(axis).insert(at + n, @names_used + n) }
  @names_used += count
  for _, edit area in @tracked {
    area.on(axis) = first_to_last(@lines.on(axis), area.on(axis))
  }
}

fn Model.delete(edit self, axis: Axis, at: Int, count: Int) {
  @lines.on(axis).remove_range(at, at + count)
  @values.retain(((row, column), _) => @lines.rows.has(row) and @lines.columns.has(column))
  for _, edit area in @tracked { area.on(axis).retain(name => @lines.on(axis).has(name)) }
  @tracked.retain((_, area) => not area.rows.is_empty() and not area.columns.is_empty())
}

fn Model.move(edit self, axis: Axis, at: Int, to: Int, count: Int) {
  edit order = @lines.on(axis)
  moved = copy order[at..at + count]
  order.remove_range(at, at + count)
  order.replace_range(to, to, moved)
  for _, edit area in @tracked {
    edit own = area.on(axis)
    if first_to_last(order, own).size > own.size { own.retain(name => not moved.has(name)) }
    own = first_to_last(order, own)
  }
}

// All the lines from the first of these to the last.
fn first_to_last(order: [Int], names: [Int]) -> List<Int> {
  first = order.find_where(name => names.has(name)) else panic("a rectangle has lines")
  last = order.find_last_where(name => names.has(name)) else panic("a rectangle has lines")
  copy order[first..last + 1]
}

fn Model.rect(self, id: RectId) -> Rect? {
  area = try @tracked.get(id)
  top = try @lines.rows.find(area.rows[0])
  left = try @lines.columns.find(area.columns[0])
  Rect { top, left, height: area.rows.size, width: area.columns.size }
}

fn Model.track(edit self, id: RectId, rect: Rect) {
  @tracked[id] = Lines {
    rows: @lines.rows[rect.top..rect.top + rect.height],
    columns: @lines.columns[rect.left..rect.left + rect.width],
  }
}

fn Model.report_since(self, earlier: Model) -> Report {
  var report = Report()
  for id, _ in earlier.tracked {
    before = earlier.rect(id) else panic("it was tracked")
    match @rect(id) {
      none => report[id] = :lost(before)
      some(after) if after == before => {}
      some(after) if (after.height, after.width) == (before.height, before.width) => {
        report[id] = :moved(before, after)
      }
      some(after) => report[id] = :resized(before, after)
    }
  }

  report
}

// Takes one step at a time.
fn Model.jump(self, start: Position, direction: Direction) -> Position {
  is_in_block = @is_filled(start) and @is_filled(beside(start, direction))
  var at = start
  loop {
    next = beside(at, direction)
    if @key(next.row, next.column) is none or (is_in_block and not @is_filled(next)) { return at }
    if not is_in_block and @is_filled(next) { return next }
    at = next
  }
}

fn Model.is_filled(self, at: Position) -> Bool { @get(at.row, at.column) is not none }

table beside(at: Position, direction: Direction) -> Position {
  _ | :up    => Position { ..at, row: at.row - 1 }
  _ | :down  => Position { ..at, row: at.row + 1 }
  _ | :left  => Position { ..at, column: at.column - 1 }
  _ | :right => Position { ..at, column: at.column + 1 }
}

fn positions_in(rect: Rect) -> List<Position> {
  List.filled_by(rect.height * rect.width, n => {
    Position { row: rect.top + n / rect.width, column: rect.left + n % rect.width }
  })
}

// Returns a start and a count of at most `most`, which may be 0, that fit on an axis.
fn pick_lines(edit rng: random.Rng, size: Int, most: Int) -> (Int, Int) {
  count = rng.below(min(size, most) + 1)
  (rng.below(size - count + 1), count)
}

fn pick_rect(edit rng: random.Rng, model: Model) -> Rect {
  (top, height) = pick_lines(edit rng, model.lines.rows.size, 6)
  (left, width) = pick_lines(edit rng, model.lines.columns.size, 6)
  Rect { top, left, height, width }
}

// An edit, and all that there was just before it.
data Saved { made: Edit, before: Model }

type History {
  limit: Int = 0,
  open_groups: Int = 0,
  is_step_open: Bool = false,
  done: List<List<Saved>> = [],
  undone: List<List<Saved>> = [],
  ids: List<RectId> = [],  // All that were ever given out.
}

fn History.record(edit self, made: Edit, before: Model) {
  if made is :insert(_, _, 0) | :delete(_, _, 0) | :move(_, _, _, 0) { return }
  if made is :move(_, at, to, _) and at == to { return }
  @undone.clear()
  if not @is_step_open { @done.push([]) }
  @is_step_open = @open_groups > 0
  if edit @done.last() is some(step) { step.push(Saved { made, before }) }
  if @done.size > @limit { @done.remove(0) }
}

fn untrack_in(edit steps: [List<Saved>], id: RectId) {
  for edit step in steps {
    for edit saved in step { saved.before.tracked.swap_remove(id) }
  }
}

// Makes the opposite edit, for the sake of the newer rectangles, and then goes back to the copy.
fn Model.take_back(edit self, saved: Saved) -> Saved {
  before = copy self
  opposite = match saved.made {
    :cell(at) => Edit.cell(at)
    :insert(axis, at, count) => {
      @delete(axis, at, count)
      :delete(axis, at, count)
    }
    :delete(axis, at, count) => {
      @insert(axis, at, count)
      :insert(axis, at, count)
    }
    :move(axis, at, to, count) => {
      @move(axis, to, at, count)
      :move(axis, to, at, count)
    }
  }

  followed = replace(edit self, Model { ..saved.before, names_used: @names_used })
  for id, _ in followed.tracked {
    if not @tracked.has(id) { @track(id, followed.rect(id) else panic("it's tracked")) }
  }

  Saved { made: opposite, before }
}

// Takes back the last step of one list, and adds that to the other.
fn Model.replay(
  edit self,
  edit steps: List<List<Saved>>,
  edit others: List<List<Saved>>,
) -> Replay? {
  earlier = copy self
  var opposites = List<Saved>()
  for saved in reverse try steps.pop() { opposites.push(@take_back(saved)) }
  edits = opposites.map(saved => saved.made)
  others.push(opposites)

  var report = StepReport()
  for id, change in @report_since(earlier) {
    report[id] = match change {
      :moved(before, after) => :moved(before, after)
      :resized(before, after) => :resized(before, after)
      :lost(before) => :lost(before)
    }
  }

  for id, _ in @tracked {
    if not earlier.tracked.has(id) { report[id] = :back(@rect(id) else panic("it's tracked")) }
  }

  Replay { edits, report }
}

type Step = fill | clear | track | set_bounds | untrack | insert | delete | move

fn take_step(
  edit real: Sheet<Int>,
  edit model: Model,
  edit history: History,
  edit rng: random.Rng,
  step: Step,
) {
  axis = if rng.below(2) == 0 { Axis.rows } else { :columns }
  size = model.lines.on(axis).size
  rect = pick_rect(edit rng, model)
  earlier = copy model
  match step {
    :fill => for at in positions_in(rect) {
      value = rng.below(1000)
      real.set(at.row, at.column, value)
      history.record(:cell(at), model)
      model.values[model.key(at.row, at.column) else panic("it's inside")] = value
    }
    :clear => for at in positions_in(rect).first_items(3) {
      key = model.key(at.row, at.column) else panic("it's inside")
      if model.values.has(key) { history.record(:cell(at), model) }
      expect real.clear(at.row, at.column) == model.values.swap_remove(key)
    }
    :track => if rect.height > 0 and rect.width > 0 {
      id = real.track(rect)
      expect not history.ids.has(id)
      history.ids.push(id)
      model.track(id, rect)
    }
    :set_bounds => if rect.height > 0 and rect.width > 0 and rng.choice(history.ids) is some(id) {
      expect real.set_bounds(id, rect) == model.rect(id)
      if model.tracked.has(id) { model.track(id, rect) }
    }
    :untrack => if model.tracked.size > 3 {
      id = model.tracked.key_at(rng.below(model.tracked.size))
      untrack(edit real, edit model, edit history, id)
    }
    :insert => {
      at = rng.below(size + 1)
      count = rng.below(4)
      history.record(:insert(axis, at, count), model)
      model.insert(axis, at, count)
      expect real.insert(axis, at, count) == model.report_since(earlier)
    }
    :delete => {
      (at, count) = pick_lines(edit rng, size, 3)
      history.record(:delete(axis, at, count), model)
      model.delete(axis, at, count)
      expect real.delete(axis, at, count) == model.report_since(earlier)
    }
    :move => {
      (at, count) = pick_lines(edit rng, size, 5)
      to = rng.below(size - count + 1)
      history.record(:move(axis, at, to, count), model)
      model.move(axis, at, to, count)
      expect real.move(axis, at, to, count) == model.report_since(earlier)
    }
  }

  for id in earlier.tracked.keys() + model.tracked.keys() {
    expect real.tracked(id) == model.rect(id)
  }
}

fn untrack(edit real: Sheet<Int>, edit model: Model, edit history: History, id: RectId) {
  expect real.untrack(id) == model.rect(id)
  model.tracked.swap_remove(id)
  untrack_in(edit history.done, id)
  untrack_in(edit history.undone, id)
}

fn use_history(
  edit real: Sheet<Int>,
  edit model: Model,
  edit history: History,
  edit rng: random.Rng,
) {
  is_open = history.open_groups > 0
  match rng.below(40) {
    0 if is_open => expect real.start_history(3) fails :group_is_open
    0 => {
      history = History { limit: [0, 1, 3, 100][rng.below(4)], ids: history.ids }
      real.start_history(history.limit)
    }
    1..=3 => if rng.choice(history.ids) is some(id) {
      untrack(edit real, edit model, edit history, id)
    }
    4..=7 => {
      real.open_group()
      history.open_groups += 1
    }
    8..=21 if is_open => {
      real.close_group()
      history.open_groups -= 1
      if history.open_groups == 0 { history.is_step_open = false }
    }
    8 => expect real.close_group() fails :no_open_group
    _ if is_open => {
      expect real.undo() fails :group_is_open
      expect real.redo() fails :group_is_open
    }
    9..=25 => for _ in 0..=rng.below(4) {
      expect real.undo() == model.replay(edit history.done, edit history.undone)
    }
    else => for _ in 0..=rng.below(4) {
      expect real.redo() == model.replay(edit history.undone, edit history.done)
    }
  }
}

fn expect_same_cells(real: Sheet<Int>, model: Model, window: Rect) {
  whole = Rect { top: 0, left: 0, height: model.lines.rows.size, width: model.lines.columns.size }
  expect real.count(:rows) == whole.height and real.count(:columns) == whole.width
  expect real.filled_count() == model.values.size
  for at in positions_in(whole) {
    expect real.get(at.row, at.column) == model.get(at.row, at.column)
  }

  expect real.filled_in(window) == positions_in(window).filter(at => model.is_filled(at))
  for at in positions_in(window) {
    for direction in Direction.all {
      expect real.jump(at.row, at.column, direction) == model.jump(at, direction)
    }
  }
}

// The steps come from a seed, since a generated list is seldom long enough to cut up the axes.
test "a sheet agrees with a plain model" (seed: u64) {
  var real = Sheet<Int>.new(8, 8), model = Model(8), history = History {}, rng = random.new(seed)
  for _ in 0..80 {
    step = Step.all[rng.below(Step.all.size)]
    take_step(edit real, edit model, edit history, edit rng, step)
    expect_same_cells(real, model, pick_rect(edit rng, model))
  }
}

// Half of the sheets are inside a vast one whose other lines were deleted, so their cells are
// loose.
test "a sheet with a history agrees with a model that saves copies" (seed: u64) {
  unused = if seed % 2 == 0 { 0 } else { 1 << 40 }
  var real = Sheet<Int>.new(unused + 8, 8), model = Model(8), rng = random.new(seed)
  _ = real.delete(:rows, 0, count: unused)
  var history = History { limit: 2 + rng.below(12) }
  real.start_history(history.limit)
  for _ in 0..150 {
    match rng.below(10) {
      0..=3 => use_history(edit real, edit model, edit history, edit rng)
      4 => take_step(edit real, edit model, edit history, edit rng, :track)
      else =>
        take_step(edit real, edit model, edit history, edit rng, Step.all[rng.below(Step.all.size)])
    }

    expect (real.undo_count(), real.redo_count()) == (history.done.size, history.undone.size)
    for id in history.ids { expect real.tracked(id) == model.rect(id) }
    expect_same_cells(real, model, pick_rect(edit rng, model))
  }
}

// Each step is a long group, in which a few rectangles come, go and are given new bounds.
test "groups agree with the model, wherever in them a rectangle is disturbed" (seed: u64) {
  var real = Sheet<Int>.new(4, 4), model = Model(4), rng = random.new(seed)
  var history = History { limit: 2 + rng.below(4) }
  real.start_history(history.limit)
  for _ in 0..60 {
    match rng.below(5) {
      0 | 1 => expect real.undo() == model.replay(edit history.done, edit history.undone)
      2 | 3 => expect real.redo() == model.replay(edit history.undone, edit history.done)
      else => {
        real.open_group()
        history.open_groups = 1
        for _ in 0..rng.below(12) {
          step =
            rng.choice([Step.track, :set_bounds, :set_bounds, :insert, :insert, :delete, :move])
          take_step(edit real, edit model, edit history, edit rng, step else :fill)
        }

        real.close_group()
        (history.open_groups, history.is_step_open) = (0, false)
      }
    }

    for _ in 0..rng.below(4) {
      take_step(edit real, edit model, edit history, edit rng, :set_bounds)
    }

    for id in history.ids { expect real.tracked(id) == model.rect(id) }
  }
}

// A few rectangles are often lost, brought back and given new bounds, between long runs of undos
// and redos.
test "new bounds agree with the model, whichever steps a rectangle is newer than" (seed: u64) {
  var real = Sheet<Int>.new(4, 4), model = Model(4), rng = random.new(seed)
  var history = History { limit: 2 + rng.below(12) }
  real.start_history(history.limit)
  for _ in 0..300 {
    if rng.below(2) == 0 {
      use_history(edit real, edit model, edit history, edit rng)
    } else {
      step: Step = match rng.below(8) {
        0 => Step.all[rng.below(Step.all.size)]
        1 => if model.tracked.size < 3 { :track } else { :delete }
        2 => if min(real.count(:rows), real.count(:columns)) < 4 { :insert } else { :delete }
        else => :set_bounds
      }

      take_step(edit real, edit model, edit history, edit rng, step)
    }

    expect (real.undo_count(), real.redo_count()) == (history.done.size, history.undone.size)
    for id in history.ids { expect real.tracked(id) == model.rect(id) }
  }
}
