// Times a long editing session in a large planning grid: 200,000 user actions on four million cells
// and 5,000 rectangles.
//
// Standard output has a checksum of every answer, so that two builds can be compared. The times go
// to the log. With the argument `top`, the user only ever types in the first few screens, so the
// columns that are inserted stay empty below those, and jumps in them are long.

import random
import sheet { Axis, Direction, Rect, Report, Sheet }
import ./measure { time_of }

const first_rows = 200_000
const first_columns = 60
const sections = 4964
const whole_columns = 36
const actions = 200_000
const near_the_top = 1000
const screen_height = 50
const screen_width = 20

type Activity = typing | row_edit | jump | scroll | column_edit | total

type Session { grid: Sheet<Int>, rng: random.Rng, types_at_top: Bool, checksum: Int = 0 }

fn Session.record(edit self, answer: Int) { @checksum = @checksum *% 31 +% answer }

fn Session.fill(edit self) {
  for row in 0..first_rows {
    stretch = 10 + @rng.below(first_columns - 19)
    for column in 0..10 { @grid.set(row, column, row + column) }
    for column in stretch..stretch + 10 { @grid.set(row, column, row - column) }
  }

  for _ in 0..sections {
    height = 5 + @rng.below(46)
    top = @rng.below(first_rows - height)
    left = @rng.below(10)
    _ = @grid.track(Rect { top, left, height, width: 10 + @rng.below(first_columns - 9 - left) })
  }

  for left in 0..whole_columns {
    _ = @grid.track(Rect { top: 0, left, height: first_rows, width: 1 })
  }
}

fn Session.pick_activity(edit self) -> Activity {
  match @rng.below(2000) {
    0 => :column_edit
    1 => :total
    2..=1000 => :typing
    1001..=1400 => :row_edit
    1401..=1800 => :jump
    else => :scroll
  }
}

fn Session.pick(edit self, axis: Axis) -> Int { @rng.below(@grid.count(axis)) }

fn Session.type_cells(edit self) {
  row = if @types_at_top { @rng.below(near_the_top) } else { @pick(:rows) }
  left = @pick(:columns)
  clears = @rng.below(4) == 0
  for column in left..min(left + 1 + @rng.below(5), @grid.count(:columns)) {
    if clears {
      @record(@grid.clear(row, column) else -1)
    } else {
      @grid.set(row, column, @rng.below(1000))
    }
  }
}

fn Session.edit_rows(edit self) {
  count = 1 + @rng.below(20)
  last = @grid.count(:rows) - count
  at = @rng.below(if @rng.below(2) == 0 { near_the_top } else { last + 1 })
  nearby = (at - 100 + @rng.below(201)).clamp(0, last)
  @rearrange(:rows, at, count, to: if @rng.below(5) > 0 { nearby } else { @rng.below(last + 1) })
}

fn Session.rearrange(edit self, axis: Axis, at: Int, count: Int, to: Int) {
  report = match @rng.below(3) {
    0 => @grid.insert(axis, at, count)
    1 => @grid.delete(axis, at, count)
    else => @grid.move(axis, at, to, count)
  }

  @record(summary(report))
}

// A sum, since a report's entries are in no particular order.
fn summary(report: Report) -> Int {
  var sum = 0
  for _, change in report {
    sum += match change {
      :moved(before, after) => before.top + after.top + after.left
      :resized(_, after) => after.height + after.width
      :lost(before) => -before.top
    }
  }

  sum
}

fn Session.jump(edit self) {
  end = @grid.jump(@pick(:rows), @pick(:columns), Direction.all[@rng.below(4)])
  @record(end.row * 100 + end.column)
}

fn Session.scroll(edit self) {
  top = @rng.below(@grid.count(:rows) - screen_height + 1)
  left = if @rng.below(2) == 0 { 0 } else { @rng.below(@grid.count(:columns) - screen_width + 1) }
  @add_up(Rect { top, left, height: screen_height, width: screen_width })
}

fn Session.add_up(edit self, rect: Rect) {
  var sum = 0
  for at in @grid.filled_in(rect) {
    sum += @grid.get(at.row, at.column) else panic("it was listed as filled")
  }

  @record(sum)
}

fn Session.act(edit self, activity: Activity) {
  match activity {
    :typing => @type_cells()
    :row_edit => @edit_rows()
    :jump => @jump()
    :scroll => @scroll()
    :column_edit => @rearrange(:columns, @pick(:columns), 1, to: @pick(:columns))
    :total => @add_up(Rect { top: 0, left: @pick(:columns), height: @grid.count(:rows), width: 1 })
  }
}

fn main() {
  var session = Session {
    grid: Sheet.new(first_rows, first_columns),
    rng: random.new(1),
    types_at_top: Env.args().any(arg => arg == "top"),
  }

  filling = time_of(() => session.fill())
  Log.line("fill: {filling.ms()} ms")
  var spent = List.filled(Activity.all.size, 0s)
  for _ in 0..actions {
    activity = session.pick_activity()
    spent[Int(activity)] += time_of(() => session.act(activity))
  }

  for activity in Activity.all { Log.line("{activity}: {spent[Int(activity)].ms()} ms") }
  Log.line("in all: {(filling + spent.sum()).ms()} ms")
  Console.print("{session.grid.filled_count()} cells, checksum {session.checksum}")
}
