// Lemmas that carry what's known of the cells' identities over to their positions.

part of sheet

proof fn cells_follow_their_lines<T: Owned>(
  before: Sheet<T>,
  axis: Axis,
  action: Action,
  report: Report,
  after: Sheet<T>,
) {
  require after.contents.has_made(before.contents, axis, action, report)
  claim after.cells_followed(before, axis, action)

  cases axis
}

proof fn listing_has_every_cell<T: Owned>(sheet: Sheet<T>, positions: [Position]) {
  require sheet.is_listing(
    Rect { top: 0, left: 0, height: sheet.count(:rows), width: sheet.count(:columns) },
    positions,
  )
  claim positions.size == sheet.contents.cells.count()

  prove every at in positions {
    sheet.contents.address(at.row, at.column) is some(found)
      and sheet.contents.cells.at(found) is not none
  }

  spec addresses = positions.map(at => sheet.contents.address(at.row, at.column)
    else Address { row: 0, column: 0 })

  prove every at: Address { sheet.contents.cells.at(at) is none or addresses.has(at) } by {
    if sheet.contents.rows.ids().find(at.row) is some(row)
        and sheet.contents.columns.ids().find(at.column) is some(column) {
      prove sheet.contents.address(row, column) == at and positions.has(Position { row, column })
    }
  }

  count_is_right(sheet.contents.cells, addresses)
}

// A jump along a cell's row or column ends where the sheet's rule says.
proof fn lane_jumps_by_the_rule<T: Owned>(
  sheet: Sheet<T>,
  start: Position,
  direction: Direction,
  lane: Lane<T>,
  length: Int,
) {
  spec heading = heading_of(direction)
  spec first = if lane.axis is :columns { start.row } else { start.column }

  require (lane.axis is :columns) == (direction is :up | :down)
  require sheet.contents.address(start.row, start.column)?.line(lane.axis) == lane.line
  require identical(lane.cells, sheet.contents.cells)
  require identical(lane.crossing, sheet.contents.order(lane.axis.other()))
  require lane.is_jump(first, heading, length)

  claim every end: Position {
    if (end.row, end.column) == ahead(start, direction, length) {
      sheet.is_jump(start, direction, end)
    }
  } by {
    cases direction
  }

  // The lane and the sheet agree on which cells are filled.
  prove every i: Int {
    sheet.is_filled(start, direction, i) == lane.holds(heading.reach(first, i))
  } by {
    cases direction
  }
}
