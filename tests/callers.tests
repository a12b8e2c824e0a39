// Code that was written before sheets had a history, and has to keep building.

import sheet { Rect, Refusal, Sheet }

unique type Voucher { cents: Int }

test "a sheet holds values that can't be copied" {
  var grid = Sheet<Voucher>.new(3, 1)
  for row in 0..3 { grid.set(row, 0, Voucher { cents: row }) }
  id = grid.track(Rect { top: 0, left: 0, height: 3, width: 1 })
  _ = grid.insert(:columns, 0)
  _ = grid.move(:rows, 0, to: 2)
  _ = grid.delete(:rows, 0)
  expect grid.clear(0, 1)?.cents == 2 and grid.get(1, 1)?.cents == 0
  expect grid.untrack(id)?.height == 2
}

table is_about_a_position(refusal: Refusal) -> Bool {
  :outside_sheet                                         => true
  :negative_count or :too_many_lines or :empty_rectangle => false
}

expect is_about_a_position(:outside_sheet)

fn blank() -> Sheet<Text> {
  Sheet<Text>.new(2, 2) catch _ { panic("2 isn't negative") }
}

const form: Sheet<Text> = blank()

test "a sheet can be a constant" { expect form.count(:rows) == 2 }
