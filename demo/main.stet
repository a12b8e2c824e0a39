// A program that uses the package. It keeps a small budget, and follows the range of its travel
// costs while rows come and go.

import sheet { Rect, RectId, Report, Sheet }

type Value = label(Text) | amount(Int)

fn add_row(edit budget: Sheet<Value>, row: Int, label: Str, amount: Int) -> Report {
  report = budget.insert(:rows, row)
  budget.set(row, 0, :label(label))
  budget.set(row, 1, :amount(amount))
  report
}

fn total(budget: Sheet<Value>, rect: Rect) -> Int {
  budget.filled_in(rect)
    .sum(at => if budget.get(at.row, at.column) is some(:amount(n)) { n } else { 0 })
}

fn print_travel(event: Str, budget: Sheet<Value>, report: Report, travel: RectId) {
  news = match report.get(travel) {
    none => "is unchanged"
    some(:moved(_, after)) => "moved to row {after.top}"
    some(:resized(_, after)) => "now has {after.height} rows"
    some(:lost(_)) => "is gone"
  }

  costs = if budget.tracked(travel) is some(rect) {
    ", and costs {total(budget, rect)}"
  } else {
    ""
  }

  Console.print("{event}: travel {news}{costs}")
}

fn main() {
  var budget = Sheet<Value>.new(rows: 1_000_000, columns: 26)
  _ = add_row(edit budget, 0, "train", 80)
  _ = add_row(edit budget, 1, "hotel", 200)
  travel = budget.track(Rect { top: 0, left: 1, height: 2, width: 1 })

  var report = add_row(edit budget, 0, "rent", 900)
  print_travel("Added rent above", budget, report, travel)

  report = add_row(edit budget, 2, "taxi", 25)
  print_travel("Added a taxi inside", budget, report, travel)
  Console.print("The list ends at row {budget.jump(0, 0, :down).row}")

  report = budget.move(:rows, 3, to: 1)
  print_travel("Put the hotel first", budget, report, travel)

  report = budget.delete(:rows, 1, count: 3)
  print_travel("Called off the trip", budget, report, travel)
}
