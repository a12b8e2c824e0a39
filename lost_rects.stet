// The lost rectangles that can still come back.

import ./replay { StepChange }
import ./tracker { Change, RectId }

// Has each one with the number of the step that would bring it back.
pub type Lost = Map<RectId, Int>

// Notes the rectangles that a report lost under a step's number, and forgets those that came back.
pub fn update_lost<C: Reported>(edit lost: Lost, number: Int, report: Map<RectId, C>) {
  claim every id: RectId {
    lost.get(id) == match report.get(id) {
      some(change) if change.is_lost() => some(number)
      some(change) if change.is_back() => none
      else => (old lost).get(id)
    }
  }

  for id, change in report {
    if change.is_lost() { lost[id] = number } else if change.is_back() { lost.swap_remove(id) }
  }
}

// An entry in the report of an edit, or in that of an undo or a redo.
pub trait Reported {
  is_lost(self) -> Bool
  is_back(self) -> Bool
}

pub Change is Reported {
  fn is_lost(self) -> Bool { self is :lost(_) }
  fn is_back(self) -> Bool { false }
}

pub StepChange is Reported {
  fn is_lost(self) -> Bool { self is :lost(_) }
  fn is_back(self) -> Bool { self is :back(_) }
}
