// Helpers that the tests of several modules share.

import ./contents { Contents }
import ./grid { Rect }
import ./kept { Made }
import ./tracker { RectId }

pub fn rect(top: Int, left: Int, height: Int, width: Int) -> Rect {
  Rect { top, left, height, width }
}

// Some rows of the first column.
pub fn rows(top: Int, height: Int) -> Rect { rect(top, 0, height, 1) }

// Only proofs read what was made, or which are untracked, and tests aren't proved.
pub fn any_made<T: Owned>(contents: Contents<T>) -> ProofOnly<Made<T>> {
  proof_only(Made { before: contents, after: contents, turn: :still })
}

pub fn none_untracked() -> ProofOnly<SpecSet<RectId>> { proof_only(SpecSet<RectId>()) }
