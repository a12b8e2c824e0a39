// The two sides of a journal's cursor.
//
// Each side is a stack of steps whose top is at the cursor, and a stack's boundaries are numbered
// upward (see arrivals.stet). The steps' numbers rise toward the cursor on the done side, but fall
// toward it on the undone side. So that side negates them, which is only ever done here.

pub type Side = done | undone

// Returns the side's boundary that's between the step with this number and the one before it.
internal inline fn Side.boundary_at(self, number: Int) -> Int {
  proved require number >= 0

  if self is :done { number } else { -number }
}

// The one of a step's two boundaries that's nearer the bottom of this side.
pub spec fn Side.boundary_below(self, number: Int) -> Int {
  if self is :done { number } else { -(number + 1) }
}
