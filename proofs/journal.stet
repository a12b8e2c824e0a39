// Why a rectangle that's newer than one step is newer than those beyond it.

part of journal

// If a step beside the cursor lacks a rectangle that's neither lost nor untracked, so do the rest
// on its side.
proof fn those_beyond_lack_it<T: Owned>(journal: Journal<T>, id: RectId, nearest: Int, i: Int) {
  spec done = journal.cursor - journal.first

  require 0 <= nearest < journal.entries.size and done - 1 <= nearest <= done
  require 0 <= i < journal.entries.size
  require not journal.lost.has(id) and not journal.untracked.has(id)
  require journal.entries[nearest].to.tracker.get(id) is none

  claim if (i < done) == (nearest < done) { journal.entries[i].to.tracker.get(id) is none }

  decreases (i - nearest).abs()

  if i != nearest {
    those_beyond_lack_it(journal, id, nearest, if i < nearest { i + 1 } else { i - 1 })
  }
}

proof fn none_has_an_unissued_id<T: Owned>(journal: Journal<T>, contents: Contents<T>, i: Int) {
  spec done = journal.cursor - journal.first

  require journal.is_at(contents) and 0 <= i < journal.entries.size

  claim every id: RectId {
    contents.tracker.has_issued(id) or journal.entries[i].to.tracker.get(id) is none
  } by {
    if not contents.tracker.has_issued(id) {
      those_beyond_lack_it(journal, id, if i < done { done - 1 } else { done }, i)
    }
  }
}
