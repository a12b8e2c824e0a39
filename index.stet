// Records which cells are filled, sorted so that those of one line are together.
//
// `line` is the identity of a row or a column, and `cross` is that of a line that crosses it.

import sorted { Iter, SortedMap }
import ./grid { Heading }

pub type Index { keys: SortedMap<(Int, Int), ()> }
  claim @keys.is_valid()

pub fn Index.new() -> Index {
  claim every line: Int, cross: Int { not result.has(line, cross) }

  Index { keys: SortedMap.new() }
}

pub fn Index.has(self, line: Int, cross: Int) -> Bool { @keys.has((line, cross)) }

pub fn Index.add(edit self, line: Int, cross: Int) {
  claim every a: Int, b: Int {
    @has(a, b) == ((old self).has(a, b) or (a, b) == (line, cross))
  }

  _ = @keys.put((line, cross), ())
}

pub fn Index.remove(edit self, line: Int, cross: Int) {
  claim every a: Int, b: Int {
    @has(a, b) == ((old self).has(a, b) and (a, b) != (line, cross))
  }

  _ = @keys.remove((line, cross))
}

// Returns the first filled cell at or after the given one, in the order of the index.
pub fn Index.first_from(self, line: Int, cross: Int) -> (Int, Int)? {
  claim if result is some(found) { @has(found.0, found.1) and found >= (line, cross) }
  claim every a: Int, b: Int {
    if @has(a, b) and (a, b) >= (line, cross) { result is some(found) and found <= (a, b) }
  }

  (try @keys.iter().at_least((line, cross)).first()).key
}

// Counts a line's cells from `cross` on, by identity, until one is empty or it reaches the limit.
pub fn Index.filled_streak(self, line: Int, cross: Int, heading: Heading, limit: Int) -> Int {
  var length = 0
  for entry in @walk(line, cross, heading) {
    if length == limit or entry.key != (line, heading.step(cross, length)) { break }
    length += 1
  }

  length
}

// Counts a line's cells from `cross` on, by identity, until one is filled or it reaches the limit.
pub fn Index.empty_streak(self, line: Int, cross: Int, heading: Heading, limit: Int) -> Int {
  nearest = @walk(line, cross, heading).first() else return limit
  if nearest.key.0 == line { min((nearest.key.1 - cross).abs(), limit) } else { limit }
}

fn Index.walk(self, line: Int, cross: Int, heading: Heading) -> Iter<(Int, Int), ()> {
  match heading {
    :forward => @keys.iter().at_least((line, cross))
    :backward => @keys.iter().at_most((line, cross)).descending()
  }
}
