// Records which cells are filled, sorted so that those of one line are together.
//
// `line` is the identity of a row or a column, and `cross` is that of a line that crosses it.

import sorted { Iter, SortedMap }
import ./grid { Heading }
import ./tree { Run }

pub type Index { keys: SortedMap<(Int, Int), ()> }
  claim @keys.is_valid()

pub fn Index.new() -> Index {
  claim every line: Int, cross: Int { not result.has(line, cross) }

  Index { keys: SortedMap.new() }
}

pub fn Index.has(self, line: Int, cross: Int) -> Bool { @keys.has((line, cross)) }

pub fn Index.add(edit self, line: Int, cross: Int) {
  claim every a: Int, b: Int {
    @has(a, b) == ((old self).has(a, b) or (a, b) == (line, cross))
  }

  _ = @keys.put((line, cross), ())
}

pub fn Index.remove(edit self, line: Int, cross: Int) {
  claim every a: Int, b: Int {
    @has(a, b) == ((old self).has(a, b) and (a, b) != (line, cross))
  }

  _ = @keys.remove((line, cross))
}

// Returns the first filled cell at or after the given one, in the order of the index.
pub fn Index.first_from(self, line: Int, cross: Int) -> (Int, Int)? {
  claim if result is some(found) { @has(found.0, found.1) and found >= (line, cross) }
  claim every a: Int, b: Int {
    if @has(a, b) and (a, b) >= (line, cross) { result is some(found) and found <= (a, b) }
  }

  (try @keys.iter().at_least((line, cross)).first()).key
}

// Returns the first filled cells of some lines, up to a limit.
pub fn Index.first_in(self, lines: Run, most: Size) -> List<(Int, Int)> {
  claim every cell in result { lines.has(cell.0) and @has(cell.0, cell.1) }
  claim result.size >= most or every line: Int, cross: Int {
    if lines.has(line) and @has(line, cross) { result.has((line, cross)) }
  }

  walk = @walk(lines.first, Int.min_value(), :forward)
  spec all = walk.remaining()

  var found = List<(Int, Int)>()
  for entry in walk {
    invariant found.size <= all.size and _rest.is_valid() and _rest.remaining() == all[found.size..]
    invariant every i in 0..found.size { found[i] == all[i].key and found[i].0 < lines.end }

    if found.size == most or entry.key.0 >= lines.end { break }
    found.push(entry.key)
  }

  found
}

// Returns the last line that crosses this one at a filled cell.
pub fn Index.last_in(self, line: Int) -> Int? {
  (its_line, cross) = (try @walk(line, Int.max_value(), :backward).first()).key
  if its_line == line { cross } else { none }
}

// Counts a line's cells before `end`.
pub fn Index.count_before(self, line: Int, end: Int) -> Int {
  @keys.iter().at_least((line, 0)).less_than((line, end)).count()
}

// Counts a line's cells from `cross` on, by identity, until one is empty or it reaches the limit.
internal fn Index.filled_streak(self, line: Int, cross: Int, heading: Heading, limit: Int) -> Int {
  proved require cross >= 0 and limit >= 0 and heading.reach(cross, limit) <= Int.max_value()
  claim @is_streak(line, cross, heading, limit, true, result)

  walk = @walk(line, cross, heading)
  spec all = walk.remaining()

  var length = 0
  for entry in walk {
    invariant 0 <= length <= limit
      and length <= all.size
      and _rest.is_valid()
      and _rest.remaining() == all[length..]
    invariant every i in 0..length { all[i].key == (line, heading.reach(cross, i)) }

    if length == limit or entry.key != (line, heading.step(cross, length)) { break }
    length += 1
  }

  // If the next cell were filled, it would be the next entry.
  spec next = heading.reach(cross, length)
  prove every i in 0..length { all[i].key != (line, next) }

  prove length == all.size or not is_before(all[length].key, (line, next), heading)
  length
}

// Counts a line's cells from `cross` on, by identity, until one is filled or it reaches the limit.
internal fn Index.empty_streak(self, line: Int, cross: Int, heading: Heading, limit: Int) -> Int {
  proved require cross >= 0 and limit >= 0 and heading.reach(cross, limit) <= Int.max_value()
  claim @is_streak(line, cross, heading, limit, false, result)

  nearest = @walk(line, cross, heading).first() else return limit
  (its_line, found) = nearest.key
  end = heading.step(cross, limit)
  is_in_reach = its_line == line and min(cross, end) <= found <= max(cross, end)
  if is_in_reach { (found - cross).abs() } else { limit }
}

// The filled cells from the given one on, nearest first.
fn Index.walk(self, line: Int, cross: Int, heading: Heading) -> Iter<(Int, Int), ()> {
  spec all = result.remaining()

  claim result.is_valid()
  claim every entry in all {
    @has(entry.key.0, entry.key.1) and not is_before(entry.key, (line, cross), heading)
  }

  claim every a: Int, b: Int {
    if @has(a, b) and not is_before((a, b), (line, cross), heading) {
      any entry in all { entry.key == (a, b) }
    }
  }

  claim every j in 0..all.size {
    every i in 0..j { is_before(all[i].key, all[j].key, heading) }
  }

  match heading {
    :forward => @keys.iter().at_least((line, cross))
    :backward => @keys.iter().at_most((line, cross)).descending()
  }
}

spec fn is_before(a: (Int, Int), b: (Int, Int), heading: Heading) -> Bool {
  if heading is :forward { a < b } else { a > b }
}

pub spec fn Index.is_streak(
  self,
  line: Int,
  cross: Int,
  heading: Heading,
  limit: Int,
  is_filled: Bool,
  length: Int,
) -> Bool {
  0 <= length <= limit
    and (every i in 0..length { @holds(line, heading.reach(cross, i)) == is_filled })
    and (length == limit or @holds(line, heading.reach(cross, length)) != is_filled)
}

pub spec fn Index.holds(self, line: Int, cross: Int) -> Bool {
  Int.min_value() <= line <= Int.max_value()
    and Int.min_value() <= cross <= Int.max_value()
    and @has(line, cross)
}
