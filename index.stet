// Records which cells are filled, sorted so that those of one line are together.
//
// `line` is the identity of a row or a column, and `cross` is that of a line that crosses it.

import sorted { SortedMap }

pub type Index { keys: SortedMap<(Int, Int), ()> }
  claim @keys.is_valid()

pub fn Index.new() -> Index {
  claim every line: Int, cross: Int { not result.has(line, cross) }

  Index { keys: SortedMap.new() }
}

pub fn Index.has(self, line: Int, cross: Int) -> Bool { @keys.has((line, cross)) }

pub fn Index.add(edit self, line: Int, cross: Int) {
  claim every a: Int, b: Int {
    @has(a, b) == ((old self).has(a, b) or (a, b) == (line, cross))
  }

  _ = @keys.put((line, cross), ())
}

pub fn Index.remove(edit self, line: Int, cross: Int) {
  claim every a: Int, b: Int {
    @has(a, b) == ((old self).has(a, b) and (a, b) != (line, cross))
  }

  _ = @keys.remove((line, cross))
}
