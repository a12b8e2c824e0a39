// The cells of one column in 256 rows whose identities are consecutive. The values are packed
// together, and a cell's is found by counting the filled cells before it.

part proofs/strip

const words = 4
pub const strip_height = 64 * words

pub type Offset = Int where 0 <= it < strip_height

// This is 64 bytes, which is the size of a cache line.
pub type Strip<T: Owned> {
  filled: [u64; words] = [0; words],
  before: [u8; words] = [0; words],  // How many bits are set in the earlier words.
  // The list's capacity, which grows in smaller steps than it would by itself.
  room: u16 where it <= strip_height = 0,
  values: List<T> = [],
}
  claim @values.size == set_before(@filled, strip_height)
  claim every word in 0..words { @before[word] == set_before(@filled, 64 * word) }

spec fn is_set(filled: [u64; words], offset: Int) -> Bool {
  0 <= offset < strip_height and has_bit(filled[offset / 64], offset % 64)
}

// Counts the bits that are set before an offset, one at a time.
spec fn set_before(filled: [u64; words], offset: Int) -> Int {
  claim 0 <= result <= max(offset, 0)

  if offset <= 0 {
    0
  } else {
    set_before(filled, offset - 1) + Int(is_set(filled, offset - 1))
  }
}

// A cell's value. Every claim about a strip is in terms of this.
pub spec fn Strip.at(self, offset: Int) -> T? {
  if is_set(@filled, offset) { @values.get(set_before(@filled, offset)) } else { none }
}

pub proof fn counts_its_cells<T: Owned>(strip: Strip<T>, end: Int) {
  require 0 <= end <= strip_height
  decreases end
  claim strip.filled_before(end) == set_before(strip.filled, end)
  claim strip.filled_before(strip_height) == strip.count() or end < strip_height

  ranks_are_in_order(strip.filled)
  if end > 0 { counts_its_cells(strip, end - 1) }
}

// Counts the filled cells before an offset, one at a time.
pub spec fn Strip.filled_before(self, end: Int) -> Int {
  if end <= 0 { 0 } else { @filled_before(end - 1) + Int(@at(end - 1) is not none) }
}

pub fn Strip.new() -> Strip<T> {
  claim result.count() == 0 and every offset: Offset { result.at(offset) is none }

  Strip {}
}

pub fn Strip.count(self) -> Int { @values.size }

// Returns the 64 bits that include this offset's.
pub inline fn Strip.word(self, offset: Offset) -> u64 {
  claim every k in 0..64 {
    has_bit(result, k) == (@at(offset / 64 * 64 + k) is not none)
  }

  proof ranks_are_in_order(@filled)
  @filled[offset / 64]
}

inline fn Strip.has(self, offset: Offset) -> Bool {
  claim result == is_set(@filled, offset)

  @filled[offset / 64] & bit(offset) != 0
}

pub inline fn Strip.get(self, offset: Offset) -> read T? {
  claim identical(result, @at(offset))

  proof ranks_are_in_order(@filled)
  if @has(offset) { @values[@rank(offset)] } else { none }
}

// Starts loading the values from an offset on into the cache.
pub inline fn Strip.prefetch(self, offset: Offset) { @values.prefetch(@rank(offset)) }

// Whether a new value would need more room.
pub inline fn Strip.is_full(self) -> Bool { @values.size == @room and @room < strip_height }

// Makes room for at least one new value, or for as many as expected if it has none yet.
pub fn Strip.make_room(edit self, expected: Int) {
  require 0 <= expected <= strip_height
  claim @count() == (old self).count()
  claim every offset: Offset { identical(@at(offset), (old self).at(offset)) }

  more = if @room == 0 { expected } else { @room / 8 }
  @room = u16(min(@room + max(more, 4), strip_height))
  @values.reserve_exact(@room - @values.size)
}

// Returns true if the cell was empty.
pub inline fn Strip.put(edit self, offset: Offset, take value: T) -> Bool {
  claim result == ((old self).at(offset) is none) and @count() == (old self).count() + Int(result)
  claim every other: Offset {
    identical(@at(other), if other == offset { some(old value) } else { (old self).at(other) })
  }

  proof ranks_are_in_order(@filled)
  rank = @rank(offset)
  if @has(offset) {
    @values[rank] = value
    return false
  }

  if rank == @values.size { @values.push(value) } else { @values.insert(rank, value) }
  proof one_bit(@filled[offset / 64], offset % 64)
  @filled[offset / 64] |= bit(offset)
  proof same_outside(old @filled, @filled, offset, offset + 1)
  for word in 1..words { @before[word] += u8(Int(word > offset / 64)) }
  true
}

pub inline fn Strip.remove(edit self, offset: Offset) -> T? {
  claim identical(result, (old self).at(offset))
  claim @count() == (old self).count() - Int(result is not none)
  claim every other: Offset {
    identical(@at(other), if other == offset { none } else { (old self).at(other) })
  }

  if not @has(offset) { return none }
  proof ranks_are_in_order(@filled)
  value = @values.remove(@rank(offset))
  @filled[offset / 64] &= ~bit(offset)
  proof same_outside(old @filled, @filled, offset, offset + 1)
  @before = counts_before(@filled)
  @trim()
  value
}

// Empties the cells from `first` to `last`, and returns how many of them were filled.
pub inline fn Strip.remove_all(edit self, first: Offset, last: Offset) -> Int {
  require first <= last
  claim result >= 0 and @count() == (old self).count() - result
  claim every other: Offset {
    identical(@at(other), if first <= other <= last { none } else { (old self).at(other) })
  }

  proof ranks_are_in_order(@filled)
  start = @rank(first)
  end = @rank(last) + Int(@has(last))
  if start == end { return 0 }

  @values.remove_range(start, end)
  clear_bits(edit @filled, first, last)
  proof {
    same_outside(old @filled, @filled, first, last + 1)
    none_between(@filled, first, last + 1)
  }

  @before = counts_before(@filled)
  @trim()
  end - start
}

inline fn clear_bits(edit filled: [u64; words], first: Offset, last: Offset) {
  proved require first <= last
  claim every k in 0..strip_height {
    is_set(filled, k) == (is_set(old filled, k) and not first <= k <= last)
  }

  for word in first / 64..last / 64 + 1 {
    filled[word] = without_bits(filled[word], max(first - 64 * word, 0), min(last - 64 * word, 63))
  }
}

inline fn without_bits(word: u64, first: Int, last: Int) -> u64 {
  require 0 <= first < 64 and 0 <= last < 64
  claim every k in 0..64 {
    has_bit(result, k) == (has_bit(word, k) and not first <= k <= last)
  }

  word & ~((u64.max_value() <<% first) & (u64.max_value() >> (63 - last)))
}

inline fn bit(offset: Offset) -> u64 { u64(1) << (offset % 64) }

// Counts the filled cells before an offset.
inline fn Strip.rank(self, offset: Offset) -> Int {
  claim result == set_before(@filled, offset)

  proof counts_within_a_word(@filled, offset / 64, offset % 64)
  Int(@before[offset / 64]) + (@filled[offset / 64] & (bit(offset) - 1)).count_ones()
}

// Counts the bits that are set before each word.
inline fn counts_before(filled: [u64; words]) -> [u8; words] {
  claim every word in 0..words { result[word] == set_before(filled, 64 * word) }

  var before: [u8; words] = [0; words]
  for word in 1..words {
    proof counts_a_word(filled, word - 1)
    before[word] = before[word - 1] + u8(filled[word - 1].count_ones())
  }

  before
}

// Gives back room that's mostly unused.
fn Strip.trim(edit self) {
  claim @filled == old @filled and identical(@values, old @values)

  if 2 * @values.size < @room {
    @values.shrink_to_fit()
    @room = u16(@values.size)
  }
}
