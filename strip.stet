// The cells of one column in 256 rows whose identities are consecutive. The values are packed
// together, and a cell's is found by counting the filled cells before it.

const words = 4
pub const strip_height = 64 * words

pub type Offset = Int where 0 <= it < strip_height

// This is 64 bytes, which is the size of a cache line.
pub type Strip<T: Owned> {
  filled: [u64; words] = [0; words],
  before: [u8; words] = [0; words],  // How many bits are set in the earlier words.
  room: u16 = 0,  // The list's capacity, which grows in smaller steps than it would by itself.
  values: List<T> = [],
}

pub fn Strip.new() -> Strip<T> { Strip {} }

pub fn Strip.count(self) -> Int { @values.size }

// Returns the 64 bits that include this offset's.
pub inline fn Strip.word(self, offset: Offset) -> u64 { @filled[offset / 64] }

pub inline fn Strip.has(self, offset: Offset) -> Bool { @word(offset) & bit(offset) != 0 }

pub inline fn Strip.get(self, offset: Offset) -> read T? {
  if @has(offset) { @values[@rank(offset)] } else { none }
}

// Starts loading the values from an offset on into the cache.
pub inline fn Strip.prefetch(self, offset: Offset) { @values.prefetch(@rank(offset)) }

// Whether a new value would need more room.
pub inline fn Strip.is_full(self) -> Bool { @values.size == @room and @room < strip_height }

// Makes room for at least one new value, or for as many as expected if it has none yet.
pub fn Strip.make_room(edit self, expected: Int) {
  more = if @room == 0 { expected } else { @room / 8 }
  @room = u16(min(@room + max(more, 4), strip_height))
  @values.reserve_exact(@room - @values.size)
}

// Returns true if the cell was empty.
pub inline fn Strip.put(edit self, offset: Offset, take value: T) -> Bool {
  rank = @rank(offset)
  if @has(offset) {
    @values[rank] = value
    return false
  }

  if rank == @values.size { @values.push(value) } else { @values.insert(rank, value) }
  @filled[offset / 64] |= bit(offset)
  for word in 1..words { @before[word] += u8(Int(word > offset / 64)) }
  true
}

pub fn Strip.remove(edit self, offset: Offset) -> T? {
  if not @has(offset) { return none }
  value = @values.remove(@rank(offset))
  @filled[offset / 64] &= ~bit(offset)
  @settle()
  value
}

// Empties the cells from `first` to `last`, and returns how many of them were filled.
pub inline fn Strip.remove_all(edit self, first: Offset, last: Offset) -> Int {
  start = @rank(first)
  end = @rank(last) + Int(@has(last))
  if start == end { return 0 }

  @values.remove_range(start, end)
  for word in first / 64..=last / 64 {
    from_first = u64.max_value() <<% max(first - 64 * word, 0)
    to_last = u64.max_value() >> max(64 * word + 63 - last, 0)
    @filled[word] &= ~(from_first & to_last)
  }

  @settle()
  end - start
}

inline fn bit(offset: Offset) -> u64 { u64(1) << (offset % 64) }

// Counts the filled cells before an offset.
inline fn Strip.rank(self, offset: Offset) -> Int {
  Int(@before[offset / 64]) + (@word(offset) & (bit(offset) - 1)).count_ones()
}

// Brings the counts up to date after a removal, and gives back room that's mostly unused.
fn Strip.settle(edit self) {
  for word in 1..words {
    @before[word] = @before[word - 1] + u8(@filled[word - 1].count_ones())
  }

  if 2 * @values.size < @room {
    @values.shrink_to_fit()
    @room = u16(@values.size)
  }
}
